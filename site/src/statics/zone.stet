// Divides the beam by the way that it bends.
import ./crest { crest_of, falls, rises }
import ./cubic { Microns }
import ./fraction { Fraction }
import ./stretch { Stretch, are_joined }

pub type Bend = sagging | straight | arching

// The beam bends one way from `from` up to `to`, which belongs to the next zone.
pub data Zone { from: Microns, to: Microns, bend: Bend }

pub fn Bend.under(moment: Fraction) -> Bend {
  if moment.numerator > 0 { return :sagging }
  if moment.numerator < 0 { :arching } else { :straight }
}

spec fn bend_in(stretch: Stretch, x: Int) -> Bend {
  if stretch.moment.value(x) == 0 { return :straight }
  if stretch.moment.value(x) > 0 { :sagging } else { :arching }
}

// How the formulas say that the beam bends, x micrometers along.
pub spec fn bend_at(stretches: [Stretch], x: Int) -> Bend {
  index = stretches.find_where(stretch => x < stretch.end()) else return :straight
  bend_in(stretches[index], x)
}

// The zones run from the left end to `end` without a gap, and each is right all the way along.
pub spec fn describe(zones: [Zone], stretches: [Stretch], end: Int) -> Bool {
  end == reach(zones, zones.size) and every i, zone in zones {
    zone.from == reach(zones, i)
      and zone.from < zone.to
      and every x in zone.from..zone.to { bend_at(stretches, x) == zone.bend }
  }
}

// Where the first `count` zones end.
pub spec fn reach(zones: [Zone], count: Int) -> Int {
  if 0 < count <= zones.size { zones[count - 1].to } else { 0 }
}

pub fn zones_of(stretches: [Stretch]) -> List<Zone> {
  proved require are_joined(stretches)
  claim never panics
  claim terminates
  claim describe(result, stretches, stretches[stretches.size - 1].end())

  var zones = List<Zone>()
  var at: Microns = 0
  for i, stretch in stretches {
    invariant at == if i == 0 { 0 } else { stretches[i - 1].end() }
    invariant every j in 0..i { stretches[j].end() <= at }

    crest = crest_of(stretch)
    while at < stretch.end() {
      invariant stretch.start() <= at <= stretch.end() and describe(zones, stretches, at)

      zone = first_zone(stretch, at, if at < crest { crest } else { stretch.end() })
      add(edit zones, zone, proof_only(stretches))
      at = zone.to
    }
  }

  zones
}

fn add(edit zones: List<Zone>, zone: Zone, stretches: ProofOnly<[Stretch]>) {
  proved require describe(zones, stretches, zone.from) and zone.from < zone.to
  proved require every x in zone.from..zone.to { bend_at(stretches, x) == zone.bend }
  claim describe(zones, stretches, zone.to)

  if edit zones.last() is some(last) and last.bend == zone.bend {
    last.to = zone.to
  } else {
    zones.push(zone)
  }
}

// Where the moment only rises or only falls, a bend can't come back, so halving finds its end.
fn first_zone(stretch: Stretch, from: Microns, to: Microns) -> Zone {
  proved require from < to and (rises(stretch, from, to) or falls(stretch, from, to))
  claim result.from == from and from < result.to <= to
  claim every x in from..result.to { bend_in(stretch, x) == result.bend }

  bend = Bend.under(stretch.moment_at(from))
  var inside = from, beyond = to
  while inside + 1 < beyond {
    invariant from <= inside < beyond <= to and bend_in(stretch, inside) == bend

    middle = (inside + beyond) / 2
    if Bend.under(stretch.moment_at(middle)) == bend { inside = middle } else { beyond = middle }
  }

  Zone { from, to: beyond, bend }
}
