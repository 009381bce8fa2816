// Divides the beam by the way that it bends.
import ./crest { crest_of, falls, rises }
import ./cubic { Microns }
import ./fraction { Fraction }
import ./stretch { Stretch, are_joined }

pub type Bend = sagging | straight | arching

// The moment can jump, so each micrometer has a spot on either side of it. The one at x has 2x − 1
// on its left and 2x on its right, and a stretch has those from twice its start up to twice its
// end.
pub type Spot = Int where 0 <= it <= 40_000_000

pub fn micrometer_at(spot: Spot) -> Microns { (spot + 1) / 2 }

// The beam bends one way from `from` up to `to`, which belongs to the next zone.
pub data Zone { from: Spot, to: Spot, bend: Bend }

pub fn Zone.start(self) -> Microns { micrometer_at(@from) }
pub fn Zone.end(self) -> Microns { micrometer_at(@to) }

pub fn Bend.under(moment: Fraction) -> Bend {
  if moment.numerator > 0 { return :sagging }
  if moment.numerator < 0 { :arching } else { :straight }
}

spec fn bend_in(stretch: Stretch, spot: Int) -> Bend {
  x = (spot + 1) / 2
  if stretch.moment.value(x) == 0 { return :straight }
  if stretch.moment.value(x) > 0 { :sagging } else { :arching }
}

// How the formulas say that the beam bends at a spot.
pub spec fn bend_at(stretches: [Stretch], spot: Int) -> Bend {
  index = stretches.find_where(stretch => spot < 2 * stretch.end()) else return :straight
  bend_in(stretches[index], spot)
}

// The zones run from the left end to `end` without a gap, and each is right all the way along.
pub spec fn describe(zones: [Zone], stretches: [Stretch], end: Int) -> Bool {
  end == reach(zones, zones.size) and every i, zone in zones {
    zone.from == reach(zones, i)
      and zone.from < zone.to
      and every x in zone.from..zone.to { bend_at(stretches, x) == zone.bend }
  }
}

// Where the first `count` zones end.
pub spec fn reach(zones: [Zone], count: Int) -> Int {
  if 0 < count <= zones.size { zones[count - 1].to } else { 0 }
}

pub fn zones_of(stretches: [Stretch]) -> List<Zone> {
  proved require are_joined(stretches)
  claim never panics
  claim terminates
  claim describe(result, stretches, 2 * stretches[stretches.size - 1].end())

  var zones = List<Zone>()
  var at: Spot = 0
  for i, stretch in stretches {
    invariant at == if i == 0 { 0 } else { 2 * stretches[i - 1].end() }
    invariant every j in 0..i { 2 * stretches[j].end() <= at }

    (crest, end) = (2 * crest_of(stretch), 2 * stretch.end())
    while at < end {
      invariant 2 * stretch.start() <= at <= end and describe(zones, stretches, at)

      zone = first_zone(stretch, at, if at < crest { crest } else { end })
      add(edit zones, zone, proof_only(stretches))
      at = zone.to
    }
  }

  zones
}

fn add(edit zones: List<Zone>, zone: Zone, stretches: ProofOnly<[Stretch]>) {
  proved require describe(zones, stretches, zone.from) and zone.from < zone.to
  proved require every x in zone.from..zone.to { bend_at(stretches, x) == zone.bend }
  claim describe(zones, stretches, zone.to)

  if edit zones.last() is some(last) and last.bend == zone.bend {
    last.to = zone.to
  } else {
    zones.push(zone)
  }
}

// Where the moment only rises or only falls, a bend can't come back, so halving finds its end.
fn first_zone(stretch: Stretch, from: Spot, to: Spot) -> Zone {
  proved require from < to
  proved require rises(stretch, micrometer_at(from), micrometer_at(to))
    or falls(stretch, micrometer_at(from), micrometer_at(to))
  claim result.from == from and from < result.to <= to
  claim every x in from..result.to { bend_in(stretch, x) == result.bend }

  bend = bend_of(stretch, from)
  var inside = from, beyond = to
  while inside + 1 < beyond {
    invariant from <= inside < beyond <= to and bend_in(stretch, inside) == bend

    middle = (inside + beyond) / 2
    if bend_of(stretch, middle) == bend { inside = middle } else { beyond = middle }
  }

  Zone { from, to: beyond, bend }
}

fn bend_of(stretch: Stretch, spot: Spot) -> Bend {
  Bend.under(stretch.moment_at(micrometer_at(spot)))
}
