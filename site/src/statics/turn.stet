// Finds the points of contraflexure, where sagging turns to arching or back.
import ./cubic { Microns }
import ./stretch { Stretch, are_joined }
import ./zone { Bend, Spot, bend_at, micrometer_at, reach, zones_of }

// The old bend holds up to `from`, and the new one begins at `to`. They're two micrometers apart
// at most, unless the beam runs straight for a while in between.
pub data Turn { from: Spot, to: Spot, becomes: Bend }

pub fn Turn.start(self) -> Microns { micrometer_at(@from) }
pub fn Turn.end(self) -> Microns { micrometer_at(@to) }

// The beam bends opposite ways at these two spots, and doesn't bend at all between them.
spec fn is_turn(stretches: [Stretch], from: Int, to: Int) -> Bool {
  from < to
    and bend_at(stretches, from) != bend_at(stretches, to)
    and bend_at(stretches, from) != :straight
    and bend_at(stretches, to) != :straight
    and every x in from + 1..to { bend_at(stretches, x) == :straight }
}

spec fn is_true(stretches: [Stretch], turn: Turn) -> Bool {
  is_turn(stretches, turn.from, turn.to) and turn.becomes == bend_at(stretches, turn.to)
}

spec fn has_all_before(turns: [Turn], stretches: [Stretch], end: Int) -> Bool {
  every to in 0..end {
    every from in 0..to {
      if is_turn(stretches, from, to) {
        any turn in turns { turn.from == from and turn.to == to }
      }
    }
  }
}

// Every turn that's listed is real, and every real one is listed. They go from left to right, so
// none is listed twice.
pub spec fn are_turns_of(turns: [Turn], stretches: [Stretch]) -> Bool {
  stretches.size > 0
    and (every turn in turns { is_true(stretches, turn) })
    and has_all_before(turns, stretches, 2 * stretches[stretches.size - 1].end())
    and every i in 1..turns.size { turns[i - 1].to <= turns[i].from }
}

pub fn turns_of(stretches: [Stretch]) -> List<Turn> {
  proved require are_joined(stretches)
  claim never panics
  claim are_turns_of(result, stretches)

  zones = zones_of(stretches)
  var turns = List<Turn>()
  var last_bend = Bend.straight
  var last_bent_at = -1
  for i, zone in zones {
    invariant -1 <= last_bent_at < reach(zones, i)
    invariant if last_bend == :straight {
      last_bent_at == -1
    } else {
      last_bent_at >= 0 and bend_at(stretches, last_bent_at) == last_bend
    }

    invariant every x in last_bent_at + 1..reach(zones, i) { bend_at(stretches, x) == :straight }
    invariant has_all_before(turns, stretches, reach(zones, i))

    if zone.bend == :straight { continue }
    if last_bend != :straight and last_bend != zone.bend {
      turns.push(Turn { from: last_bent_at, to: zone.from, becomes: zone.bend })
    }

    (last_bend, last_bent_at) = (zone.bend, zone.to - 1)
  }

  turns
}
