// What a trip's van holds, and how much of it a delivery may leave. Promised repairs come before
// top-ups.
import ./api { Line }
import ./trip_line { TripLine }

// Both are by part.
pub type Van {
  pub readonly aboard: Map<Int, Int>,
  promised: Map<Int, Int>,  // What the deliveries still to be made need for their repairs.
}

fn for_repairs(line: TripLine) -> Int {
  if line.action == :deliver { line.planned - line.top_up } else { 0 }
}

spec fn still_promised(lines: [TripLine], part: Int) -> Int {
  lines.sum(line => {
    is_due = line.action == :deliver and line.moved is none and line.part_id == part
    if is_due { line.planned - line.top_up } else { 0 }
  })
}

// The van after those of the trip's stops that have been made.
pub fn Van.new(load: [Line], lines: [TripLine]) -> Van {
  claim every part: Int {
    (result.promised.get(part) else 0) == still_promised(lines, part)
  }

  var aboard = Map.of(load, line => (line.part_id, Int(line.quantity)))
  var promised = Map<Int, Int>()
  for line in lines {
    if line.moved is none {
      promised.get_or_insert(line.part_id, 0) += for_repairs(line)
    } else {
      aboard.get_or_insert(line.part_id, 0) -= line.added_to_shop()
    }
  }

  Van { aboard, promised }
}

// The most of its part that a delivery may leave, if it's made next.
pub fn Van.can_leave(self, line: TripLine) -> Int {
  spec held = @aboard.get(line.part_id) else 0
  spec for_own = line.planned - line.top_up
  spec for_others = (@promised.get(line.part_id) else 0) - for_own
  require line.action == :deliver

  // It may leave its own repairs' parts, as far as the van has them.
  claim result >= min(for_own, held)

  // It's given a top-up only if the van then still has all that's promised to the others.
  claim if result > min(for_own, held) { held - result >= for_others }

  // The van holds back no more than that.
  claim result == held or held - result <= for_others

  (aboard, own) = (@aboard.get(line.part_id) else 0, for_repairs(line))
  others = (@promised.get(line.part_id) else 0) - own
  max(min(own, aboard), aboard - others)
}

// Counts one more line of a stop as made.
pub fn Van.record(edit self, line: TripLine) {
  require line.moved is not none

  @aboard.get_or_insert(line.part_id, 0) -= line.added_to_shop()
  @promised.get_or_insert(line.part_id, 0) -= for_repairs(line)
}
