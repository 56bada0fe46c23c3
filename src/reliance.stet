// Whether a stop was only allowed because of an earlier one. Withdrawing the earlier one would then
// get around the checks that stops.stet made on the later one.
import ./idle
import ./network { Community, Network, Repair, Stock, on_shelf }
import ./trips { Action, TripLine }

// The lines of the stops that were made after this line's, the latest first. Earlier builds kept no
// order, so any of their stops may have followed another, and their collections count as the last.
pub fn made_since(lines: [TripLine], made: TripLine) -> List<TripLine> {
  lines
    .filter(line => line.moved is not none and line.stop != made.stop and line.turn >= made.turn)
    .sorted_by(line => (-line.turn, line.stop))
}

// Returns a later stop that has a fault without the `withdrawn` one, and not with it. The shop has
// to have the parts that are to go back.
pub fn find_reliant_stop(
  district: Network,
  stock: Stock,
  lines: [TripLine],
  withdrawn: [TripLine],
) -> Int? {
  require not withdrawn.is_empty()

  mistake = as_step(stock, withdrawn)
  since = made_since(lines, withdrawn[0])
  steps = since.chunks_by(line => line.stop).map(stop => as_step(stock, stop))
  waiting = lines.filter(line => line.moved is none) + since
  recorded = Shelves { now: stock, staying: trips.after_collections(stock, waiting) }

  var corrected = Shelves {
    now: stock,
    staying: trips.after_collections(recorded.staying, withdrawn),
  }

  mistake.undo(edit corrected.now)
  if mistake.action == :deliver { mistake.undo(edit corrected.staying) }

  for community in district.communities {
    if not idle.reaches(district, community, mistake.shop) { continue }
    found = faults(district, community, corrected, steps)
    if found.is_empty() { continue }

    for fault in found.difference(faults(district, community, recorded, steps)) {
      // Putting collected parts back can't leave a pump with less than another collection did.
      if mistake.action == :deliver or fault.action == :deliver { return fault.stop }
    }
  }

  none
}

// A stop that was made, and what it added to its shop, by part.
data Step { stop: Int, shop: Int, action: Action, added: Map<Int, Int> }

// A shelf never had less than nothing, so a delivery counts only as far as its parts are still
// there.
fn as_step(stock: Stock, lines: [TripLine]) -> Step {
  added = Map.of(lines, line => {
    moved = line.moved else panic("a step is a stop that was made")
    on_hand = on_shelf(stock, line.shop_id, line.part_id)
    (line.part_id, if line.action == :collect { -moved } else { min(moved, on_hand) })
  })

  Step { stop: lines[0].stop, shop: lines[0].shop_id, action: lines[0].action, added }
}

fn Step.undo(self, edit stock: Stock) {
  for part, count in @added { stock.get_or_insert((@shop, part), 0) -= count }
}

fn Step.undo_in_totals(self, edit counts: Map<Int, Int>) {
  for part, count in @added {
    if edit counts.get(part) is some(total) { total -= count }
  }
}

// The stock after the steps, and what stays of it if their collections and those that are still to
// be made take all that was planned.
data Shelves { now: Stock, staying: Stock }

// A collection ended this repair, or a delivery completed it with parts that were to be collected.
data Fault { stop: Int, action: Action, repair: Int }

// Goes back through the steps, which are the latest first. It keeps the community's totals as it
// goes, since adding up its shops at every step would be too slow in a town.
fn faults(district: Network, community: Community, shelves: Shelves, steps: [Step]) -> Set<Fault> {
  var nearby = totals(district, community, shelves.now)
  var staying = totals(district, community, shelves.staying)
  var found = Set<Fault>()
  for step in steps {
    if not idle.reaches(district, community, step.shop) { continue }

    after = copy nearby
    step.undo_in_totals(edit nearby)
    for repair in district.repairs {
      is_fault = community.models.has(repair.model_id) and match step.action {
        :collect => not is_complete(repair, after) and is_complete(repair, nearby)
        :deliver => not is_complete(repair, nearby)
          and is_complete(repair, after)
          and not is_complete(repair, staying)
      }

      if is_fault {
        found.add(Fault { stop: step.stop, action: step.action, repair: repair.id })
      }
    }

    if step.action == :deliver { step.undo_in_totals(edit staying) }
  }

  found
}

// How many are within reach of each part that the community's pumps can need.
fn totals(district: Network, community: Community, stock: Stock) -> Map<Int, Int> {
  var counts = Map<Int, Int>()
  for repair in district.repairs {
    if not community.models.has(repair.model_id) { continue }
    for line in repair.parts {
      _ = counts.get_or_insert_by(
        line.part_id,
        () => district.nearby(community, stock, line.part_id),
      )
    }
  }

  counts
}

fn is_complete(repair: Repair, counts: Map<Int, Int>) -> Bool {
  repair.parts.all(line => counts[line.part_id] >= line.quantity)
}
