// Whether a stop was only allowed because of an earlier one. Withdrawing the earlier one would then
// get around the checks that stops.stet made on the later one.
import ./api { Line }
import ./idle
import ./network { Community, Network, Repair, Stock, on_shelf }
import ./trip_line { Action, TripLine }
import ./van { Van }

// The lines of one stop.
type Made = List<TripLine>

// `stranded` has any top-ups that the van could at no point have spared.
data History { order: List<Made>, stranded: List<Made> }

// Puts the stops that have been made in the order that they count as made. That's by their turns,
// except that a delivery comes only once the van could spare its parts. So nothing holds the last
// one back, and a refusal that names a later stop can't lead round in a circle.
//
// Earlier builds kept no turns, so their deliveries count as made as early as they could have been.
fn History.new(load: [Line], lines: [TripLine]) -> History {
  var waiting: List<Made> = lines
    .filter(line => line.moved is not none)
    .sorted_by(line => (line.turn, line.action == :collect, line.stop))
    .chunks_by(line => line.stop)
    .map(stop => copy stop)

  var loaded = Van(load, lines.map(line => as_unmade(line))), order = List<Made>()
  while waiting.find_where(stop => stop.all(line => could_move(loaded, line))) is some(at) {
    for line in waiting[at] { loaded.record(line) }
    order.push(waiting.remove(at))
  }

  History { order, stranded: waiting }
}

fn as_unmade(line: TripLine) -> TripLine { TripLine { ..line, moved: none } }

fn could_move(loaded: Van, line: TripLine) -> Bool {
  line.action == :collect or line.added_to_shop() <= loaded.can_leave(line)
}

// A stop that's to be withdrawn, and those that were made after it.
pub type Sequel {
  withdrawn: Made,
  recorded: List<Made>,
  corrected: List<Made>,  // The same stops, in their order without the withdrawn one.
  unmade: List<TripLine>,

  // One of them that would be left with parts which the van needs for a promised repair.
  pub readonly reliant_top_up: Int?,
}

// It's none if the stop is the last. The van has to have any parts that are to go back.
pub fn Sequel.of(load: [Line], lines: [TripLine], number: Int) -> Sequel? {
  // Only an earlier build, which doesn't know of promises, can have stranded a stop already.
  before = History(load, lines)
  order = before.order + before.stranded
  at = order.find_where(stop => stop[0].stop == number) else panic("the stop has been made")
  if at == order.size - 1 { return none }

  after = History(load, lines.map(line => if line.stop == number { as_unmade(line) } else { line }))
  Sequel {
    withdrawn: order[at],
    recorded: copy order[at + 1..],
    corrected: copy (after.order + after.stranded)[at..],
    unmade: lines.filter(line => line.moved is none),
    reliant_top_up: after.stranded.last_where(stop => not before.stranded.has(stop))?.first()?.stop,
  }
}

// The shops that would have had other stock at some point. Besides the stop's own, they're those of
// any stops that would change places.
pub fn Sequel.shops(self) -> List<Int> {
  shifted = List.filled_by(@recorded.size, at => @recorded[at][0].stop != @corrected[at][0].stop)
  var shops: List<Int> = [@withdrawn[0].shop_id]
  if shifted.find(true) is some(first) and shifted.find_last_where(it => it) is some(last) {
    for stop in @recorded[first..=last] { shops.push_unique(stop[0].shop_id) }
  }

  shops
}

// Returns a later stop that has a fault without the withdrawn one, and not with it. The shop has to
// have the parts that are to go back.
pub fn Sequel.find_reliant_stop(self, district: Network, stock: Stock) -> Int? {
  mistake = as_step(stock, @withdrawn)
  steps = @recorded.reversed().map(stop => as_step(stock, stop))
  reordered = @corrected.reversed().map(stop => as_step(stock, stop))
  waiting = @unmade + @recorded.flat_map(stop => stop)
  recorded = Shelves { now: stock, staying: trip_line.after_collections(stock, waiting) }

  var corrected = Shelves {
    now: stock,
    staying: trip_line.after_collections(recorded.staying, @withdrawn),
  }

  mistake.undo(edit corrected.now)
  if mistake.action == :deliver { mistake.undo(edit corrected.staying) }

  shops = @shops()
  for community in district.communities {
    if not shops.any(shop => idle.reaches(district, community, shop)) { continue }
    found = faults(district, community, corrected, reordered)
    if found.is_empty() { continue }

    for fault in found.difference(faults(district, community, recorded, steps)) {
      if mistake.action == :deliver or fault.action == :deliver { return fault.stop }

      // Putting collected parts back can't leave a pump with less than another collection did. But
      // that one may have relied on a delivery which, without those parts, has to come after it.
      if shops.size > 1 and not faults(district, community, corrected, steps).has(fault) {
        return fault.stop
      }
    }
  }

  none
}

// A stop that was made, and what it added to its shop, by part.
data Step { stop: Int, shop: Int, action: Action, added: Map<Int, Int> }

// A shelf never had less than nothing, so a delivery counts only as far as its parts are still
// there.
fn as_step(stock: Stock, lines: [TripLine]) -> Step {
  added = Map.of(lines, line => {
    (line.part_id, min(line.added_to_shop(), on_shelf(stock, line.shop_id, line.part_id)))
  })

  Step { stop: lines[0].stop, shop: lines[0].shop_id, action: lines[0].action, added }
}

fn Step.undo(self, edit stock: Stock) {
  for part, count in @added { stock.get_or_insert((@shop, part), 0) -= count }
}

fn Step.undo_in_totals(self, edit counts: Map<Int, Int>) {
  for part, count in @added {
    if edit counts.get(part) is some(total) { total -= count }
  }
}

// The stock after the steps, and what stays of it if their collections and those that are still to
// be made take all that was planned.
data Shelves { now: Stock, staying: Stock }

// A collection ended this repair, or a delivery completed it with parts that were to be collected.
data Fault { stop: Int, action: Action, repair: Int }

// Goes back through the steps, which are the latest first. It keeps the community's totals as it
// goes, since adding up its shops at every step would be too slow in a town.
fn faults(district: Network, community: Community, shelves: Shelves, steps: [Step]) -> Set<Fault> {
  var nearby = totals(district, community, shelves.now)
  var staying = totals(district, community, shelves.staying)
  var found = Set<Fault>()
  for step in steps {
    if not idle.reaches(district, community, step.shop) { continue }

    after = copy nearby
    step.undo_in_totals(edit nearby)
    for repair in district.repairs {
      is_fault = community.models.has(repair.model_id) and match step.action {
        :collect => not is_complete(repair, after) and is_complete(repair, nearby)
        :deliver => not is_complete(repair, nearby)
          and is_complete(repair, after)
          and not is_complete(repair, staying)
      }

      if is_fault {
        found.add(Fault { stop: step.stop, action: step.action, repair: repair.id })
      }
    }

    if step.action == :deliver { step.undo_in_totals(edit staying) }
  }

  found
}

// How many are within reach of each part that the community's pumps can need.
fn totals(district: Network, community: Community, stock: Stock) -> Map<Int, Int> {
  var counts = Map<Int, Int>()
  for repair in district.repairs {
    if not community.models.has(repair.model_id) { continue }
    for line in repair.parts {
      _ = counts.get_or_insert_by(
        line.part_id,
        () => district.nearby(community, stock, line.part_id),
      )
    }
  }

  counts
}

fn is_complete(repair: Repair, counts: Map<Int, Int>) -> Bool {
  repair.parts.all(line => counts[line.part_id] >= line.quantity)
}
