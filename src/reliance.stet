// Whether a stop was only allowed because of an earlier one. Withdrawing the earlier one would then
// get around the checks that stops.stet made on the later one.
import ./api { Line }
import ./network { Community, Network, Repair, Stock, on_shelf }
import ./trip_line { Action, TripLine }
import ./van { Van }

// A later stop that has to be withdrawn first.
pub data Reliance { stop: Int, reason: Reason }

// What would have been wrong with the later stop, had the withdrawn one never been made.
pub type Reason =
  // It's a top-up, and has parts that the van needs for a promised repair.
  | top_up_has_promised_parts
  // It's a delivery, and completes a repair with parts that are still to be collected.
  | delivery_counts_on_parts_to_collect
  // It's a collection, and ends a repair that the withdrawn delivery had kept complete.
  | collection_needs_withdrawn_delivery
  // It's a collection, and ends a repair that another delivery had kept complete. Without the
  // withdrawn collection's parts, that delivery has to come after it.
  | collection_needs_delayed_delivery

// ## The order of the stops

// The lines of one stop.
type Made = List<TripLine>

fn number_of(stop: Made) -> Int { stop[0].stop }

// `stranded` has the numbers of any top-ups that the van could at no point have spared. Those come
// last in `stops`.
data History { stops: List<Made>, stranded: List<Int> }

// Puts the stops that have been made in the order that they count as made. That's by their turns,
// except that a delivery comes only once the van could spare its parts. So nothing holds the last
// one back, and a refusal that names a later stop can't lead round in a circle.
//
// Earlier builds kept no turns, so their deliveries count as made as early as they could have been.
fn History.new(load: [Line], lines: [TripLine]) -> History {
  var waiting: List<Made> = lines
    .filter(line => line.moved is not none)
    .sorted_by(line => (line.turn, line.action == :collect, line.stop))
    .chunks_by(line => line.stop)
    .map(stop => copy stop)

  var loaded = Van(load, lines.map(line => as_unmade(line))), order = List<Made>()
  while waiting.find_where(stop => stop.all(line => could_move(loaded, line))) is some(at) {
    for line in waiting[at] { loaded.record(line) }
    order.push(waiting.remove(at))
  }

  History { stranded: waiting.map(number_of), stops: order + waiting }
}

fn as_unmade(line: TripLine) -> TripLine { TripLine { ..line, moved: none } }

fn could_move(loaded: Van, line: TripLine) -> Bool {
  line.action == :collect or line.added_to_shop() <= loaded.can_leave(line)
}

// A trip's history with and without a stop that's to be withdrawn.
pub type Sequel {
  actual: History,
  revised: History,
  place: Size,  // The withdrawn stop's, in `actual`. The two agree on the stops before it.
  unmade: List<TripLine>,
}

// It's none if the stop is the last. The van has to have any parts that are to go back.
pub fn Sequel.of(load: [Line], lines: [TripLine], number: Int) -> Sequel? {
  actual = History(load, lines)
  place =
    actual.stops.find_where(stop => number_of(stop) == number) else panic("the stop has been made")
  if place == actual.stops.size - 1 { return none }

  without = lines.map(line => if line.stop == number { as_unmade(line) } else { line })
  unmade = lines.filter(line => line.moved is none)
  Sequel { actual, revised: History(load, without), place, unmade }
}

fn Sequel.withdrawn(self) -> [TripLine] { @actual.stops[@place] }

// Both have the stops that came after the withdrawn one, but their orders may differ.
fn Sequel.actual_stops(self) -> [Made] { @actual.stops[@place + 1..] }
fn Sequel.revised_stops(self) -> [Made] { @revised.stops[@place..] }

// The stops from the first that would change places to the last.
fn Sequel.reordered_stops(self) -> [Made] {
  (actual, revised) = (@actual_stops(), @revised_stops())
  differs = List.filled_by(actual.size, at => number_of(actual[at]) != number_of(revised[at]))
  first = differs.find(true) else return []
  last = differs.find_last_where(it => it) else return []
  actual[first..=last]
}

// The shops that would have had other stock at some point.
pub fn Sequel.shops(self) -> List<Int> {
  var shops: List<Int> = [@withdrawn()[0].shop_id]
  for stop in @reordered_stops() { shops.push_unique(stop[0].shop_id) }
  shops
}

// ## Relying on the van

// Finds the last top-up that's stranded without the withdrawn stop, and not with it. Only an
// earlier build, which doesn't know of promises, can have stranded one already.
pub fn Sequel.find_van_reliance(self) -> Reliance? {
  stop = try @revised.stranded.last_where(number => not @actual.stranded.has(number))
  Reliance { stop, reason: :top_up_has_promised_parts }
}

// ## Relying on the shelves

// Finds a later stop that has a fault without the withdrawn one, and not with it. The shop has to
// have the parts that are to go back.
pub fn Sequel.find_shelf_reliance(self, district: Network, stock: Stock) -> Reliance? {
  actual_shelves = @actual_shelves(stock)
  actual_steps = steps_back(stock, @actual_stops())
  revised_shelves = actual_shelves.without(@withdrawn())
  revised_steps = steps_back(stock, @revised_stops())

  (shops, is_reordered) = (@shops(), not @reordered_stops().is_empty())
  for community in district.communities {
    if not shops.any(shop => district.reaches(community, shop)) { continue }
    found = faults(district, community, revised_shelves, revised_steps)
    if found.is_empty() { continue }

    for fault in found.difference(faults(district, community, actual_shelves, actual_steps)) {
      reason: Reason = match (fault.action, @withdrawn()[0].action) {
        (:deliver, _) => :delivery_counts_on_parts_to_collect
        (:collect, :deliver) => :collection_needs_withdrawn_delivery

        // Putting collected parts back can't leave a pump with less than another collection did.
        // So this fault counts only if it comes from the new order.
        (:collect, :collect) => {
          is_from_new_order = is_reordered
            and not faults(district, community, revised_shelves, actual_steps).has(fault)
          if is_from_new_order { :collection_needs_delayed_delivery } else { continue }
        }
      }

      return Reliance { stop: fault.stop, reason }
    }
  }

  none
}

// The stock after the later stops, and what stays of it if their collections and those that are
// still to be made take all that was planned.
data Shelves { now: Stock, staying: Stock }

fn Sequel.actual_shelves(self, stock: Stock) -> Shelves {
  waiting = @unmade + @actual_stops().flat_map(stop => stop)
  Shelves { now: stock, staying: trip_line.after_collections(stock, waiting) }
}

// The shelves as they'd be if this stop were still to be made.
fn Shelves.without(self, stop: [TripLine]) -> Shelves {
  step = as_step(@now, stop)
  var shelves = Shelves { now: @now, staying: trip_line.after_collections(@staying, stop) }
  step.undo(edit shelves.now)
  if step.action == :deliver { step.undo(edit shelves.staying) }
  shelves
}

// A stop that was made, and what it added to its shop, by part.
data Step { stop: Int, shop: Int, action: Action, added: Map<Int, Int> }

// A shelf never had less than nothing, so a delivery counts only as far as its parts are still
// there.
fn as_step(stock: Stock, lines: [TripLine]) -> Step {
  added = Map.of(lines, line => {
    (line.part_id, min(line.added_to_shop(), on_shelf(stock, line.shop_id, line.part_id)))
  })

  Step { stop: lines[0].stop, shop: lines[0].shop_id, action: lines[0].action, added }
}

// The latest comes first.
fn steps_back(stock: Stock, stops: [Made]) -> List<Step> {
  stops.reversed().map(stop => as_step(stock, stop))
}

fn Step.undo(self, edit stock: Stock) {
  for part, count in @added { stock.get_or_insert((@shop, part), 0) -= count }
}

fn Step.undo_in_totals(self, edit counts: Map<Int, Int>) {
  for part, count in @added {
    if edit counts.get(part) is some(total) { total -= count }
  }
}

// A collection ended this repair, or a delivery completed it with parts that were to be collected.
data Fault { stop: Int, action: Action, repair: Int }

// Goes back through the steps, which are the latest first. It keeps the community's totals as it
// goes, since adding up its shops at every step would be too slow in a town.
fn faults(district: Network, community: Community, shelves: Shelves, steps: [Step]) -> Set<Fault> {
  var nearby = totals(district, community, shelves.now)
  var staying = totals(district, community, shelves.staying)
  var found = Set<Fault>()
  for step in steps {
    if not district.reaches(community, step.shop) { continue }

    after = copy nearby
    step.undo_in_totals(edit nearby)
    for repair in district.repairs {
      is_fault = community.models.has(repair.model_id) and match step.action {
        :collect => not is_complete(repair, after) and is_complete(repair, nearby)
        :deliver => not is_complete(repair, nearby)
          and is_complete(repair, after)
          and not is_complete(repair, staying)
      }

      if is_fault {
        found.add(Fault { stop: step.stop, action: step.action, repair: repair.id })
      }
    }

    if step.action == :deliver { step.undo_in_totals(edit staying) }
  }

  found
}

// How many are within reach of each part that the community's pumps can need.
fn totals(district: Network, community: Community, stock: Stock) -> Map<Int, Int> {
  var counts = Map<Int, Int>()
  for repair in district.repairs {
    if not community.models.has(repair.model_id) { continue }
    for line in repair.parts {
      _ = counts.get_or_insert_by(
        line.part_id,
        () => district.nearby(community, stock, line.part_id),
      )
    }
  }

  counts
}

fn is_complete(repair: Repair, counts: Map<Int, Int>) -> Bool {
  repair.parts.all(line => counts[line.part_id] >= line.quantity)
}
