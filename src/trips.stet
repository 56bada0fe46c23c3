// Restocking trips. Only one is open at a time, since a second plan would fill the same gaps.
import error
import json { Json }
import sql { Row }
import server/db { Page, Tx }
import server/http { Created, SignedIn }
import server/row
import server/verbs { Verbs }
import ./access { Bearer, Coordinator }
import ./api { Line, Lines, Paging }
import ./catalog
import ./plan { Forecast, Move, Plan }
import ./survey
import ./targets { Days }
import ./trip_line { Action, TripLine }
import ./van { Van }

pub fn add_routes(edit router: http.Router<Bearer>) {
  router.read("GET /trips", list_trips)
  router.query("GET /trips/:id", show_trip)
  router.change("POST /trips/:id/close", close)

  // The search keeps a few copies of every community's totals for every part. Reading a country's
  // travel times comes before it, and can take more than the usual CPU time.
  router.with(http.Options { time_limit: 2m, cpu: 10s, memory: 2 << 30 }, slow => {
    slow.change_after("POST /trips", work_out, save)
  })
}

// ## Planning

type ShopCount = Int where 1 <= it <= 100_000
data NewTrip is Json { load: Lines, max_shops: ShopCount = 100_000, days: Days? }
data PlannedTrip { load: List<Line>, days: Days?, plan: Plan }

// This can take seconds, so it runs before the transaction. The stock may have changed by the time
// it's saved, as it may before the van arrives, and so each collection is checked when it's made.
fn work_out(
  _: Coordinator,
  take _key: http.CallKey,
  request: http.Request,
  new: NewTrip,
) -> PlannedTrip {
  claim if succeeds {
    any survey.everywhere(_) returned found {
      any plan.plan_trip(district, stock, _, _, days) returned planned {
        identical(district, found.network)
          and identical(stock, found.stock)
          and result.plan == planned
          and result.days == days
      }
    }
  }

  found = db.snapshot(tx => {
    catalog.check_parts(edit tx, new.load)
    check_none_open(edit tx)
    survey.everywhere(edit tx)
  })

  load = Map.of(new.load, line => (line.part_id, Size(line.quantity)))
  planned =
    request.compute(() => plan.plan_trip(found.network, found.stock, load, new.max_shops, new.days))
  PlannedTrip { load: new.load, days: new.days, plan: planned }
}

fn check_none_open(edit tx: Tx) {
  if tx.one<Int>("select id from {access.trips()} where is_open") is some(id) {
    fail error.conflict("Close trip {id} first.", code: "trip_open")
  }
}

data Loaded is Row { trip_id: Int, line: Line }

fn save(coordinator: Coordinator, edit tx: Tx, trip: PlannedTrip) -> Created<TripView> {
  // The lines that go to the database are the moves that were rehearsed.
  claim before Tx.insert_all<access.TripLines, sql.Everyone, TripLine>(_, _, lines, _) {
    are_lines_of(trip.plan, lines)
  }

  claim if succeeds {
    Tx.insert_all<access.TripLines, sql.Everyone, TripLine> returned _
  }

  check_none_open(edit tx)
  forecast = trip.plan.forecast
  trip_id = row.required(tx.execute_one<Int>("""
    insert into {access.trips_for(coordinator)}
      (people_gaining, people_gaining_first_repair, communities_gaining, still_short, days)
    values ({forecast.people_gaining}, {forecast.people_gaining_first_repair},
      {forecast.communities_gaining}::bigint[], {forecast.still_short}, {trip.days})
    returning id
    """))

  _ = tx.insert_all(
    access.trip_loads_for(coordinator),
    trip.load.map(line => Loaded { trip_id, line }),
  )
  _ = tx.insert_all(access.trip_lines_for(coordinator), into_stops(trip_id, trip.plan))
  Created(view(edit tx, trip_id))
}

spec fn moves_in(lines: [TripLine], action: Action) -> [Move] {
  lines.filter(line => line.action == action).map(line => Move {
    shop_id: line.shop_id,
    part_id: line.part_id,
    quantity: line.planned,
    top_up: line.top_up,
  })
}

spec fn are_lines_of(planned: Plan, lines: [TripLine]) -> Bool {
  moves_in(lines, :collect) == planned.collections
    and moves_in(lines, :deliver) == planned.deliveries
}

// A stop is made by its first line's shop and action, so its other lines have to share them.
spec fn are_in_stops(lines: [TripLine]) -> Bool {
  every at, line in lines {
    every earlier in lines[..at] {
      earlier.stop < line.stop
        or (earlier.stop == line.stop
          and earlier.shop_id == line.shop_id
          and earlier.action == line.action)
    }
  }
}

fn into_stops(trip_id: Int, planned: Plan) -> List<TripLine> {
  claim are_lines_of(planned, result)
  claim are_in_stops(result)
  claim every line in result { line.trip_id == trip_id and line.moved is none }

  var lines = List<TripLine>()
  for at, move in planned.collections {
    invariant moves_in(lines, :collect) == planned.collections[..at]
      and moves_in(lines, :deliver) == []

    add_line(edit lines, trip_id, :collect, move)
  }

  for at, move in planned.deliveries {
    invariant moves_in(lines, :collect) == planned.collections
      and moves_in(lines, :deliver) == planned.deliveries[..at]

    add_line(edit lines, trip_id, :deliver, move)
  }

  lines
}

// A move joins the last stop if that has the same shop and action, and otherwise starts the next.
fn add_line(edit lines: List<TripLine>, trip_id: Int, action: Action, move: Move) {
  claim if are_in_stops(old lines) { are_in_stops(lines) }

  stop = match lines.last() {
    some(last) if last.shop_id == move.shop_id and last.action == action => last.stop
    some(last) => last.stop + 1
    none => 1
  }

  Move { shop_id, part_id, quantity, top_up } = move
  lines.push(TripLine { trip_id, stop, shop_id, action, part_id, planned: quantity, top_up })
}

// Stops that weren't made are dropped, and what's in the van goes back to the charity's store.
fn close(coordinator: Coordinator, edit tx: Tx, id: Int) -> TripView {
  tx.must_change("update {access.trips_for(coordinator)} set is_open = false where id = {id}")
  view(edit tx, id)
}

// ## Showing

pub data Trip is Json, Row {
  id: Int,
  planned_at: Moment,
  is_open: Bool,
  days: Days?,
  forecast: Forecast,
}

fn list_trips(_: SignedIn<Bearer>, paging: Paging) -> Page<Trip> {
  db.page<Trip>(access.trips(), "id desc", paging.page())
}

data InVan is Json { part_id: Int, quantity: Int }
pub data StopPart is Json { part_id: Int, planned: Size, moved: Size? }
pub data Stop is Json { number: Int, shop_id: Int, action: Action, parts: List<StopPart> }

data TripView is Json {
  id: Int,
  is_open: Bool,
  days: Days?,
  forecast: Forecast,
  load: List<Line>,
  stops: List<Stop>,
  in_van: List<InVan>,
}

pub fn load_of(edit tx: Tx, id: Int) -> List<Line> {
  tx.all<Line>("select * from {access.trip_loads()} where trip_id = {id} order by part_id")
}

pub fn lines_of(edit tx: Tx, id: Int) -> List<TripLine> {
  tx.all<TripLine>(
    "select * from {access.trip_lines()} where trip_id = {id} order by stop, part_id"
  )
}

// Shows the lines of one stop.
pub fn as_stop(lines: [TripLine]) -> Stop {
  require not lines.is_empty()

  parts =
    lines.map(line => StopPart { part_id: line.part_id, planned: line.planned, moved: line.moved })
  Stop { number: lines[0].stop, shop_id: lines[0].shop_id, action: lines[0].action, parts }
}

fn show_trip(_: SignedIn<Bearer>, edit tx: Tx, id: Int) -> TripView { view(edit tx, id) }

fn view(edit tx: Tx, id: Int) -> TripView {
  trip = error.found(tx.find<Trip>(access.trips(), id))
  (load, lines) = (load_of(edit tx, id), lines_of(edit tx, id))
  stops = lines.chunks_by(line => line.stop).map(at_stop => as_stop(at_stop))
  in_van = Van(load, lines).aboard.filter_map((part_id, quantity) => {
    if quantity > 0 { InVan { part_id, quantity } } else { none }
  })

  TripView {
    id,
    is_open: trip.is_open,
    days: trip.days,
    forecast: trip.forecast,
    load,
    stops,
    in_van,
  }
}
