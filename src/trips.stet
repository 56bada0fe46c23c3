// Restocking trips. Only one is open at a time, since a second plan would fill the same gaps.
import error
import json { Json }
import sql { Row }
import server/db { Page, Tx }
import server/http { Created, SignedIn }
import server/row
import server/verbs { Verbs }
import ./access { Coordinator }
import ./api { Line, Lines, Paging }
import ./plan { Forecast, Plan }
import ./survey

pub fn add_routes(edit router: http.Router<Text>) {
  router.read("GET /trips", list_trips)
  router.query("GET /trips/:id", show_trip)
  router.change("POST /trips/:id/close", close)

  // The search keeps a few copies of every community's totals for every part.
  router.with(http.Options { time_limit: 2m, memory: 2 << 30 }, slow => {
    slow.change_after("POST /trips", work_out, save)
  })
}

pub type Action = collect | deliver
pub Action is Json
pub Action is Row

// One part at one stop. `moved` is none until the stop has been made.
pub data TripLine is Row {
  trip_id: Int,
  stop: Int,
  shop_id: Int,
  action: Action,
  part_id: Int,
  planned: Size,
  moved: Size? = none,
}

// ## Planning

type ShopCount = Int where 1 <= it <= 100_000
data NewTrip is Json { load: Lines, max_shops: ShopCount = 100_000 }
data Proposal { load: List<Line>, plan: Plan }

// This can take seconds, so it runs before the transaction. The stock may have changed by the time
// it's saved, as it may before the van arrives, and so each collection is checked when it's made.
fn work_out(
  _: Coordinator,
  take _key: http.CallKey,
  request: http.Request,
  new: NewTrip,
) -> Proposal {
  found = db.snapshot(tx => {
    api.check_parts(edit tx, new.load)
    check_none_open(edit tx)
    survey.everywhere(edit tx)
  })

  load = Map.of(new.load, line => (line.part_id, Size(line.quantity)))
  planned = request.compute(() => plan.plan_trip(found.network, found.stock, load, new.max_shops))
  Proposal { load: new.load, plan: planned }
}

fn check_none_open(edit tx: Tx) {
  if tx.one<Int>("select id from {access.trips()} where is_open") is some(id) {
    fail error.conflict("Close trip {id} first.", code: "trip_open")
  }
}

data Loaded is Row { trip_id: Int, line: Line }

fn save(coordinator: Coordinator, edit tx: Tx, proposal: Proposal) -> Created<TripView> {
  check_none_open(edit tx)
  forecast = proposal.plan.forecast
  trip_id = row.required(tx.execute_one<Int>("""
    insert into {access.trips_for(coordinator)}
      (people_gaining, people_gaining_first_repair, communities_gaining)
    values ({forecast.people_gaining}, {forecast.people_gaining_first_repair},
      {forecast.communities_gaining}::bigint[])
    returning id
    """))

  _ = tx.insert_all(
    access.trip_loads_for(coordinator),
    proposal.load.map(line => Loaded { trip_id, line }),
  )
  _ = tx.insert_all(access.trip_lines_for(coordinator), into_stops(trip_id, proposal.plan))
  Created(view(edit tx, trip_id))
}

fn into_stops(trip_id: Int, planned: Plan) -> List<TripLine> {
  var lines = List<TripLine>(), stop = 0
  for (action, moves) in [
    (Action.collect, planned.collections),
    (Action.deliver, planned.deliveries),
  ] {
    for at_shop in moves.chunks_by(move => move.shop_id) {
      stop += 1
      for move in at_shop {
        lines.push(TripLine {
          trip_id,
          stop,
          shop_id: move.shop_id,
          action,
          part_id: move.part_id,
          planned: move.quantity,
        })
      }
    }
  }

  lines
}

// Stops that weren't made are dropped, and what's in the van goes back to the charity's store.
fn close(coordinator: Coordinator, edit tx: Tx, id: Int) -> TripView {
  tx.must_change("update {access.trips_for(coordinator)} set is_open = false where id = {id}")
  view(edit tx, id)
}

// ## Showing

pub data Trip is Json, Row { id: Int, planned_at: Moment, is_open: Bool, forecast: Forecast }

fn list_trips(_: SignedIn<Text>, paging: Paging) -> Page<Trip> {
  db.page<Trip>(access.trips(), "id desc", paging.page())
}

data InVan is Json { part_id: Int, quantity: Int }
pub data StopPart is Json { part_id: Int, planned: Size, moved: Size? }
pub data Stop is Json { number: Int, shop_id: Int, action: Action, parts: List<StopPart> }

data TripView is Json {
  id: Int,
  is_open: Bool,
  forecast: Forecast,
  load: List<Line>,
  stops: List<Stop>,
  in_van: List<InVan>,
}

pub fn load_of(edit tx: Tx, id: Int) -> List<Line> {
  tx.all<Line>("select * from {access.trip_loads()} where trip_id = {id} order by part_id")
}

pub fn lines_of(edit tx: Tx, id: Int) -> List<TripLine> {
  tx.all<TripLine>(
    "select * from {access.trip_lines()} where trip_id = {id} order by stop, part_id"
  )
}

// What's in the van after the stops that have been made, by part.
pub fn van(load: [Line], lines: [TripLine]) -> Map<Int, Int> {
  var aboard = Map.of(load, line => (line.part_id, Int(line.quantity)))
  for line in lines {
    moved = line.moved else continue
    aboard.get_or_insert(line.part_id, 0) += if line.action == :collect { moved } else { -moved }
  }

  aboard
}

// Shows the lines of one stop.
pub fn as_stop(lines: [TripLine]) -> Stop {
  require not lines.is_empty()

  parts =
    lines.map(line => StopPart { part_id: line.part_id, planned: line.planned, moved: line.moved })
  Stop { number: lines[0].stop, shop_id: lines[0].shop_id, action: lines[0].action, parts }
}

fn show_trip(_: SignedIn<Text>, edit tx: Tx, id: Int) -> TripView { view(edit tx, id) }

fn view(edit tx: Tx, id: Int) -> TripView {
  trip = error.found(tx.find<Trip>(access.trips(), id))
  (load, lines) = (load_of(edit tx, id), lines_of(edit tx, id))
  stops = lines.chunks_by(line => line.stop).map(at_stop => as_stop(at_stop))
  in_van = van(load, lines).filter_map((part_id, quantity) => {
    if quantity > 0 { InVan { part_id, quantity } } else { none }
  })

  TripView { id, is_open: trip.is_open, forecast: trip.forecast, load, stops, in_van }
}
