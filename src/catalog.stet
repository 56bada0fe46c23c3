// The parts that the charity supplies, the models of pump, and the parts that each repair needs.
import error
import json { Json }
import sql { Row }
import server/db { Page, Tx }
import server/http { Created, SignedIn }
import server/verbs { Verbs }
import ./access { Bearer, Coordinator }
import ./api { Added, Line, Name, Named, NewName, Paging, SomeLines }

pub fn add_routes(edit router: http.Router<Bearer>) {
  router.read("GET /parts", list_parts)
  router.change("POST /parts", add_part)
  router.read("GET /models", list_models)
  router.change("POST /models", add_model)
  router.query("GET /models/:id", show_model)
  router.change("POST /models/:id/repairs", add_repair)
  router.change("PUT /repairs/:id", replace_repair)
  router.change("DELETE /repairs/:id", remove_repair)
}

fn list_parts(_: SignedIn<Bearer>, paging: Paging) -> Page<Named> {
  db.page<Named>(access.parts(), "id", paging.page())
}

// Under the collation "C", `lower` changes just A to Z, whatever the database's language.
fn add_part(coordinator: Coordinator, edit tx: Tx, new: NewName) -> Created<Added> {
  alike = tx.one<Int>("""
    select id from {access.parts()}
    where lower(btrim(name) collate "C") = lower(btrim({new.name}) collate "C") limit 1
    """)

  if alike is not none { fail error.conflict(code: "name_taken") }
  added = tx.execute_one<Added>("""
    insert into {access.parts_for(coordinator)} (name) values ({new.name})
    on conflict (name) do nothing returning id
    """)

  Created(added else fail error.conflict(code: "name_taken"))
}

// Fails with 400 if a line names a part that isn't in the catalog.
pub fn check_parts(edit tx: Tx, lines: [Line]) {
  ids = lines.map(line => line.part_id)
  known = Set.of(tx.all<Int>("select id from {access.parts()} where id = any({ids})"))
  if ids.filter(id => not known.has(id)).min() is some(id) {
    fail error.bad_request("There is no part {id}.", code: "unknown_part")
  }
}

fn list_models(_: SignedIn<Bearer>, paging: Paging) -> Page<Named> {
  db.page<Named>(access.models(), "id", paging.page())
}

fn add_model(coordinator: Coordinator, edit tx: Tx, new: NewName) -> Created<Added> {
  added = tx.execute_one<Added>("""
    insert into {access.models_for(coordinator)} (name) values ({new.name})
    on conflict (name) do nothing returning id
    """)

  Created(added else fail error.conflict(code: "name_taken"))
}

// How many times a year 100 pumps need a repair.
pub type Rate = Int where 0 <= it <= 10_000

data RepairRow is Row { id: Int, name: Text, per_100_pumps: Rate }
data RepairView is Json { id: Int, name: Text, per_100_pumps: Rate, parts: List<Line> }
data ModelView is Json { id: Int, name: Text, repairs: List<RepairView> }

fn show_model(_: SignedIn<Bearer>, edit tx: Tx, id: Int) -> ModelView {
  model = error.found(tx.find<Named>(access.models(), id))
  found = tx.all<RepairRow>("select * from {access.repairs()} where model_id = {id} order by id")

  var repairs = List<RepairView>()
  for repair in found {
    parts = tx.all<Line>(
      "select * from {access.repair_parts()} where repair_id = {repair.id} order by part_id"
    )
    repairs.push(RepairView {
      id: repair.id,
      name: repair.name,
      per_100_pumps: repair.per_100_pumps,
      parts,
    })
  }

  ModelView { id, name: model.name, repairs }
}

// A repair has to need a part, or it would count as covered everywhere. Planning slows as
// the lists grow.
type PartsList = SomeLines where it.size <= 100, "must have up to 100 parts"
data NewRepair is Json { name: Name, parts: PartsList, per_100_pumps: Rate? }

fn add_repair(coordinator: Coordinator, edit tx: Tx, id: Int, new: NewRepair) -> Created<Added> {
  model = error.found(tx.find<Named>(access.models(), id))
  added = tx.execute_one<Added>("""
    insert into {access.repairs_for(coordinator)} (model_id, name, per_100_pumps)
    values ({model.id}, {new.name}, {new.per_100_pumps else 0})
    on conflict (model_id, name) do nothing returning id
    """)
    else fail error.conflict(code: "name_taken")

  set_parts(coordinator, edit tx, added.id, new.parts)
  Created(added)
}

fn replace_repair(coordinator: Coordinator, edit tx: Tx, id: Int, new: NewRepair) {
  rows = access.repairs_for(coordinator)
  renamed = tx.try_execute("""
    update {rows}
    set name = {new.name}, per_100_pumps = coalesce({new.per_100_pumps}, per_100_pumps)
    where id = {id}
    """) catch e {
    if e.cause is :duplicate(_) { fail error.conflict(code: "name_taken") }
    fail e
  }

  if renamed == 0 { fail error.not_found() }
  set_parts(coordinator, edit tx, id, new.parts)
}

fn remove_repair(coordinator: Coordinator, edit tx: Tx, id: Int) {
  tx.must_change("delete from {access.repairs_for(coordinator)} where id = {id}")
}

data RepairPart is Row { repair_id: Int, line: Line }

fn set_parts(coordinator: Coordinator, edit tx: Tx, repair_id: Int, parts: [Line]) {
  check_parts(edit tx, parts)
  rows = access.repair_parts_for(coordinator)
  tx.execute("delete from {rows} where repair_id = {repair_id}")
  _ = tx.insert_all(rows, parts.map(line => RepairPart { repair_id, line }))
}
