// Who is calling, and which rows they may reach. A statement takes each table from one of these
// functions, so a handler can't write to one without the caller that's needed.

import error
import json { Json }
import keys
import sql { Row }
import server/auth
import server/db { Tx }
import server/http { SignedIn, Staff }
import server/tables
import server/verbs
import ./shelf { Kind }

// ## Callers

// In order of rank, since the library knows a role by its number.
pub type Role = mechanic | shopkeeper | coordinator
pub Role is Json
pub Role is Row

// Whoever signed in, and by which stored token. The admin has none.
pub type Bearer { account_id: Int, token_hash: List<u8>? }

// The first migration adds this account, which is a coordinator.
pub const admin_id = 1

data TokenOwner is Row { id: Int, role: Role }

// The admin's token is a setting. Every other is stored, as its hash.
pub fn sign_in(request: http.SignInRequest, admin_token: keys.Key) -> auth.SignIn<Bearer> {
  proof = auth.verify_key("ADMIN_TOKEN", request.bearer(), admin_token) catch e {
    return auth.key_unavailable(e)
  }

  if proof is not none {
    return auth.by_proof_lookup_with_id(
      proof,
      _ => :found(Bearer { account_id: admin_id, token_hash: none }, Int(Role.coordinator)),
      bearer => "{bearer.account_id}",
    )
  }

  auth.by_hash_with_id(request.bearer(), find_bearer, bearer => "{bearer.account_id}")
}

fn find_bearer(take hash: [u8; 32]) -> auth.LookupResult<Bearer> {
  owner = Accounts.whole().find_by_token<TokenOwner>("token_hash", hash) else return :unknown
  :found(Bearer { account_id: owner.id, token_hash: copy hash[..] }, Int(owner.role))
}

pub data Account is Json, Row { id: Int, name: Text, role: Role, shop_id: Int? }

// A token can be ended while its request is on the way, so each transaction looks again.
fn Bearer.account(self, edit tx: Tx, accounts: sql.Rows<Accounts>) -> Account {
  tx.one<Account>("""
    select * from {accounts}
    where id = {@account_id} and token_hash is not distinct from {@token_hash}
    """)
    else fail error.new(401, code: "token_ended")
}

// Anyone who's signed in, for the routes where their role and their shop matter.
pub check Person { pub account: Account }

pub Person is verbs.Caller<Bearer> {
  checks = ["account"]

  fn admit(take by: SignedIn<Bearer>, _given: (), edit tx: Tx) -> Person {
    Person { account: by.id.account(edit tx, Accounts.readable(by.owner())) }
  }
}

pub check Coordinator { staff: Staff<Bearer> }

pub Coordinator is verbs.Caller<Bearer> {
  checks = ["account"]

  fn admit(take by: Staff<Bearer>, _given: (), edit tx: Tx) -> Coordinator {
    _ = by.id.account(edit tx, Accounts.whole().for_staff(by).read_only())
    Coordinator { staff: by }
  }
}

// Leave to change one shop's stock.
pub check Permit { pub account_id: Int, pub shop_id: Int }

fn Account.runs(self, shop_id: Int) -> Bool {
  @role == :coordinator or (@role == :shopkeeper and @shop_id == shop_id)
}

// A coordinator may report anything, since not every shopkeeper or mechanic has a phone.
pub fn Person.permit_to_report(self, kind: Kind, shop_id: Int) -> Permit {
  claim succeeds == match @account.role {
    :mechanic => kind == :fitting
    :shopkeeper => kind != :fitting and @account.shop_id == shop_id
    :coordinator => true
  }

  claim if succeeds { result.shop_id == shop_id }

  is_allowed = if kind == :fitting { @account.role != :shopkeeper } else { @account.runs(shop_id) }
  if not is_allowed { fail error.forbidden() }
  Permit { account_id: @account.id, shop_id }
}

// This is for a report from `reports_seen_by`, which keeps a mechanic to their own.
pub fn Person.permit_to_withdraw(self, kind: Kind, shop_id: Int) -> Permit {
  claim succeeds == match @account.role {
    :mechanic => kind == :fitting
    :shopkeeper => @account.shop_id == shop_id
    :coordinator => true
  }

  claim if succeeds { result.shop_id == shop_id }

  is_allowed = @account.runs(shop_id) or (@account.role == :mechanic and kind == :fitting)
  if not is_allowed { fail error.forbidden() }
  Permit { account_id: @account.id, shop_id }
}

pub fn Person.permit_to_make_stop(self, shop_id: Int) -> Permit {
  claim succeeds
    == (@account.role == :coordinator
      or (@account.role == :shopkeeper and @account.shop_id == shop_id))
  claim if succeeds { result.shop_id == shop_id }

  if not @account.runs(shop_id) { fail error.forbidden() }
  Permit { account_id: @account.id, shop_id }
}

// ## Tables

pub type Accounts {}

Accounts is tables.OfMember {
  name = "account"
  member_column = "id"
}

pub fn accounts_for(coordinator: Coordinator) -> sql.Writable<Accounts, sql.Everyone> {
  Accounts.whole().for_staff(coordinator.staff)
}

// ### The catalog and the map
// Anyone who's signed in may read these, and only a coordinator may change them.

pub type Parts {}
Parts is tables.Shared { name = "part" }
pub fn parts() -> sql.Rows<Parts> { Parts.rows().read_only() }
pub fn parts_for(_: Coordinator) -> sql.Writable<Parts, sql.Everyone> { Parts.rows() }

pub type Models {}
Models is tables.Shared { name = "model" }
pub fn models() -> sql.Rows<Models> { Models.rows().read_only() }
pub fn models_for(_: Coordinator) -> sql.Writable<Models, sql.Everyone> { Models.rows() }

pub type Repairs {}
Repairs is tables.Shared { name = "repair" }
pub fn repairs() -> sql.Rows<Repairs> { Repairs.rows().read_only() }
pub fn repairs_for(_: Coordinator) -> sql.Writable<Repairs, sql.Everyone> { Repairs.rows() }

pub type RepairParts {}
RepairParts is tables.Shared { name = "repair_part" }
pub fn repair_parts() -> sql.Rows<RepairParts> { RepairParts.rows().read_only() }

pub fn repair_parts_for(_: Coordinator) -> sql.Writable<RepairParts, sql.Everyone> {
  RepairParts.rows()
}

pub type Shops {}
Shops is tables.Shared { name = "shop" }
pub fn shops() -> sql.Rows<Shops> { Shops.rows().read_only() }
pub fn shops_for(_: Coordinator) -> sql.Writable<Shops, sql.Everyone> { Shops.rows() }

pub type Communities {}
Communities is tables.Shared { name = "community" }
pub fn communities() -> sql.Rows<Communities> { Communities.rows().read_only() }

pub fn communities_for(_: Coordinator) -> sql.Writable<Communities, sql.Everyone> {
  Communities.rows()
}

pub type TravelTimes {}
TravelTimes is tables.Shared { name = "travel_time" }
pub fn travel_times() -> sql.Rows<TravelTimes> { TravelTimes.rows().read_only() }

pub fn travel_times_for(_: Coordinator) -> sql.Writable<TravelTimes, sql.Everyone> {
  TravelTimes.rows()
}

pub type Pumps {}
Pumps is tables.Shared { name = "pump" }
pub fn pumps() -> sql.Rows<Pumps> { Pumps.rows().read_only() }
pub fn pumps_for(_: Coordinator) -> sql.Writable<Pumps, sql.Everyone> { Pumps.rows() }

pub type TravelLimit {}
TravelLimit is tables.Shared { name = "travel_limit" }
pub fn travel_limit() -> sql.Rows<TravelLimit> { TravelLimit.rows().read_only() }

pub fn travel_limit_for(_: Coordinator) -> sql.Writable<TravelLimit, sql.Everyone> {
  TravelLimit.rows()
}

// ### Stock, and the reports that change it

pub type Stock {}

Stock is tables.Shared {
  name = "stock"
  fixed = ["shop_id", "part_id"]
}

pub fn stock() -> sql.Rows<Stock> { Stock.rows().read_only() }

pub fn stock_at(permit: Permit) -> sql.Writable<Stock, sql.Everyone> {
  Stock.rows().restrict_to("shop_id = {permit.shop_id}")
}

pub type Reports {}

Reports is tables.Shared {
  name = "report"
  fixed = ["kind", "shop_id", "reference", "account_id"]
}

pub fn reports_at(permit: Permit) -> sql.Writable<Reports, sql.Everyone> {
  Reports.rows().restrict_to("shop_id = {permit.shop_id}")
}

// A shopkeeper sees all that changed their stock, and a mechanic sees their own fittings.
pub fn reports_seen_by(person: Person) -> sql.Rows<Reports> {
  reports = Reports.rows().read_only()
  match person.account.role {
    :mechanic => reports.where("account_id = {person.account.id}")
    :shopkeeper => reports.where("shop_id = {person.account.shop_id}")
    :coordinator => reports
  }
}

pub type ReportLines {}
ReportLines is tables.Shared { name = "report_line" }

// Join these to reports that the caller may see.
pub fn report_lines() -> sql.Rows<ReportLines> { ReportLines.rows().read_only() }

pub fn report_lines_at(permit: Permit) -> sql.Writable<ReportLines, sql.Everyone> {
  ReportLines.rows().restrict_to("shop_id = {permit.shop_id}")
}

// ### Trips
// Anyone who's signed in may see what's coming, and only a coordinator may plan it.

pub type Trips {}
Trips is tables.Shared { name = "trip" }
pub fn trips() -> sql.Rows<Trips> { Trips.rows().read_only() }
pub fn trips_for(_: Coordinator) -> sql.Writable<Trips, sql.Everyone> { Trips.rows() }

pub type TripLoads {}
TripLoads is tables.Shared { name = "trip_load" }
pub fn trip_loads() -> sql.Rows<TripLoads> { TripLoads.rows().read_only() }
pub fn trip_loads_for(_: Coordinator) -> sql.Writable<TripLoads, sql.Everyone> { TripLoads.rows() }

pub type TripLines {}
TripLines is tables.Shared { name = "trip_line" }
pub fn trip_lines() -> sql.Rows<TripLines> { TripLines.rows().read_only() }
pub fn trip_lines_for(_: Coordinator) -> sql.Writable<TripLines, sql.Everyone> { TripLines.rows() }

pub fn trip_lines_at(permit: Permit) -> sql.Writable<TripLines, sql.Everyone> {
  TripLines.rows().restrict_to("shop_id = {permit.shop_id}")
}
