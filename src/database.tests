import keys
import sql
import server/scenarios
import server/test_db
import ./main
import ./samples { bearing }
import ./scene {
  add_district, admin, close_trip, deliver, fit, on_hand, plan_trip, sell, stop_at, tsoka,
  with_server,
}

with scenarios, Keys, keys.KeyChecks = scene.fake_keys()

// Tsoka has four bearings left of six, and a trip is to take two of them to Mpale.
fn with_records(steps: fn()) {
  with_server(() => {
    add_district()
    _ = deliver(admin(), tsoka, "1", [(bearing, 6)])
    _ = sell(admin(), tsoka, "1", [(bearing, 2)])
    _ = fit(admin(), tsoka, tsoka, "1", [(bearing, 2)])
    _ = plan_trip([])
    steps()
  })
}

fn is_refused(statements: [Sql]) -> Bool {
  with db.Pool = db.new_pool(), db.Db = test_db.of_scene() {
    db.transaction(tx => {
      for statement in statements { tx.execute(db.unchecked(statement)) }
    }) catch _ {
      return true
    }
  }

  false
}

test "the database refuses stock that its records don't add up to" {
  with_records(() => {
    expect not is_refused(["update stock set quantity = 4"])
    expect is_refused(["update stock set quantity = 2"])  // The sold and fitted parts, taken twice.
    expect is_refused(["update report set is_withdrawn = true where kind = 'delivery'"])
    expect is_refused(["update report_line set quantity = 3 where report_id = 2"])
    expect is_refused(["update trip_line set moved = 2 where action = 'collect'"])
  })
}

test "the database counts a fitting only while its receipt has no sale" {
  with_records(() => {
    overfitted: Sql = "update report_line set quantity = 3 where report_id = 3"
    unsold: Sql = "update report set is_withdrawn = true where id = 2"
    expect is_refused([overfitted, "update stock set quantity = 3"])
    expect is_refused([overfitted, unsold])
    expect not is_refused([overfitted])
    expect not is_refused([unsold, "update stock set quantity = 3"])

    // This sale has no line for the bearing's shelf.
    sale: Sql =
      "insert into report (kind, shop_id, reference, account_id) values ('sale', 3, '1', 1)"
    expect is_refused([sale])
    expect not is_refused([sale, "update stock set quantity = 6"])
  })
}

test "the database refuses a delivery of parts that were never in the van" {
  with_records(() => {
    collected: List<Sql> = [
      "update trip_line set moved = 2 where action = 'collect'",
      "update stock set quantity = 2",
    ]
    delivered: List<Sql> = [
      "update trip_line set moved = 2 where action = 'deliver'",
      "insert into stock values (1, 3, 2)",
    ]
    expect is_refused(delivered)
    expect not is_refused(collected + delivered)
  })
}

test "the database refuses a report for a shelf that has no stock on record" {
  with_records(() => {
    line: Sql = "insert into report_line values (9, 1, 3, 5)"
    sale: Sql =
      "insert into report (id, kind, shop_id, reference, account_id) values (9, 'sale', 1, '9', 1)"
    delivery: Sql = "insert into report (id, kind, shop_id, reference, account_id) values (9, 'delivery', 1, '9', 1)"
    expect is_refused([sale, line]) and is_refused([delivery, line])
    expect not is_refused([delivery, line, "insert into stock values (1, 3, 5)"])
  })
}

test "the database refuses a stop for a shelf that has no stock on record" {
  with_records(() => {
    _ = stop_at(admin(), 1)
    delivered: Sql = "update trip_line set moved = 2 where action = 'deliver'"
    expect is_refused([delivered])
    expect not is_refused([delivered, "insert into stock values (1, 3, 2)"])
  })
}

test "the database keeps the stock of a shelf that has reports or stops" {
  with_records(() => {
    expect is_refused(["delete from stock"])
    expect is_refused(["update stock set part_id = 1, quantity = 0"])

    for number in 1..=2 { _ = stop_at(admin(), number) }
    expect is_refused(["delete from stock where shop_id = 1"])
  })
}

// ## Upgrades

// A step doesn't show its name, so it's found by words that only its statement has.
fn position_of_step(words: Str) -> Int {
  has_words = Migrations.steps.map(step => step.statement().with_placeholders().contains(words))
  expect has_words.count(it => it) == 1
  has_words.find(true) else panic("one step has these words")
}

fn steps_before(words: Str) -> List<db.Step> { copy Migrations.steps[..position_of_step(words)] }
fn steps_through(words: Str) -> List<db.Step> { copy Migrations.steps[..=position_of_step(words)] }

// The steps that had run while punctuation between letters still counted.
fn older_steps() -> List<db.Step> { steps_before("add constraint reported_shelf_has_stock") }

const one_pump: Sql = """
  insert into model (name) values ('Afridev');
  insert into community (name, people) values ('Mpale', 300);
  insert into pump values (1, 'Borehole', 1, 1, false)
  """

// Of ten seals, two were sold and fitted under two spellings and so left twice, and a trip
// collected one.
const older_rows: List<Sql> = [
  one_pump,
  "insert into shop (name) values ('Mpale')",
  "insert into part (name) values ('U-seal')",
  """
    insert into report (kind, shop_id, reference, pump_id, fitted_on, account_id) values
      ('delivery', 1, 'D-N-O-1-23-A', null, null, 1),
      ('sale', 1, 'M-G-42', null, null, 1),
      ('fitting', 1, 'MG-42', 1, '2027-01-08', 1);
    insert into report_line values (1, 1, 1, 10), (2, 1, 1, 2), (3, 1, 1, 2);
    insert into trip values (1, now(), true, 0, 0, array[1]);
    insert into trip_line values (1, 1, 1, 'collect', 1, 1, 1);
    insert into stock values (1, 1, 5)
    """,
]

test "an upgrade gives back the parts that two spellings of a receipt took twice" {
  test_db.run(main.main, older_steps(), inserts: older_rows, () => {
    expect on_hand(1, 1) == 7
    expect admin().get("/reports/1").text_at("report.reference") == "DNO-1-23-A"
    expect sell(admin(), 1, "M.G. 42", [(1, 2)]).body == `{"id":2,"is_repeat":true}`
    expect admin().delete("/reports/2").status() == 204 and on_hand(1, 1) == 7

    // An older build that's still serving can't store the old spelling.
    expect is_refused(["update report set reference = 'D-N-1' where id = 1"])
    expect not is_refused(["update report set reference = 'DN-1' where id = 1"])
  })
}

test "an upgrade changes no report if one sale stands under two spellings" {
  twin: Sql = """
    insert into report (kind, shop_id, reference, account_id) values ('sale', 1, 'MG-42', 1);
    insert into report_line values (4, 1, 1, 1)
    """

  test_db.run(main.main, older_steps(), autostart: false, inserts: older_rows + [twin], () => {
    ended = scenarios.run_command("")
    expect ended.exit_code == 2 and ended.stderr.contains("join_letters_in_references")
    expect test_db.rows("select reference from report where id = 2") == [["M-G-42"]]
  })
}

test "an upgrade ends a token that was issued for the admin, and no other" {
  issued: List<Sql> = [
    "update account set token_hash = 'one'",
    "insert into account (name, role, token_hash) values ('thoko', 'coordinator', 'two')",
  ]

  test_db.run(main.main, older_steps(), inserts: issued, () => {
    expect test_db.rows("select name from account where token_hash is not null") == [["thoko"]]
    expect is_refused(["update account set token_hash = 'one' where id = 1"])
  })
}

// Mpale had four seals and a rod. R-17 sold two seals, and its job was reported under two dates.
// Chisi had nine seals and two rods, and trips took two seals and left one. Its R-17 has a fitting
// and a withdrawn sale, and its R-18 has a fitting of a rod that wasn't sold.
const overfitted_rows: List<Sql> = [
  one_pump,
  """
    insert into shop (name) values ('Mpale'), ('Chisi');
    insert into part (name) values ('U-seal'), ('Rod');
    insert into report (kind, shop_id, reference, pump_id, fitted_on, account_id, is_withdrawn) values
      ('delivery', 1, 'D-1', null, null, 1, false),
      ('sale', 1, 'R-17', null, null, 1, false),
      ('fitting', 1, 'R-17', 1, '2027-01-05', 1, false),
      ('fitting', 1, 'R-17', 1, '2027-01-06', 1, false),
      ('delivery', 2, 'R-17', null, null, 1, false),
      ('sale', 2, 'R-17', null, null, 1, true),
      ('fitting', 2, 'R-17', 1, '2027-01-05', 1, false),
      ('sale', 2, 'R-18', null, null, 1, false),
      ('fitting', 2, 'R-18', 1, '2027-01-05', 1, false),
      ('fitting', 2, 'R-18', 1, '2027-01-06', 1, true);
    insert into trip values (1, now(), false, 0, 0, array[1]), (2, now(), false, 0, 0, array[1]);
    insert into trip_load values (2, 1, 1);
    with reported as (
      insert into report_line values
        (1, 1, 1, 4), (1, 1, 2, 1), (2, 1, 1, 2), (3, 1, 1, 2), (4, 1, 1, 2),
        (5, 2, 1, 9), (5, 2, 2, 2), (6, 2, 1, 1), (7, 2, 1, 3),
        (8, 2, 1, 2), (9, 2, 1, 1), (9, 2, 2, 1), (10, 2, 2, 1)
    ), visited as (
      insert into trip_line values (1, 1, 2, 'collect', 1, 2, 2), (2, 1, 2, 'deliver', 1, 1, 1)
    )
    insert into stock values (1, 1, 0), (1, 2, 1), (2, 1, 3), (2, 2, 1)
    """,
]

fn start_server() {
  scenarios.start([])
  expect scenarios.becomes_true(1m, () => admin().get("/healthz").end is :status(200))
}

test "an upgrade gives back what was fitted beyond what was sold, once, and changes no report" {
  // At this point, a receipt took the larger of what was sold and what was fitted.
  steps = steps_through("add constraint admin_has_no_stored_token")
  test_db.run(main.main, steps, autostart: false, inserts: overfitted_rows, () => {
    reports: Sql = """
      select report::text, line::text from report join report_line line on report_id = id
      order by id, part_id
      """

    before = test_db.rows(reports)
    for _ in 0..2 {
      start_server()
      expect [on_hand(1, 1), on_hand(1, 2), on_hand(2, 1), on_hand(2, 2)] == [2, 1, 3, 2]
      expect test_db.rows(reports) == before
      scenarios.kill()
    }
  })
}

test "no report is saved between correcting the stock and adding its new rule" {
  steps = steps_through("add constraint reports_are_paused")
  test_db.run(
    main.main,
    steps,
    autostart: false,
    inserts: ["insert into shop values (1, 'Mpale')"],
    () => {
      sale: Sql =
        "insert into report (kind, shop_id, reference, account_id) values ('sale', 1, '1', 1)"
      expect not is_refused(["update shop set name = 'Chisi'"]) and is_refused([sale])
      start_server()
      expect not is_refused([sale])
    },
  )
}

// The rows of `scene.add_seals_district`, apart from the rate, which the earliest builds didn't
// have.
const seals_district: Sql = """
  insert into shop (name) values ('A'), ('B'), ('C');
  insert into part (name) values ('seal');
  insert into model (name) values ('Afridev');
  insert into repair (model_id, name) values (1, 'New seals');
  insert into repair_part values (1, 1, 2);
  insert into community (name, people) values ('Mpale', 300), ('Chiwe', 500);
  insert into travel_time values (1, 1, 20), (2, 2, 20);
  insert into pump (name, community_id, model_id, is_retired)
    select 'Borehole', unnest(array[1, 1, 1, 1, 2, 2]), 1, false
  """

const yearly_rate: Sql = "update repair set per_100_pumps = 100"

// Shop A's four seals are its target for two repairs, and an open trip is to take two of them to B.
const rows_before_rates: List<Sql> = [
  seals_district,
  """
    insert into repair (model_id, name) values (1, 'Valve');
    insert into repair_part values (2, 1, 2);
    insert into report (kind, shop_id, reference, account_id) values ('delivery', 1, '1', 1);
    with reported as (insert into report_line values (1, 1, 1, 4))
    insert into stock values (1, 1, 4);
    insert into trip values (1, now(), true, 500, 500, array[2]);
    insert into trip_line values (1, 1, 1, 'collect', 1, 2, null), (1, 2, 2, 'deliver', 1, 2, null)
    """,
]

test "an upgrade starts every rate at 0, and its open trip is finished as before" {
  steps = steps_before("add column per_100_pumps")
  test_db.run(main.main, steps, inserts: rows_before_rates, () => {
    for at in 0..2 {
      expect admin().get("/models/1").int_at("repairs.{at}.per_100_pumps") == 0
    }

    for number in 1..=2 { expect stop_at(admin(), number).int_at("parts.0.moved") == 2 }
    expect close_trip().json_at("forecast")
      == `{"people_gaining":500,"people_gaining_first_repair":500,"communities_gaining":[2]}`
  })
}

fn steps_before_turns() -> List<db.Step> { steps_before("add column turn") }

// An open trip has left eight of its 20 seals at shop A, and is to leave four at B.
const rows_before_turns: List<Sql> = [
  seals_district,
  yearly_rate,
  """
    insert into trip values (1, now(), true, 800, 800, array[1, 2], 365, '[]');
    insert into trip_load values (1, 1, 20);
    with visited as (
      insert into trip_line values (1, 1, 1, 'deliver', 1, 8, 8), (1, 2, 2, 'deliver', 1, 4, null)
    )
    insert into stock values (1, 1, 8)
    """,
]

test "a stop that was made before an upgrade can be withdrawn" {
  test_db.run(main.main, steps_before_turns(), inserts: rows_before_turns, () => {
    made = admin().get("/trips/1").body
    expect on_hand(1, 1) == 8 and scene.people_with_a_repair() == 300
    for number in [1, 1, 2] {
      expect scene.withdraw_at(admin(), number).status() == 204
      expect on_hand(1, 1) == 0 and scene.people_with_a_repair() == 0
      expect admin().get("/needs?days=365").json_at("load") == scene.lines([(1, 12)])
      expect admin().get("/trips/1").body
        == made.replace(`,"moved":8`, "").replace(`"quantity":12`, `"quantity":20`)
    }
  })
}

// A trip with one seal collected another at shop C, and then left one at A and one at B. Both
// villages reach all three.
const rows_of_a_finished_trip: List<Sql> = [
  seals_district,
  yearly_rate,
  """
    insert into travel_time values (1, 2, 40), (1, 3, 40), (2, 1, 40), (2, 3, 40);
    insert into report (kind, shop_id, reference, account_id) values ('delivery', 3, '1', 1);
    insert into trip values (1, now(), true, 800, 800, array[1, 2], 365, '[]');
    insert into trip_load values (1, 1, 1);
    with reported as (insert into report_line values (1, 3, 1, 1)), visited as (
      insert into trip_line values
        (1, 1, 3, 'collect', 1, 1, 1), (1, 2, 1, 'deliver', 1, 1, 1), (1, 3, 2, 'deliver', 1, 1, 1)
    )
    insert into stock values (1, 1, 1), (2, 1, 1), (3, 1, 0)
    """,
]

test "all the stops that were made before an upgrade can be withdrawn" {
  steps = steps_before_turns()
  test_db.run(main.main, steps, inserts: rows_of_a_finished_trip, () => {
    expect scene.withdraw_at(admin(), 3).status() == 204
    expect on_hand(2, 1) == 0 and scene.in_van(1) == 1
    for number in each([1, 2], [2, 1]) { expect scene.withdraw_at(admin(), number).status() == 204 }

    expect [on_hand(1, 1), on_hand(2, 1), on_hand(3, 1), scene.in_van(1)] == [0, 0, 1, 1]
  })
}

test "a trip that's open at an upgrade tops up as it would have before" {
  short: Sql = "update trip_load set quantity = 9"
  steps = steps_before_turns()
  test_db.run(main.main, steps, inserts: rows_before_turns + [short], () => {
    expect scene.withdraw_at(admin(), 1).status() == 204
    expect [1, 2].map(number => stop_at(admin(), number).int_at("parts.0.moved")) == [8, 1]
  })
}

// Shop A had ten seals, and one was fitted.
const rows_with_slips: List<Sql> = [
  one_pump,
  """
    insert into shop (name) values ('A');
    insert into part (name) values ('seal'), ('Seal'), (' Rod ');
    insert into report (kind, shop_id, reference, pump_id, fitted_on, account_id) values
      ('delivery', 1, '1', null, null, 1), ('fitting', 1, '7', 1, '9999-12-31', 1);
    with reported as (insert into report_line values (1, 1, 1, 10), (2, 1, 1, 1))
    insert into stock values (1, 1, 9)
    """,
]

test "slips of typing that were saved before an upgrade stay, and can't be made again" {
  test_db.run(main.main, steps_before("part_by_plain_name"), inserts: rows_with_slips, () => {
    for name in ["SEAL", "rod"] {
      expect admin().post("/parts", scene.named(name)).status() == 409
    }

    expect test_db.rows("select name from part order by id") == [["seal"], ["Seal"], [" Rod "]]

    expect fit(admin(), 1, 1, "7", [(1, 1)], on: "9999-12-31").body == `{"id":2,"is_repeat":true}`
    expect on_hand(1, 1) == 9 and admin().delete("/reports/2").status() == 204
    expect fit(admin(), 1, 1, "7", [(1, 1)], on: "9999-12-31").status() == 400
    expect on_hand(1, 1) == 10
  })
}
