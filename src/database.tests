import keys
import sql
import server/scenarios
import server/test_db
import ./main
import ./samples { bearing }
import ./scene {
  add_district, admin, deliver, fit, on_hand, plan_trip, sell, stop_at, tsoka, with_server,
}

with scenarios, Keys, keys.KeyChecks = scene.fake_keys()

// Tsoka has four bearings left of six, and a trip is to take two of them to Mpale.
fn with_records(steps: fn()) {
  with_server(() => {
    add_district()
    _ = deliver(admin(), tsoka, "1", [(bearing, 6)])
    _ = sell(admin(), tsoka, "1", [(bearing, 2)])
    _ = fit(admin(), tsoka, tsoka, "1", [(bearing, 2)])
    _ = plan_trip([])
    steps()
  })
}

fn is_refused(statements: [Sql]) -> Bool {
  with db.Pool = db.new_pool(), db.Db = test_db.of_scene() {
    db.transaction(tx => {
      for statement in statements { tx.execute(db.unchecked(statement)) }
    }) catch _ {
      return true
    }
  }

  false
}

test "the database refuses stock that its records don't add up to" {
  with_records(() => {
    expect not is_refused(["update stock set quantity = 4"])
    expect is_refused(["update stock set quantity = 2"])  // The sold and fitted parts, taken twice.
    expect is_refused(["update report set is_withdrawn = true where kind = 'delivery'"])
    expect is_refused(["update report_line set quantity = 3 where report_id = 3"])
    expect is_refused(["update trip_line set moved = 2 where action = 'collect'"])
  })
}

test "the database refuses a delivery of parts that were never in the van" {
  with_records(() => {
    collected: List<Sql> = [
      "update trip_line set moved = 2 where action = 'collect'",
      "update stock set quantity = 2",
    ]
    delivered: List<Sql> = [
      "update trip_line set moved = 2 where action = 'deliver'",
      "insert into stock values (1, 3, 2)",
    ]
    expect is_refused(delivered)
    expect not is_refused(collected + delivered)
  })
}

test "the database refuses a report for a shelf that has no stock on record" {
  with_records(() => {
    line: Sql = "insert into report_line values (9, 1, 3, 5)"
    sale: Sql =
      "insert into report (id, kind, shop_id, reference, account_id) values (9, 'sale', 1, '9', 1)"
    delivery: Sql = "insert into report (id, kind, shop_id, reference, account_id) values (9, 'delivery', 1, '9', 1)"
    expect is_refused([sale, line]) and is_refused([delivery, line])
    expect not is_refused([delivery, line, "insert into stock values (1, 3, 5)"])
  })
}

test "the database refuses a stop for a shelf that has no stock on record" {
  with_records(() => {
    _ = stop_at(admin(), 1)
    delivered: Sql = "update trip_line set moved = 2 where action = 'deliver'"
    expect is_refused([delivered])
    expect not is_refused([delivered, "insert into stock values (1, 3, 2)"])
  })
}

test "the database keeps the stock of a shelf that has reports or stops" {
  with_records(() => {
    expect is_refused(["delete from stock"])
    expect is_refused(["update stock set part_id = 1, quantity = 0"])

    for number in 1..=2 { _ = stop_at(admin(), number) }
    expect is_refused(["delete from stock where shop_id = 1"])
  })
}

// The steps that had run while punctuation between letters still counted.
const older_steps = 11

// Of ten seals, two were sold and fitted under two spellings and so left twice, and a trip
// collected one.
const older_rows: List<Sql> = [
  "insert into shop (name) values ('Mpale')",
  "insert into part (name) values ('U-seal')",
  "insert into model (name) values ('Afridev')",
  "insert into community (name, people) values ('Mpale', 300)",
  "insert into pump values (1, 'Borehole', 1, 1, false)",
  """
    insert into report (kind, shop_id, reference, pump_id, fitted_on, account_id) values
      ('delivery', 1, 'D-N-O-1-23-A', null, null, 1),
      ('sale', 1, 'M-G-42', null, null, 1),
      ('fitting', 1, 'MG-42', 1, '2027-01-08', 1);
    insert into report_line values (1, 1, 1, 10), (2, 1, 1, 2), (3, 1, 1, 2);
    insert into trip values (1, now(), true, 0, 0, array[1]);
    insert into trip_line values (1, 1, 1, 'collect', 1, 1, 1);
    insert into stock values (1, 1, 5)
    """,
]

test "an upgrade gives back the parts that two spellings of a receipt took twice" {
  test_db.run(main.main, Migrations.steps[..older_steps], inserts: older_rows, () => {
    expect on_hand(1, 1) == 7
    expect admin().get("/reports/1").text_at("report.reference") == "DNO-1-23-A"
    expect sell(admin(), 1, "M.G. 42", [(1, 2)]).body == `{"id":2,"is_repeat":true}`
    expect admin().delete("/reports/2").status() == 204 and on_hand(1, 1) == 7

    // An older build that's still serving can't store the old spelling.
    expect is_refused(["update report set reference = 'D-N-1' where id = 1"])
    expect not is_refused(["update report set reference = 'DN-1' where id = 1"])
  })
}

test "an upgrade changes no report if one sale stands under two spellings" {
  twin: Sql = """
    insert into report (kind, shop_id, reference, account_id) values ('sale', 1, 'MG-42', 1);
    insert into report_line values (4, 1, 1, 1)
    """

  test_db.run(
    main.main,
    Migrations.steps[..older_steps],
    autostart: false,
    inserts: older_rows + [twin],
    () => {
      ended = scenarios.run_command("")
      expect ended.exit_code == 2 and ended.stderr.contains("join_letters_in_references")
      expect test_db.rows("select reference from report where id = 2") == [["M-G-42"]]
    },
  )
}

test "an upgrade ends a token that was issued for the admin, and no other" {
  issued: List<Sql> = [
    "update account set token_hash = 'one'",
    "insert into account (name, role, token_hash) values ('thoko', 'coordinator', 'two')",
  ]

  test_db.run(main.main, Migrations.steps[..older_steps], inserts: issued, () => {
    expect test_db.rows("select name from account where token_hash is not null") == [["thoko"]]
    expect is_refused(["update account set token_hash = 'one' where id = 1"])
  })
}
