import keys
import sql
import server/scenarios
import server/test_db
import ./samples { bearing }
import ./scene { add_district, admin, deliver, fit, plan_trip, sell, stop_at, tsoka, with_server }

with scenarios, Keys, keys.KeyChecks = scene.fake_keys()

// Tsoka has four bearings left of six, and a trip is to take two of them to Mpale.
fn with_records(steps: fn()) {
  with_server(() => {
    add_district()
    _ = deliver(admin(), tsoka, "1", [(bearing, 6)])
    _ = sell(admin(), tsoka, "1", [(bearing, 2)])
    _ = fit(admin(), tsoka, tsoka, "1", [(bearing, 2)])
    _ = plan_trip([])
    steps()
  })
}

fn is_refused(statements: [Sql]) -> Bool {
  with db.Pool = db.new_pool(), db.Db = test_db.of_scene() {
    db.transaction(tx => {
      for statement in statements { tx.execute(db.unchecked(statement)) }
    }) catch _ {
      return true
    }
  }

  false
}

test "the database refuses stock that its records don't add up to" {
  with_records(() => {
    expect not is_refused(["update stock set quantity = 4"])
    expect is_refused(["update stock set quantity = 2"])  // The sold and fitted parts, taken twice.
    expect is_refused(["update report set is_withdrawn = true where kind = 'delivery'"])
    expect is_refused(["update report_line set quantity = 3 where report_id = 3"])
    expect is_refused(["update trip_line set moved = 2 where action = 'collect'"])
  })
}

test "the database refuses a delivery of parts that were never in the van" {
  with_records(() => {
    collected: List<Sql> = [
      "update trip_line set moved = 2 where action = 'collect'",
      "update stock set quantity = 2",
    ]
    delivered: List<Sql> = [
      "update trip_line set moved = 2 where action = 'deliver'",
      "insert into stock values (1, 3, 2)",
    ]
    expect is_refused(delivered)
    expect not is_refused(collected + delivered)
  })
}

test "the database refuses a report for a shelf that has no stock on record" {
  with_records(() => {
    line: Sql = "insert into report_line values (9, 1, 3, 5)"
    sale: Sql =
      "insert into report (id, kind, shop_id, reference, account_id) values (9, 'sale', 1, '9', 1)"
    delivery: Sql = "insert into report (id, kind, shop_id, reference, account_id) values (9, 'delivery', 1, '9', 1)"
    expect is_refused([sale, line]) and is_refused([delivery, line])
    expect not is_refused([delivery, line, "insert into stock values (1, 3, 5)"])
  })
}

test "the database refuses a stop for a shelf that has no stock on record" {
  with_records(() => {
    _ = stop_at(admin(), 1)
    delivered: Sql = "update trip_line set moved = 2 where action = 'deliver'"
    expect is_refused([delivered])
    expect not is_refused([delivered, "insert into stock values (1, 3, 2)"])
  })
}

test "the database keeps the stock of a shelf that has reports or stops" {
  with_records(() => {
    expect is_refused(["delete from stock"])
    expect is_refused(["update stock set part_id = 1, quantity = 0"])

    for number in 1..=2 { _ = stop_at(admin(), number) }
    expect is_refused(["delete from stock where shop_id = 1"])
  })
}
