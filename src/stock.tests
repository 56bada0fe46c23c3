import keys
import random { Rng }
import sql
import server/db { Schema }
import server/scenarios
import server/test_db
import ./database
import ./main
import ./samples { bearing, rod, seal }
import ./scene { admin, deliver, fit, mpale, sell, stop_at, tsoka, withdraw_at }

with scenarios, Keys, keys.KeyChecks = scene.fake_keys()

// Two transactions can't deadlock over shelves if each writes them in order of shop and part. This
// makes one that doesn't fail, with no need for a race.
const in_order: Sql = """
  create function check_order() returns trigger language plpgsql as $$
  declare shelf text := to_char(new.shop_id, '000') || to_char(new.part_id, '000');
  begin
    if shelf < current_setting('test.last_shelf', true) then raise 'out of order'; end if;
    perform set_config('test.last_shelf', shelf, true);
    return new;
  end $$;
  create trigger in_order before insert or update on stock for each row execute function check_order()
  """

fn with_watched_shelves(steps: fn()) {
  test_db.run(main.main, database.Migrations.steps, inserts: [in_order], () => {
    scene.add_district()
    steps()
  })
}

// From one to three parts, in any order.
fn any_list(edit rng: Rng, quantity: Int, fewest: Int = 1) -> List<(Int, Int)> {
  var parts = [seal, rod, bearing].map(part => (part, quantity))
  rng.shuffle(edit parts)
  parts.truncate(fewest + rng.below(4 - fewest))
  parts
}

test "each report, stop and withdrawal writes its shelves in order, however they're listed" (
  seed: u32,
) {
  set_time_limit(3m)
  with_watched_shelves(() => {
    var rng = random.new(seed)
    expect deliver(admin(), tsoka, "1", any_list(edit rng, 20, fewest: 3)).status() == 201

    // A sale also bears on the parts that only its fitting lists.
    expect fit(admin(), tsoka, tsoka, "1", any_list(edit rng, 1)).status() == 201
    expect sell(admin(), tsoka, "1", any_list(edit rng, 1)).status() == 201

    expect scene.plan_trip([]).int_at("stops.size") == 2
    for number in 1..=2 {
      expect stop_at(admin(), number, at_most: any_list(edit rng, 1)).status() == 200
    }

    for number in [2, 1] { expect withdraw_at(admin(), number).status() == 204 }
    for id in [3, 2, 1] { expect admin().delete("/reports/{id}").status() == 204 }
  })
}

test "a refusal names the same part, however they're listed" {
  with_watched_shelves(() => {
    _ = scene.plan_trip([(bearing, 2)])
    parts = each([(seal, 1), (rod, 1)], [(rod, 1), (seal, 1)])
    expect sell(admin(), mpale, "1", parts).contains("only 0 of part 1")
    expect stop_at(admin(), 1, at_most: parts).contains("no part 1")
    expect sell(admin(), mpale, "1", parts.map(((part, _)) => (10 + part, 1)))
      .contains("no part 11")
  })
}
