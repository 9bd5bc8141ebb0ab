// No route should be able to send these writes. The database refuses them anyway.
import error
import keys
import sql
import server/db
import server/scenarios
import server/test_db
import ./lab { add_group, close, deliver, recover, skip_days, take_back, with_server }

with scenarios, keys.Keys, keys.KeyChecks = lab.fake_keys()

test "the database refuses a write that breaks a rule" {
  with_server(() => {
    _ = (add_group("Optics"), add_group("Magnets"))
    _ = (take_back(deliver(1, "A", 100), 0), deliver(1, "B", 100), recover(2, 5))
    expect close("2027-02").status() == 201
    skip_days(31)
    expect close("2027-03").status() == 201

    broken: List<(Str, Sql)> = [
      ("bill_is_final", "update bill set litres_lost = 0"),
      ("month_is_final", "update closed_month set lost_price = 31"),
      ("bill_is_kept", "delete from bill where total = 0"),
      ("month_is_kept", "delete from closed_month where month = '2027-02'"),
      ("bills_add_up", "insert into closed_month values ('2027-04', 1, 2, 0, 0, 5)"),
      (
        "credit_within_use",
        "insert into bill values ('2027-03', 2, 5, 1, 9, 0, 5, 0, 0, 0, 0, 0, 0)",
      ),
      ("delivered_adds_up", "update helium_order set delivered = 0"),
      ("reserved_is_in_store", "insert into reservation values (2, 1, true)"),
      (
        "out_with_one_group",
        "update delivery set flask_id = 2, returned_on = null, litres_back = null",
      ),
    ]

    with db.Pool = db.new_pool(), db.Db = test_db.of_scene() {
      for (rule, statement) in broken {
        refusal = {
          _ = db.execute(db.unchecked(statement))
          ""
        } catch e {
          if e.cause is :constraint(name) | :duplicate(name) { name } else { "{e}" }
        }

        expect refusal.contains(rule)
      }
    }
  })
}
