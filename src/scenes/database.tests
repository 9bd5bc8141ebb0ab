// No route should be able to send these writes. The database refuses them anyway.
import error
import keys
import sql
import server/db
import server/scenarios
import server/test_db
import ../database { Migrations }
import ../main
import ./lab { add_group, close, deliver, recover, skip_days, take_back, with_server }

with scenarios, keys.Keys, keys.KeyChecks = lab.fake_keys()

test "the database refuses a write that breaks a rule" {
  with_server(() => {
    _ = (add_group("Optics"), add_group("Magnets"))
    _ = (take_back(deliver(1, "A", 100), 0), deliver(1, "B", 100), recover(2, 5))
    expect close("2027-02").status() == 201
    skip_days(31)
    expect close("2027-03").status() == 201

    broken: List<(Str, Sql)> = [
      ("bill_is_final", "update bill set litres_lost = 0"),
      ("month_is_final", "update closed_month set lost_price = 31"),
      ("bill_is_kept", "delete from bill where total = 0"),
      ("month_is_kept", "delete from closed_month where month = '2027-02'"),
      ("bills_add_up", "insert into closed_month values ('2027-04', 1, 2, 0, 0, 5)"),
      (
        "credit_within_use",
        "insert into bill values ('2027-03', 2, 5, 1, 9, 0, 5, 0, 0, 0, 0, 0, 0)",
      ),
      ("delivered_adds_up", "update helium_order set delivered = 0"),
      ("reserved_is_in_store", "insert into reservation values (2, 1, true)"),
      (
        "out_with_one_group",
        "update delivery set flask_id = 2, returned_on = null, litres_back = null",
      ),
    ]

    with db.Pool = db.new_pool(), db.Db = test_db.of_scene() {
      for (rule, statement) in broken {
        refusal = {
          _ = db.execute(db.unchecked(statement))
          ""
        } catch e {
          if e.cause is :constraint(name) | :duplicate(name) { name } else { "{e}" }
        }

        expect refusal.contains(rule)
      }
    }
  })
}

test "the migration finds the delivery that gave each flask its level" {
  // The first flask came back twice, the second is out, and the third has been filled since.
  rows: Sql = """
    insert into research_group (name) values ('Optics');
    insert into flask (label, capacity, boil_off_per_day, litres, measured_on)
    values ('A', 99, 1, 5, '2027-02-01'), ('B', 99, 1, 9, '2027-02-01'),
      ('C', 99, 1, 50, '2027-02-01');
    with placed as (
      insert into helium_order (group_id, litres, needed_on, delivered)
      values (1, 9, '2027-02-01', 32))
    insert into delivery
      (flask_id, order_id, group_id, litres_out, handed_on, due_on, litres_back, returned_on)
    values (1, 1, 1, 9, '2027-02-01', '2027-02-15', 5, '2027-02-01'),
      (1, 1, 1, 5, '2027-02-01', '2027-02-15', 5, '2027-02-01'),
      (2, 1, 1, 9, '2027-02-01', '2027-02-15', null, null),
      (3, 1, 1, 9, '2027-02-01', '2027-02-15', 5, '2027-02-01')
    """

  // These steps are the first release's.
  test_db.run(main.main, Migrations.steps[..17], inserts: [rows], () => {
    found = test_db.rows("select measured_by from flask order by id")
    expect found.map(row => row[0] else "none") == ["2", "3", "none"]
  })
}
