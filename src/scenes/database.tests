// No route should be able to send these writes. The database refuses them anyway.
import keys
import sql
import server/db
import server/scenarios { move_clock }
import server/test_db
import ../database { Migrations }
import ../main
import ./lab {
  add_group, admin, close, deliver, labels, measured, outcome, overdue, recover, set_due, skip_days,
  take_back, undo_handover, undo_return, with_server, with_token,
}
import ./past { recover_in, use_up_in }

with scenarios, keys.Keys, keys.KeyChecks = lab.fake_keys()

// Sends the statements in one transaction. Returns the rule that refused them, or "" if none did.
fn refusal(statements: [Sql]) -> Text {
  with db.Pool = db.new_pool(), db.Db = test_db.of_scene() {
    {
      db.transaction(tx => for statement in statements { tx.execute(db.unchecked(statement)) })
      ""
    } catch e {
      if e.cause is :constraint(name) | :duplicate(name) { name } else { "{e}" }
    }
  }
}

test "the database refuses a write that breaks a rule" {
  with_server(() => {
    _ = (add_group("Optics"), add_group("Magnets"))
    _ = (take_back(deliver(1, "A", 100), 0), deliver(1, "B", 100), recover(2, 5))
    expect close("2027-02").status() == 201
    skip_days(31)
    expect close("2027-03").status() == 201

    broken: List<(Str, Sql)> = [
      ("bill_is_final", "update bill set litres_lost = 0"),
      ("month_is_final", "update closed_month set lost_price = 31"),
      ("bill_is_kept", "delete from bill where total = 0"),
      ("month_is_kept", "delete from closed_month where month = '2027-02'"),
      ("bills_add_up", "insert into closed_month values ('2027-04', 1, 2, 0, 0, 5)"),
      (
        "credit_within_use",
        "insert into bill values ('2027-03', 2, 5, 1, 9, 0, 5, 0, 0, 0, 0, 0, 0)",
      ),
      ("delivered_adds_up", "update helium_order set delivered = 0"),
      ("level_only_falls", "update delivery set litres_out = 100.01 where id = 2"),
      ("reserved_is_in_store", "insert into reservation values (2, 1, true)"),
      (
        "out_with_one_group",
        "update delivery set flask_id = 2, returned_on = null, litres_back = null",
      ),
    ]

    for (rule, statement) in broken { expect refusal([statement]).contains(rule) }
  })
}

test "the database keeps a closed month's records as they were billed" {
  with_server(() => {
    _ = (add_group("Optics"), add_group("Magnets"))
    _ = (take_back(deliver(1, "A", 100), 0), deliver(1, "B", 100), recover(1, 5))
    skip_days(31)
    expect close("2027-03").status() == 201

    broken: List<(Str, Sql)> = [
      ("billed_delivery_is_fixed", "update delivery set litres_back = 1 where id = 1"),
      ("billed_delivery_is_fixed", "update delivery set returned_on = '2027-04-01' where id = 1"),
      ("billed_delivery_is_fixed", "update delivery set due_on = '2027-04-01' where id = 1"),
      ("billed_delivery_is_fixed", "update delivery set handed_on = '2027-03-02' where id = 2"),
      (
        "billed_delivery_is_fixed",
        "update delivery set returned_on = '2027-03-31', litres_back = 0 where id = 2",
      ),
      ("gas_in_open_month", "insert into recovery values (9, 1, 5, '2027-03-31')"),
      ("gas_in_open_month", "insert into recovery values (9, 1, 5, '2027-01-31')"),
      ("gas_is_final", "update recovery set recovered_on = '2027-04-01'"),
      ("billed_gas_is_kept", "delete from recovery"),
      ("bill_matches_records", "insert into bill values ('2027-03', 2, 0,0,0,0, 0,0,0, 0,0,0,0)"),
      ("closing_bills_everyone", "insert into closed_month values ('2027-02', 1, 2, 0, 0, 0)"),
    ]

    for (rule, statement) in broken { expect refusal([statement]).contains(rule) }
    expect refusal([
      "insert into delivery values (9, 1, 1, 1, 5, '2027-03-31', '2027-04-14')",
      "update helium_order set delivered = 105 where id = 1",
    ]).contains("handover_in_open_month")

    // The first was billed, the second is still out from March, and the third came back in April.
    _ = take_back(deliver(1, "C", 100), 0)
    expect refusal(["update delivery set due_on = '2027-04-02' where id = 3"])
      .contains("due_day_only_changes_while_out")

    deletes: List<Sql> = [
      "delete from delivery where id = 1",
      "with unlinked as (delete from due_at_closing) delete from delivery where id = 2",
      "delete from delivery where id = 3",
    ]

    for delete in deletes {
      expect refusal([
        "update flask set measured_by = null",
        delete,
        "update helium_order set delivered = 0 where id not in (select order_id from delivery)",
      ]).contains("only_open_handover_is_undone")
    }
  })
}

test "the database refuses a closing whose bills don't agree with the records" {
  with_server(() => {
    _ = (add_group("Optics"), add_group("Magnets"), add_group("Lasers"))
    _ = (deliver(3, "A", 100), recover(3, 7))
    skip_days(31)
    expect close("2027-03").status() == 201
    _ = (take_back(deliver(1, "B", 100), 20), recover(2, 5))

    // The columns after the group are the litres taken and returned, and the gas recovered and
    // brought forward.
    april: Sql = """
      with saved as (insert into due_at_closing values ('2027-04', 1, '2027-03-15'))
      insert into closed_month values ('2027-04', 1, 2, 0, 0, 0)
      """

    bills: List<Sql> = [
      "insert into bill values ('2027-04', 1, 100, 20, 0, 0, 0,0,0, 0,0,0,0)",
      "insert into bill values ('2027-04', 2, 0, 0, 5, 0, 0,0,0, 0,0,0,0)",
      "insert into bill values ('2027-04', 3, 0, 0, 0, 7, 0,0,0, 0,0,0,0)",
    ]

    wrong: List<(Int, Sql)> = [
      (0, "insert into bill values ('2027-04', 1, 101, 20, 0, 0, 0,0,0, 0,0,0,0)"),
      (0, "insert into bill values ('2027-04', 1, 100, 19, 0, 0, 0,0,0, 0,0,0,0)"),
      (1, "insert into bill values ('2027-04', 2, 0, 0, 4, 0, 0,0,0, 0,0,0,0)"),
      (2, "insert into bill values ('2027-04', 3, 0, 0, 0, 6, 0,0,0, 0,0,0,0)"),
    ]

    for (at, bill) in wrong {
      var others = copy bills
      _ = others.remove(at)
      expect refusal([april] + others).contains("closing_bills_everyone")
      expect refusal([april, bill] + others).contains("bill_matches_records")
    }

    may: Sql = "insert into closed_month values ('2027-05', 1, 2, 0, 0, 0)"
    expect refusal([may, "insert into bill values ('2027-05', 3, 0, 0, 0, 7, 0,0,0, 0,0,0,0)"])
      .contains("closing_bills_everyone")
    expect refusal([april] + bills) == ""
  })
}

test "the database has a closing save each due day as it is, and then keeps it" {
  with_server(() => {
    // Only the first is out as March ends.
    _ = (deliver(add_group("Optics"), "A", 100), take_back(deliver(1, "B", 100), 0))
    skip_days(31)
    _ = deliver(1, "C", 100)
    expect close("2027-03").status() == 201

    broken: List<(Str, Sql)> = [
      ("due_at_closing_is_final", "update due_at_closing set due_on = '2027-04-01'"),
      ("due_at_closing_is_kept", "delete from due_at_closing"),
      ("due_at_closing_pkey", "insert into due_at_closing values ('2027-03', 1, '2027-03-15')"),
      ("matches_delivery", "insert into due_at_closing values ('2027-03', 2, '2027-03-15')"),
      ("matches_delivery", "insert into due_at_closing values ('2027-03', 3, '2027-04-15')"),
    ]

    for (rule, statement) in broken { expect refusal([statement]).contains(rule) }

    april: List<Sql> = [
      "insert into closed_month values ('2027-04', 1, 2, 0, 0, 0)",
      "insert into due_at_closing values ('2027-04', 1, '2027-03-15')",
    ]

    wrong: Sql = "insert into due_at_closing values ('2027-04', 3, '2027-04-16')"
    right: Sql = "insert into due_at_closing values ('2027-04', 3, '2027-04-15')"
    expect refusal(april).contains("closing_saves_due_days")
    expect refusal(april + [wrong]).contains("due_at_closing_matches_delivery")
    expect refusal(april + [right]) == ""
  })
}

test "the database refuses a late credit that doesn't agree with its bill or its loss" {
  with_server(() => {
    _ = add_group("Optics")
    for month in ["2026-01", "2026-02"] {
      use_up_in(month, 1, 10)
      _ = close(month)
    }

    recover_in("2026-03", 1, 1)
    _ = close("2026-03")
    recover_in("2026-05", 1, 11)

    broken: List<(Str, Sql)> = [
      ("late_credit_is_final", "update late_credit set lost_in = '2026-02'"),
      ("late_credits_add_up", "delete from late_credit"),
      ("late_credits_add_up", "insert into late_credit values ('2026-03', 1, '2026-02', 1, 26)"),
    ]

    for (rule, statement) in broken { expect refusal([statement]).contains(rule) }
    expect refusal([
      "delete from late_credit",
      "insert into late_credit values ('2026-03', 1, '2026-02', 1, 26)",
    ]).contains("late_credit_is_kept")

    // A bill's last columns are its total, its uncredited gas and its late credit.
    for_one_litre: List<Sql> = [
      "insert into closed_month values ('2026-05', 4, 30, 0, 0, -26)",
      "insert into bill values ('2026-05', 1, 0, 0, 11, 0, 0,0,0, 0,0,0, -26, 10, 26)",
    ]

    right: Sql = "insert into late_credit values ('2026-05', 1, '2026-02', 1, 26)"
    too_late: Sql = "insert into late_credit values ('2026-05', 1, '2026-01', 1, 26)"
    more_than_lost: List<Sql> = [
      "insert into closed_month values ('2026-05', 4, 30, 0, 0, -286)",
      "insert into bill values ('2026-05', 1, 0, 0, 11, 0, 0,0,0, 0,0,0, -286, 0, 286)",
      "insert into late_credit values ('2026-05', 1, '2026-02', 11, 286)",
    ]

    at_new_prices: List<Sql> = [
      "insert into closed_month values ('2026-05', 5, 40, 0, 0, -35)",
      "insert into bill values ('2026-05', 1, 0, 0, 11, 0, 0,0,0, 0,0,0, -35, 10, 35)",
      "insert into late_credit values ('2026-05', 1, '2026-02', 1, 35)",
    ]

    for closing in [for_one_litre + [too_late], more_than_lost, at_new_prices] {
      expect refusal(closing).contains("late_credit_matches_loss")
    }

    wrong_bills: List<(Str, Sql)> = [
      (
        "late_credits_add_up",
        "insert into bill values ('2026-05', 1, 0,0,11,0, 0,0,0, 0,0,0, -26, 11, 26)",
      ),
      (
        "late_credits_add_up",
        "insert into bill values ('2026-05', 1, 0,0,11,0, 0,0,0, 1,0,0, -26, 10, 27)",
      ),
      ("lines_add_up", "insert into bill values ('2026-05', 1, 0,0,11,0, 0,0,0, 0,0,0, 0, 10, 26)"),
    ]

    for (rule, bill) in wrong_bills {
      expect refusal([for_one_litre[0], bill, right]).contains(rule)
    }

    expect refusal(for_one_litre + [right]) == ""
  })
}

test "the migration finds the delivery that gave each flask its level" {
  // The first flask came back twice, the second is out, and the third has been filled since.
  rows: Sql = """
    insert into research_group (name) values ('Optics');
    insert into flask (label, capacity, boil_off_per_day, litres, measured_on)
    values ('A', 99, 1, 5, '2027-02-01'), ('B', 99, 1, 9, '2027-02-01'),
      ('C', 99, 1, 50, '2027-02-01');
    with placed as (
      insert into helium_order (group_id, litres, needed_on, delivered)
      values (1, 9, '2027-02-01', 32))
    insert into delivery
      (flask_id, order_id, group_id, litres_out, handed_on, due_on, litres_back, returned_on)
    values (1, 1, 1, 9, '2027-02-01', '2027-02-15', 5, '2027-02-01'),
      (1, 1, 1, 5, '2027-02-01', '2027-02-15', 5, '2027-02-01'),
      (2, 1, 1, 9, '2027-02-01', '2027-02-15', null, null),
      (3, 1, 1, 9, '2027-02-01', '2027-02-15', 5, '2027-02-01')
    """

  // These steps are the first release's.
  test_db.run(main.main, Migrations.steps[..17], inserts: [rows], () => {
    found = test_db.rows("select measured_by from flask order by id")
    expect found.map(row => row[0] else "none") == ["2", "3", "none"]

    // Nobody knows what the flask held before so old a delivery, so only its capacity is a limit.
    expect admin().patch("/deliveries/3", `{"litres_out":99}`).status() == 200
  })
}

test "the migration ends a token that was issued to the admin" {
  rows: Sql = """
    update account set token_hash = sha256('old admin');
    insert into account (name, role, token_hash) values ('mia', 'manager', sha256('old mia'))
    """

  test_db.run(main.main, Migrations.steps[..17], inserts: [rows], () => {
    expect with_token("old admin", "old admin").get("/accounts").status() == 401
    expect with_token("mia", "old mia").get("/accounts").status() == 200
    expect refusal(["update account set token_hash = 'x' where id = 1"])
      .contains("admin_has_no_stored_token")
  })
}

test "an older build's promise for a far day has lapsed by the first request" {
  rows: Sql = """
    insert into research_group (name) values ('Optics');
    insert into flask (label, capacity, boil_off_per_day, litres, measured_on)
    values ('A', 99, 0, 99, '2027-03-01'), ('B', 99, 0, 99, '2027-03-01');
    insert into helium_order (group_id, litres, needed_on)
    values (1, 9, '2027-03-08'), (1, 9, '2027-03-09'), (1, 999, '2027-03-02');
    insert into reservation values (1, 1, true), (2, 2, true)
    """

  test_db.run(main.main, Migrations.steps[..17], inserts: [rows], () => {
    expect labels(1) == ["A"] and labels(2).is_empty() and labels(3) == ["B"]
  })
}

test "undoing an older build's handover finds the flask's last measurement, where it can" {
  // Each flask went out at 30 on the 20th, as delivery 100 + its id. Flasks 1 to 5 did so under a
  // build that recorded the level before, and the rest under one that didn't.
  rows: Sql = """
    insert into research_group (name) values ('Optics');
    insert into flask (label, capacity, boil_off_per_day, litres, measured_on)
    select id::text, 99, 0, 30, '2027-02-20' from generate_series(1, 11) id;
    insert into fill (flask_id, litres, filled_on)
    values (2, 50, '2027-02-01'), (2, 60, '2027-02-10'), (4, 60, '2027-02-10'),
      (5, 60, '2027-02-10'), (7, 60, '2027-02-10'), (9, 60, '2027-02-05'), (10, 60, '2027-02-10'),
      (11, 60, '2027-02-10');
    with placed as (
      insert into helium_order (group_id, litres, needed_on, delivered)
      values (1, 9, '2027-02-01', 7 * 50 + 11 * 30)),
    returned as (
      insert into delivery
        (id, flask_id, order_id, group_id, litres_out, handed_on, due_on, litres_back, returned_on)
      select id, id, 1, 1, 50, handed_on::date, '2027-02-28', 40, '2027-02-10'
      from (values (3, '2027-02-05'), (4, '2027-02-10'), (5, '2027-02-10'), (8, '2027-02-05'),
        (9, '2027-02-05'), (10, '2027-02-05'), (11, '2027-02-10')) as earlier (id, handed_on))
    insert into delivery
      (id, flask_id, order_id, group_id, litres_out, handed_on, due_on, litres_before, leftover_of)
    select 100 + id, id, 1, 1, 30, '2027-02-20', '2027-03-06', litres_before, leftover_of
    from generate_series(1, 11) id
    left join (values (1, 70, null), (2, 60, null), (3, 40, 3), (4, 40, 4), (5, 60, null))
      as known (id, litres_before, leftover_of) using (id);
    update flask set measured_by = 100 + id
    """

  (filled, leftover, unknown) =
    ("60.00 on 2027-02-10", "45.00 on 2027-02-10", "30.00 on 2027-02-20")
  expected = [
    unknown,  // The day of a new flask's level wasn't kept.
    filled,   // It was filled twice.
    leftover,
    leftover,  // It was filled, handed over and returned on one day.
    filled,    // It was handed over, returned and filled on one day.
    unknown,   // It was new.
    filled,
    leftover,
    leftover,  // It was filled before it went out.
    filled,    // It was filled on the day that it came back.
    unknown,   // All three were on one day.
  ]

  // These steps are the last ones before handovers could be undone.
  test_db.run(main.main, Migrations.steps[..28], inserts: [rows], () => {
    returned = [3, 4, 5, 8, 9, 10, 11]
    for id in returned {
      expect admin().patch("/deliveries/{id}", `{"litres_back":45}`).status() == 200
    }

    for at, level in expected {
      expect undo_handover(101 + at).status() == 204
      expect (at + 1, measured(at + 1)) == (at + 1, Text(level))
    }

    // A correction reaches just the flasks that have gone back to their leftover.
    for id in returned {
      _ = admin().patch("/deliveries/{id}", `{"litres_back":5}`)
      expect measured(id).starts_with("5.00") == (expected[id - 1] == leftover)
    }
  })
}

test "the oldest build's return is undone only if its records show no later fill" {
  // Each flask went out at 50, and came back on the 10th.
  rows: Sql = """
    insert into research_group (name) values ('Optics');
    insert into flask (label, capacity, boil_off_per_day, litres, measured_on)
    select id::text, 99, 0, litres, '2027-02-10'
    from unnest(array[40, 40, 40, 40, 40, 60, 50]) with ordinality as level (litres, id);
    insert into fill (flask_id, litres, filled_on)
    values (2, 50, '2027-02-05'), (3, 50, '2027-02-10'), (4, 40, '2027-02-10'),
      (5, 40, '2027-02-10'), (6, 60, '2027-02-10'), (7, 50, '2027-02-10');
    with placed as (
      insert into helium_order (group_id, litres, needed_on, delivered)
      values (1, 9, '2027-02-01', 7 * 50))
    insert into delivery
      (id, flask_id, order_id, group_id, litres_out, handed_on, due_on, litres_back, returned_on)
    select id, id, 1, 1, 50, make_date(2027, 2, handed_on), '2027-02-28', litres_back, '2027-02-10'
    from (values (1, 5, 40), (2, 5, 40), (3, 10, 40), (4, 5, 40), (5, 10, 40), (6, 10, 40),
      (7, 10, 50)) as earlier (id, handed_on, litres_back)
    """

  expected = [
    "204",  // It was never filled.
    "204",  // It was filled on the day that it went out.
    // All three were on one day. Once corrected, it looks just like the last.
    "409 flask_used_since",
    "409 flask_used_since",  // It was filled to its leftover on the day that it came back.
    "409 flask_used_since",  // So was this one, which also went out that day.
    "409 flask_used_since",  // All three were on one day, and it has the fill's level.
    "409 flask_used_since",  // All three were on one day, at one level.
  ]

  is_corrected_first = each(false, true)
  test_db.run(main.main, Migrations.steps[..17], inserts: [rows], () => {
    for at, answer in expected {
      if is_corrected_first {
        expect admin().patch("/deliveries/{at + 1}", `{"litres_back":30}`).status() == 200
      }

      expect (at + 1, outcome(undo_return(at + 1))) == (at + 1, Text(answer))
    }
  })
}

// These steps are the last ones before gas was credited late.
const steps_before_late_credits = 31

test "an older build's bill shows the gas that it neither credited nor carried forward" {
  // The group used 10 litres in December, and has had another flask of 30 since then.
  rows: Sql = """
    insert into research_group (name) values ('Optics');
    insert into flask (label, capacity, boil_off_per_day, litres, measured_on)
    values ('A', 30, 0, 0, '2026-12-02'), ('B', 30, 0, 30, '2026-12-01');
    with placed as (
      insert into helium_order (group_id, litres, needed_on, delivered)
      values (1, 40, '2026-12-01', 40))
    insert into delivery
      (flask_id, order_id, group_id, litres_out, handed_on, due_on, litres_back, returned_on)
    values (1, 1, 1, 10, '2026-12-01', '2026-12-15', 0, '2026-12-02'),
      (2, 1, 1, 30, '2026-12-01', '2026-12-15', null, null);
    insert into recovery (group_id, litres, recovered_on)
    values (1, 45, '2026-12-20'), (1, 7, '2027-01-20');
    with closed as (insert into closed_month values ('2026-12', 4, 30, 0, 0, 40))
    insert into bill values ('2026-12', 1, 10, 0, 45, 0, 10, 0, 30, 300, 260, 0, 40)
    """

  january: Sql = """
    with closed as (insert into closed_month values ('2027-01', 4, 30, 0, 0, 0))
    insert into bill values ('2027-01', 1, 0, 0, 7, 30, 0, 0, 30, 0, 0, 0, 0)
    """

  steps = Migrations.steps[..steps_before_late_credits]
  test_db.run(main.main, steps, inserts: [rows, january], () => {
    expect admin().get("/months/2026-12").json_at("bills.0.gas_uncredited") == "5.00"
    expect admin().get("/bills").json_at("items.1.gas_uncredited") == "7.00"
  })
}

test "an older build's spare gas stays uncredited, and new gas can credit its losses" {
  january: Sql = """
    insert into research_group (name) values ('Optics');
    insert into flask (label, capacity, boil_off_per_day, litres, measured_on)
    values ('A', 100, 0, 0, '2027-01-27');
    with placed as (
      insert into helium_order (group_id, litres, needed_on, delivered)
      values (1, 100, '2027-01-01', 100))
    insert into delivery
      (flask_id, order_id, group_id, litres_out, handed_on, due_on, litres_back, returned_on)
    values (1, 1, 1, 100, '2027-01-01', '2027-01-15', 0, '2027-01-27');
    insert into recovery (group_id, litres, recovered_on)
    values (1, 20, '2027-01-28'), (1, 75, '2027-02-28');
    with closed as (insert into closed_month values ('2027-01', 4, 30, 0, 0, 2480))
    insert into bill values ('2027-01', 1, 100, 0, 20, 0, 20, 80, 0, 3000, 520, 0, 2480)
    """

  february: Sql = """
    with closed as (insert into closed_month values ('2027-02', 4, 30, 0, 0, 0))
    insert into bill values ('2027-02', 1, 0, 0, 75, 0, 0, 0, 0, 0, 0, 0, 0)
    """

  steps = Migrations.steps[..steps_before_late_credits]
  test_db.run(main.main, steps, inserts: [january, february], () => {
    before = admin().get("/months/2027-02")
    names = ["total", "late_credits", "late_credit", "gas_uncredited"]
    expect names.map(name => before.json_at("bills.0.{name}")) == ["0.00", "[]", "0.00", "75.00"]
    expect admin().get("/creditable").json_at("items.0.litres") == "80.00"

    _ = recover(1, 10)
    skip_days(31)
    expect close("2027-03").json_at("total") == "-260.00"
    expect admin().get("/months/2027-02").body == before.body
  })
}

test "gas that an older build carried forward is credited late like any other" {
  // The group lost 100 litres in January. February's gas was carried forward for another flask.
  january: Sql = """
    insert into research_group (name) values ('Optics');
    insert into flask (label, capacity, boil_off_per_day, litres, measured_on)
    values ('A', 100, 0, 0, '2027-01-27'), ('B', 100, 0, 100, '2027-02-01');
    with placed as (
      insert into helium_order (group_id, litres, needed_on, delivered)
      values (1, 200, '2027-01-01', 200))
    insert into delivery
      (flask_id, order_id, group_id, litres_out, handed_on, due_on, litres_back, returned_on)
    values (1, 1, 1, 100, '2027-01-01', '2027-01-15', 0, '2027-01-27'),
      (2, 1, 1, 100, '2027-02-01', '2027-02-15', null, null);
    insert into recovery (group_id, litres, recovered_on) values (1, 75, '2027-02-28');
    with closed as (insert into closed_month values ('2027-01', 4, 30, 0, 0, 3000))
    insert into bill values ('2027-01', 1, 100, 0, 0, 0, 0, 100, 0, 3000, 0, 0, 3000)
    """

  february: Sql = """
    with closed as (insert into closed_month values ('2027-02', 4, 30, 0, 0, 0))
    insert into bill values ('2027-02', 1, 0, 0, 75, 0, 0, 0, 75, 0, 0, 0, 0)
    """

  steps = Migrations.steps[..steps_before_late_credits]
  test_db.run(main.main, steps, inserts: [january, february], () => {
    skip_days(31)
    march = close("2027-03")
    expect march.json_at("bills.0.gas_carried_forward") == "0.00"
    expect march.json_at("bills.0.late_credits")
      == `[{"month":"2027-01","litres":75.00,"amount":1950.00}]`
  })
}

// These steps are the last ones before closings saved due days.
const steps_before_saved_due_days = 37

test "a month that an older build closed keeps its overdue list" {
  // Flask 1 is still out. 2 came back on January's last day, and 3 on the day after. 4 wasn't due
  // until February, and 5 went out in February.
  rows: Sql = """
    insert into research_group (name) values ('Optics');
    insert into flask (label, capacity, boil_off_per_day, litres, measured_on)
    select id::text, 10, 0, 10, '2027-02-01' from generate_series(1, 5) id;
    with placed as (
      insert into helium_order (group_id, litres, needed_on, delivered)
      values (1, 50, '2027-01-01', 50))
    insert into delivery
      (flask_id, order_id, group_id, litres_out, handed_on, due_on, litres_back, returned_on)
    values (1, 1, 1, 10, '2027-01-01', '2027-01-31', null, null),
      (2, 1, 1, 10, '2027-01-01', '2027-01-15', 10, '2027-01-31'),
      (3, 1, 1, 10, '2027-01-01', '2027-01-15', 10, '2027-02-01'),
      (4, 1, 1, 10, '2027-01-31', '2027-02-01', null, null),
      (5, 1, 1, 10, '2027-02-01', '2027-02-15', null, null)
    """

  january: Sql = """
    with closed as (insert into closed_month values ('2027-01', 4, 30, 0, 0, 0))
    insert into bill values ('2027-01', 1, 10, 10, 0, 0, 0, 0, 0, 0, 0, 0, 0)
    """

  steps = Migrations.steps[..steps_before_saved_due_days]
  test_db.run(main.main, steps, inserts: [rows, january], () => {
    before = admin().get("/months/2027-01")
    expect overdue(before) == ["3 due 2027-01-15", "1 due 2027-01-31"]
    saved = test_db.rows("select delivery_id from due_at_closing order by delivery_id")
    expect saved.map(row => row[0] else "none") == ["1", "3", "4"]

    expect set_due(1, "2027-03-09").status() == 200 and set_due(4, "2027-01-31").status() == 200
    expect admin().get("/months/2027-01").body == before.body
  })
}

// These steps are the last ones before keys were kept for 30 days.
const steps_before_30_day_keys = 46

test "a key that an older build saved keeps its 24 hours" {
  // That build saved this row for the request below. It's an hour old as the scene begins.
  rows: Sql = """
    insert into research_group (name) values ('Optics');
    insert into recovery (group_id, litres, recovered_on) values (1, 40, '2027-01-08');
    insert into acted_once (who, status, rank, key, sum, response) values ('1', 201, 2,
      repeat(chr(10), 2) || '5bf081ae5b025cb4b24ee6e3ced23f285120cefdf2cc5bcf0772051b843659fa',
      decode('41b36f32cc2435b6f9777dfbea2feec2d832cf30536226d5823724e95dd350bc', 'hex'),
      decode('
        6b6570743119289ad6973a411c515c997cf95c89fb5bcca24d3d933506cdef918db218a2097c8e01167d
        b1e331d99a5db73e62844579c70e6bf0d378969a8006d6834a16aaa49cd3fdb0d11a89fb8109462c9179
        8bbdb179161f3b5c7ecc87e1c594a3702cae90bd3bc8872cd5a7b7ed9a4fdf1d9d89317dc793260d', 'hex'))
    """

  test_db.run(main.main, Migrations.steps[..steps_before_30_day_keys], inserts: [rows], () => {
    meter = admin().with_header("idempotency-key", "meter-1")
    for (delay, id) in [(22h, 1), (2h, 2)] {
      move_clock(delay)
      expect meter.post("/recoveries", `{"group_id":1,"litres":40}`).int_at("id") == id
    }
  })
}
