// No route should be able to send these writes. The database refuses them anyway.
import keys
import sql
import server/scenarios
import ../units { Money, Volume }
import ./lab { add_group, close, deliver, recover, skip_days, take_back, with_server }
import ./past { recover_in, use_up_in }
import ./rows { Bill, ClosedMonth, gas, late_credit, refusal }

with scenarios, keys.Keys, keys.KeyChecks = lab.fake_keys()

test "the database refuses a write that breaks a rule" {
  with_server(() => {
    _ = (add_group("Optics"), add_group("Magnets"))
    _ = (take_back(deliver(1, "A", 100), 0), deliver(1, "B", 100), recover(2, 5))
    expect close("2027-02").status() == 201
    skip_days(31)
    expect close("2027-03").status() == 201

    used_4 = Bill { month: "2027-03", group_id: 2, litres_taken: 5, litres_returned: 1 }
    broken: List<(Str, Sql)> = [
      ("bill_is_final", "update bill set litres_lost = 0"),
      ("month_is_final", "update closed_month set lost_price = 31"),
      ("bill_is_kept", "delete from bill where total = 0"),
      ("month_is_kept", "delete from closed_month where month = '2027-02'"),
      ("bills_add_up", ClosedMonth { month: "2027-04", total: 5 }.insert()),
      ("credit_within_use", Bill { ..used_4, gas_recovered: 9, litres_credited: 5 }.insert()),
      ("delivered_adds_up", "update helium_order set delivered = 0"),
      ("level_only_falls", "update delivery set litres_out = 100.01 where id = 2"),
      ("reserved_is_in_store", "insert into reservation values (2, 1, true)"),
      (
        "out_with_one_group",
        "update delivery set flask_id = 2, returned_on = null, litres_back = null",
      ),
    ]

    for (rule, statement) in broken { expect refusal([statement]).contains(rule) }
  })
}

test "the database keeps a closed month's records as they were billed" {
  with_server(() => {
    _ = (add_group("Optics"), add_group("Magnets"))
    _ = (take_back(deliver(1, "A", 100), 0), deliver(1, "B", 100), recover(1, 5))
    skip_days(31)
    expect close("2027-03").status() == 201

    broken: List<(Str, Sql)> = [
      ("billed_delivery_is_fixed", "update delivery set litres_back = 1 where id = 1"),
      ("billed_delivery_is_fixed", "update delivery set returned_on = '2027-04-01' where id = 1"),
      ("billed_delivery_is_fixed", "update delivery set due_on = '2027-04-01' where id = 1"),
      ("billed_delivery_is_fixed", "update delivery set handed_on = '2027-03-02' where id = 2"),
      (
        "billed_delivery_is_fixed",
        "update delivery set returned_on = '2027-03-31', litres_back = 0 where id = 2",
      ),
      ("gas_in_open_month", gas(5, "2027-03-31")),
      ("gas_in_open_month", gas(5, "2027-01-31")),
      ("gas_is_final", "update recovery set recovered_on = '2027-04-01'"),
      ("billed_gas_is_kept", "delete from recovery"),
      ("bill_matches_records", Bill { month: "2027-03", group_id: 2 }.insert()),
      ("closing_bills_everyone", ClosedMonth { month: "2027-02" }.insert()),
    ]

    for (rule, statement) in broken { expect refusal([statement]).contains(rule) }
    expect refusal([
      "insert into delivery values (9, 1, 1, 1, 5, '2027-03-31', '2027-04-14')",
      "update helium_order set delivered = 105 where id = 1",
    ]).contains("handover_in_open_month")

    // The first was billed, the second is still out from March, and the third came back in April.
    _ = take_back(deliver(1, "C", 100), 0)
    expect refusal(["update delivery set due_on = '2027-04-02' where id = 3"])
      .contains("due_day_only_changes_while_out")

    deletes: List<Sql> = [
      "delete from delivery where id = 1",
      "with unlinked as (delete from due_at_closing) delete from delivery where id = 2",
      "delete from delivery where id = 3",
    ]

    for delete in deletes {
      expect refusal([
        "update flask set measured_by = null",
        delete,
        "update helium_order set delivered = 0 where id not in (select order_id from delivery)",
      ]).contains("only_open_handover_is_undone")
    }
  })
}

test "the database refuses a closing whose bills don't agree with the records" {
  with_server(() => {
    _ = (add_group("Optics"), add_group("Magnets"), add_group("Lasers"))
    _ = (deliver(3, "A", 100), recover(3, 7))
    skip_days(31)
    expect close("2027-03").status() == 201
    _ = (take_back(deliver(1, "B", 100), 20), recover(2, 5))

    april: List<Sql> = [
      ClosedMonth { month: "2027-04" }.insert(),
      "insert into due_at_closing values ('2027-04', 1, '2027-03-15')",
    ]

    optics = Bill { month: "2027-04", group_id: 1, litres_taken: 100, litres_returned: 20 }
    magnets = Bill { month: "2027-04", group_id: 2, gas_recovered: 5 }
    lasers = Bill { month: "2027-04", group_id: 3, gas_brought_forward: 7 }
    bills = [optics, magnets, lasers]
    for wrong in [
      Bill { ..optics, litres_taken: 101 },
      Bill { ..optics, litres_returned: 19 },
      Bill { ..magnets, gas_recovered: 4 },
      Bill { ..lasers, gas_brought_forward: 6 },
    ] {
      others = bills.filter(bill => bill.group_id != wrong.group_id).map(bill => bill.insert())
      expect refusal(april + others).contains("closing_bills_everyone")
      expect refusal(april + [wrong.insert()] + others).contains("bill_matches_records")
    }

    may = [ClosedMonth { month: "2027-05" }.insert(), Bill { ..lasers, month: "2027-05" }.insert()]
    expect refusal(may).contains("closing_bills_everyone")
    expect refusal(april + bills.map(bill => bill.insert())) == ""
  })
}

test "the database has a closing save each due day as it is, and then keeps it" {
  with_server(() => {
    // Only the first is out as March ends.
    _ = (deliver(add_group("Optics"), "A", 100), take_back(deliver(1, "B", 100), 0))
    skip_days(31)
    _ = deliver(1, "C", 100)
    expect close("2027-03").status() == 201

    broken: List<(Str, Sql)> = [
      ("due_at_closing_is_final", "update due_at_closing set due_on = '2027-04-01'"),
      ("due_at_closing_is_kept", "delete from due_at_closing"),
      ("due_at_closing_pkey", "insert into due_at_closing values ('2027-03', 1, '2027-03-15')"),
      ("matches_delivery", "insert into due_at_closing values ('2027-03', 2, '2027-03-15')"),
      ("matches_delivery", "insert into due_at_closing values ('2027-03', 3, '2027-04-15')"),
    ]

    for (rule, statement) in broken { expect refusal([statement]).contains(rule) }

    april: List<Sql> = [
      ClosedMonth { month: "2027-04" }.insert(),
      "insert into due_at_closing values ('2027-04', 1, '2027-03-15')",
    ]

    wrong: Sql = "insert into due_at_closing values ('2027-04', 3, '2027-04-16')"
    right: Sql = "insert into due_at_closing values ('2027-04', 3, '2027-04-15')"
    expect refusal(april).contains("closing_saves_due_days")
    expect refusal(april + [wrong]).contains("due_at_closing_matches_delivery")
    expect refusal(april + [right]) == ""
  })
}

test "the database refuses a late credit that doesn't agree with its bill or its loss" {
  with_server(() => {
    _ = add_group("Optics")
    for month in ["2026-01", "2026-02"] {
      use_up_in(month, 1, 10)
      _ = close(month)
    }

    recover_in("2026-03", 1, 1)
    _ = close("2026-03")
    recover_in("2026-05", 1, 11)

    for_february = late_credit("2026-03", lost_in: "2026-02", litres: 1, amount: 26)
    broken: List<(Str, Sql)> = [
      ("late_credit_is_final", "update late_credit set lost_in = '2026-02'"),
      ("late_credits_add_up", "delete from late_credit"),
      ("late_credits_add_up", for_february),
    ]

    for (rule, statement) in broken { expect refusal([statement]).contains(rule) }
    expect refusal(["delete from late_credit", for_february]).contains("late_credit_is_kept")

    // These three rows agree. They credit one of May's 11 litres against February's loss.
    may = ClosedMonth { month: "2026-05", total: -26 }
    bill = Bill {
      month: "2026-05",
      gas_recovered: 11,
      gas_uncredited: 10,
      late_credit: 26,
      total: -26,
    }

    credit = late_credit("2026-05", lost_in: "2026-02", litres: 1, amount: 26)

    too_late = [
      may.insert(),
      bill.insert(),
      late_credit("2026-05", lost_in: "2026-01", litres: 1, amount: 26),
    ]

    more_than_lost = [
      ClosedMonth { ..may, total: -286 }.insert(),
      Bill { ..bill, gas_uncredited: 0, late_credit: 286, total: -286 }.insert(),
      late_credit("2026-05", lost_in: "2026-02", litres: 11, amount: 286),
    ]

    at_new_prices = [
      ClosedMonth { ..may, recovered_price: 5, lost_price: 40, total: -35 }.insert(),
      Bill { ..bill, late_credit: 35, total: -35 }.insert(),
      late_credit("2026-05", lost_in: "2026-02", litres: 1, amount: 35),
    ]

    for closing in [too_late, more_than_lost, at_new_prices] {
      expect refusal(closing).contains("late_credit_matches_loss")
    }

    for (rule, wrong) in [
      ("late_credits_add_up", Bill { ..bill, gas_uncredited: 11 }),
      ("late_credits_add_up", Bill { ..bill, helium_charge: 1, late_credit: 27 }),
      ("lines_add_up", Bill { ..bill, total: 0 }),
    ] {
      expect refusal([may.insert(), wrong.insert(), credit]).contains(rule)
    }

    expect refusal([may.insert(), bill.insert(), credit]) == ""
  })
}
