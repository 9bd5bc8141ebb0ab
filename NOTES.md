# Notes

## Rules that must always hold
1. We never pay for helium that evaporated before the flask was handed to us.
2. A month's credits, on time and late together, never exceed the helium that we took and didn't return as liquid in it, or its helium charge.
3. Helium that we lose costs more than helium that we recover, so recovering more in a month never raises that month's bill, or the sum of our bills.
4. The shares of the plant loss add up to its cost, and the bills to the month's total, to the cent.
5. The flasks chosen for our order will hold enough on its day, or the order shows what's short. No flask is chosen for two orders, or out with two groups.
6. Each delivery is billed once, to the group that took it, and a closed month never changes.
7. No other group sees or changes our orders, deliveries, gas or bills.
8. Once our token is revoked or replaced, no request with it begins any work, even one that was already being sent.
9. We're never billed from a level above the flask's forecast, unless a technician said that they remeasured it, or corrected it.
10. An order that's more than 7 days off never keeps a useful flask from a sooner order that's short.
11. An undone handover costs no group anything, and changes no closed month.
12. Nothing is credited twice. Each litre of our gas is credited once, carried forward or shown as uncredited.
13. A month's credits come to the same, to the cent, as if every litre that they credit had been on time.
14. Our list of deliveries shows a flask as overdue exactly when it's still out and its due day, as last set, has passed.
15. Changing a due day changes no flask's level, no order, and no amount that we pay.
16. A write that's sent again under its key within 30 days is done once, apart from issuing a token.
17. Lowering an earlier leftover never leaves us billed from above the forecast, unless a technician vouched for our level, or our handover didn't record the level before it.
18. An undone return costs no group anything, and changes no closed month.

## Other rules
- A covered order keeps its flasks against other orders, even a newer one for an earlier day, only when its day is at most 7 days from today. One that's further off chooses afresh whenever the plan is made, as a short order does. Once its day is that near, it keeps the flasks that it was last shown, if they cover it.
- An order that's at most 7 days off and has a handover keeps its other promised flasks, from plan to plan, while they and its handovers reach 98% of its litres, without rounding. It shows the gap as its shortfall and gets no further flask for it, so it isn't "short" in rule 10's sense. It gives up a flask that will be empty, or that it's fully covered without. A promise only begins when a plan covers the order in full, so one that has ended doesn't come back at 98%.
- The other flasks go to the soonest need, and then to the oldest order. An order whose day has passed counts as needed today, so it goes after an older order for today, however long it has waited.
- Each order chooses in turn, and flasks aren't swapped to cover more orders. So today's order can take a flask that boils off slowly, and leave next week's short with one that boils off fast.
- An order gets whole flasks: the emptiest one that's enough, or else the fullest and then the same again for the rest. So a group may get more than it ordered, and pays only for what it doesn't return.
- An order stays open until the levels measured at its handovers reach its litres, however small the gap. The group can cancel the rest. A handover before the order's day counts in full, whatever boils off by then.
- Once an order's handovers reach 98% of its litres, without rounding, it gives up its other flasks and none is chosen for it, so it isn't "short" in rule 10's sense. It still shows what it lacks as its shortfall, and a technician can still hand it a flask. Below 98%, it's planned for all that it lacks, unless it keeps a promise with a gap. Before any handover, 98% isn't enough, so an order for 100 holds two flasks of 99.5.
- An order can't be for a past day. One that isn't collected never lapses, and its flasks are chosen for today. That's looked at again each hour.
- A flask that's set aside for one order goes to another only if the technician sends `reassign`, however far off the first order is. The first order then gets other flasks, or is short.
- A handover above the level that's forecast for its day gets `above_forecast`, unless it says `remeasured`. A correction of a handover isn't held to the forecast.
- A correction that lowers a leftover gets `above_forecast` if the next handover, with no fill between, would then be above its forecast at the flask's present boil-off rate, even one that was remeasured or corrected. `remeasured` on that correction skips only this check, and `level_rose` comes first. Raising a leftover isn't checked.
- A handover above the flask's last measured level gets `level_rose` until its fill is recorded, even if it says `remeasured`. Nor can a correction make a level rise without a fill: a handover stays at or below the level before it, and a leftover at or above the next handover. If both were wrong, correct one and then the other. A delivery from a build that didn't record the level before it is only held to the flask's capacity, and so is the gas that waits for it. The leftover before it can be corrected to any level up to its own handover.
- Correcting a delivery also corrects the flask's level, unless the flask has been filled or handed over since. If the order then lacks helium, it's open again, unless it was cancelled.
- A handover can be undone until its flask comes back (`already_returned`) or its month is closed (`month_closed`). The delivery is then gone. Its order no longer counts those litres, keeps its age, and is open again if it lacks helium, unless it was cancelled.
- A handover to the wrong group can't be moved once its month is closed. Returning the flask full and handing it over again spares the wrong group, but the right one's gas from the closed month stays uncredited.
- An undo makes the plan again, and brings back no promises. If an order for Friday was promised a flask that's then handed over by mistake, the undo can give that flask to a short order for tomorrow.
- An undone handover puts the flask back in the store with the level and the day of its last measurement before the handover, as corrected since. For a delivery from an older build, that's the flask's last fill or return. The flask keeps the handover's level and day if it had neither, or if nothing shows which came last.
- Undoing a return is refused if the flask hasn't come back (`flask_out`), then if the return's month is closed (`month_closed`), and then if the flask has been filled or handed over since (`flask_used_since`). An undone handover doesn't count. For a delivery from a build that didn't record the level before it, a fill on the return's day counts as later.
- After an undone return, the delivery is out again with its due day as last set, and the flask has its handover's day and level, as corrected. The plan is made again.
- A fill records a level, so it also serves to correct one, or with 0 to take a flask out of use. A flask that's out can't be filled.
- A flask that's lost is returned with 0.
- A flask is overdue after its due day, which is 14 days from the handover unless the technician gives another.
- A due day can be changed any number of times while the flask is out, even if its handover's month is closed. It can be any day from the handover's on (`due_too_soon`), including a past one. If it's sent with a correction and either is refused, neither is made.
- Once a flask is back, a request with `due_on` gets `already_returned`, whatever the day is, and even if the delivery has been billed.
- A day ends at midnight UTC, and so does a month.
- An event's day is today unless it's given. It can't be in the future or before the flask's last measurement. A handover, a return or gas can't be dated in a closed month.
- A flask that's out at a month's end is paid for in the month in which it comes back. Gas that's left after the month's own use and its late credits is carried forward, up to what the flasks that it still has held when they were last measured before their handovers. That's the most that a handover can be corrected to.
- Gas is measured in the litres of liquid that it would make. Whoever reads the meter converts it.
- Gas counts in the month of its `recovered_on`, so a meter that's read late should be dated back.
- At a closing, a group's gas, recovered and brought forward together, goes first to that month's use. Then it goes to the litres that the group was billed as lost in the three calendar months before and that haven't been credited since, oldest first. Skipped months count toward the three. That holds even for gas from a flask that's still out, and even if the old loss was cheaper. Then it's carried forward, and the rest earns nothing.
- A late litre is worth the `lost_price` less the `recovered_price` of the month that billed it. The credit goes on the new bill, which lists it even if it rounds to 0.00, and the earlier bill stays as it was.
- A bill's total and a month's can be negative, which means that the lab owes it. That isn't carried to the next bill.
- `/creditable` goes by the last closed month, and not by today. So an item stays after its `until` has passed, for as long as gas can still be dated back to that day.
- A bill from an older build has no late credits, and its `gas_uncredited` is the gas that it neither credited nor carried forward. That gas stays uncredited, but the bill's lost litres can be credited late.
- Gas that an older build carried forward is credited late like any other. Don't skip the first month after the upgrade from a build without late credits. Such a build carried gas past lost litres: closing a quiet month spends that gas on the old loss at the old prices, and skipping it keeps the gas for the flask's own bill. A month with any gas can't be skipped, so if prices then rise, a little more gas can raise the sum of a group's bills. Rule 3 therefore compares bills from the same closings. The service doesn't stop that month from being skipped.
- A month can be closed once it's over, and can't be reopened. Months close in order, but one with no returns and no gas can be skipped, and then counts as closed. A skipped month has no overdue list, and reading it gets 404.
- Prices are given at each closing, and `lost_price` has to be above `recovered_price`. A closing with mistyped figures is final too, and nothing offsets it.
- The plant loss is the litres that the liquefier and the recovery plant lost, which the manager enters when closing a month. They're charged at the price of lost helium, and divided by how much each group used of the flasks that it returned that month. A flask that's still out doesn't count. The service adds nothing for flasks that boil off in the store, and the manager has to leave that out of the figure too.
- A month in which no group used helium can't have a plant loss to pay for. Close it with 0, and add the loss to the next.
- A group gets a bill if it returned a flask, recovered gas or brought gas forward. Half a cent rounds up. Spare cents of the plant loss go to the largest remainders, and then to the oldest group.
- A month's overdue list has the flasks that were due by its last day and not back by the end of it. It goes by the due days as they stood at its closing, so a later change adds no flask to a closed month's list, takes none off and alters no day on it. Being overdue costs nothing.
- A group is never shown another's records, but three things are shared. Its order's flasks and shortfall depend on what others have ordered. Ids are numbered across the lab, so their gaps count the others' records. And its share of the plant loss gives away how much the others used in all, which with two groups is the other's use.
- An idempotency key belongs to the account that sent it, whichever token that has. A repeat doesn't extend its 30 days, and a refused request doesn't use it up.
- A flask, an order, a gas record and a plant loss have at most 100,000 litres, and a litre costs at most 10,000. A group can't place an order while it has 200 or more open ones that have been handed less than 98% of their litres. A correction or an undo can still take it past 200.
