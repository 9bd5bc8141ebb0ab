# Notes
These are the rules that SPEC.md and README.md don't give. README.md's "Upgrading" names the older builds, and says how their records differ.

## Rules that must always hold
1. We never pay for helium that evaporated before the flask was handed to us. So we're never billed from a level above the flask's forecast, unless a technician said that they remeasured it, or corrected it. Nor does lowering an earlier leftover leave us billed from above the forecast, unless a technician vouched for our level, or build 1 recorded our handover.
2. A month's credits, on time and late together, never exceed the helium that we took and didn't return as liquid in it, or its helium charge. They come to the same, to the cent, as if every litre that they credit had been on time.
3. Helium that we lose costs more than helium that we recover, so recovering more in a month never raises that month's bill, or the sum of our bills from the same closings.
4. The shares of the plant loss add up to its cost, and the bills to the month's total, to the cent.
5. Nothing is counted twice. Each delivery is billed once, to the group that took it, and each litre of our gas is credited once, carried forward or shown as uncredited.
6. A closed month never changes.
7. An undone handover or return costs no group anything.
8. The flasks chosen for our order will hold enough on its day, or the order shows what's short. No flask is chosen for two orders, or out with two groups.
9. An order that's more than 7 days off never keeps a useful flask from a sooner order that's short. An order isn't short in this sense if 98% is enough for it, as "Choosing flasks" says.
10. Our list of deliveries shows a flask as overdue exactly when it's still out and its due day, as last set, has passed. Changing that day changes no flask's level, no order, and no amount that we pay.
11. No other group sees or changes our orders, deliveries, gas or bills.
12. Once our token is revoked or replaced, no request with it begins any work, even one that was already being sent.
13. A write that's sent again under its key within 30 days is done once, apart from issuing a token.

## Other rules

### Days
- A day ends at midnight UTC, and so does a month.
- An event's day is today unless it's given. It can't be in the future or before the flask's last measurement. A handover, a return or gas can't be dated in a closed month, but a fill can.

### Orders
- An order can't be for a past day. One that isn't collected never lapses, and counts as needed today. Its flasks are looked at again each hour.
- An order stays open until the levels measured at its handovers reach its litres, however small the gap. A handover before the order's day counts in full, whatever boils off by then.
- If a correction or an undone handover leaves an order lacking helium, it's open again and keeps its age, unless it was cancelled.

### Choosing flasks
- Flasks that no promise holds go to the soonest need, and then to the oldest order. So an order whose day has passed goes after an older order for today, however long it has waited.
- An order gets whole flasks: the emptiest one that's enough, or else the fullest and then the same again for the rest. So a group may get more than it ordered.
- Each order chooses in turn. So today's order can take a flask that boils off slowly, and leave next week's short with one that boils off fast.
- An order is promised its flasks when a plan covers it in full. The promise holds against other orders, even a newer one for an earlier day, while the order's day is at most 7 days off and the flasks still cover it. An order that's further off chooses afresh whenever the plan is made, as a short one does. Once its day is that near, it keeps the flasks that it was last shown, if they cover it.
- After a handover, a promise holds from plan to plan while its flasks and the handovers reach 98% of the order's litres, without rounding. The order shows the gap as its shortfall, and gets no further flask for it. It gives up a flask that will be empty, or that it's fully covered without. A promise that has ended doesn't come back at 98%.
- An order whose handovers alone reach 98% gives up its other flasks, even promised ones, and none is chosen for it. It still shows its shortfall, and a technician can still hand it a flask.
- Any other order is planned for all that it lacks. So before any handover, an order for 100 holds two flasks of 99.5.
- A flask that's set aside for one order is handed to another only if the technician sends `reassign`, however far off the first order is. The first order then gets other flasks, or is short.

### Levels and corrections
- A fill records a level, so it also serves to correct one, or with 0 to take a flask out of use. A flask that's out can't be filled, and one that's lost is returned with 0.
- A level can't rise without a fill (`level_rose`), even with `remeasured` or by a correction. A handover stays at or below the level before it, and a leftover at or above the next handover. If both were wrong, correct one and then the other.
- A handover above its forecast gets `above_forecast`. So does lowering a leftover, if the next handover, with no fill between, would then be above its forecast at the flask's present boil-off rate, even one that was remeasured or corrected. The error names that delivery and its new forecast. Correct it first, or send `remeasured`, which skips only this check. `level_rose` comes first, and raising a leftover isn't checked.
- Correcting a delivery also corrects the flask's level, unless the flask has been filled or handed over since.

### Undoing
- Undoing a handover is refused if its flask has come back (`already_returned`), and then if its month is closed (`month_closed`). Otherwise the delivery is gone, and its order no longer counts it. The flask is back in the store with the level and the day of its last measurement before the handover, as corrected since.
- Undoing a return is refused if the flask hasn't come back (`flask_out`), then if the return's month is closed (`month_closed`), and then if the flask has been filled or handed over since (`flask_used_since`). An undone handover doesn't count. Otherwise the delivery is out again with its due day as last set, and the flask has its handover's day and level, as corrected.
- Either undo makes the plan again, and brings back no promises. If an order for Friday was promised a flask that's then handed over by mistake, the undo can give that flask to a short order for tomorrow.

### Due days
- A flask is due 14 days from its handover, unless the technician gives another day. Being overdue costs nothing.
- A due day can be changed any number of times while the flask is out, even if its handover's month is closed. It can be any day from the handover's on (`due_too_soon`), including a past one. If it's sent with a correction and either is refused, neither is made.
- Once a flask is back, a request with `due_on` gets `already_returned`, whatever the day is, and even if the delivery has been billed.
- A month's overdue list has the flasks that were due by its last day and not back by the end of it. A preview goes by the present due days, and a closed month by those that stood at its closing.

### Gas
- Gas is measured in the litres of liquid that it would make. Whoever reads the meter converts it.
- Gas counts in the month of its `recovered_on`, so a meter that's read late should be dated back.
- Spare gas goes to an earlier loss even if it's from a flask that's still out, and even if that loss was cheaper. Skipped months count toward the three. The new bill lists a late credit even if it rounds to 0.00.
- Gas is carried forward up to what the group's unreturned flasks held when they were last measured before their handovers. That's the most that a handover can be corrected to.
- `/creditable` goes by the last closed month, and not by today. So an item stays after its `until` has passed, for as long as gas can still be dated back to that day.

### Closing a month
- Months close in order, but one with no returns and no gas can be skipped, and then counts as closed. A skipped month has no overdue list, and reading it gets 404.
- `lost_price` has to be above `recovered_price`.
- A flask is paid for in the month in which it comes back. A group gets a bill if it returned a flask, recovered gas or brought gas forward.
- The plant loss is the litres that the liquefier and the recovery plant lost. The service adds nothing for flasks that boil off in the store, and the manager has to leave that out too. A flask that's still out doesn't count toward a group's share.
- A month in which no group used helium can't have a plant loss to pay for. Close it with 0, and add the loss to the next.
- Half a cent rounds up. Spare cents of the plant loss go to the largest remainders, and then to the oldest group.
- Nothing offsets a closing with mistyped figures, and a handover to the wrong group can't be moved once its month is closed. Returning the flask full and handing it over again spares the wrong group, but the right one's gas from the closed month stays uncredited.

### Callers and limits
- Groups share three things. An order's flasks and shortfall depend on what others have ordered. Ids are numbered across the lab, so their gaps count the others' records. And a share of the plant loss gives away how much the others used in all, which with two groups is the other's use.
- An idempotency key belongs to the account that sent it, whichever token that has. A repeat doesn't extend its 30 days, and a refused request doesn't use it up.
- A flask, an order, a gas record and a plant loss have at most 100,000 litres, and a litre costs at most 10,000.
- A group can't place an order while it has 200 or more open ones that have been handed less than 98% of their litres. A correction or an undo can still take it past 200.
