# Liquid Helium Orders

An HTTP service on Postgres for a cryogenics lab. Physics groups order liquid helium, and the service sets aside flasks that will still hold enough on the day. Technicians record fills, handovers, returns and recovered gas. A manager closes each month, which gives the bills and a list of overdue flasks. NOTES.md has the finer rules.

## Running it
    stet build
    export ADMIN_TOKEN=$(openssl rand -hex 16)
    kit/bin/with-database tmp/main &

That serves http://127.0.0.1:8080 on a development database, and needs Postgres 14 or later to be installed. For your own database, set `DATABASE_URL` and run the program directly. It creates its tables, and several copies can share them. `HOST` and `PORT` say where it listens, and `HOSTS` lists the names that it answers to. To upgrade, stop the old build first. One from before due days could be changed would show the new days in closed months, so it won't start on the database again.

This takes one flask from its order to a preview of the bill, which comes to 640.00:

    api() { curl -s "127.0.0.1:8080$1" -H "Authorization: Bearer $ADMIN_TOKEN" ${2:+--json} ${2:+"$2"}; echo; }
    api /groups '{"name": "Optics"}'
    api /flasks '{"label": "D-1", "capacity": 120, "boil_off_per_day": 1.2}'
    api /flasks/1/fills '{"litres": 110}'
    api /orders '{"group_id": 1, "litres": 100, "needed_on": "'$(date -u +%F)'"}'
    api /flasks/1/handover '{"order_id": 1, "litres": 108}'
    api /recoveries '{"group_id": 1, "litres": 70}'
    api /flasks/1/return '{"litres": 28}'
    api "/months/$(date -u +%Y-%m)/preview?recovered_price=4&lost_price=30&plant_loss_litres=2"

## Routes
Send a token as `Authorization: Bearer …`. `ADMIN_TOKEN` is the first manager's. A manager may do all that a technician may, and a technician all that a member may, for any group. A member reaches only their own group.

| Who | Route | Body or query (`?` is optional) |
|-|-|-|
| member | `POST /orders` | `litres`, `needed_on`, and from staff `group_id` |
| member | `GET /orders`, `GET /orders/:id` | `group_id?`, `status?` (open, delivered, cancelled). Shows the chosen `flasks` and the `shortfall` |
| member | `POST /orders/:id/cancel` | Gives up what hasn't been delivered |
| member | `GET /deliveries` | `group_id?`, `flask_id?`, `status?` (out, overdue, returned) |
| member | `GET /recoveries` | `group_id?` |
| member | `GET /bills` | `group_id?`, `month?` |
| member | `GET /creditable` | `group_id?`. The lost `litres` that late gas can still earn `credit_per_litre` for, if it's dated by `until` |
| member | `GET /groups` | |
| technician | `POST /flasks` | `label`, `capacity`, `boil_off_per_day`, `litres?`, `measured_on?` |
| technician | `GET /flasks`, `GET /flasks/:id`, `GET /flasks/:id/fills` | |
| technician | `PATCH /flasks/:id` | `boil_off_per_day` |
| technician | `POST /flasks/:id/fills` | `litres` after the fill, `filled_on?` |
| technician | `POST /flasks/:id/handover` | `order_id`, `litres` as measured now, `handed_on?`, `due_on?`, `reassign?`, and `remeasured?` to allow more than the forecast |
| technician | `POST /flasks/:id/return` | `litres` left, `returned_on?` |
| technician | `PATCH /deliveries/:id` | `litres_out?`, `litres_back?` and `remeasured?`, until it's billed, and `due_on?`, until the flask comes back |
| technician | `DELETE /deliveries/:id` | Undoes a handover, until the flask comes back or the handover's month is closed |
| technician | `DELETE /deliveries/:id/return` | Undoes a return, until its month is closed or the flask is filled or handed over |
| technician | `POST /recoveries`, `DELETE /recoveries/:id` | `group_id`, `litres`, `recovered_on?` |
| technician | `GET /months`, `GET /months/:month` | Closed months. One month comes with its `bills` and `overdue` flasks |
| manager | `GET /months/:month/preview`, `POST /months/:month/close` | `recovered_price` and `lost_price` for a litre, `plant_loss_litres` |
| manager | `POST /groups` | `name` |
| manager | `POST /accounts`, `GET /accounts` | `name`, `role` (member, technician, manager), and for a member `group_id` |
| manager | `POST /accounts/:id/token`, `DELETE /accounts/:id/token` | Issues a token in place of the last, or revokes it. The admin's can only be changed by setting `ADMIN_TOKEN` |
| anyone | `GET /healthz` | Says that the server is up. It doesn't check the database |

Litres and money have two decimal places. Days look like 2027-03-01, and months like 2027-03. A list gives up to 100 `items`, and a `next` to pass as `after`. A refusal has an `error`, and often a `code`.

A write that's sent again with the same `Idempotency-Key` header within 30 days of its first use is done once, and gets the first reply, apart from issuing a token. Another request under that key gets 409 `key_reused`. After the 30 days, the write is done again. A key that an older build saved lasts 24 hours.

To let a group keep a flask for longer, or to ask for it sooner, send `{"due_on": "2027-03-29"}` to `PATCH /deliveries/:id`. It can be any day from the handover's on. Lists, previews and closings then go by the new day, and a month that's already closed keeps the overdue list that it had.

Lowering a leftover gets 409 `above_forecast` if the flask's next handover, with no fill between, would then be above its forecast. The error names that delivery and its new forecast. Correct that handover first, or send `remeasured: true` with the leftover to vouch for its level.

## A bill
    litres used      = taken at handover - returned as liquid
    litres credited  = recovered gas, up to the litres used
    helium_charge    = litres used × lost_price
    recovery_credit  = litres credited × (lost_price - recovered_price)
    late_credit      = the sum of the amounts in late_credits
    plant_loss_share = plant_loss_litres × lost_price, divided by the litres that each group used
    total            = helium_charge - recovery_credit - late_credit + plant_loss_share

A negative total is what the lab owes the group, and isn't carried to the next bill. A group's gas, recovered and brought forward together, goes in this order:
1. To the month's own use (`litres_credited`).
2. To the litres that it was billed as lost in the three calendar months before, and that haven't been credited since, oldest first (`late_credits`).
3. Forward, for its flasks that are still out (`gas_carried_forward`).
4. The rest earns nothing (`gas_uncredited`).

### Checking a late credit by hand
Take an entry of `late_credits`, and find the bill for its `month` in `GET /bills`.
1. From that old bill's `terms`, take `lost_price` less `recovered_price`. That's what a litre earns.
2. Add up its `litres_credited`, the `litres` of any earlier late credits for that month, and this entry's `litres`.
3. Multiply the two, and round to the cent. Half a cent rounds up.
4. Take off the old bill's `recovery_credit`, and the `amount` of those earlier late credits. What's left is this entry's `amount`.

Say that you used 100 litres in January and recovered 20, at prices of 4 and 30, for a `recovery_credit` of 520.00. Then 75 spare litres in February earn (20 + 75) × 26 - 520.00 = 1,950.00, whatever February's prices are. The last 5 can be credited until April's closing, and earn (20 + 75 + 5) × 26 - 520.00 - 1,950.00 = 130.00.

## Where it takes the technician's word
A group pays from the level at handover, which is refused if it's above the forecast for that day. The service can't read a flask itself, so a wrong entry can still bill a group for evaporation in these ways:
- **A handover with `remeasured: true`, or a correction of any handover,** may be anything up to the flask's last measured level.
- **The forecast comes from what was entered:** the level and the day of a new flask, a fill or a return, and the boil-off rate. An old level that's entered as today's, a rate that's too low or a handover that's dated too early makes it too high.
- **A level at or below the forecast** is accepted, though the flask may have boiled off faster.
- **A handover is checked as it's recorded, and again when the leftover before it is lowered,** unless that correction says `remeasured: true`. It isn't checked again when the rate is changed. Older builds didn't check a new handover, and one from a build that didn't record the level before it is never checked.

Leftovers and gas are taken on trust too, but a leftover can't be above its handover.

## What's proved, and what's tested
The proofs cover the calculations. They don't cover the SQL that reads and saves the figures, or a call that panics. So it's only tested that a group never pays for evaporation before its handover.

**Proved of the bills** (src/billing.stet). These start from each group's totals for the month, and a list of its earlier losses that can still be credited. Adding up the totals and finding the losses, oldest first, aren't proved.
- A bill shows those totals. Its helium charge is for the litres that the group took and didn't return, to the nearest cent.
- The group's gas is credited against those litres first, and never for more of them than it used. That credit never exceeds the charge.
- Spare gas goes to each earlier loss in turn, up to the litres that are left of it.
- A late credit brings the earlier month's credits to what they'd have been on time, to the cent, provided that they were right before. They never exceed that month's use or its helium charge.
- The rest of the gas is carried forward, up to the most that the group's unreturned flasks can have held.
- That limit costs the group no credited litres if its next bill has just those flasks and no new gas. The money can still differ, since each month has its own prices and earlier losses get the gas first.
- Each litre of a bill's gas is credited, credited late, carried forward or shown as uncredited, and only one of those.
- More gas never raises a group's bill for that month, whatever gas the others have. With the same share of the plant loss, each further litre that's credited on time lowers it.
- The shares of the plant loss add up to its cost, and the bills to the month's total. Each share is less than a cent from its exact part.
- The bills can be worked out whenever some group used helium, or there's no plant loss.

**Proved of choosing flasks** (src/choosing.stet, src/evaporation.stet, src/orders.stet). A plan starts from the flasks in the store, and the open orders that have been handed less than 98% of their litres. An order whose day has passed counts as today's. An order is *promised* its flasks if the last plan covered it in full, or kept its promise. Listing each flask and order once, and remembering promises from one plan to the next, are only tested.
- A flask's forecast falls by its daily boil-off until it's empty, and never rises.
- A plan leaves out no order, chooses only flasks that are in the store, chooses none twice, and chooses none that will be empty on the day.
- An order's flasks are forecast to hold enough on its day, unless no idle flask would help, or it keeps a promise with a gap, as below. It gets no flask that it can do without. It can be short though swapping flasks with another order would cover both.
- A new plan keeps an order covered by its promised flasks, if it's at most 7 days off and they still hold enough. Once it has a handover, it also keeps their helium, and gets no other flask, while they and its handovers reach 98% of its litres. Below that, or with any gap before a handover, it can lose them all. A technician can also take one with `reassign`.
- If an order is short and has kept no promise, no flask that would help it goes to an order for a later day, or to a newer one for the same day. The exception is a flask that's promised to an order at most 7 days off.
- An open order's shortfall is exactly what it lacks after its deliveries and the litres shown for its flasks. That those litres are the forecasts for its day is only tested.

**Proved of changing a due day** (src/deliveries.stet). Saving the day, and using it in the overdue lists, aren't proved.
- A new day is only accepted for a flask that's still out, and is never before its handover. The reply shows that day.
- Changing only the day skips the steps that set a flask's level, count an order's litres and choose flasks. That it changes nothing in any other way, including the bills, is only tested.

**Checked by the database at each commit** (src/database.stet):
- A flask is set aside for one order at most, is out with one group at most, and is never both. It leaves no fuller than the level that its delivery says it last had, and comes back no fuller than it left.
- A bill's litres taken, litres returned and gas are those of its group's records for the month, and its gas brought forward is what the last bill carried. A closing leaves out no return, no gas record and no carried gas.
- No bill credits more than was used, and a month's bills add up.
- A bill's late credits add up to its `late_credit`, and to the gas that its other lines leave.
- A late credit is for the same group's bill of the three months before. With it, that month's credits are within its use, and come to what their litres would have earned on time.
- A closed month's row, bills, late credits, returned deliveries and gas can't be changed, deleted or added to, and no handover can be dated in it.
- A closing saves the due day of each flask that was out at the month's end, and those can't be changed, deleted or added to. A delivery's own due day only changes while its flask is out, and is never before its handover.
- A delivery can only be deleted while its flask is out and its handover's month is open. An order counts just the litres of the deliveries that it has.

**Only tested,** by generated histories that are compared with a plain ledger (src/scenes/model.tests). In them flasks boil off, are refilled and go out again, orders are collected and cancelled, deliveries are corrected, handovers and returns are undone, due days are changed, gas is deleted, events are dated back, and months are closed late or skipped. One test checks that the histories really reach such cases.
- That a delivery starts from the level at handover, so that earlier evaporation is left out. That level is refused if it's above the forecast and wasn't remeasured. Another test draws flasks that wait in the store and come back untouched, and expects them to cost nothing.
- That no correction makes a flask's level rise without a fill.
- That a leftover can't be lowered so that the next handover is above its forecast, unless the correction says `remeasured`.
- That the plan is given the right flasks, orders and days, is saved, and is made again after each change and as days pass. Each order's flasks and shortfall are checked after every action.
- That an order gets no flask once it has been handed 98% of its litres, and is planned for again if it drops below.
- That an undone handover is in no list or bill, carries no gas forward, and gives its flask and its order back what they had.
- That an undone return leaves every level, bill and closed month as if it had never been entered.
- That a closing is given every loss that it can credit, oldest first, and that `/creditable` lists those that are left.
- Each flask's level, the most that's still out at a month's end, and the overdue list.
- That `/deliveries` lists a flask as overdue exactly when it's out and its due day, as last set, has passed.
- That a valid request is accepted, and that a closed month reads the same later, even after a due day is changed.

**Only tested,** in other ways:
- Roles, and keeping groups apart. The access test tries every route as another group. Another test changes what one group orders, takes, recovers and pays, and expects another to be sent the same replies. Both leave out what groups share, which NOTES.md lists.
- That a handover that's corrected after a closing gives the same bills as if it had been right.
- That recovering more never raises the sum of a group's bills, over up to six months with changing prices that are each closed.
- What an older build's bills show, that their losses and the gas that they carried forward can be credited late, and that its months keep their overdue lists.
- That an order that's more than 7 days off chooses as if it had been promised nothing, and that an older build's plan is made again as the server starts.
- Which flask is chosen when several would do, and who gets a spare cent.
- What an undo restores for a delivery from an older build, and which of its returns can be undone.
- That an order counts toward its group's limit of 200 only until it has been handed 98% of its litres.
- That each route refuses a token that was revoked or replaced while the request was arriving.
- Requests that race or are retried. Every route's write is sent again, up to the last minute of its key's 30 days.

test/busy_lab.py runs a month and its late gas through two copies of the built server. Each change to a flask or an order plans for all open orders again, which took about 20 ms with 1,000 flasks and 6,000 open orders. Orders that are more than a week off choose again each time, so a new order that moved 1,000 of them to other flasks took about 40 ms. Beside 50,000 open orders that were all but filled, a new one took about 20 ms. A closing that gave each of 2,000 groups three late credits took under a second, and one that saved the due days of 1,800 flasks took 0.1 s.
