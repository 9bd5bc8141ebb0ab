# Liquid Helium Orders

This is an HTTP service for a cryogenics lab, which keeps its data in Postgres. Physics groups order liquid helium, which slowly boils away, and the service sets aside flasks that will still hold enough on the day. Technicians record fills, handovers, returns and recovered gas. A manager closes each month, which gives each group's bill and a list of overdue flasks.

NOTES.md has the finer rules.

## From an order to a bill
You need Stet, curl, openssl and Postgres 14 or later. These commands build the server, start it on a new development database, and wait until it answers:

    stet build
    export ADMIN_TOKEN=$(openssl rand -hex 16)
    DATA=$(mktemp -d) kit/bin/with-database tmp/main &
    curl -s --retry 6 --retry-connrefused 127.0.0.1:8080/healthz

In the same shell, a group orders helium, takes a flask, returns it and gets its bill. A month can only be closed once it's over, so the events are dated back to December 2026.

    api() { curl -s "127.0.0.1:8080$1" -H "Authorization: Bearer $ADMIN_TOKEN" --json "$2"; echo; }
    api /groups '{"name": "Optics"}'
    api /flasks '{"label": "D-1", "capacity": 120, "boil_off_per_day": 1.2, "litres": 110, "measured_on": "2026-12-01"}'
    api /orders '{"group_id": 1, "litres": 100, "needed_on": "'$(date -u +%F)'"}'
    api /flasks/1/handover '{"order_id": 1, "litres": 108, "handed_on": "2026-12-02"}'
    api /flasks/1/return '{"litres": 28, "returned_on": "2026-12-10"}'
    api /recoveries '{"group_id": 1, "litres": 70, "recovered_on": "2026-12-10"}'
    api /months/2026-12/close '{"recovered_price": 4, "lost_price": 30, "plant_loss_litres": 2}'

The last reply has the bill, whose `total` is 640.00. The group used 80 litres. It pays 4 for each of the 70 that it recovered, and 30 for each of the 10 that it lost and the 2 that the plant lost. Stop the server with `kill $!`.

To use your own database, set `DATABASE_URL` and run the program directly. It creates its tables, and several copies can share them. `HOST` and `PORT` say where it listens, and `HOSTS` lists the names that it answers to.

## Routes
Send a token as `Authorization: Bearer …`. `ADMIN_TOKEN` is the first manager's. A manager may do all that a technician may, and a technician all that a member may, for any group. A member reaches only their own group.

| Who | Route | Body or query (`?` is optional) |
|-|-|-|
| member | `POST /orders` | `litres`, `needed_on`, and from staff `group_id` |
| member | `GET /orders`, `GET /orders/:id` | `group_id?`, `status?` (open, delivered, cancelled). Shows the chosen `flasks` and the `shortfall` |
| member | `POST /orders/:id/cancel` | Gives up what hasn't been delivered |
| member | `GET /deliveries` | `group_id?`, `flask_id?`, `status?` (out, overdue, returned). A delivery is one flask's stay with a group |
| member | `GET /recoveries` | `group_id?` |
| member | `GET /bills` | `group_id?`, `month?` |
| member | `GET /creditable` | `group_id?`. The lost `litres` that late gas can still earn `credit_per_litre` for, if it's dated by `until` |
| member | `GET /groups` | |
| technician | `POST /flasks` | `label`, `capacity`, `boil_off_per_day`, `litres?`, `measured_on?` |
| technician | `GET /flasks`, `GET /flasks/:id`, `GET /flasks/:id/fills` | |
| technician | `PATCH /flasks/:id` | `boil_off_per_day` |
| technician | `POST /flasks/:id/fills` | `litres` after the fill, `filled_on?` |
| technician | `POST /flasks/:id/handover` | `order_id`, `litres` as measured now, `handed_on?`, `due_on?`, `reassign?`, and `remeasured?` to allow more than the forecast |
| technician | `POST /flasks/:id/return` | `litres` left, `returned_on?` |
| technician | `PATCH /deliveries/:id` | `litres_out?`, `litres_back?` and `remeasured?`, until it's billed, and `due_on?`, until the flask comes back |
| technician | `DELETE /deliveries/:id` | Undoes a handover, until the flask comes back or the handover's month is closed |
| technician | `DELETE /deliveries/:id/return` | Undoes a return, until its month is closed or the flask is filled or handed over |
| technician | `POST /recoveries`, `DELETE /recoveries/:id` | `group_id`, `litres`, `recovered_on?` |
| technician | `GET /months`, `GET /months/:month` | Closed months. One month comes with its `bills` and `overdue` flasks |
| manager | `GET /months/:month/preview`, `POST /months/:month/close` | `recovered_price` and `lost_price` for a litre, `plant_loss_litres` |
| manager | `POST /groups` | `name` |
| manager | `POST /accounts`, `GET /accounts` | `name`, `role` (member, technician, manager), and for a member `group_id` |
| manager | `POST /accounts/:id/token`, `DELETE /accounts/:id/token` | Issues a token in place of the last, or revokes it. The admin's can only be changed by setting `ADMIN_TOKEN` |
| anyone | `GET /healthz` | Says that the server is up. It doesn't check the database |

Litres and money have two decimal places. Days look like 2027-03-01, and months like 2027-03. A list gives up to 100 `items`, and a `next` to pass as `after`. A refusal has an `error`, and often a `code`.

A write that's sent again with the same `Idempotency-Key` header within 30 days of its first use is done once, and gets the first reply, apart from issuing a token. Another request under that key gets 409 `key_reused`. After the 30 days, the write is done again.

## How a bill is worked out
    litres used      = taken at handover - returned as liquid
    litres credited  = recovered gas, up to the litres used
    helium_charge    = litres used × lost_price
    recovery_credit  = litres credited × (lost_price - recovered_price)
    late_credit      = the sum of the amounts in late_credits
    plant_loss_share = plant_loss_litres × lost_price, divided by the litres that each group used
    total            = helium_charge - recovery_credit - late_credit + plant_loss_share

A negative total is what the lab owes the group, and isn't carried to the next bill. A group's gas, recovered and brought forward together, is spent in this order:
1. It goes to the month's own use (`litres_credited`).
2. It goes to the litres that the group was billed as lost in the three calendar months before, and that haven't been credited since, oldest first (`late_credits`).
3. It's carried forward for the group's flasks that are still out (`gas_carried_forward`).
4. The rest earns nothing (`gas_uncredited`).

To check an entry of `late_credits` by hand, find the bill for its `month`. Add the entry's `litres` to all that had been credited for that month, on time or late. Multiply by that bill's `lost_price` less its `recovered_price`, rounding half a cent up, and take off the money that had been credited. Say that 20 of January's 100 litres were credited with 520.00, at prices of 4 and 30. Then 75 spare litres in February earn (20 + 75) × 26 - 520.00 = 1,950.00, whatever February's prices are.

## Where it takes the technician's word
A group pays from the level at handover, which is refused if it's above the forecast for that day. The service can't read a flask itself, so a wrong entry can still bill a group for evaporation in these ways:
- A handover with `remeasured: true`, or a correction of any handover, may be anything up to the flask's last measured level.
- The forecast comes from the levels, days and boil-off rate that were entered. An old level that's entered as today's, a rate that's too low or a handover that's dated too early makes it too high.
- A level at or below the forecast is accepted, though the flask may have boiled off faster.
- A handover is checked again when the leftover before it is lowered, unless that correction says `remeasured: true`. It isn't checked again when the rate is changed.

Leftovers and gas are taken on trust too, but a leftover can't be above its handover. Some handovers from before an upgrade have fewer checks, as the last section says.

## What's proved, and what's only tested
`stet prove --thorough` checks the proofs, and `stet test --thorough --scripts` runs the tests. The proofs cover the calculations. They don't cover the SQL that reads and saves the figures, or a call that panics.

**This is proved of the bills,** given each group's totals and its earlier losses (src/billing.stet):
- A group is charged for the litres that it took and didn't return, and its gas is spent in the order above, with each litre counted once.
- The credit for a month's use never exceeds that use or its charge. If a month's credits were right before, a late credit keeps them within those limits, and brings them to what they'd have been on time.
- More gas never raises a group's bill for that month.
- The shares of the plant loss add up to its cost, and the bills to the month's total. Each share is less than a cent from its exact part.

**This is proved of choosing flasks,** given the flasks in the store and the orders that need some (src/choosing.stet, src/evaporation.stet and src/orders.stet):
- A flask's forecast falls by its daily boil-off until it's empty.
- No flask is chosen twice, and no order gets one that it can do without.
- An order that's at most 7 days off keeps what it needs of the flasks that it was promised, for as long as they're enough. After a handover, reaching 98% of the order is enough.
- Any other order is short only if no idle flask would help, and only such a promise lets a later order go ahead of it. It can be short though swapping flasks would cover everyone.
- An open order's shortfall is what it lacks after its deliveries and the litres shown for its flasks.

**This is proved of a due day:** it's only changed for a flask that's still out, and never to a day before the handover (src/corrections.stet).

**The database checks the records at each commit** (src/database.stet). A flask can't be set aside for two orders, be out with two groups or come back fuller than it left. A closing has to bill every return and all the gas, its bills have to agree with those records and add up, and a closed month can't be changed.

**The rest is only tested,** including that a group never pays for evaporation before its handover.
- Generated histories of a whole lab are compared with a plain ledger (src/scenes/model.tests). They cover finding the totals, losses, flasks and orders that the proofs take as given, and saving the results. They also cover keeping promises from plan to plan, the checks on levels, corrections, undos and overdue lists.
- The other tests in src/scenes cover roles, keeping groups apart, revoked tokens, requests that race or are sent again, the limit on orders, and upgrades. They also check that more gas never raises the sum of a group's bills over several months.
- test/busy_lab.py runs a busy month through two copies of the built server.

Each change to a flask or an order plans for all open orders again, which took about 20 ms with 1,000 flasks and 6,000 open orders.

## Upgrading
Stop the old build, and then start the new one, which brings the tables up to date and chooses flasks again. Builds 1 to 4 below won't start on that database afterward.

The pages, comments and tests call the older builds by these names. Each also lacks what's in the rows below it.

| Name | Up to commit | What it didn't record |
|-|-|-|
| Build 1 | 92afddc | The level that a flask last had before a handover, and which delivery's leftover that was |
| Build 2 | 8b2b012 | The day on which that level was measured |
| Build 3 | cb44cc3 | A bill's late credits and uncredited gas |
| Build 4 | 60402cc | The due days as they stood at a closing |
| Build 5 | 762e3d5 | An idempotency key for more than 24 hours |

Their closed months keep their figures and their overdue lists. Their records differ from new ones in these ways:
- **A delivery from build 1** can be corrected up to the flask's capacity, and that much gas can be carried forward for it. The leftover before it can be lowered with no check against it. Its return can't be undone if the flask has a fill on the return's day.
- **A handover from build 1 or 2** wasn't checked against its forecast when it was recorded. Undoing it takes the flask back to its last fill or return. The flask keeps the handover's level and day if it had neither, or if nothing shows which came last.
- **A bill from builds 1 to 3** shows as `gas_uncredited` the gas that it neither credited nor carried forward, and that gas stays uncredited. Its lost litres can be credited late, and the gas that it carried forward is spent like any other.
- **An idempotency key from builds 1 to 5** keeps its 24 hours.

After upgrading from builds 1 to 3, close the first month even if it's quiet, though the service would let you skip it. Those builds carried gas past lost litres. Closing the month spends that gas on the old loss at the old prices, while skipping it keeps the gas for the flask's own bill. A month with any gas can't be skipped, so if prices then rise, a little more gas could raise the sum of a group's bills.
