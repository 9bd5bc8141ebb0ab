# Liquid Helium Orders

An HTTP service on Postgres for a cryogenics lab. Physics groups order liquid helium, and the service sets aside flasks that will still hold enough on the day. Technicians record fills, handovers, returns and recovered gas. A manager closes each month, which gives the bills and a list of overdue flasks. NOTES.md has the open questions and the finer rules.

## Running it
    stet build
    export ADMIN_TOKEN=$(openssl rand -hex 16)
    kit/bin/with-database tmp/main &

That serves http://127.0.0.1:8080 on a development database, and needs Postgres 14 or later to be installed. For your own database, set `DATABASE_URL` and run the program directly. It creates its tables, and several copies can share them. `HOST` and `PORT` say where it listens, and `HOSTS` lists the names that it answers to.

This takes one flask from its order to a preview of the bill, which comes to 640.00:

    api() { curl -s "127.0.0.1:8080$1" -H "Authorization: Bearer $ADMIN_TOKEN" ${2:+--json} ${2:+"$2"}; echo; }
    api /groups '{"name": "Optics"}'
    api /flasks '{"label": "D-1", "capacity": 120, "boil_off_per_day": 1.2}'
    api /flasks/1/fills '{"litres": 110}'
    api /orders '{"group_id": 1, "litres": 100, "needed_on": "'$(date -u +%F)'"}'
    api /flasks/1/handover '{"order_id": 1, "litres": 108}'
    api /recoveries '{"group_id": 1, "litres": 70}'
    api /flasks/1/return '{"litres": 28}'
    api "/months/$(date -u +%Y-%m)/preview?recovered_price=4&lost_price=30&plant_loss_litres=2"

## Routes
Send a token as `Authorization: Bearer …`. `ADMIN_TOKEN` is the first manager's. A manager may do all that a technician may, and a technician all that a member may, for any group. A member reaches only their own group.

| Who | Route | Body or query (`?` is optional) |
|-|-|-|
| member | `POST /orders` | `litres`, `needed_on`, and from staff `group_id` |
| member | `GET /orders`, `GET /orders/:id` | `group_id?`, `status?` (open, delivered, cancelled). Shows the chosen `flasks` and the `shortfall` |
| member | `POST /orders/:id/cancel` | Gives up what hasn't been delivered |
| member | `GET /deliveries` | `group_id?`, `flask_id?`, `status?` (out, overdue, returned) |
| member | `GET /recoveries` | `group_id?` |
| member | `GET /bills` | `group_id?`, `month?` |
| member | `GET /groups` | |
| technician | `POST /flasks` | `label`, `capacity`, `boil_off_per_day`, `litres?`, `measured_on?` |
| technician | `GET /flasks`, `GET /flasks/:id`, `GET /flasks/:id/fills` | |
| technician | `PATCH /flasks/:id` | `boil_off_per_day` |
| technician | `POST /flasks/:id/fills` | `litres` after the fill, `filled_on?` |
| technician | `POST /flasks/:id/handover` | `order_id`, `litres` as measured now, `handed_on?`, `due_on?`, `reassign?` |
| technician | `POST /flasks/:id/return` | `litres` left, `returned_on?` |
| technician | `PATCH /deliveries/:id` | `litres_out?`, `litres_back?`, until it's billed |
| technician | `POST /recoveries`, `DELETE /recoveries/:id` | `group_id`, `litres`, `recovered_on?` |
| technician | `GET /months`, `GET /months/:month` | Closed months. One month comes with its `bills` and `overdue` flasks |
| manager | `GET /months/:month/preview`, `POST /months/:month/close` | `recovered_price` and `lost_price` for a litre, `plant_loss_litres` |
| manager | `POST /groups` | `name` |
| manager | `POST /accounts`, `GET /accounts` | `name`, `role` (member, technician, manager), and for a member `group_id` |
| manager | `POST /accounts/:id/token`, `DELETE /accounts/:id/token` | Issues a token in place of the last, or revokes it |
| anyone | `GET /healthz` | |

Litres and money have two decimal places. Days look like 2027-03-01, and months like 2027-03. A list gives up to 100 `items`, and a `next` to pass as `after`. A refusal has an `error`, and often a `code`. A write that's sent again with the same `Idempotency-Key` header is done once, apart from issuing a token.

## A bill
    litres used      = taken at handover - returned as liquid
    litres credited  = recovered gas, up to the litres used
    helium_charge    = litres used × lost_price
    recovery_credit  = litres credited × (lost_price - recovered_price)
    plant_loss_share = plant_loss_litres × lost_price, divided by the litres that each group used
    total            = helium_charge - recovery_credit + plant_loss_share

## What's proved, and what's tested
**Proved,** given each group's totals for the month (src/billing.stet):
- A group's helium charge is for the litres that it took and didn't return, to the nearest cent.
- All of its gas is credited up to those litres, and no more. Gas that's credited isn't also carried forward, and the credit never exceeds the charge.
- With the same share of the plant loss, more gas never raises a bill, and each further litre that's credited lowers it.
- The shares of the plant loss add up to its cost, and the bills to the month's total. Each share is less than a cent from its exact part.

**Proved,** given the flasks in the store and the open orders (src/choosing.stet, src/evaporation.stet, src/orders.stet):
- A flask's expected level falls by its daily boil-off until it's empty, and never rises.
- A plan leaves out no order, chooses no flask twice, and chooses none that will be empty on the day.
- An open order's shortfall is exactly what its deliveries and its flasks' expected litres leave uncovered.

**Checked by the database at each commit:** a flask is set aside for one order at most, is out with one group at most, and is never both. It comes back no fuller than it left. No bill credits more than was used, a month's bills add up, and neither a bill nor a closed month's row can be changed or deleted.

**Only tested:**
- Adding up each group's totals from its records. That's what bills each delivery once, starts from the level at handover so that earlier evaporation is left out, and brings gas forward. Generated histories are compared with a plain ledger.
- That an order is short only if no idle flask would help, gets no flask that it can do without, and keeps its flasks once it's covered.
- The overdue list, refusing days in closed months, roles, keeping groups apart, and requests that race or are retried.

test/busy_lab.py runs a month through two copies of the built server. Each change to a flask or an order plans for all open orders again, which took about 20 ms with 1,000 flasks and 6,000 open orders.
