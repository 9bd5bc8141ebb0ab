# Reviews

## 2027-01-07, at 2d7d47d
**No bug found.** I read all of the program, and tried these on the built server with Postgres 15:
- **Bills.** 15 random histories of three years each, with corrections, undos, changed due days, changing prices and late closings. All 992 bills (306 late credits) agreed to the cent with a separately written ledger. So did `/creditable` and the overdue lists. Each closing matched its preview, and read the same at the end.
- **Races, repeats and restarts.** 72 closings on two copies of the server, each racing another closing, handovers, returns, corrections, undos and gas. Meanwhile one copy was killed 24 times, the database's connections were cut 12 times, and requests were retried under their keys. No gas was lost or recorded twice, each month closed once, and the bills still agreed.
- **Strangers.** Nearly every route with no token, a wrong one, another group's and a technician's, and a token that was revoked while its request was arriving.
- **Odd input.** The edges of `due_on`, the years 0 and 9999, exponents and third decimals, null, repeated and unknown fields, NUL and emoji in names, and another list's cursor. None got a 500.
- **Size.** Six years of a lab with 40 groups, 8,640 deliveries and 57,600 gas records. Its last closing took 0.3 s beside eight writers. An order that took 5,000 flasks took 0.2 s.
- **An upgrade** from the first build (613b781). Its closed months kept their figures and overdue lists after a due day was changed.

### For the owner to decide
I saw each of these. README.md or NOTES.md allows it, but it could hurt a group. Prices are 4 and 30, and flasks don't boil off, unless it says otherwise.

1. **Should a mistaken return be undoable?** A takes 100 litres on 1 December and keeps the flask. A return at 40 is entered for it by mistake. `DELETE /deliveries/1` gets `already_returned`, and `PATCH` can neither clear the return nor change its day. The flask leaves the overdue list, and B's order is shown as covered by it. A is billed 1,800.00 unless the leftover is corrected. Likewise a December return that's entered in January without its day stays in January, and December lists the flask as overdue.
2. **Should a flask that's still out count toward the plant loss?** In November A uses 1 litre. B sends back 90 litres of gas, and returns its empty flask of 100 on 1 December. With a plant loss of 50 litres in November, A pays all 1,500.00 of it, and B pays none.
3. **Should gas from a flask that's still out go to an older, cheaper loss?** A loses 100 litres in October, at prices of 4 and 10. In November it takes 100 more, and recovers all of it. If that flask comes back on 30 November, A's bills come to 1,400.00. If it comes back a day later, they come to 3,400.00.
4. **Should a promise end over a tiny gap?** A is promised two flasks of 100 for an order of 200 in two days. B then orders 100 for tomorrow, and is short. A's first flask is handed over at 99.99. The second goes to B at once, A is short by 100.01, and handing it to A gets `flask_reserved`.
5. **Should correcting a leftover check the next handover again?** A flask that loses 1 a day comes back from A at 80, and goes to B 20 days later at 60. A's leftover is then corrected to 60, with no warning, though the flask would have been down to 40 for B. B returns it the same day at 40, and is billed 600.00.
6. **Does the lab still have unbilled deliveries from the first build?** One came back at 40 and went out again at 39, with no fill. After the upgrade, the leftover could be corrected to 0, and the handover to the flask's capacity of 120. Either would bill helium that wasn't used.

Earlier tickets accepted these, and they're unchanged:
- A handover at its forecast of 90 can be corrected to the 110 of 20 days before, which bills 600.00 for an untouched flask.
- An order can be 25 litres short when swapping two flasks would cover both orders.
- An order that's 7 days off can hold all five flasks, while today's gets none.
- An order for 1,000 that has been handed 980 isn't given an idle flask of 20.
- With two groups, A's share of the plant loss (60.00 of 300.00, for 20 litres) shows that B used 80.

I didn't try skipping the first month after an upgrade, which NOTES.md warns against, or running across midnight.

## 2027-01-08, at 5cdecf1
**One minor bug found.** I read all of the program, and tried what the last review didn't. It was on the built server with Postgres 15, unless it says otherwise.
- **Choosing flasks.** 20 random histories of 2,965 actions in all, with handovers, undos, corrections, cancellations, fills and new rates. 265 of those were restarts with the saved dates moved by 1 to 7 days. Each order's flasks and shortfall agreed with a separately written planner.
- **Midnight at a month's end,** on the tests' simulated clock. The month couldn't be closed at 23:59. Just after midnight it could, a flask became overdue, and an uncollected order had moved to a flask that still held enough.
- **Upgrades** from five older builds (613b781, 92afddc, 8b2b012, cb44cc3 and 60402cc). Their closed months kept their figures, their handovers were undone as NOTES.md says, and their losses were credited late. A request that was retried across the upgrade was done once, and each old build then refused to start.
- **Keys.** One key from two accounts, for two requests, after a refusal, after an undo, after a new token and after a day. Only the last went wrong.
- **Lists** of up to 440 items, in pages of 1, 7 and 100. No item was missed or repeated.
- **The database.** After a dump and a restore, the lists and bills read the same. Three other time zones and another date style changed no answer. While the database was down, a request got 503, though `/healthz` still said `ok`.

### Bug: a write that's sent again a day later is done twice
- **Input.** A takes 100 litres and returns the flask empty. A technician sends `POST /recoveries` with `{"group_id": 1, "litres": 40, "recovered_on": "2027-03-01"}` and `Idempotency-Key: meter-1`. The same request is sent again 25 hours later, as it could be by a meter's script that lost the reply on Friday and tries again on Monday.
- **The right answer** is the first reply again, one record of 40 litres, and a bill of 1,960.00 at prices of 4 and 30. README.md says that a write that's sent again with the same key "is done once", and neither it nor NOTES.md gives a time limit.
- **The program** replied 201 with a second record, and no warning. The month's preview then came to 920.00. After 23 hours it had still given the first reply. I saw this on the simulated clock, and got the second record from the built server too, by making its saved key 25 hours older.

### For the owner to decide
I saw each of these. README.md or NOTES.md allows it, but it could hurt a group. The last review's six questions are still open. Prices are 4 and 30, and flasks don't boil off, unless it says otherwise.

1. **Should a handover to the wrong group be mendable after a closing?** B takes 100 litres on 29 November, but it's entered against A's order. B sends back 90 litres of gas, and November's closing shows them as uncredited. The undo then gets `month_closed`. Returning the flask full and handing it to B in December spares A, but B pays 3,000.00 in place of 660.00, and A's order still reads as delivered.
2. **Should a mistyped closing be mendable?** A month that's closed with a `lost_price` of 300 for 30 bills 30,000.00 for 100 litres, and nothing can change or offset that.
3. **Is the warning about the first month after an upgrade enough?** Under cb44cc3, A loses 100 litres in September at prices of 4 and 10. In October it takes 100 more, and their gas is carried forward. The flask comes back empty in December. If November is skipped after the upgrade, A's bills come to 1,400.00. With one more litre of gas in November they come to 3,374.00, and with none but November closed, as NOTES.md advises, to 3,400.00.
4. **Should an uncollected order lapse?** One whose day was over three months ago still holds the only flask, and today's order is short by all of its 100 litres.
5. **Should the 98% rule apply before a handover too?** With two flasks of 99.5, A's order for 100 holds both, and B's for 90 on the same day gets none. A would lose the second as soon as it took the first.
6. **Should orders that are all but filled count toward the limit?** After 200 orders for 100 that were each handed 99.9, a group gets `too_many_orders` until it cancels some.
7. **Should an early handover fill an order?** An order for 100 in ten days is short by 20, since its flask of 100 loses 2 a day. If the flask is handed over today, the order reads as delivered, with no shortfall.
8. **Should a skipped month have an overdue list?** A flask is due in October and comes back in December. If only December is closed, it's on no month's list, and `GET /months/2026-11` gets 404.
