# Reviews

## 2027-01-07, at 2d7d47d
**No bug found.** I read all of the program, and tried these on the built server with Postgres 15:
- **Bills.** 15 random histories of three years each, with corrections, undos, changed due days, changing prices and late closings. All 992 bills (306 late credits) agreed to the cent with a separately written ledger. So did `/creditable` and the overdue lists. Each closing matched its preview, and read the same at the end.
- **Races, repeats and restarts.** 72 closings on two copies of the server, each racing another closing, handovers, returns, corrections, undos and gas. Meanwhile one copy was killed 24 times, the database's connections were cut 12 times, and requests were retried under their keys. No gas was lost or recorded twice, each month closed once, and the bills still agreed.
- **Strangers.** Nearly every route with no token, a wrong one, another group's and a technician's, and a token that was revoked while its request was arriving.
- **Odd input.** The edges of `due_on`, the years 0 and 9999, exponents and third decimals, null, repeated and unknown fields, NUL and emoji in names, and another list's cursor. None got a 500.
- **Size.** Six years of a lab with 40 groups, 8,640 deliveries and 57,600 gas records. Its last closing took 0.3 s beside eight writers. An order that took 5,000 flasks took 0.2 s.
- **An upgrade** from the first build (613b781). Its closed months kept their figures and overdue lists after a due day was changed.

### For the owner to decide
I saw each of these. README.md or NOTES.md allows it, but it could hurt a group. Prices are 4 and 30, and flasks don't boil off, unless it says otherwise.

1. **Should a mistaken return be undoable?** A takes 100 litres on 1 December and keeps the flask. A return at 40 is entered for it by mistake. `DELETE /deliveries/1` gets `already_returned`, and `PATCH` can neither clear the return nor change its day. The flask leaves the overdue list, and B's order is shown as covered by it. A is billed 1,800.00 unless the leftover is corrected. Likewise a December return that's entered in January without its day stays in January, and December lists the flask as overdue.
2. **Should a flask that's still out count toward the plant loss?** In November A uses 1 litre. B sends back 90 litres of gas, and returns its empty flask of 100 on 1 December. With a plant loss of 50 litres in November, A pays all 1,500.00 of it, and B pays none.
3. **Should gas from a flask that's still out go to an older, cheaper loss?** A loses 100 litres in October, at prices of 4 and 10. In November it takes 100 more, and recovers all of it. If that flask comes back on 30 November, A's bills come to 1,400.00. If it comes back a day later, they come to 3,400.00.
4. **Should a promise end over a tiny gap?** A is promised two flasks of 100 for an order of 200 in two days. B then orders 100 for tomorrow, and is short. A's first flask is handed over at 99.99. The second goes to B at once, A is short by 100.01, and handing it to A gets `flask_reserved`.
5. **Should correcting a leftover check the next handover again?** A flask that loses 1 a day comes back from A at 80, and goes to B 20 days later at 60. A's leftover is then corrected to 60, with no warning, though the flask would have been down to 40 for B. B returns it the same day at 40, and is billed 600.00.
6. **Does the lab still have unbilled deliveries from the first build?** One came back at 40 and went out again at 39, with no fill. After the upgrade, the leftover could be corrected to 0, and the handover to the flask's capacity of 120. Either would bill helium that wasn't used.

Earlier tickets accepted these, and they're unchanged:
- A handover at its forecast of 90 can be corrected to the 110 of 20 days before, which bills 600.00 for an untouched flask.
- An order can be 25 litres short when swapping two flasks would cover both orders.
- An order that's 7 days off can hold all five flasks, while today's gets none.
- An order for 1,000 that has been handed 980 isn't given an idle flask of 20.
- With two groups, A's share of the plant loss (60.00 of 300.00, for 20 litres) shows that B used 80.

I didn't try skipping the first month after an upgrade, which NOTES.md warns against, or running across midnight.
