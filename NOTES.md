# Notes

## Open questions
SPEC.md leaves these open. Each has the answer that the service gives today.

1. **What is the shared plant loss?** The litres that the liquefier and the recovery plant lost, which the manager enters when closing a month. They're charged at the price of lost helium, and divided by how much each group used. The service adds nothing for flasks that boil off in the store, since that would bill evaporation before handover. The manager has to leave it out of the figure too.
2. **Which month pays for a flask that's out at the month's end?** The month in which it comes back, because its leftover is unknown until then. Gas that the group recovers meanwhile is carried forward, up to the litres that it still has out.
3. **Who gets a flask when there are too few?** An order that's covered keeps its flasks, even against a newer order for an earlier day. The other flasks go to the soonest need, and then to the oldest order.
4. **When is a flask overdue?** After its due day, which is 14 days from the handover unless the technician gives another.
5. **What is gas measured in?** The litres of liquid that it would make. Whoever reads the meter converts it.
6. **When does a day end?** At midnight UTC, and so does a month.

## Rules that must always hold
1. We never pay for helium that evaporated before the flask was handed to us.
2. Our recovery credit never exceeds the helium that we took and didn't return as liquid.
3. Helium that we lose costs more than helium that we recover, so recovering more never raises our bill.
4. The shares of the plant loss add up to its cost, and the bills to the month's total, to the cent.
5. The flasks chosen for our order will hold enough on its day, or the order shows what's short. No flask is chosen for two orders, or out with two groups.
6. Each delivery is billed once, to the group that took it, and a closed month never changes.
7. No other group sees or changes our orders, deliveries, gas or bills.
