// Works out a month's bills. It only looks at the values that it's given.
import json { Json }
import sql { Row }
import time { YearMonth }
import server/row_ids
import ./units { Level, Litres, Money, Price, Volume }

// What the manager decides when closing a month.
pub data Terms { recovered_price: Price, lost_price: Price, plant_loss_litres: Level }
  where recovered_price < lost_price, "needs a lost_price that's above its recovered_price"

pub Terms is Json
pub Terms is Row

// Litres that a closed month billed as lost, and that haven't been credited since.
pub data Loss {
  group_id: Int,
  month: YearMonth,
  litres_left: Litres,
  litres_credited: Litres,  // Of that month's use, on time and late.
  credit_per_litre: Price,  // At that month's prices.
} where litres_left > 0

pub Loss is Row

// One group's month. Its deliveries are those that came back in that month.
pub data Usage {
  group_id: Int,
  litres_taken: Litres,  // As measured at each handover.
  litres_returned: Litres,
  gas_recovered: Litres,
  gas_brought_forward: Litres,
  // What the flasks that the group had at the month's end held before their handovers. The level
  // at a handover can still be corrected, but not to more than this.
  most_still_out: Litres,
  losses: List<Loss> = [],  // Those that this month can credit, oldest first.
} where litres_returned <= litres_taken

pub Usage is Row { skip losses }

fn Usage.litres_used(self) -> Litres { @litres_taken - @litres_returned }

// What one bill credits of an earlier month's loss.
pub data LateCredit { month: YearMonth, litres: Litres, amount: Money }

pub LateCredit is Json
pub LateCredit is Row { month as "lost_in" }

pub data Bill {
  group_id: Int,
  litres_taken: Litres,
  litres_returned: Litres,
  gas_recovered: Litres,
  gas_brought_forward: Litres,
  litres_credited: Litres,
  litres_lost: Litres,
  gas_carried_forward: Litres,
  gas_uncredited: Litres,
  helium_charge: Money,    // For all that was used, at the price of lost helium.
  recovery_credit: Money,  // Brings the credited litres down to the price of recovered helium.
  late_credits: List<LateCredit> = [],
  late_credit: Money,
  plant_loss_share: Money,
  total: Money,  // It's negative if the lab owes the group.
}

pub Bill is Json
pub Bill is Row { skip late_credits }                 // They have a table of their own.
pub Bill is row_ids.Searchable { skip late_credits }  // They have no text, and are never deleted.

pub data Settlement { plant_loss_cost: Money, total: Money, bills: List<Bill> }

// Whether `amount` is the cost of these litres, to the nearest cent.
spec fn is_cost(amount: Money, litres: Volume, price: Money) -> Bool {
  -50 < amount.units * 100 - litres.units * price.units <= 50
}

// The group is charged for what it took and didn't return, and for no other helium.
spec fn charges_for_use(bill: Bill, usage: Usage, terms: Terms) -> Bool {
  bill.group_id == usage.group_id
    and bill.litres_credited + bill.litres_lost == usage.litres_taken - usage.litres_returned
    and is_cost(bill.helium_charge, usage.litres_taken - usage.litres_returned, terms.lost_price)
    and bill.total
      == bill.helium_charge - bill.recovery_credit - bill.late_credit + bill.plant_loss_share
}

// The credit is for all of the group's gas, up to what it took and didn't return.
spec fn credits_recovery(bill: Bill, usage: Usage, terms: Terms) -> Bool {
  gas = usage.gas_recovered + usage.gas_brought_forward
  bill.litres_credited == min(gas, usage.litres_taken - usage.litres_returned)
    and is_cost(
      bill.recovery_credit,
      bill.litres_credited,
      terms.lost_price - terms.recovered_price,
    )
}

// In cents, with half a cent rounding up.
spec fn worth(litre_units: Int, price: Price) -> Int { (litre_units * price.units + 50) / 100 }

spec fn is_credit_for(credit: LateCredit, loss: Loss) -> Bool {
  (before, price) = (loss.litres_credited.units, loss.credit_per_litre)
  credit.month == loss.month
    and 0 < credit.litres <= loss.litres_left
    and credit.amount.units == worth(before + credit.litres.units, price) - worth(before, price)
}

spec fn units_left(losses: [Loss]) -> Int { losses.sum(loss => loss.litres_left.units) }

// Each loss gets all the gas that it can, after those before it.
spec fn spends_in_order(credits: [LateCredit], gas: Volume, losses: [Loss]) -> Bool {
  credits.size <= losses.size
    and (credits.size == losses.size or gas.units <= units_left(losses[..credits.size]))
    and every i in 0..credits.size {
      is_credit_for(credits[i], losses[i])
        and credits[i].litres.units
          == min(losses[i].litres_left.units, gas.units - units_left(losses[..i]))
    }
}

// The gas that the month's own use doesn't need goes to the earlier losses.
spec fn credits_losses(bill: Bill, usage: Usage) -> Bool {
  spare = usage.gas_recovered + usage.gas_brought_forward - bill.litres_credited
  spends_in_order(bill.late_credits, spare, usage.losses)
    and bill.late_credit.units == bill.late_credits.sum(credit => credit.amount.units)
}

spec fn late_units(bill: Bill) -> Int { bill.late_credits.sum(credit => credit.litres.units) }

// All of the gas that isn't credited is carried forward, up to the most that's still out.
spec fn carries_spare_gas(bill: Bill, usage: Usage) -> Bool {
  spare = usage.gas_recovered + usage.gas_brought_forward - bill.litres_credited
  bill.gas_carried_forward.units == min(spare.units - late_units(bill), usage.most_still_out.units)
}

// The bill shows the totals that it was worked out from, so that the group can check it.
spec fn shows_usage(bill: Bill, usage: Usage) -> Bool {
  bill.litres_taken == usage.litres_taken
    and bill.litres_returned == usage.litres_returned
    and bill.gas_recovered == usage.gas_recovered
    and bill.gas_brought_forward == usage.gas_brought_forward
}

// Gas is never made up, mislaid or counted twice, and a month's own use never pays a group.
spec fn does_no_harm(bill: Bill, usage: Usage) -> Bool {
  (bill.litres_credited + bill.gas_carried_forward + bill.gas_uncredited).units + late_units(bill)
      == (usage.gas_recovered + usage.gas_brought_forward).units
    and bill.gas_carried_forward <= usage.most_still_out
    and 0 <= bill.recovery_credit <= bill.helium_charge
}

// Whether a share is less than a cent from the group's exact part of `amount`.
spec fn is_fair_share(share: Money, amount: Money, usage: Usage, usages: [Usage]) -> Bool {
  all_used = usages.sum(each => each.litres_taken.units - each.litres_returned.units)
  used = usage.litres_taken.units - usage.litres_returned.units
  if amount == 0 { return share == 0 }
  -all_used < share.units * all_used - amount.units * used < all_used
}

// Returns none if there's a plant loss to pay for, and no group used any helium.
pub fn settle(usages: [Usage], terms: Terms) -> Settlement? {
  claim if usages.any(usage => usage.litres_taken > usage.litres_returned) { result is not none }
  claim if terms.plant_loss_litres == 0 { result is not none }
  claim if result is some(month) {
    month.bills.size == usages.size and every i in 0..usages.size {
      charges_for_use(month.bills[i], usages[i], terms)
        and credits_recovery(month.bills[i], usages[i], terms)
        and credits_losses(month.bills[i], usages[i])
        and carries_spare_gas(month.bills[i], usages[i])
        and shows_usage(month.bills[i], usages[i])
        and does_no_harm(month.bills[i], usages[i])
        and is_fair_share(month.bills[i].plant_loss_share, month.plant_loss_cost, usages[i], usages)
    }
  }

  claim if result is some(month) {
    is_cost(month.plant_loss_cost, terms.plant_loss_litres, terms.lost_price)
  }

  claim if result is some(month) {
    month.bills.sum(each => each.plant_loss_share.units) == month.plant_loss_cost.units
      and month.bills.sum(each => each.total) == month.total
  }

  plant_loss_cost = cost(terms.plant_loss_litres, terms.lost_price)
  shares = try share_by_use(plant_loss_cost, usages)
  bills = List.filled_by(usages.size, i => bill(usages[i], terms, shares[i]))
  prove bills.map(each => each.plant_loss_share) == shares
  Settlement { plant_loss_cost, total: bills.sum(each => each.total), bills }
}

fn share_by_use(amount: Money, usages: [Usage]) -> List<Money>? {
  claim if amount == 0 or usages.any(usage => usage.litres_taken > usage.litres_returned) {
    result is not none
  }

  claim if result is some(shares) {
    shares.size == usages.size and shares.sum(share => share.units) == amount.units
  }

  claim if amount >= 0 and result is some(shares) {
    every i in 0..usages.size { is_fair_share(shares[i], amount, usages[i], usages) }
  }

  if amount == 0 { return List.filled(usages.size, Money(0)) }
  amount.split_by_weights(usages.map(usage => usage.litres_used().units))
}

fn bill(usage: Usage, terms: Terms, plant_loss_share: Money) -> Bill {
  claim charges_for_use(result, usage, terms), credits_recovery(result, usage, terms)
  claim credits_losses(result, usage), carries_spare_gas(result, usage), shows_usage(result, usage)
  claim does_no_harm(result, usage), result.plant_loss_share == plant_loss_share

  used = usage.litres_used()
  gas = usage.gas_recovered + usage.gas_brought_forward
  credited = min(gas, used)
  (late_credits, spare) = credit_late(gas - credited, usage.losses)

  // Spare gas may have come from the flasks that are still out, so it waits for their bill.
  carried = min(spare, usage.most_still_out)
  helium_charge = cost(used, terms.lost_price)
  recovery_credit = cost(credited, terms.lost_price - terms.recovered_price)
  late_credit = late_credits.sum(credit => credit.amount)

  Bill {
    group_id: usage.group_id,
    litres_taken: usage.litres_taken,
    litres_returned: usage.litres_returned,
    gas_recovered: usage.gas_recovered,
    gas_brought_forward: usage.gas_brought_forward,
    litres_credited: credited,
    litres_lost: used - credited,
    gas_carried_forward: carried,
    gas_uncredited: spare - carried,
    helium_charge,
    recovery_credit,
    late_credits,
    late_credit,
    plant_loss_share,
    total: helium_charge - recovery_credit - late_credit + plant_loss_share,
  }
}

// Spends gas on each loss in turn. Also returns the gas that's left.
fn credit_late(gas: Litres, losses: [Loss]) -> (List<LateCredit>, Litres) {
  claim spends_in_order(result.0, gas, losses)
  claim result.0.sum(credit => credit.litres.units) + result.1.units == gas.units

  var credits = List<LateCredit>(), spare: Litres = gas
  for at, loss in losses {
    invariant credits.size == at, spare.units == max(gas.units - units_left(losses[..at]), 0)
    invariant spends_in_order(credits, gas, losses[..at])

    if spare == 0 { break }
    litres = min(spare, loss.litres_left)
    credits.push(LateCredit { month: loss.month, litres, amount: loss.credit_for(litres) })
    spare -= litres
  }

  (credits, spare)
}

// All of a month's credited litres are priced together, so that rounding doesn't build up.
fn Loss.credit_for(self, litres: Litres) -> Money {
  cost(@litres_credited + litres, @credit_per_litre) - cost(@litres_credited, @credit_per_litre)
}

// Of two bills that differ only in the group's gas, the one with more gas is never higher. Each
// whole litre more that's credited on time makes it lower.
pub proof fn recovering_pays(usage: Usage, more_gas: Litres, terms: Terms, bills: (Bill, Bill)) {
  spec better = Usage { ..usage, gas_recovered: more_gas }

  require more_gas >= usage.gas_recovered, bills.0.plant_loss_share == bills.1.plant_loss_share
  require charges_for_use(bills.0, usage, terms), credits_recovery(bills.0, usage, terms)
  require charges_for_use(bills.1, better, terms), credits_recovery(bills.1, better, terms)
  require credits_losses(bills.0, usage), credits_losses(bills.1, better)

  claim bills.1.total <= bills.0.total
  claim if bills.1.litres_credited >= bills.0.litres_credited + 1 { bills.1.total < bills.0.total }

  saving = terms.lost_price.units - terms.recovered_price.units
  extra = bills.1.litres_credited.units - bills.0.litres_credited.units
  prove extra * saving >= extra

  gas = usage.gas_recovered + usage.gas_brought_forward - bills.0.litres_credited
  more = more_gas + usage.gas_brought_forward - bills.1.litres_credited
  more_gas_earns_no_less(usage.losses, (gas, more), bills.0.late_credits, bills.1.late_credits)
}

// The same for a whole month, with its shares of the plant loss. A group's bill is never higher for
// having recovered more, whatever gas the other groups have.
pub proof fn recovering_raises_no_bill(usages: [Usage], better: [Usage], terms: Terms, at: Size) {
  require better.size == usages.size, at < usages.size
  require every i in 0..usages.size {
    better[i] == Usage { ..usages[i], gas_recovered: better[i].gas_recovered }
  }

  require better[at].gas_recovered >= usages[at].gas_recovered

  claim if settle(usages, terms) returns some(before)
      and settle(better, terms) returns some(after) {
    after.bills[at].total <= before.bills[at].total
  }

  if settle(usages, terms) returns some(before) and settle(better, terms) returns some(after) {
    bills = (before.bills[at], after.bills[at])
    recovering_pays(usages[at], better[at].gas_recovered, terms, bills)
  }
}

proof fn more_gas_earns_no_less(
  losses: [Loss],
  gas: (Volume, Volume),
  less: [LateCredit],
  more: [LateCredit],
) {
  require gas.0 <= gas.1, spends_in_order(less, gas.0, losses), spends_in_order(more, gas.1, losses)

  claim less.sum(credit => credit.amount.units) <= more.sum(credit => credit.amount.units)

  prove less.size <= more.size
  prove every i in 0..less.size { less[i].amount <= more[i].amount }
  prove every i in 0..more.size { more[i].amount >= 0 }
}

// If what's been `paid` for a month's credited litres is what they'd have earned on time, then
// that's still so after a late credit, and the credits stay within the month's use and its charge.
pub proof fn late_is_as_good_as_on_time(
  usage: Usage,
  terms: Terms,
  old_bill: Bill,
  loss: Loss,
  paid: Money,
  credit: LateCredit,
) {
  spec used = usage.litres_taken - usage.litres_returned
  spec saving = terms.lost_price - terms.recovered_price

  require charges_for_use(old_bill, usage, terms), is_credit_for(credit, loss)
  require loss.litres_credited + loss.litres_left == used, loss.credit_per_litre == saving
  require is_cost(paid, loss.litres_credited, saving)

  claim is_cost(paid + credit.amount, loss.litres_credited + credit.litres, saving)
  claim loss.litres_credited + credit.litres <= used, paid + credit.amount <= old_bill.helium_charge
}

// A group loses no credit because a month ended while its flasks were out. If it then brings those
// flasks back, the two bills credit as much as one bill for both months would have, from the gas
// that the first didn't credit late.
pub proof fn waiting_loses_no_credit(
  first: Usage,
  next: Usage,
  terms: (Terms, Terms),
  bills: (Bill, Bill),
) {
  require credits_recovery(bills.0, first, terms.0), carries_spare_gas(bills.0, first)
  require next.gas_brought_forward == bills.0.gas_carried_forward, next.gas_recovered == 0
  require next.litres_taken <= first.most_still_out, credits_recovery(bills.1, next, terms.1)

  spec used = first.litres_taken - first.litres_returned + next.litres_taken - next.litres_returned
  spec gas = first.gas_recovered + first.gas_brought_forward
  claim (bills.0.litres_credited + bills.1.litres_credited).units
    == min(gas.units - late_units(bills.0), used.units)
}

fn cost(litres: Litres, price: Price) -> Money {
  claim is_cost(result, litres, price)

  price.mul(litres, :half_up) else panic("a month's helium costs less than 10^16")
}
