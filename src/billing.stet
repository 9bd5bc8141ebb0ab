// Works out a month's bills. It only looks at the values that it's given.
import json { Json }
import sql { Row }
import ./units { Level, Litres, Money, Price }

// What the manager decides when closing a month.
pub data Terms { recovered_price: Price, lost_price: Price, plant_loss_litres: Level }
  where recovered_price < lost_price, "needs a lost_price that's above its recovered_price"

// One group's month. Its deliveries are those that came back in that month.
pub data Usage {
  group_id: Int,
  litres_taken: Litres,  // As measured at each handover.
  litres_returned: Litres,
  gas_recovered: Litres,
  gas_brought_forward: Litres,
  litres_still_out: Litres,  // In the flasks that the group had at the month's end.
} where litres_returned <= litres_taken

pub Usage is Row

fn Usage.litres_used(self) -> Litres { @litres_taken - @litres_returned }

pub data Bill {
  group_id: Int,
  litres_taken: Litres,
  litres_returned: Litres,
  gas_recovered: Litres,
  gas_brought_forward: Litres,
  litres_credited: Litres,
  litres_lost: Litres,
  gas_carried_forward: Litres,
  helium_charge: Money,    // For all that was used, at the price of lost helium.
  recovery_credit: Money,  // Brings the credited litres down to the price of recovered helium.
  plant_loss_share: Money,
  total: Money,
}

pub Bill is Json
pub Bill is Row

pub data Settlement { plant_loss_cost: Money, total: Money, bills: List<Bill> }

// Returns none if there's a plant loss to pay for, and no group used any helium.
pub fn settle(usages: [Usage], terms: Terms) -> Settlement? {
  plant_loss_cost = cost(terms.plant_loss_litres, terms.lost_price)
  shares = try share_by_use(plant_loss_cost, usages)
  bills = List.filled_by(usages.size, i => bill(usages[i], terms, shares[i]))
  Settlement { plant_loss_cost, total: bills.sum(each => each.total), bills }
}

fn share_by_use(amount: Money, usages: [Usage]) -> List<Money>? {
  if amount == 0 { return List.filled(usages.size, Money(0)) }
  amount.split_by_weights(usages.map(usage => usage.litres_used().units))
}

fn bill(usage: Usage, terms: Terms, plant_loss_share: Money) -> Bill {
  used = usage.litres_used()
  gas = usage.gas_recovered + usage.gas_brought_forward
  credited = min(gas, used)
  helium_charge = cost(used, terms.lost_price)
  recovery_credit = cost(credited, terms.lost_price - terms.recovered_price)

  Bill {
    group_id: usage.group_id,
    litres_taken: usage.litres_taken,
    litres_returned: usage.litres_returned,
    gas_recovered: usage.gas_recovered,
    gas_brought_forward: usage.gas_brought_forward,
    litres_credited: credited,
    litres_lost: used - credited,
    // Spare gas can only have come from the flasks that are still out, so it waits for their bill.
    gas_carried_forward: min(gas - credited, usage.litres_still_out),
    helium_charge,
    recovery_credit,
    plant_loss_share,
    total: helium_charge - recovery_credit + plant_loss_share,
  }
}

fn cost(litres: Litres, price: Price) -> Money {
  price.mul(litres, :half_up) else panic("a month's helium costs less than 10^16")
}
