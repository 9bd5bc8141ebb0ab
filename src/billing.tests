const terms = Terms { recovered_price: 4, lost_price: 30, plant_loss_litres: 0 }

fn usage(
  taken: Litres,
  returned: Litres = 0,
  gas: Litres = 0,
  brought: Litres = 0,
  still_out: Litres = 0,
) -> Usage {
  Usage {
    group_id: 1,
    litres_taken: taken,
    litres_returned: returned,
    gas_recovered: gas,
    gas_brought_forward: brought,
    most_still_out: still_out,
  }
}

test "leftovers are free, and recovered helium costs less than lost" {
  made = bill(usage(100, returned: 20, gas: 70), terms, 0)
  expect made.litres_credited == 70 and made.litres_lost == 10
  expect made.total == 580  // 70 at 4, and 10 at 30
}

test "gas is credited up to what was used, and the rest waits only for flasks that are out" {
  made = bill(usage(100, returned: 20, gas: 150), terms, 0)
  expect made.litres_credited == 80 and made.total == 320 and made.gas_carried_forward == 0
  expect bill(usage(100, 20, gas: 150, still_out: 50), terms, 0).gas_carried_forward == 50
  expect bill(usage(0, gas: 30, still_out: 50), terms, 0).gas_carried_forward == 30
  expect bill(usage(50, gas: 10, brought: 30), terms, 0).litres_lost == 10
}

test "gas that's neither credited nor carried forward is shown as uncredited" {
  expect bill(usage(100, 20, gas: 150, still_out: 50), terms, 0).gas_uncredited == 20
  expect bill(usage(100, 20, gas: 70), terms, 0).gas_uncredited == 0
}

test "half a cent rounds up" { expect cost(0.5, 0.01) == 0.01 and cost(0.49, 0.01) == 0 }

fn shares(usages: List<Usage>, loss: Level) -> List<Money>? {
  settlement = try settle(usages, Terms { ..terms, lost_price: 10, plant_loss_litres: loss })
  settlement.bills.map(each => each.plant_loss_share)
}

test "the plant loss is divided by use, to the cent" {
  expect shares([usage(10), usage(10), usage(10)], 10) == some([33.34, 33.33, 33.33])
  expect shares([usage(50, 50), usage(50, 20), usage(10)], 10) == some([0, 75, 25])
}

test "a plant loss needs somebody to share it" {
  expect shares([], 1) is none and shares([usage(50, 50)], 1) is none
  expect shares([], 0) == some([]) and shares([usage(50, 50)], 0) == some([0])
}
