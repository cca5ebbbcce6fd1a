import ./samples { as_saved, named }

test "an old order's names are renormalized, and it loses no portions" {
  (odd, plain) = (as_saved("aloo\u{a0}gobi"), named("aloo gobi"))
  var saved = OrderV1 {
    customer: "Ravi",
    portions: Map.of_pairs([(odd, PortionCount(2))]),
    without: Set.of([odd, plain]),
  }

  upgraded = saved.renormalized()
  expect upgraded.portions.get(plain) == 2 and upgraded.without == Set.of([plain])

  saved.portions[plain] = 1
  expect portion_count([saved.renormalized()]) == 3
}
