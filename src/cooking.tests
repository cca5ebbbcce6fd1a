import ./kitchen { Pot }
import ./order { Dish }
import ./plan
import ./samples { cooker_dal, named, recipe_from, sample_kitchen, sample_menu, thirty_orders }

const noon = Moment.epoch()

// Three batches of rice, of 2 litres each. Each has four tasks: wash, boil, rest and fill.
fn three_batches(kitchen: Kitchen) -> Cooking {
  Cooking(kitchen, plan.make(thirty_orders(), sample_menu()[1..2], [10]))
}

fn Cooking.carry_out(edit self, ids: [TaskId]) {
  for id in ids { expect @start(id, noon) and @finish(id, noon) }
}

test "a task waits for the one before it, and is done once" {
  var cooking = three_batches(sample_kitchen())
  expect not cooking.start(1, noon) and not cooking.finish(0, noon)
  expect cooking.start(0, noon) and not cooking.start(1, noon)
  expect cooking.finish(0, noon) and not cooking.start(0, noon) and cooking.start(1, noon)
}

test "hands do one thing at a time, and are free while a pot simmers" {
  var cooking = three_batches(sample_kitchen())
  expect cooking.start(0, noon) and not cooking.start(4, noon)
  expect cooking.finish(0, noon) and cooking.start(1, noon) and cooking.start(4, noon)

  var with_helper = three_batches(Kitchen { ..sample_kitchen(), pairs_of_hands: 2 })
  expect with_helper.start(0, noon) and not with_helper.start(0, noon)
  expect with_helper.start(4, noon) and not with_helper.start(8, noon)
}

test "a burner heats one pot" {
  var cooking = three_batches(Kitchen { ..sample_kitchen(), burners: ["only"] })
  cooking.carry_out([0, 4])
  expect cooking.start(1, noon) and not cooking.start(5, noon)
  expect cooking.finish(1, noon) and cooking.start(5, noon)
}

test "a batch takes the smallest pot that fits, and keeps it until its tins are filled" {
  var cooking = three_batches(sample_kitchen())
  cooking.carry_out([0, 4, 8, 1, 5])
  expect cooking.pot_batches == [some(1), some(0)]

  cooking.carry_out([2])
  expect not cooking.start(9, noon)
  cooking.carry_out([3, 9])
  expect cooking.pot_batches == [some(1), some(2)]
}

test "a batch waits for the big pot, though a small one is empty" {
  var cooking = Cooking(sample_kitchen(), plan.make(thirty_orders(), sample_menu()[1..2], [15]))
  cooking.carry_out([0, 4, 1])
  expect not cooking.start(5, noon)
}

test "a pot is free only once its emptying is done" {
  cooker = Pot { name: "cooker", ml: 3_000, kinds: [named("pressure cooker"), named("pot")] }
  dal = Dish { name: named("dal"), recipe: recipe_from(cooker_dal) }
  made = plan.make(thirty_orders()[..2], [dal], [1])
  var cooking = Cooking(Kitchen { ..sample_kitchen(), pots: [cooker] }, made)
  (empty, stir, second_simmer) = (2, 3, 5)
  cooking.carry_out([0, 1])
  expect not cooking.start(second_simmer, noon)
  expect cooking.start(empty, noon) and not cooking.start(second_simmer, noon)
  expect cooking.finish(empty, noon) and cooking.start(second_simmer, noon)
  expect not cooking.start(stir, noon)
}

test "a batch takes a pot with the fewest kinds, then the smallest, then the first listed" {
  (plain, wok) = (named("pot"), named("wok"))
  pots = [
    Pot { name: "wok", ml: 200, kinds: [wok] },
    Pot { name: "both", ml: 200, kinds: [wok, plain] },
    Pot { name: "large", ml: 900 },
    Pot { name: "first", ml: 300, kinds: [plain] },
    Pot { name: "second", ml: 300 },
    Pot { name: "tiny", ml: 199 },
  ]

  made = plan.make(thirty_orders()[..5], sample_menu()[1..2], [1])
  var cooking = Cooking(Kitchen { ..sample_kitchen(), pots }, made)
  cooking.carry_out([0, 1, 4, 5, 8, 9, 12, 13, 16])
  expect cooking.pot_batches == [none, some(3), some(2), some(0), some(1), none]
  expect not cooking.start(17, noon)
}

test "a batch takes the pot that's booked for it, unless another is in that" {
  var cooking = three_batches(sample_kitchen())
  cooking.carry_out([0, 4])
  expect cooking.start(1, noon, booked: 0) and cooking.start(5, noon, booked: 0)
  expect cooking.pot_batches == [some(0), some(1)]
}

test "a task can be reopened while it's done, until the next one starts" {
  var cooking = three_batches(sample_kitchen())
  expect not cooking.reopen(0, noon + 4m)
  expect cooking.start(0, noon) and not cooking.reopen(0, noon + 4m)

  before = copy cooking
  expect cooking.finish(0, noon + 1m) and cooking.reopen(0, noon + 4m) and cooking == before
  expect cooking.finish(0, noon + 1m) and cooking.start(1, noon + 1m)
  expect not cooking.reopen(0, noon + 4m)
  expect cooking.finish(1, noon + 2m) and not cooking.reopen(0, noon + 4m)
}

test "a task isn't reopened once another has had its hands, though a second pair is free" {
  var cooking = three_batches(Kitchen { ..sample_kitchen(), pairs_of_hands: 2 })
  expect cooking.start(0, noon) and cooking.finish(0, noon + 1m) and cooking.start(4, noon + 1m)
  expect not cooking.reopen(0, noon + 4m)
  expect cooking.finish(4, noon + 2m) and not cooking.reopen(0, noon + 4m)
  expect cooking.reopen(4, noon + 5m)
}

test "a filling that's reopened has its pot back, unless another batch is in that" {
  var cooking = three_batches(sample_kitchen())
  cooking.carry_out([0, 4, 8, 1, 5, 2, 3])
  var reopened = copy cooking
  expect reopened.reopen(3, noon + 3m) and not reopened.start(9, noon)

  cooking.carry_out([9])
  expect not cooking.reopen(3, noon + 3m)
}
