// What it means for a filling list to be right. These are only used by claims.
part of filling_list

spec fn listed(items: [Item], dish: Name) -> Int {
  items.sum(item => if item.dish == dish { item.portions } else { 0 })
}

// The item says what one of the plan's filling tasks puts in this tin, and when.
spec fn is_served(item: Item, tin: Int, guide: Guide) -> Bool {
  any id, task in guide.cooking.plan.tasks {
    task.action is :fill
      and guide.cooking.plan.dishes.get(task.dish)?.name == item.dish
      and item.batch == task.batch + 1
      and 1 <= item.portions == plan.portions_in(task.tins, tin)
      and item.is_filled == (guide.cooking.done.get(id) is some(some(_)))
      and guide.forecast.runs.get(id) is some(run)
      and item.at == local_time.text(run.end)
  }
}

spec fn are_labeled(tins: [TinView], orders: [Order]) -> Bool {
  tins.size == orders.size and every at, tin in tins {
    orders.get(at) is some(order)
      and tin.tin == at + 1
      and tin.customer == order.customer
      and tin.without == order.without.keys()
  }
}

// How many portions of the dish of this name these tasks put in a tin.
spec fn filled(tasks: [Task], dishes: [Dish], dish: Name, tin: Int) -> Int {
  tasks.sum(task => if task.action is :fill and dishes.get(task.dish)?.name == dish {
    plan.portions_in(task.tins, tin)
  } else {
    0
  })
}

proof fn fills_as_ordered(made: Plan, orders: [Order], dish: Name, tin: Int) {
  require made.fills(orders)
  claim filled(made.tasks, made.dishes, dish, tin) == plan.ordered(orders, dish, tin)

  if made.dishes.find_where(each => each.name == dish) is some(at) {
    prove filled(made.tasks, made.dishes, dish, tin) == plan.handled(made.tasks, at, :fill, tin)
  }
}
