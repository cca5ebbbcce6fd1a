// What goes in a tin.
import json { Json }
import server/store
import ./kitchen { Label }
import ./name { Name }
import ./recipe { Recipe }
import ./refusal { Refusal }

pub type PortionCount = Int where 1 <= it <= 20
pub type Portions = Map<Name, PortionCount> where 1 <= it.size <= 20
pub type Without = Set<Name> where it.size <= 30

// One order fills one tin. `without` applies to every dish in it.
pub data Order { customer: Label, portions: Portions, without: Without = Set() }
pub Order is Json

data OrderV1 { customer: Label, portions: Portions, without: Without = Set() }
pub OrderV1 is store.Row

pub Order is store.Row {
  version = 2
  fn upgrade(take old: OrderV1) -> Order { old.renormalized() }
}

fn OrderV1.renormalized(self) -> Order {
  portions = Map.of_pairs(@portions.map((dish, count) => (dish.renormalized(), count)))
  Order {
    customer: @customer,
    // If two of its dishes became one, it would lose portions.
    portions: if portions.size == @portions.size { portions } else { @portions },
    without: Set.of(@without.map(name => name.renormalized())),
  }
}

pub type Orders = List<Order> where 1 <= it.size <= 300

// The most portions that one cook can be given for a day, of all dishes together.
pub const max_portions = 2_000

pub fn portion_count(orders: [Order]) -> Int { orders.sum(order => order.portions.values().sum()) }

// Returns each dish once, by the first tin that has it and then by name. Ties in a timetable go by
// this, so it mustn't depend on how a tin lists its dishes.
pub fn dishes_in(orders: [Order]) -> List<Name> {
  claim every order in orders {
    every dish, _ in order.portions { result.count(each => each == dish) == 1 }
  }

  claim every a, first in result {
    every b, second in result { a == b or first != second }
  }

  var dishes = List<Name>()
  for done, order in orders {
    invariant every earlier in orders[..done] {
      every dish, _ in earlier.portions { dishes.has(dish) }
    }

    by_name = order.portions.keys().sorted_by(name => name.as_str())
    for at, dish in by_name {
      invariant every one in dishes { dishes.count(each => each == one) == 1 }
      invariant every one in by_name[..at] { dishes.has(one) }

      dishes.push_unique(dish)
    }
  }

  dishes
}

// Returns each name that someone ordered this dish without, once.
pub fn unwanted_in(orders: [Order], dish: Name) -> List<Name> {
  var names = Set<Name>()
  for order in orders {
    if order.portions.has(dish) { names.add_all(order.without) }
  }

  names.into_list()
}

// Fails if someone ordered this dish without an ingredient that it can't be made without.
pub fn check_against(orders: [Order], dish: Name, recipe: Recipe) {
  claim succeeds == allows(Dish { name: dish, recipe }, orders)

  names = recipe.names()
  for order in orders {
    if not order.portions.has(dish) { continue }
    for name in order.without {
      if names.has(name) and not recipe.optional.has(name) {
        fail Refusal {
          reason: :not_optional,
          message: "{order.customer} ordered {dish} without {name}, which isn't optional in it.",
        }
      }
    }
  }
}

// A recipe that's on the day's menu.
pub data Dish { name: Name, recipe: Recipe }

// No one ordered the dish without an ingredient that it has to have.
pub spec fn allows(dish: Dish, orders: [Order]) -> Bool {
  every order in orders {
    every step in dish.recipe.steps {
      every ingredient in step.adds {
        if order.portions.has(dish.name) and order.without.has(ingredient.name.key) {
          dish.recipe.optional.has(ingredient.name.key)
        }
      }
    }
  }
}
