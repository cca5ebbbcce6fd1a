// What goes in each tin, and which batch it comes from.
part filling_list_rules

import json { Json }
import ./guide { Guide }
import ./local_time
import ./name { Name }
import ./order { Dish, Order }
import ./plan { Plan, Task }
import ./task_view

// `at` is when it was filled, or is expected to be.
pub data Item { dish: Name, portions: Int, batch: Int, is_filled: Bool, at: Text }
pub data TinView { tin: Int, customer: Text, without: List<Name>, items: List<Item> }
pub data FillingList { tins: List<TinView> }
pub FillingList is Json

pub fn of(guide: Guide) -> FillingList {
  claim are_labeled(result.tins, guide.day.orders)
  claim every at, tin in result.tins {
    every item in tin.items { is_served(item, at, guide) }
  }

  // Each tin is listed with exactly the portions of each dish that it was ordered with.
  claim if guide.day.is_valid() {
    every at, tin in result.tins {
      every dish: Name {
        listed(tin.items, dish) == plan.ordered(guide.day.orders, dish, at)
      }
    }
  }

  var tins = List<TinView>()
  for at, order in guide.day.orders {
    tins.push(TinView {
      tin: at + 1,
      customer: order.customer,
      without: order.without.keys(),
      items: [],
    })
  }

  (tasks, dishes) = (guide.cooking.plan.tasks, guide.cooking.plan.dishes)
  for id, task in tasks {
    invariant are_labeled(tins, guide.day.orders)
    invariant every at, tin in tins {
      every item in tin.items { is_served(item, at, guide) }
    }

    invariant every at, tin in tins {
      every dish: Name {
        listed(tin.items, dish) == filled(tasks[..id], dishes, dish, at)
      }
    }

    if task.action is not :fill { continue }
    helpings = task_view.helpings(guide, task)
    for done, helping in helpings {
      invariant are_labeled(tins, guide.day.orders)
      invariant every at, tin in tins {
        every item in tin.items { is_served(item, at, guide) }
      }

      invariant every at, tin in tins {
        every dish: Name {
          listed(tin.items, dish)
            == filled(tasks[..id], dishes, dish, at)
              + if dishes.get(task.dish)?.name == dish {
                task_view.portions_for(helpings[..done], at)
              } else {
                0
              }
        }
      }

      tins[helping.tin - 1].items.push(Item {
        dish: dishes[task.dish].name,
        portions: helping.portions,
        batch: task.batch + 1,
        is_filled: guide.cooking.is_done(id),
        at: local_time.text(guide.forecast.runs[id].end),
      })
    }
  }

  prove every dish: Name, at: Int {
    if guide.day.is_valid() {
      filled(tasks, dishes, dish, at) == plan.ordered(guide.day.orders, dish, at)
    }
  } by {
    fills_as_ordered(guide.cooking.plan, guide.day.orders, dish, at)
  }

  FillingList { tins }
}
