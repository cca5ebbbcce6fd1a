// What goes in each tin, and which batch it comes from.
import json { Json }
import ./guide { Guide }
import ./local_time
import ./name { Name }
import ./task_view

// `at` is when it was filled, or is expected to be.
pub data Item { dish: Name, portions: Int, batch: Int, is_filled: Bool, at: Text }
pub data TinView { tin: Int, customer: Text, without: List<Name>, items: List<Item> }
pub data FillingList { tins: List<TinView> }
pub FillingList is Json

pub fn of(guide: Guide) -> FillingList {
  var tins = List<TinView>()
  for at, order in guide.day.orders {
    tins.push(TinView {
      tin: at + 1,
      customer: order.customer,
      without: order.without.keys(),
      items: [],
    })
  }

  plan = guide.cooking.plan
  for id, task in plan.tasks {
    if task.action is not :fill { continue }
    for helping in task_view.helpings(guide, task) {
      tins[helping.tin - 1].items.push(Item {
        dish: plan.dishes[task.dish].name,
        portions: helping.portions,
        batch: task.batch + 1,
        is_filled: guide.cooking.is_done(id),
        at: local_time.text(guide.forecast.runs[id].end),
      })
    }
  }

  FillingList { tins }
}
