import ./plan
import ./samples { DrawnDay, DrawnKitchen }

test "a task whose turn has come is passed over exactly if it couldn't start" (
  day: DrawnDay,
  kitchen: DrawnKitchen,
  choices: [u8; 60],
) {
  var cooking = Cooking(kitchen.kitchen(), plan.make(day.orders(), day.dishes(), [10, 4, 5]))
  (needs, now) = (of_each_task(cooking), Moment.epoch())
  ids = List.filled_by(needs.size, id => Size(id))
  for choice in choices {
    open = ids.filter(id => cooking.is_ready(id) or cooking.is_running(id))
    if open.is_empty() { break }
    id = open[Int(choice) % open.size]
    if cooking.finish(id, now) { continue }
    may_start = Spare(cooking).meets(needs[id])
    expect cooking.start(id, now) == may_start
  }
}
