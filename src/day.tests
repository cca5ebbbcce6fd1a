import ./plan
import ./samples { DrawnDay, DrawnKitchen, Few }

test "her own delay is as if she had reported it for each running task that takes hands" (
  drawn: DrawnDay,
  kitchen: DrawnKitchen,
  moves: List<(u8, Few)>,
) {
  var now = Moment.epoch(), day = Day(now, now + 3h, drawn.orders())
  made = plan.make(day.orders, drawn.dishes(), [2, 2, 2])
  day.begin(Cooking(kitchen.kitchen(), made))
  for (choice, few) in moves {
    for id, _ in made.tasks {
      day.start_task(id, now) catch Refusal(_) {}
    }

    running = day.cooking?.running else panic("the day has begun")
    if running.is_empty() { break }

    now += 4m * few
    var one_by_one = copy day
    for run in running {
      if made.tasks[run.task].work is :prep | :mix | :stir {
        one_by_one.delay_task(run.task, 7m, now)
      }
    }

    day.pause(7m, now)
    expect day.cooking == one_by_one.cooking
    day.finish_task(running[Int(choice) % running.size].task, now)
  }
}
