import random
import ./cooking { Run }
import ./plan
import ./samples { DrawnDay, DrawnKitchen, Few }

test "her own delay is as if she had reported it for each running task that takes hands" (
  drawn: DrawnDay,
  kitchen: DrawnKitchen,
  moves: List<(u8, Few)>,
) {
  var now = Moment.epoch(), day = Day(now, now + 3h, drawn.orders())
  made = plan.make(day.orders, drawn.dishes(), [2, 2, 2])
  day.begin(Cooking(kitchen.kitchen(), made))
  for (choice, few) in moves {
    for id, _ in made.tasks {
      day.start_task(id, now) catch Refusal(_) {}
    }

    running = day.cooking?.running else panic("the day has begun")
    if running.is_empty() { break }

    now += 4m * few
    var one_by_one = copy day
    for run in running {
      if made.tasks[run.task].work is :prep | :mix | :stir {
        one_by_one.delay_task(run.task, 7m, now)
      }
    }

    day.pause(7m, now)
    expect day.cooking == one_by_one.cooking
    day.finish_task(running[Int(choice) % running.size].task, now)
  }
}

type Said = start | done | delay
data Heard { said: Said, task: TaskId, at: Moment }

// Returns false if it's refused.
fn Day.hear(edit self, report: Heard) -> Bool {
  {
    match report.said {
      :start => @start_task(report.task, report.at)
      :done => @finish_task(report.task, report.at)
      :delay => @delay_task(report.task, 7m, report.at)
    }
  } catch Refusal(_) {
    return false
  }

  true
}

// All that the day knows of its tasks and pots.
fn Day.work(self) -> (List<Run>, List<Run?>, List<Size?>) {
  cooking = @cooking else panic("the day has begun")
  (cooking.running.sorted_by(run => run.task), cooking.done, cooking.pot_batches)
}

// Many of its reports come in the same second, and it goes on until the day is finished.
test "a done is taken back exactly if all else could have happened without it, and leaves no trace" (
  drawn: DrawnDay,
  kitchen: DrawnKitchen,
  seed: u32,
) {
  set_time_limit(120s)
  var now = Moment.epoch(), fresh = Day(now, now + 3h, drawn.orders().first_items(2).list())
  made = plan.make(fresh.orders, drawn.dishes(), [4, 4, 4])
  fresh.begin(Cooking(kitchen.kitchen(), made))

  var day = copy fresh, heard = List<Heard>(), rng = random.new(seed)
  var ids = List.filled_by(made.tasks.size, id => Size(id))
  while day.is_under_way() {
    if rng.below(4) == 0 { now += 3m }
    rng.shuffle(edit ids)
    choices = ids.flat_map(task => [Said.start, :done].map(said => Heard { said, task, at: now }))
    next = choices.find_where(report => day.hear(report)) else panic("the day is stuck")
    heard.push(choices[next])
    delay = Heard { ..choices[next], said: :delay }
    if rng.below(3) == 0 and day.hear(delay) { heard.push(delay) }

    at = heard.size - 1 - rng.below(min(heard.size, 12))
    if heard[at].said is not :done { continue }
    var others = copy heard, without = copy fresh
    id = others.remove(at).task
    could_have = others.all(report => without.hear(report)) and ids.all(other => {
      other == id or without.record_of(other) == day.record_of(other)
    })

    if could_have {
      day.reopen_task(id, now)
      expect day.work() == without.work()
      heard = others
    } else {
      before = copy day
      expect day.reopen_task(id, now) fails Refusal { reason: :moved_on | :in_use, .. }
      expect day == before
    }
  }
}

fn Day.record_of(self, id: TaskId) -> Run? { @cooking?.done[id] else @cooking?.run_of(id) }

test "a task that an older build saved as done is taken back without its delays" (
  drawn: DrawnDay,
  kitchen: DrawnKitchen,
) {
  now = Moment.epoch()
  var day = Day(now, now + 3h, drawn.orders())
  day.begin(Cooking(kitchen.kitchen(), plan.make(day.orders, drawn.dishes(), [2, 2, 2])))
  day.start_task(0, now)
  started = day.work()
  day.delay_task(0, 7m, now)
  day.finish_task(0, now + 1m)
  day.finishes = Finishes([])
  day.reopen_task(0, now + 2m)
  expect day.work() == started
}

test "a day that an older build began goes on in the order that it was last forecast in" (
  drawn: DrawnDay,
  kitchen: DrawnKitchen,
) {
  now = Moment.epoch()
  var cooking = Cooking(kitchen.kitchen(), plan.make(drawn.orders(), drawn.dishes(), [4, 4, 4]))
  var day = Day(now, now + 3h, drawn.orders())
  day.begin(cooking)
  for id in 0..cooking.plan.tasks.size {
    if cooking.start(id, now) { day.start_task(id, now) }
  }

  told = forecast.afresh(cooking, now, now)
  expect day.sequence is none and day.expected(now + 30s) == told
  day.record(:done(0), now + 30s)
  expect day.expected(now + 30s).ready_at <= told.ready_at
}
