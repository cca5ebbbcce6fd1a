import ./kitchen { Kitchen }
import ./plan { Plan }
import ./samples {
  DrawnDay, DrawnKitchen, Few, kind_of_step, kinds_of_pot, sample_kitchen, sample_menu,
  thirty_orders,
}

const seven = Moment.epoch() + 7h

fn dal_and_salad() -> Cooking {
  menu = sample_menu()
  Cooking(sample_kitchen(), plan.make(thirty_orders()[..4], [menu[2], menu[0]], [4, 4]))
}

test "the dal goes on first, and the salad is made while it simmers" {
  forecast = afresh(dal_and_salad(), seven, seven)
  (chop, rinse, simmer) = (forecast.runs[0], forecast.runs[2], forecast.runs[3])
  expect forecast.next == rinse.task
  expect simmer.start == seven + 3m and chop.start == simmer.start
  expect forecast.ready_at == seven + 34m + 40s
}

test "an overdue task holds up what follows it" {
  var cooking = dal_and_salad()
  expect cooking.start(2, seven)
  forecast = afresh(cooking, seven + 10m, seven)
  expect forecast.runs.all(run => run.task == 2 or run.start > seven + 10m)
}

test "without its grace, an overdue task ends now" {
  var cooking = dal_and_salad()
  sequence = afresh(cooking, seven, seven).sequence
  (rinse, simmer, now) = (2, 3, seven + 10m)
  expect cooking.start(rinse, seven)
  expect in_sequence(cooking, sequence, now, seven).runs[simmer].start == now + 1s
  expect in_sequence(cooking, sequence, now, seven, grace: 0s).runs[simmer].start == now
}

test "a delay reshuffles the work, so that it costs less than its length" {
  menu = sample_menu()
  var cooking = Cooking(sample_kitchen(), plan.make(thirty_orders()[..4], menu[..2], [4, 4]))
  (simmer_dal, temper_dal, wash_rice, boil_rice, fill_rice) = (1, 2, 5, 6, 8)
  expect cooking.start(0, seven) and cooking.finish(0, seven)
  expect cooking.start(wash_rice, seven) and cooking.finish(wash_rice, seven)
  expect cooking.start(simmer_dal, seven) and cooking.start(boil_rice, seven)
  before = afresh(cooking, seven, seven)
  expect before.runs[fill_rice].start < before.runs[temper_dal].start

  expect cooking.delay(boil_rice, 15m, seven)
  after = afresh(cooking, seven, seven)
  expect after.runs[temper_dal].start < after.runs[fill_rice].start
  expect after.ready_at == before.ready_at + 5m
}

test "nothing starts during a pause" {
  expect afresh(dal_and_salad(), seven, seven + 1h).ready_at == seven + 1h + 34m + 40s
}

fn DrawnKitchen.cook(self, day: DrawnDay) -> Cooking {
  Cooking(@kitchen(), plan.make(day.orders(), day.dishes(), [10, 4, 5]))
}

// Checks a whole day's timetable against the spec, with no help from cooking.stet.
fn check_timetable(runs: [Run], plan: Plan, kitchen: Kitchen) {
  // By batch and by how often it has been emptied: its pot, from when and until when.
  var pot_uses = Map<(Size, Int), (Size, Moment, Moment)>()
  for id, run in runs {
    (task, given) = (plan.tasks[id], run.equipment)
    if task.after is some(earlier) { expect runs[earlier].end <= run.start }
    expect task.work.needs_hands == (given.hands is not none)
    expect task.work.needs_burner == (given.burner is not none)
    for other in runs[..id].filter(other => other.start < run.end and run.start < other.end) {
      expect given.hands is none or given.hands != other.equipment.hands
      expect given.burner is none or given.burner != other.equipment.burner
    }

    expect (task.pot is none) == (given.pot is none)
    pot = given.pot else continue
    recipe = plan.dishes[task.dish].recipe
    expect task.tins.size * recipe.ml_per_portion <= kitchen.pots[pot].ml
    if task.action is :cook(at) {
      expect kinds_of_pot(kitchen.pots[pot]).has(kind_of_step(recipe, at))
    }

    emptied = plan.tasks[..id].count(each => each.batch == task.batch and each.action is :empty)
    (first_pot, from, _) = pot_uses.get((task.batch, emptied)) else (pot, run.start, run.end)
    expect pot == first_pot
    pot_uses[(task.batch, emptied)] = (pot, from, run.end)
  }

  for stay, (pot, from, until) in pot_uses {
    for other, (other_pot, other_from, other_until) in pot_uses {
      expect stay == other or pot != other_pot or until <= other_from or other_until <= from
    }
  }
}

test "whatever the cook has done so far, the rest gets done with nothing double-booked" (
  day: DrawnDay,
  kitchen: DrawnKitchen,
  moves: List<(u8, Few)>,
  away: Few,
) {
  var cooking = kitchen.cook(day), now = seven
  first_sequence = afresh(cooking, now, now).sequence
  for (choice, minutes) in moves {
    now += 4m * minutes
    open = List
      .filled_by(cooking.plan.tasks.size, id => TaskId(id))
      .filter(id => cooking.is_ready(id) or cooking.is_running(id))
    if open.is_empty() { break }
    id = open[Int(choice) % open.size]
    if minutes == 4 and cooking.delay(id, 7m, now) { continue }
    _ = cooking.finish(id, now) or cooking.start(id, now)
  }

  resume_at = now + 6m * (away - 1)
  forecast = afresh(cooking, now, resume_at)
  runs = forecast.runs
  check_timetable(runs, cooking.plan, cooking.kitchen)
  for id, run in runs {
    if cooking.done[id] is some(past) {
      expect run == past
    } else if cooking.running.first_where(begun => begun.task == id) is some(begun) {
      expect run.start == begun.start and run.end >= begun.end and run.end > now
    } else {
      expect run.start >= now and run.start >= resume_at
      expect run.end - run.start == 1s * cooking.plan.tasks[id].seconds
    }
  }

  // Its own sequence gives the same timetable, and one that she has ignored still gives a sound
  // one.
  expect in_sequence(cooking, forecast.sequence, now, resume_at) == forecast
  check_timetable(
    in_sequence(cooking, first_sequence, now, resume_at).runs,
    cooking.plan,
    cooking.kitchen,
  )

  // She isn't left idle, as while a pot simmers, if there's a task that she could start.
  var trying = copy cooking
  if runs.any(run => trying.start(run.task, now)) {
    offer = forecast.next else panic("nothing is offered")
    expect runs[offer].start == max(now, resume_at)
  }
}

// This isn't how the promise to the cook is kept, since she reports ends one at a time, and maybe
// early. punctuality.tests checks that.
test "planning afresh never finishes later, if each task ends just when it's due" (
  day: DrawnDay,
  kitchen: DrawnKitchen,
) {
  var cooking = kitchen.cook(day), now = seven, soonest = afresh(cooking, now, now).ready_at
  while not cooking.is_finished() {
    forecast = afresh(cooking, now, now)
    expect forecast.ready_at <= soonest
    soonest = forecast.ready_at
    if forecast.next is some(id) and forecast.runs[id].start == now {
      expect cooking.start(id, now)
      continue
    }

    now = cooking.running.map(run => run.end).min() else panic("nothing is offered or running")
    for run in cooking.running.filter(run => run.end == now) { _ = cooking.finish(run.task, now) }
  }

  expect now <= soonest
}
