// Checks what a cook is shown against SPEC.md and NOTES.md. It knows only what was sent to the
// server and what came back, and calls none of the code that plans or forecasts.
import json { Json }
import time
import ./day_view { DayView }
import ./filling_list { FillingList }
import ./kitchen { Kitchen, Pot }
import ./name { Name }
import ./order { Dish, Order }
import ./recipe { Recipe, Step }
import ./samples { kind_of_step, kinds_of_pot }
import ./task_view { TaskView }

pub data Timetable is Json { tasks: List<TaskView> }

// The replies to the three routes that show a day.
pub data Shown { day: DayView, tasks: List<TaskView>, list: FillingList }

// A task that the cook has started. Until it's done, `end` is when it's due.
pub data Reported { start: Moment, end: Moment, is_done: Bool = false }

// All that the server has been told about a day, whose date begins at `midnight`.
pub data Told {
  kitchen: Kitchen,
  dishes: List<Dish>,
  orders: List<Order>,
  midnight: Moment,
  start: Moment,
  pickup: Moment,
  reports: Map<Size, Reported> = Map(),
  // When each task was due as she reported it done, without and with her own delays since.
  dues: Map<Size, (Moment, Moment)> = Map(),
  goes_straight_on: Bool = false,
  away_until: Moment? = none,
}

pub fn Told.report(edit self, id: Size, reported: Reported, now: Moment) {
  @reports[id] = reported
  if now >= @midnight { @goes_straight_on = true }
}

// She's expected to start nothing before this.
pub fn Told.free_at(self, now: Moment) -> Moment {
  back = max(now, @away_until else now)
  if @goes_straight_on { back } else { max(back, @start) }
}

pub fn moment(text: Str) -> Moment { time.parse(text) else panic("that's a time") }

// When the cook could begin another day.
pub fn Shown.kitchen_free_at(self, now: Moment) -> Moment {
  is_under_way =
    @tasks.any(task => task.status is not :waiting) and @tasks.any(task => task.status is not :done)
  if is_under_way { moment(@day.outlook.ready_at) } else { now }
}

// Why a task that's done can't be taken back. No two reports may have come in the same second.
pub fn Shown.refusal_to_take_back(self, task: TaskView) -> Text? {
  since = @tasks.filter(other => {
    other.status is not :waiting and moment(other.start) > moment(task.end)
  })

  if since.any(other => other.batch == task.batch or task.text.ends_with("batch {other.batch}.")) {
    return "moved_on"
  }

  is_in_use = since.any(other => {
    (task.hands is not none and task.hands == other.hands)
      or (task.burner is not none and task.burner == other.burner)
      or (task.pot is not none and task.pot == other.pot)
  })

  if is_in_use { "in_use" } else { none }
}

pub fn Told.audit(self, shown: Shown, now: Moment) {
  expect shown.tasks.map(task => moment(task.start)).is_sorted()
  @audit_food(shown.tasks)
  @audit_equipment(shown.tasks)
  for task in shown.tasks { @audit_times(task, now) }
  @audit_filling_list(shown)
  @audit_outlook(shown)

  running = shown.tasks.filter(task => task.status is :running | :overdue)
  expect shown.day.running.size == running.size and running.all(task => shown.day.running.has(task))

  waiting = shown.tasks.filter(task => task.status is :waiting)
  expect shown.day.next?.start == waiting.first()?.start
  if shown.day.next is some(next) {
    expect waiting.has(next)
    if running.is_empty() { expect moment(next.start) == @free_at(now) }
  }
}

fn Told.recipe(self, task: TaskView) -> Recipe {
  @dishes.first_where(dish => dish.name == task.dish)?.recipe else panic("that's no dish")
}

fn Told.pot(self, name: Str) -> Pot {
  @kitchen.pots.first_where(pot => pot.name == name) else panic("that's no pot")
}

// A task's step is known by its text, so a recipe's steps need different ones. It isn't found
// unless the text begins by naming all that's left out.
fn Told.step(self, task: TaskView) -> Step? {
  names = task.leave_out.map(name => name.text()).join(", ")
  text = try task.text.strip_prefix(if names == "" { "" } else { "Leave out {names}. " })
  @recipe(task).steps.first_where(step => step.text == text)
}

fn is_emptying(task: TaskView) -> Bool {
  task.text == "Empty the pot into a bowl, and rinse the pot."
}

// How long the recipe, or NOTES.md, says that a task takes.
pub fn Told.length(self, task: TaskView) -> Duration {
  if @step(task) is some(step) {
    return 1m * step.minutes + 1s * step.seconds_per_portion * task.portions
  }

  if is_emptying(task) {
    2m
  } else if task.fill.is_empty() {
    1m
  } else {
    10s * task.portions + if task.pot is none { 0s } else { 1m }
  }
}

// What has happened to the food in a pot or a bowl, and when its last task ended.
data Food {
  dish: Name,
  portions: Int,
  since: Moment,
  pot: Text? = none,
  steps: List<Text> = [],
  ingredients: List<Name> = [],
}

// Carries out the tasks as they're worded, and looks at what ends up in each tin.
pub fn Told.audit_food(self, tasks: [TaskView]) {
  var foods = Map<Int, Food>(), begun = Set<Int>(), filled = Map<(Int, Name), Int>()

  for task in tasks {
    if not begun.has(task.batch) {
      begun.add(task.batch)
      foods[task.batch] = Food {
        dish: task.dish,
        portions: task.portions,
        since: moment(task.start),
      }
    }

    var food = foods.swap_remove(task.batch) else panic("the batch has no food")
    expect (food.dish, food.portions) == (task.dish, task.portions)
    expect food.since <= moment(task.start)
    food.since = moment(task.end)

    // Food is emptied out of its pot as soon as its next step is of another kind.
    (recipe, next) = (@recipe(task), food.steps.size)
    changes_kind =
      0 < next < recipe.steps.size and kind_of_step(recipe, next) != kind_of_step(recipe, next - 1)
    expect is_emptying(task) == (food.pot is not none and changes_kind)

    // It goes into a pot when a step needs one, and stays in that pot until then.
    needs_pot = @step(task)?.work.needs_pot == true and kind_of_step(recipe, next) != "bowl"
    expect if food.pot is none { (task.pot is not none) == needs_pot } else { task.pot == food.pot }
    food.pot = task.pot

    if @step(task) is some(step) {
      if task.pot is some(name) {
        expect kinds_of_pot(@pot(name)).has(kind_of_step(recipe, next))
      }

      audit_amounts(task, step, recipe.serves)
      food.steps.push(step.text)
      food.ingredients.extend(task.add.map(measure => measure.name.key))
      foods[task.batch] = food
    } else if is_emptying(task) {
      foods[task.batch] = Food { ..food, pot: none }
    } else if task.fill.is_empty() {
      numbers = task.text.words().filter_map(word => word.trim_chars(".").to_int())
      [aside, whole, batch] = numbers else panic("that's no setting aside")
      expect 0 < aside < whole and whole == food.portions and not begun.has(batch)
      begun.add(batch)
      foods[batch] = Food { ..food, portions: aside, pot: none }
      foods[task.batch] = Food { ..food, portions: whole - aside }
    } else {
      expect food.steps == recipe.steps.map(step => Text(step.text))
      expect task.fill.sum(helping => helping.portions) == food.portions
      names = recipe.steps.flat_map(step => step.adds.map(ingredient => ingredient.name.key))
      for helping in task.fill {
        order = @orders[helping.tin - 1]
        expect helping.customer == order.customer
        expect food.ingredients == names.filter(name => not order.without.has(name))
        filled.get_or_insert((helping.tin, task.dish), 0) += helping.portions
      }
    }
  }

  var ordered = Map<(Int, Name), Int>()
  for at, order in @orders {
    for dish, count in order.portions { ordered[(at + 1, dish)] = count }
  }

  expect foods.is_empty()
  expect filled == ordered
}

fn audit_amounts(task: TaskView, step: Step, serves: Int) {
  added = step.adds.filter(ingredient => not task.leave_out.has(ingredient.name.key))
  expect task.add.size == added.size and added.size + task.leave_out.size == step.adds.size
  for at, measure in task.add {
    expect (measure.name, measure.unit) == (added[at].name, Text(added[at].unit))
    spare = measure.amount.units * serves - added[at].amount.units * task.portions
    expect 0 <= spare < serves
  }
}

data Booking { what: Text, from: Moment, until: Moment }

fn Told.audit_equipment(self, tasks: [TaskView]) {
  var bookings = List<Booking>(), pots_by_batch = Map<Int, Booking>()
  for task in tasks {
    (from, until) = (moment(task.start), moment(task.end))
    work = @step(task)?.work else :prep
    expect (task.hands is not none) == (work is :prep | :mix | :stir)
    expect (task.burner is not none) == (work is :stir | :simmer)
    if task.hands is some(pair) {
      expect 1 <= pair <= @kitchen.pairs_of_hands
      bookings.push(Booking { what: "hands {pair}", from, until })
    }

    if task.burner is some(burner) {
      expect @kitchen.burners.any(each => each == burner)
      bookings.push(Booking { what: burner, from, until })
    }

    // A pot is taken from its batch's first task in it until it's emptied out or filled from.
    if task.pot is some(name) {
      expect task.portions * @recipe(task).ml_per_portion <= @pot(name).ml
      pots_by_batch.get_or_insert(task.batch, Booking { what: name, from, until }).until = until
      if is_emptying(task) and pots_by_batch.swap_remove(task.batch) is some(stay) {
        bookings.push(stay)
      }
    }
  }

  bookings.extend(pots_by_batch.values())
  for at, booking in bookings {
    for other in bookings[..at].filter(other => other.what == booking.what) {
      expect booking.until <= other.from or other.until <= booking.from
    }
  }
}

fn Told.audit_times(self, task: TaskView, now: Moment) {
  (start, end) = (moment(task.start), moment(task.end))
  if task.hands is not none and task.status is not :done { expect end >= (@away_until else now) }
  report = @reports.get(task.id) else {
    expect task.status is :waiting
    expect start >= now and start >= @free_at(now)
    expect end - start == @length(task)
    return
  }

  expect start == report.start
  if report.is_done {
    expect task.status is :done and end == report.end
  } else {
    expect task.status == if report.end < now { :overdue } else { :running }
    expect end == max(report.end, now + 1s)
  }
}

// The list says just what the timetable's filling tasks do.
fn Told.audit_filling_list(self, shown: Shown) {
  expect shown.list.tins.size == @orders.size
  for at, tin in shown.list.tins {
    order = @orders[at]
    expect tin.tin == at + 1 and tin.customer == order.customer
    expect Set.of(tin.without) == order.without
    items = shown.tasks.flat_map(task => {
      task.fill.filter(helping => helping.tin == tin.tin).map(helping => filling_list.Item {
        dish: task.dish,
        portions: helping.portions,
        batch: task.batch,
        is_filled: task.status is :done,
        at: task.end,
      })
    })

    expect tin.items.sorted_by(item => item.batch) == items.sorted_by(item => item.batch)
  }
}

fn Told.audit_outlook(self, shown: Shown) {
  outlook = shown.day.outlook
  ready_at = shown.tasks.map(task => moment(task.end)).max() else panic("a day has tasks")
  expect (moment(outlook.ready_at), moment(outlook.pickup)) == (ready_at, @pickup)

  late = shown.list.tins.filter(tin => tin.items.any(item => moment(item.at) > @pickup))
  expect outlook.late_tins == late.map(tin => tin.tin)
  expect outlook.minutes_late == max((ready_at - @pickup).seconds() + 59, 0) / 60

  if shown.tasks.all(task => task.status is :done) {
    expect outlook.status is :finished and outlook.warning is none
  } else if not late.is_empty() {
    expect outlook.status is :late and outlook.warning?.contains(": {late.size} tin") == true
  } else {
    expect outlook.status == if ready_at + 10m > @pickup { :tight } else { :on_time }
    expect (outlook.warning is none) == (outlook.status is :on_time)
  }
}
