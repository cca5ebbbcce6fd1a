// A plan being carried out in a kitchen. Only this module hands out burners, pots and hands, both
// to the cook and to the forecast.
part cooking_rules

import server/store
import ./kind
import ./kitchen { Kitchen, Pot }
import ./plan { Plan, PotNeed, Task, TaskId }
import ./recipe { kind_of }

// What a task is given, by position in the kitchen's lists.
pub data Equipment { hands: Size?, burner: Size?, pot: Size? }

// Until the task is done, `end` is when it's due.
pub data Run { task: TaskId, equipment: Equipment, start: Moment, end: Moment }

pub fn Run.takes_hands(self, plan: Plan) -> Bool { plan.tasks[@task].work.needs_hands }

fn Run.delay(edit self, extra: Duration, now: Moment) { @end = max(@end, now) + extra }

pub type Cooking {
  pub readonly kitchen: Kitchen,
  pub readonly plan: Plan,
  pub readonly running: List<Run> = [],
  pub readonly done: List<Run?>,          // By task.
  pub readonly pot_batches: List<Size?>,  // The batch that's in each pot, even between its tasks.
}
  claim @done.size == @plan.tasks.size and @pot_batches.size == @kitchen.pots.size
  // No burner, pot or pair of hands has two tasks at once.
  // allow(slow-guard): a batch runs one task at a time, and a day has at most 500 batches
  claim every i, run in @running {
    every j, other in @running { i == j or not clash(run.equipment, other.equipment) }
  }
  // Each task has all that it needs, and its pot is of the right kind and large enough.
  claim every run in @running {
    run.task < @plan.tasks.size and suits(run.equipment, @plan.tasks[run.task], @kitchen)
  }
  // A task's pot has its own batch in it.
  claim every run in @running {
    if run.equipment.pot is some(pot) {
      pot < @pot_batches.size
        and run.task < @plan.tasks.size
        and @pot_batches[pot] == @plan.tasks[run.task].batch
    }
  }

pub Cooking is store.Row

pub fn clash(a: Equipment, b: Equipment) -> Bool {
  (a.hands is not none and a.hands == b.hands)
    or (a.burner is not none and a.burner == b.burner)
    or (a.pot is not none and a.pot == b.pot)
}

fn suits(given: Equipment, task: Task, kitchen: Kitchen) -> Bool {
  has_hands = given.hands is some(pair) and pair < kitchen.pairs_of_hands
  has_burner = given.burner is some(burner) and burner < kitchen.burners.size
  has_right_pot = match (task.pot, given.pot) {
    (none, none) => true
    (some(need), some(at)) =>
      kitchen.pots.get(at) is some(pot) and need.ml <= pot.ml and pot.is_of(need.kind)
    else => false
  }

  has_right_pot and has_hands == task.work.needs_hands and has_burner == task.work.needs_burner
}

pub fn Cooking.new(take kitchen: Kitchen, take plan: Plan) -> Cooking {
  claim result.is_fresh()

  done = List.filled<Run?>(plan.tasks.size, none)
  pot_batches = List.filled<Size?>(kitchen.pots.size, none)
  Cooking { kitchen, plan, done, pot_batches }
}

pub fn Cooking.is_done(self, id: TaskId) -> Bool { @done[id] is not none }

pub fn Cooking.is_running(self, id: TaskId) -> Bool { @running.any(run => run.task == id) }

// Returns whether each task is running or done, by its id.
pub fn Cooking.started(self) -> List<Bool> {
  var is_started = @done.map(run => run is not none)
  for run in @running { is_started[run.task] = true }

  is_started
}

// Returns none if the task isn't running.
pub fn Cooking.run_of(self, id: TaskId) -> Run? { @running.first_where(run => run.task == id) }

pub fn Cooking.is_finished(self) -> Bool { @done.all(run => run is not none) }

// Returns whether the task is the next one for its batch.
pub fn Cooking.is_ready(self, id: TaskId) -> Bool {
  if @plan.tasks[id].after is some(earlier) and not @is_done(earlier) { return false }
  not @is_done(id) and not @is_running(id)
}

// Returns whether a task that waits for this one is running or done.
pub fn Cooking.has_moved_on_from(self, id: TaskId) -> Bool {
  claim result == any other, task in @plan.tasks { task.after == id and not @is_waiting(other) }

  for other, task in @plan.tasks {
    if task.after == id and (@is_done(other) or @is_running(other)) { return true }
  }

  false
}

fn Cooking.free_hands(self) -> Size? {
  for pair in 0..@kitchen.pairs_of_hands {
    if not @running.any(run => run.equipment.hands == pair) { return pair }
  }

  none
}

fn Cooking.free_burner(self) -> Size? {
  for burner in 0..@kitchen.burners.size {
    if not @running.any(run => run.equipment.burner == burner) { return burner }
  }

  none
}

// The lowest is taken first. Counting kinds spares a cooker for what can't do without it.
fn rank(pot: Pot) -> (Int, Int) { (pot.kind_count(), pot.ml) }

// A batch keeps the pot that it's in. Otherwise it takes an empty one that will do: the one that's
// `booked`, or failing that the best.
fn Cooking.pot_for(self, batch: Size, need: PotNeed, booked: Size?) -> Size? {
  claim @is_choice(result, booked, batch, need)

  own = @pot_batches.find(some(batch))
  var best: Size? = none
  for at, pot in @kitchen.pots {
    invariant @is_first_choice(best, at, batch, need)
    invariant if booked is some(it) and it < at { not @may_take(it, batch, need) }

    is_open = if own is none { @pot_batches[at] is none } else { own == at }
    if not is_open or pot.ml < need.ml or not pot.is_of(need.kind) { continue }
    if @running.any(run => run.equipment.pot == at) { continue }
    if booked == at { return at }
    if best is some(other) and rank(@kitchen.pots[other]) <= rank(pot) { continue }
    best = at
  }

  best
}

fn Cooking.equipment_for(self, task: Task, booked: Size?) -> Equipment? {
  Equipment {
    hands: if task.work.needs_hands { try @free_hands() } else { none },
    burner: if task.work.needs_burner { try @free_burner() } else { none },
    pot: if task.pot is some(need) { try @pot_for(task.batch, need, booked) } else { none },
  }
}

pub fn Cooking.could_start(self, id: TaskId) -> Bool {
  @is_ready(id) and @equipment_for(@plan.tasks[id], none) is not none
}

// Returns false, and changes nothing, if the task isn't ready or something that it needs is in use.
pub fn Cooking.start(edit self, id: TaskId, now: Moment, booked: Size? = none) -> Bool {
  // Nothing is added before the setting aside that it waits for is done.
  claim if result and @plan.tasks[id].after is some(earlier) { @done[earlier] is not none }

  // No batch is put in a pot that another is waiting in.
  claim every pot, batch in old @pot_batches { batch is none or @pot_batches[pot] == batch }
  claim if result { @is_running(id) } else { identical(self, old self) }
  claim result == (old self).can_start(id)
  claim if result { @has_started(old self, id, now) }
  claim if result and @running.last() is some(run) and @plan.tasks[id].pot is some(need) {
    task = @plan.tasks[id]
    (old self).is_choice(run.equipment.pot, booked, task.batch, need)
  }

  claim if (old self).is_valid_at(now) { @is_valid_at(now) }

  if not @is_ready(id) { return false }
  task = @plan.tasks[id]
  equipment = @equipment_for(task, booked) else return false
  if equipment.pot is some(pot) { @pot_batches[pot] = task.batch }
  @running.push(Run {
    task: id,
    equipment,
    start: now,
    end: now + Duration.from_seconds(task.seconds),
  })

  true
}

// Returns false if the task isn't running.
pub fn Cooking.finish(edit self, id: TaskId, now: Moment) -> Bool {
  // A pot is only freed by emptying it out, or by filling the tins from it.
  claim every pot, batch in old @pot_batches {
    @pot_batches[pot] == batch
      or (@plan.tasks[id].action is :empty | :fill and batch == @plan.tasks[id].batch)
  }

  // Once that's done, it is free.
  claim if result and @plan.tasks[id].action is :empty | :fill {
    if @done[id]?.equipment.pot is some(pot) { @pot_batches[pot] is none }
  }

  claim result == (old self).is_running(id)
  claim if result { @has_finished(old self, id, now) } else { identical(self, old self) }
  claim if (old self).is_valid_at(now) { @is_valid_at(now) }

  at = @running.find_where(run => run.task == id) else return false
  run = @running.remove(at)
  if @plan.tasks[id].action is :empty | :fill and run.equipment.pot is some(pot) {
    @pot_batches[pot] = none
  }

  @done[id] = Run { ..run, end: now }
  true
}

// Returns whether the run, if it went on, would share a burner, a pot or hands with another task,
// or its pot with another batch. A task that's done counts too, since its times can't be changed.
fn Cooking.is_displaced(self, run: Run) -> Bool {
  if run.equipment.pot is some(pot) and @pot_batches[pot] is some(batch) {
    if batch != @plan.tasks[run.task].batch { return true }
  }

  @running.any(other => clash(run.equipment, other.equipment)) or @done.any(record => {
    record is some(other)
      and other.task != run.task
      and clash(run.equipment, other.equipment)
      and other.end > run.start
  })
}

// Has a task that's done running again, until `due`. Returns false, and changes nothing, if it
// isn't done, its batch has moved on, or something that it had has gone to another task.
pub fn Cooking.reopen(edit self, id: TaskId, due: Moment) -> Bool {
  // No batch loses its pot, and the task's own is in use again even if it had been freed.
  claim every pot, batch in old @pot_batches { batch is none or @pot_batches[pot] == batch }
  claim every pot, batch in old @pot_batches {
    @pot_batches[pot] == batch or (old @done)[id]?.equipment.pot == pot
  }

  claim if result { @has_reopened(old self, id, due) } else { identical(self, old self) }
  claim every now: Moment {
    if (old self).is_valid_at(now) { @is_valid_at(now) and result == (old self).can_reopen(id) }
  }

  past = @done[id] else return false
  if @has_moved_on_from(id) or @is_displaced(past) { return false }
  task = @plan.tasks[id]
  if past.task != id or not suits(past.equipment, task, @kitchen) {
    panic("a task that's done had all that it needs")
  }

  if past.equipment.pot is some(pot) { @pot_batches[pot] = task.batch }
  @done[id] = none
  @running.push(Run { ..past, end: due })
  true
}

// Makes a task due later than it was, or than now if it's overdue. Returns false if it isn't
// running.
pub fn Cooking.delay(edit self, id: TaskId, extra: Duration, now: Moment) -> Bool {
  claim result == (old self).is_running(id)
  claim if result { @has_delayed(old self, id, extra, now) } else { identical(self, old self) }
  claim if (old self).is_valid_at(now) { @is_valid_at(now) }

  at = @running.find_where(run => run.task == id) else return false
  @running[at].delay(extra, now)
  true
}

// Delays every running task that takes hands, in any pair.
pub fn Cooking.hold_up(edit self, extra: Duration, now: Moment) {
  claim @has_held_up(old self, extra, now)

  for edit run in @running {
    if run.takes_hands(@plan) { run.delay(extra, now) }
  }
}
