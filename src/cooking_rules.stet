// What it means for the record of a day's work to be right. These are only used by claims.
part of cooking

// Two tasks that had the same burner, pot or pair of hands had it at different times.
pub spec fn are_apart(a: Run, b: Run) -> Bool {
  not clash(a.equipment, b.equipment) or a.end <= b.start or b.end <= a.start
}

pub spec fn Cooking.is_equipped(self, run: Run) -> Bool {
  @plan.tasks.get(run.task) is some(task) and suits(run.equipment, task, @kitchen)
}

// This goes by the recipe and the kitchen, and not by what the task asks for.
pub spec fn Cooking.has_right_pot(self, run: Run) -> Bool {
  task = @plan.tasks.get(run.task) else return false
  dish = @plan.dishes.get(task.dish) else return false
  :cook(at) = task.action else return true
  step = dish.recipe.steps.get(at) else return false
  own = kind_of(dish.recipe.steps, at)
  given = run.equipment.pot else return own == kind.bowl or step.work is :prep
  own != kind.bowl
    and @kitchen.pots.get(given) is some(pot)
    and pot.all_kinds().has(own)
    and task.tins.size * dish.recipe.ml_per_portion <= pot.ml
}

// The task had all that it needs, and didn't start until the one that it waits for had ended.
spec fn Cooking.began_fairly(self, run: Run) -> Bool {
  task = @plan.tasks.get(run.task) else return false
  @is_equipped(run)
    and if task.after is some(id) {
      @done.get(id) is some(some(earlier)) and earlier.end <= run.start
    }
}

// No task was started twice or out of turn, nothing was ever booked twice, and no task ended after
// `now`. This isn't a claim on the type, which the store would test each time that it read a day.
pub spec fn Cooking.is_valid_at(self, now: Moment) -> Bool {
  (every task in @plan.tasks { task.seconds >= 1 })
    and (every id, record in @done {
      if record is some(run) {
        run.task == id and run.end <= now and @began_fairly(run) and every other in @done {
          if other is some(it) { it.task == id or are_apart(run, it) }
        }
      }
    })
    and every i, run in @running {
      @done.get(run.task) is some(none)
        and @began_fairly(run)
        and (every j, other in @running { i == j or other.task != run.task })
        and every record in @done {
          if record is some(past) {
            not clash(past.equipment, run.equipment) or past.end <= run.start
          }
        }
    }
}

// No task has been started.
pub spec fn Cooking.is_fresh(self) -> Bool {
  @running.is_empty() and every record in @done { record is none }
}

pub spec fn Cooking.is_waiting(self, id: Int) -> Bool {
  @done.get(id) is some(none) and every run in @running { run.task != id }
}

// The task's turn has come, and all that it needs is free.
pub spec fn Cooking.can_start(self, id: Int) -> Bool {
  task = @plan.tasks.get(id) else return false
  @is_waiting(id)
    and (if task.after is some(earlier) { @done.get(earlier) is some(some(_)) })
    and (if task.work.needs_hands {
      any pair in 0..@kitchen.pairs_of_hands {
        every run in @running { run.equipment.hands != pair }
      }
    })
    and (if task.work.needs_burner {
      any burner in 0..@kitchen.burners.size {
        every run in @running { run.equipment.burner != burner }
      }
    })
    and if task.pot is some(need) {
      any at in 0..@kitchen.pots.size { @may_take(at, task.batch, need) }
    }
}

// The pot is of the kind, has the room, and isn't in use. A batch that's in a pot has to use that,
// and any other needs an empty one.
spec fn Cooking.may_take(self, at: Int, batch: Size, need: PotNeed) -> Bool {
  pot = @kitchen.pots.get(at) else return false
  own_pot = @pot_batches.find(some(batch))
  need.ml <= pot.ml
    and pot.is_of(need.kind)
    and (own_pot == at or own_pot is none and @pot_batches.get(at) is some(none))
    and every run in @running { run.equipment.pot != at }
}

// Of the first `count` pots, the batch may take none. Or of those that it may, `chosen` has the
// fewest kinds, then is the smallest, and then is listed first.
spec fn Cooking.is_first_choice(
  self,
  chosen: Size?,
  count: Int,
  batch: Size,
  need: PotNeed,
) -> Bool {
  (if chosen is some(at) { at < count and @may_take(at, batch, need) })
    and every other, pot in @kitchen.pots {
      if other < count and @may_take(other, batch, need) {
        chosen is some(at)
          and @kitchen.pots.get(at) is some(taken)
          and (taken.all_kinds().size, taken.ml, Int(at))
            <= (pot.all_kinds().size, pot.ml, Int(other))
      }
    }
}

// The batch gets the pot that's booked for it if it may take that, and otherwise its first choice.
spec fn Cooking.is_choice(self, chosen: Size?, booked: Size?, batch: Size, need: PotNeed) -> Bool {
  if booked is some(at) and @may_take(at, batch, need) { return chosen == booked }
  @is_first_choice(chosen, @kitchen.pots.size, batch, need)
}

// The task is done, and none that waits for it has been started. No other batch is in its pot, and
// no other task has had anything of its own since it began.
pub spec fn Cooking.can_reopen(self, id: Int) -> Bool {
  some(some(past)) = @done.get(id) else return false
  task = @plan.tasks.get(id) else return false
  (every other, follower in @plan.tasks { follower.after != id or @is_waiting(other) })
    and (if past.equipment.pot is some(pot) and @pot_batches.get(pot) is some(some(batch)) {
      batch == task.batch
    })
    and (every run in @running { not clash(past.equipment, run.equipment) })
    and every other, record in @done {
      if other != id and record is some(run) and clash(past.equipment, run.equipment) {
        run.end <= past.start
      }
    }
}

// These five say what a report changes in the record of the tasks, which is nothing else.
pub spec fn Cooking.has_started(self, before: Cooking, id: Int, now: Moment) -> Bool {
  run = @running.last() else return false
  task = before.plan.tasks.get(id) else return false
  run.task == id
    and run.start == now
    and run.end == now + Duration.from_seconds(task.seconds)
    and @running == before.running + [run]
    and @done == before.done
}

pub spec fn Cooking.has_finished(self, before: Cooking, id: Int, now: Moment) -> Bool {
  at = before.running.find_where(run => run.task == id) else return false
  @running == before.running.without(at)
    and @done == before.done.with_item_at(id, Run { ..before.running[at], end: now })
}

pub spec fn Cooking.has_reopened(self, before: Cooking, id: Int, due: Moment) -> Bool {
  some(some(past)) = before.done.get(id) else return false
  @running == before.running + [Run { ..past, end: due }]
    and @done == before.done.with_item_at(id, none)
}

pub spec fn Cooking.has_delayed(
  self,
  before: Cooking,
  id: Int,
  extra: Duration,
  now: Moment,
) -> Bool {
  at = before.running.find_where(run => run.task == id) else return false
  run = before.running[at]
  @running == before.running.with_item_at(at, Run { ..run, end: max(run.end, now) + extra })
    and @done == before.done
}

pub spec fn Cooking.has_held_up(self, before: Cooking, extra: Duration, now: Moment) -> Bool {
  @done == before.done
    and @running.size == before.running.size
    and every at, run in before.running {
      is_by_hand = before.plan.tasks.get(run.task) is some(task) and task.work.needs_hands
      @running[at] == if is_by_hand { Run { ..run, end: max(run.end, now) + extra } } else { run }
    }
}
