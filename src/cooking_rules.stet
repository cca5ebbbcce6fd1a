// What it means for the record of a day's work to be right. These are only used by claims.
part of cooking

// Two tasks that had the same burner, pot or pair of hands had it at different times.
pub spec fn are_apart(a: Run, b: Run) -> Bool {
  not clash(a.equipment, b.equipment) or a.end <= b.start or b.end <= a.start
}

pub spec fn Cooking.is_equipped(self, run: Run) -> Bool {
  @plan.tasks.get(run.task) is some(task) and suits(run.equipment, task, @kitchen)
}

// The task had all that it needs, and didn't start until the one that it waits for had ended.
spec fn Cooking.began_fairly(self, run: Run) -> Bool {
  task = @plan.tasks.get(run.task) else return false
  @is_equipped(run)
    and if task.after is some(id) {
      @done.get(id) is some(some(earlier)) and earlier.end <= run.start
    }
}

// No task was started twice or out of turn, nothing was ever booked twice, and no task ended after
// `now`. This isn't a claim on the type, which the store would test each time that it read a day.
pub spec fn Cooking.is_valid_at(self, now: Moment) -> Bool {
  (every task in @plan.tasks { task.seconds >= 1 })
    and (every id, record in @done {
      if record is some(run) {
        run.task == id and run.end <= now and @began_fairly(run) and every other in @done {
          if other is some(it) { it.task == id or are_apart(run, it) }
        }
      }
    })
    and every i, run in @running {
      @done.get(run.task) is some(none)
        and @began_fairly(run)
        and (every j, other in @running { i == j or other.task != run.task })
        and every record in @done {
          if record is some(past) {
            not clash(past.equipment, run.equipment) or past.end <= run.start
          }
        }
    }
}

// No task has been started.
pub spec fn Cooking.is_fresh(self) -> Bool {
  @running.is_empty() and every record in @done { record is none }
}
