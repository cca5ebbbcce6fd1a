// What it means for a forecast to be right. These are only used by claims.
part of forecast

// What's done stays as it was reported. What's running keeps its equipment, and ends when it's due,
// or a second from now if that's later. The rest starts no sooner than now or than `resume_at`, and
// takes just as long as the plan says.
pub spec fn is_true_to(run: Run, actual: Cooking, now: Moment, resume_at: Moment) -> Bool {
  task = actual.plan.tasks.get(run.task) else return false
  (if actual.done.get(run.task) is some(some(past)) { run == past })
    and (every begun in actual.running {
      if begun.task == run.task { run == Run { ..begun, end: max(begun.end, now + 1s) } }
    })
    and if actual.is_waiting(run.task) {
      run.start >= now
        and run.start >= resume_at
        and run.end == run.start + Duration.from_seconds(task.seconds)
    }
}

// Every task has what it needs, and starts after the one that it waits for has ended. Nothing is
// booked twice.
pub spec fn is_timetable(runs: [Run], actual: Cooking) -> Bool {
  runs.size == actual.plan.tasks.size and every id, run in runs {
    run.task == id
      and actual.plan.tasks.get(id) is some(task)
      and actual.is_equipped(run)
      and (if task.after is some(at) { runs.get(at) is some(earlier) and earlier.end <= run.start })
      and every other in runs { other.task == id or cooking.are_apart(run, other) }
  }
}

// While any task is waiting one of them is offered, and none of the others starts before it.
pub spec fn Forecast.offers_the_first(self, actual: Cooking) -> Bool {
  (if @next is some(id) { actual.is_waiting(id) }) and every id, run in @runs {
    if actual.is_waiting(id) {
      @next is some(first) and @runs.get(first) is some(offer) and offer.start <= run.start
    }
  }
}

pub spec fn Forecast.is_of(self, actual: Cooking, now: Moment, resume_at: Moment) -> Bool {
  is_timetable(@runs, actual)
    and (every run in @runs { is_true_to(run, actual, now, resume_at) })
    and @offers_the_first(actual)
}

// `played` is `actual`, carried on as far as `clock`, and `next` is the first task that it started.
spec fn carries_on(
  played: Cooking,
  clock: Moment,
  next: TaskId?,
  actual: Cooking,
  now: Moment,
  resume_at: Moment,
) -> Bool {
  if not actual.is_valid_at(now) { return true }
  now <= clock
    and played.is_valid_at(clock)
    and identical(played.plan, actual.plan)
    and played.kitchen == actual.kitchen
    and (every id, record in played.done {
      if record is some(run) {
        is_true_to(run, actual, now, resume_at) and is_after(run, next, played, clock, actual)
      } else {
        actual.done.get(id) is some(none)
      }
    })
    and (every run in played.running {
      is_true_to(Run { ..run, end: max(run.end, now + 1s) }, actual, now, resume_at)
        and is_after(run, next, played, clock, actual)
        and clock <= max(run.end, now + 1s)
    })
    and (every begun in actual.running { not played.is_waiting(begun.task) })
    and if next is some(id) { actual.is_waiting(id) and not played.is_waiting(id) }
}

// If only `played` has started this run, it did so by `clock`, and no sooner than it started
// `next`.
spec fn is_after(run: Run, next: TaskId?, played: Cooking, clock: Moment, actual: Cooking) -> Bool {
  if not actual.is_waiting(run.task) { return true }
  first = next else return false
  run.start <= clock
    and (if played.done.get(first) is some(some(offer)) { offer.start <= run.start })
    and every offer in played.running { offer.task != first or offer.start <= run.start }
}
