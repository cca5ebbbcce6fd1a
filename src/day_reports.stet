// What each of a cook's reports does to her day.
part of day

// `reopen` takes back a "done". `delay` is one task's, and `pause` is a delay of her own.
pub type Report =
  | start(TaskId)
  | done(TaskId)
  | reopen(TaskId)
  | delay(TaskId, Duration)
  | pause(Duration)

// Takes a report, and reshuffles the work that's left.
pub fn Day.record(edit self, report: Report, clock: Moment) {
  claim report is :start(_) or @keeps_delay_of(old self)

  now = @time_at(clock)
  promise = @promise_at(now)
  match report {
    :start(id) => @start_task(id, clock, @pot_booked_for(id, promise, now))
    :done(id) => @finish_task(id, clock)
    :reopen(id) => @reopen_task(id, clock)
    :delay(id, extra) => @delay_task(id, extra, clock)
    :pause(extra) => @pause(extra, clock)
  }

  if @cooking is some(cooking) and promise is some(told) {
    lost = if report is :delay(_, extra) | :pause(extra) { extra } else { 0s }
    @sequence = reshuffle.choose(cooking, told.sequence, told.ready_by + lost, now, @resume_at())
  }
}

// How the work stood just before a report, and when she would then have finished.
data Promise { sequence: List<Turn>, ready_by: Moment }

// Returns none until the day has begun, since there's no work to reshuffle.
fn Day.promise_at(self, now: Moment) -> Promise? {
  cooking = @cooking else return none
  former = @sequence_of_work(cooking)
  ready_by = reshuffle.finish_time(cooking, former, now, @resume_at())
  Promise { sequence: former, ready_by }
}

// Only the task that's offered has a pot booked, which is the one that she was shown.
fn Day.pot_booked_for(self, id: TaskId, promise: Promise?, now: Moment) -> Size? {
  cooking = @cooking else return none
  told = promise else return none
  shown = forecast.in_sequence(cooking, told.sequence, now, @resume_at())
  if shown.next == id { shown.runs[id].equipment.pot } else { none }
}

fn Day.start_task(edit self, id: TaskId, clock: Moment, booked: Size? = none) {
  claim succeeds == ((old @cooking)?.can_start(id) == true)
  claim if succeeds and (old @cooking) is some(was) {
    @cooking?.has_started(was, id, (old self).time_at(clock)) == true
  }

  now = @time_at(clock)
  edit cooking = @cooking else fail not_running()
  if not cooking.is_ready(id) {
    fail Refusal { reason: :not_ready, message: "That isn't the next task for its batch." }
  }

  if not cooking.start(id, now, booked) {
    fail Refusal {
      reason: :in_use,
      message: "That task needs hands, a burner or a pot that's in use.",
    }
  }

  @last_at_work = now
  @away_until = none  // She's back.
}

fn Day.finish_task(edit self, id: TaskId, clock: Moment) {
  claim succeeds == ((old @cooking)?.is_running(id) == true)
  claim if succeeds and (old @cooking) is some(was) {
    @cooking?.has_finished(was, id, (old self).time_at(clock)) == true
  }

  claim if succeeds and (old @cooking)?.run_of(id) is some(run) {
    @finishes.value
      == old @finishes.value + [Finish { task: id, due: run.end, held_up_due: run.end }]
  }

  now = @time_at(clock)
  edit cooking = @cooking else fail not_running()
  due = cooking.run_of(id)?.end else fail not_running()
  if not cooking.finish(id, now) { fail not_running() }

  @last_at_work = now
  @finishes.add(id, due)
}

// Takes back a "done". That says nothing of when she's at work, so `last_at_work` stays as it is.
fn Day.reopen_task(edit self, id: TaskId, clock: Moment) {
  claim if fails { identical(self, old self) }
  claim @away_until == old @away_until and @resume_at() == (old self).resume_at()
  claim if (old self).is_valid() and (old @cooking) is some(was) {
    succeeds
      == (was.can_reopen(id)
        and was.done[id] is some(past)
        and not (old @finishes).was_handed_on(was, past))
  }

  // Only this task changes, and it has the start and the equipment that it had.
  claim if succeeds {
    (old @cooking) is some(was)
      and @cooking is some(cooking)
      and cooking.running.last() is some(run)
      and cooking.has_reopened(was, id, run.end)
  }

  // It's never due sooner than it was, and only a delay of her own makes it due later.
  claim if succeeds and @cooking is some(cooking) and cooking.running.last() is some(run) {
    if (old @finishes).value.first_where(each => each.task == id) is some(finish) {
      if run.takes_hands(cooking.plan) and @away_until is not none {
        run.end >= finish.due
      } else {
        run.end == finish.due
      }
    }
  }

  now = @time_at(clock)
  edit cooking = @cooking else fail not_done()
  past = cooking.done[id] else fail not_done()
  if cooking.has_moved_on_from(id) {
    fail Refusal { reason: :moved_on, message: "A task that follows that one has been started." }
  }

  due = @finishes.due_again(cooking, past, now, @away_until)
  if @finishes.was_handed_on(cooking, past) or not cooking.reopen(id, due) {
    fail Refusal {
      reason: :in_use,
      message: "That task's hands, burner or pot have since gone to another task.",
    }
  }

  @finishes.remove(id)
}

fn Day.delay_task(edit self, id: TaskId, extra: Duration, clock: Moment) {
  require extra > 0s
  claim succeeds == ((old @cooking)?.is_running(id) == true)
  claim if succeeds and (old @cooking) is some(was) {
    @cooking?.has_delayed(was, id, extra, (old self).time_at(clock)) == true
  }

  now = @time_at(clock)
  edit cooking = @cooking else fail not_running()
  if not cooking.delay(id, extra, now) { fail not_running() }

  @last_at_work = now
}

// The cook herself is held up. Simmering and resting go on, but work by hand stops, and nothing new
// starts.
fn Day.pause(edit self, extra: Duration, clock: Moment) {
  require extra > 0s
  spec told_at = (old self).time_at(clock)
  spec is_busy = (old @cooking) is some(begun)
    and any run in begun.running { run.takes_hands(begun.plan) }
  claim if is_busy and not (old self).has_reported_on_its_date() {
    @away_until == max(told_at, (old @away_until) else told_at) + extra
  } else {
    @away_until == max(told_at, (old self).resume_at()) + extra
  }

  claim if (old @cooking) is some(was) { @cooking?.has_held_up(was, extra, told_at) == true }

  now = @time_at(clock)
  @away_until = @next_at_work(now) + extra
  if edit @cooking is some(cooking) { cooking.hold_up(extra, now) }
  @finishes.hold_up(extra, now)
}

// With a task in her hands she's at work already, even on the evening before.
fn Day.next_at_work(self, now: Moment) -> Moment {
  if @cooking is some(cooking) and cooking.running.any(run => run.takes_hands(cooking.plan)) {
    max(now, @away_until else now)
  } else {
    max(now, @resume_at())
  }
}

fn not_done() -> Refusal {
  Refusal { reason: :not_done, message: "That task isn't done." }
}

fn not_running() -> Refusal {
  Refusal { reason: :not_running, message: "That task isn't under way." }
}
