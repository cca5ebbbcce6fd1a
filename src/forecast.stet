// Works out the rest of the day by playing it through on a copy of the Cooking, either afresh or in
// a sequence that was chosen earlier.
part forecast_rules

import ./cooking { Cooking, Run }
import ./needs { Needs, Spare }
import ./plan { TaskId }
import ./priorities { Policy, Priorities }
import ./scheduler { Scheduler }
import ./sequence { OutOfTurn, Queues, Turn }

// `runs` has every task's past or expected run, by its id. `next` is the first one to start,
// and `sequence` has all that are waiting, in the sequence that they start.
pub type Forecast {
  pub readonly runs: List<Run>,
  pub readonly next: TaskId?,
  pub readonly ready_at: Moment,
  pub readonly sequence: List<Turn>,
}
  // `ready_at` is when the last task ends.
  claim every run in @runs { run.end <= @ready_at }
  claim any run in @runs { run.end == @ready_at }

// An overdue task is expected to end any moment, but keeps its equipment until it's reported done.
const overdue_grace = 1s

// Starts each task as soon as it can be. None is planned to start before `resume_at`.
pub fn afresh(cooking: Cooking, now: Moment, resume_at: Moment) -> Forecast {
  claim if cooking.is_valid_at(now) { result.is_of(cooking, now, resume_at) }

  wants = needs.of_each_task(cooking)
  forecasts = Policy.all.map(policy => by_policy(policy, cooking, wants, now, resume_at))
  forecasts.min_by(forecast => forecast.ready_at) else panic("there are policies")
}

fn by_policy(
  policy: Policy,
  cooking: Cooking,
  wants: [Needs],
  now: Moment,
  resume_at: Moment,
) -> Forecast {
  claim if cooking.is_valid_at(now) { result.is_of(cooking, now, resume_at) }

  var rehearsal = Rehearsal(cooking, wants, now, resume_at, overdue_grace)
  rehearsal.play(Priorities(cooking.plan, policy))
  rehearsal.forecast()
}

// Starts each task only when its turn has come. None is planned to start before `resume_at`.
pub fn in_sequence(
  cooking: Cooking,
  sequence: [Turn],
  now: Moment,
  resume_at: Moment,
  grace: Duration = overdue_grace,
) -> Forecast {
  claim if cooking.is_valid_at(now) and grace == 1s { result.is_of(cooking, now, resume_at) }

  wants = needs.of_each_task(cooking)
  var rehearsal = Rehearsal(cooking, wants, now, resume_at, grace)
  queues = Queues(sequence, wants, rehearsal.is_started)
  rehearsal.play(queues)

  // A task that she started out of turn may have a pot that all the others are queueing for.
  if not rehearsal.ready.is_empty() { rehearsal.play(OutOfTurn { queues }) }

  rehearsal.forecast()
}

// `played` is the `actual` work, carried on from `now` as far as `clock`. No task starts before
// `resume_at`, and none ends sooner than `grace` after `now`.
type Rehearsal {
  actual: read Cooking,
  now: Moment,
  resume_at: Moment,
  grace: Duration,
  played: Cooking,
  clock: Moment,
  next: TaskId? = none,
  sequence: List<Turn> = [],
  ready: List<TaskId>,
  is_started: List<Bool>,  // By task, as are the next two.
  wants: [Needs],
  followers: List<List<TaskId>>,
}
  // All that has been played so far is true to the work, so the whole is once nothing is left.
  claim if @grace == 1s {
    carries_on(@played, @clock, @next, @actual, @now, @resume_at)
  }

fn Rehearsal.new(
  actual: Cooking,
  wants: [Needs],
  now: Moment,
  resume_at: Moment,
  grace: Duration,
) -> Rehearsal {
  tasks = actual.plan.tasks
  var followers = List.filled(tasks.size, List<TaskId>()), ready = List<TaskId>()
  for id, task in tasks {
    if task.after is some(earlier) { followers[earlier].push(id) }
    if actual.is_ready(id) { ready.push(id) }
  }

  is_started = actual.started()
  Rehearsal {
    actual,
    now,
    resume_at,
    grace,
    played: actual,
    clock: now,
    ready,
    is_started,
    wants,
    followers,
  }
}

// Goes on until nothing is running, and the scheduler will start nothing more.
fn Rehearsal.play(edit self, scheduler: any Scheduler) {
  @ready.sort_by(id => scheduler.rank(id))
  loop {
    @end_due_tasks(scheduler)
    is_paused = @clock < @resume_at
    if not is_paused { @start_ready_tasks(scheduler) }

    var events = @played.running.map(run => @expected_end(run))
    if is_paused { events.push(@resume_at) }
    @clock = events.min() else return
  }
}

fn Rehearsal.start_ready_tasks(edit self, scheduler: any Scheduler) {
  require @clock >= @resume_at

  var spare = Spare(@played), waiting = List<TaskId>()
  waiting.reserve(@ready.size)  // On a large day, hundreds go on waiting.
  for id in @ready {
    invariant if @grace == 1s {
      carries_on(@played, @clock, @next, @actual, @now, @resume_at)
    }

    if spare.meets(@wants[id])
        and scheduler.decide(id, @played, @is_started) is :start(booked)
        and @played.start(id, @clock, booked) {
      @next = @next else id
      @sequence.push(Turn { task: id, pot: @played.run_of(id)?.equipment.pot })
      @is_started[id] = true
      spare = Spare(@played)
    } else {
      waiting.push(id)
    }
  }

  @ready = waiting
}

fn Rehearsal.end_due_tasks(edit self, scheduler: any Scheduler) {
  ending = @played.running.filter(run => @expected_end(run) == @clock)
  for run in ending {
    invariant if @grace == 1s and @actual.is_valid_at(@now) {
      every each in @played.running {
        every other in ending { each.task != other.task or each == other }
      }
    }

    invariant if @grace == 1s {
      carries_on(@played, @clock, @next, @actual, @now, @resume_at)
    }

    _ = @played.finish(run.task, @clock)
    for id in @followers[run.task] { insert_by_rank(edit @ready, id, scheduler) }
  }
}

fn insert_by_rank(edit ready: List<TaskId>, id: TaskId, scheduler: any Scheduler) {
  ready.insert(ready.partition_point(other => scheduler.rank(other) < scheduler.rank(id)), id)
}

fn Rehearsal.expected_end(self, run: Run) -> Moment { max(run.end, @now + @grace) }

fn Rehearsal.forecast(take self) -> Forecast {
  claim if @grace == 1s and @actual.is_valid_at(@now) { result.is_of(@actual, @now, @resume_at) }

  // A batch gives up one pot before it waits for another, so the work can't get stuck.
  runs = @played.done.map(run => run else panic("the kitchen can do every task of its plan"))
  ready_at = runs.map(run => run.end).max() else panic("a plan has tasks")
  Forecast { runs, next: @next, ready_at, sequence: @sequence }
}
