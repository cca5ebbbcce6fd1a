// Works out the rest of the day by playing it through on a copy of the Cooking, either afresh or in
// a sequence that was chosen earlier.
part forecast_rules

import ./cooking { Cooking, Run }
import ./needs { Needs, Spare }
import ./plan { Plan, TaskId }
import ./sequence { Place, Turn, places_in }

// `runs` has every task's past or expected run, by its id. `next` is the first one to start,
// and `sequence` has all that are waiting, in the sequence that they start.
pub type Forecast {
  pub readonly runs: List<Run>,
  pub readonly next: TaskId?,
  pub readonly ready_at: Moment,
  pub readonly sequence: List<Turn>,
}
  // `ready_at` is when the last task ends.
  claim every run in @runs { run.end <= @ready_at }
  claim any run in @runs { run.end == @ready_at }

// Which task goes first when several could. Each of these wins on some days, so all are tried.
type Policy = longest_first | pots_first | simmering_first

// Starts each task as soon as it can be. None is planned to start before `resume_at`.
pub fn afresh(cooking: Cooking, now: Moment, resume_at: Moment) -> Forecast {
  claim if cooking.is_valid_at(now) { result.is_of(cooking, now, resume_at) }

  wants = needs.of_each_task(cooking)
  forecasts =
    Policy.all.map(policy => play(cooking, wants, ranked(cooking.plan, policy), now, resume_at))
  forecasts.min_by(forecast => forecast.ready_at) else panic("there are policies")
}

// Starts each task only when its turn has come. None is planned to start before `resume_at`.
pub fn in_sequence(cooking: Cooking, sequence: [Turn], now: Moment, resume_at: Moment) -> Forecast {
  claim if cooking.is_valid_at(now) { result.is_of(cooking, now, resume_at) }

  wants = needs.of_each_task(cooking)
  play(cooking, wants, places_in(sequence, wants, cooking.started()), now, resume_at)
}

// Gives each task a rank, and has none wait its turn.
fn ranked(plan: Plan, policy: Policy) -> List<Place> {
  // For each task, the longest chain of work that begins with it, and the most of such a chain that
  // leaves the cook's hands free.
  var chain = List.filled(plan.tasks.size, 0), hands_free = List.filled(plan.tasks.size, 0)
  for id, task in reverse plan.tasks {
    chain[id] += task.seconds
    if not task.work.needs_hands { hands_free[id] += task.seconds }
    if task.after is some(earlier) {
      chain[earlier] = max(chain[earlier], chain[id])
      hands_free[earlier] = max(hands_free[earlier], hands_free[id])
    }
  }

  ids = List.filled_by(plan.tasks.size, id => id).sorted_by(id => {
    urgency = match policy {
      :longest_first => 0
      :pots_first => Int(plan.tasks[id].pot_ml is not none)
      :simmering_first => hands_free[id]
    }

    (-urgency, -chain[id])
  })

  var places = List.filled(ids.size, Place {})
  for rank, id in ids { places[id].rank = rank }

  places
}

// Starts every task that can start and whose turn has come, in sequence of rank, and then skips to
// when the next one ends.
fn play(
  actual: Cooking,
  wants: [Needs],
  places: [Place],
  now: Moment,
  resume_at: Moment,
) -> Forecast {
  claim if actual.is_valid_at(now) { result.is_of(actual, now, resume_at) }

  tasks = actual.plan.tasks
  var followers = List.filled(tasks.size, List<TaskId>()), ready = List<TaskId>()
  for id, task in tasks {
    if task.after is some(earlier) { followers[earlier].push(id) }
    if actual.is_ready(id) { ready.push(id) }
  }

  ready.sort_by(id => places[id].rank)
  var cooking = copy actual, clock = now, next: TaskId? = none, sequence = List<Turn>()
  var is_started = actual.started(), keeps_turns = true
  loop {
    // All that has been played so far is true to the work, so the whole is once nothing is left.
    invariant carries_on(cooking, clock, next, actual, now, resume_at)

    is_paused = clock < resume_at
    if not is_paused {
      var waiting = List<TaskId>(), spare = Spare(cooking)
      for id in ready {
        may_start =
          spare.meets(wants[id]) and (not keeps_turns or places[id].has_come(cooking, is_started))
        if may_start and cooking.start(id, clock, places[id].pot) {
          next = next else id
          sequence.push(Turn { task: id, pot: cooking.run_of(id)?.equipment.pot })
          is_started[id] = true
          spare = Spare(cooking)
        } else {
          waiting.push(id)
        }
      }

      ready = waiting
    }

    var events = cooking.running.map(run => expected_end(run, now))
    if is_paused { events.push(resume_at) }
    clock = events.min() else {
      // A task that she started out of turn may have a pot that all the others are queueing for.
      if not replace(edit keeps_turns, false) { break }
      continue
    }

    ending = cooking.running.filter(run => expected_end(run, now) == clock)
    for run in ending {
      invariant if actual.is_valid_at(now) {
        every each in cooking.running {
          every other in ending { each.task != other.task or each == other }
        }
      }

      invariant carries_on(cooking, clock, next, actual, now, resume_at)

      _ = cooking.finish(run.task, clock)
      for id in followers[run.task] { insert_by_rank(edit ready, id, places) }
    }
  }

  // A batch gives up one pot before it waits for another, so the work can't get stuck.
  runs = cooking.done.map(run => run else panic("the kitchen can do every task of its plan"))
  ready_at = runs.map(run => run.end).max() else panic("a plan has tasks")
  Forecast { runs, next, ready_at, sequence }
}

fn insert_by_rank(edit ready: List<TaskId>, id: TaskId, places: [Place]) {
  ready.insert(ready.partition_point(other => places[other].rank < places[id].rank), id)
}

// An overdue task is expected to end any moment, but keeps its equipment until it's reported done.
fn expected_end(run: Run, now: Moment) -> Moment { max(run.end, now + 1s) }
