// Chooses the sequence of the work that's left after a report. Planning it afresh keeps the cook
// busy, but a task that can start now may take the burner that a more urgent one needs in a minute.
// So a new sequence is only taken if it's ready by when she was told.
import ./cooking { Cooking }
import ./forecast
import ./plan { TaskId }
import ./sequence { Turn }

// Divided by the day's tasks, it's how many of them are tried before she's told to wait.
const search_budget = 5_000

// When the work ends in this sequence. An overdue task is given no grace, since allowing for that
// at each report would let those seconds add up.
pub fn finish_time(cooking: Cooking, sequence: [Turn], now: Moment, resume_at: Moment) -> Moment {
  forecast.in_sequence(cooking, sequence, now, resume_at, grace: 0s).ready_at
}

// Returns a sequence that finishes by `promised`, or failing that no later than the `former` one.
pub fn choose(
  cooking: Cooking,
  former: [Turn],
  promised: Moment,
  now: Moment,
  resume_at: Moment,
) -> List<Turn> {
  afresh = forecast.afresh(cooking, now, resume_at).sequence
  afresh_finish = finish_time(cooking, afresh, now, resume_at)
  if afresh_finish <= promised { return afresh }

  kept = forecast.in_sequence(cooking, former, now, resume_at).sequence
  limit = max(promised, finish_time(cooking, kept, now, resume_at))
  if afresh_finish <= limit { return afresh }

  startable = kept.filter(turn => cooking.could_start(turn.task))
  for turn in startable.first_items(search_budget / cooking.plan.tasks.size) {
    sequence = beginning_with(turn.task, cooking, kept, now, resume_at)
    if finish_time(cooking, sequence, now, resume_at) <= limit { return sequence }
  }

  kept
}

// Returns the best of a few sequences that start this task at once, in the pot that it usually
// takes.
fn beginning_with(
  first: TaskId,
  cooking: Cooking,
  kept: [Turn],
  now: Moment,
  resume_at: Moment,
) -> List<Turn> {
  var begun = copy cooking
  if not begun.start(first, max(now, resume_at)) { panic("the task could start") }

  in_any_pot = kept.map(turn => Turn { task: turn.task })
  ways = [
    forecast.afresh(begun, now, resume_at),
    forecast.in_sequence(begun, in_any_pot, now, resume_at),
    forecast.in_sequence(begun, kept, now, resume_at),
  ]

  rest = ways.min_by(way => way.ready_at) else panic("there are ways")
  [Turn { task: first, pot: begun.run_of(first)?.equipment.pot }] + rest.sequence
}
