// What a day remembers of each "done", so that it can be taken back. A Cooking has only when a task
// ended, and not when it was due or which report came first.
import ./cooking { Cooking, Run, clash }
import ./plan { TaskId }

// A "done" that she has reported, and when the task was due until then. `held_up_due` adds
// each delay of her own since, as it would have to work by hand that was still running.
pub data Finish { task: TaskId, due: Moment, held_up_due: Moment } where due <= held_up_due

// Earliest report first. Older builds kept none.
pub type Finishes = distinct List<Finish>

pub fn Finishes.add(edit self, id: TaskId, due: Moment) {
  @value.push(Finish { task: id, due, held_up_due: due })
}

pub fn Finishes.remove(edit self, id: TaskId) { @value.retain(finish => finish.task != id) }

pub fn Finishes.hold_up(edit self, extra: Duration, now: Moment) {
  require extra > 0s

  for edit finish in @value { finish.held_up_due = max(finish.held_up_due, now) + extra }
}

// Returns whether a task that was reported done after this one had any of its equipment. Their
// times may not show that, since reports can come in the same second, or after the clock is set
// back.
pub fn Finishes.was_handed_on(self, cooking: Cooking, past: Run) -> Bool {
  for finish in reverse @value {
    if finish.task == past.task { break }
    later = cooking.done[finish.task] else panic("only a task that's done has a Finish")
    if clash(past.equipment, later.equipment) { return true }
  }

  false
}

// Returns when a task that's done is due, if it's taken back now.
pub fn Finishes.due_again(
  self,
  cooking: Cooking,
  past: Run,
  now: Moment,
  away_until: Moment?,
) -> Moment {
  finish = @value.first_where(each => each.task == past.task) else unrecorded_finish(cooking, past)
  if past.takes_hands(cooking.plan) { finish.due_by_hand(now, away_until) } else { finish.due }
}

// The forecast mustn't count on work by hand while she's away. Once her delay has passed, a task
// that's due at the end of it is just as overdue as one that was due sooner.
fn Finish.due_by_hand(self, now: Moment, away_until: Moment?) -> Moment {
  back = away_until else return @due
  max(if now <= back { @held_up_due } else { @due }, back)
}

// Stands in for the Finish of a task that an older build saved as done, whose delays are forgotten.
fn unrecorded_finish(cooking: Cooking, past: Run) -> Finish {
  due = past.start + Duration.from_seconds(cooking.plan.tasks[past.task].seconds)
  Finish { task: past.task, due, held_up_due: due }
}
