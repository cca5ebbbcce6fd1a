// What a forecast asks of a way of scheduling. priorities.stet plans the work afresh, and
// sequence.stet keeps to a sequence that was chosen earlier.
import ./cooking { Cooking }
import ./plan { TaskId }

// A task that's to start takes any pot that's `booked`, if it can.
pub type Decision = wait | start(booked: Size?)

pub trait Scheduler {
  // Of the tasks that are ready, the one with the lowest rank is considered first.
  rank(self, id: TaskId) -> Size

  // Decides about a task that's ready, and whose equipment is free.
  decide(self, id: TaskId, cooking: Cooking, is_started: [Bool]) -> Decision
}
