// What a cook needs to know right now.
import json { Json }
import time { Date }
import ./guide { Guide }
import ./outlook { Outlook }
import ./task_view { TaskView }

// `next` is the task to do next, at its `start`. There's none while her kitchen is taken up by
// another day, which `waiting_for` then names.
pub data DayView { outlook: Outlook, running: List<TaskView>, next: TaskView?, waiting_for: Date? }

pub DayView is Json

pub fn of(guide: Guide) -> DayView {
  next = if guide.waiting_for is none { guide.forecast.next } else { none }
  DayView {
    outlook: outlook.of(guide),
    running: guide.cooking.running
      .sorted_by(run => run.end)
      .map(run => task_view.of(guide, run.task)),
    next: next.map(id => task_view.of(guide, id)),
    waiting_for: guide.waiting_for,
  }
}
