// Schedules the work afresh. Each task starts as soon as it can, and the most urgent goes first.
import ./cooking { Cooking }
import ./plan { Plan, TaskId }
import ./scheduler { Decision, Scheduler }

// Which task goes first when several could. Each of these wins on some days, so all are tried.
pub type Policy = longest_first | pots_first | simmering_first

pub type Priorities { ranks: List<Size> }  // By task.

pub fn Priorities.new(plan: Plan, policy: Policy) -> Priorities {
  // For each task, the longest chain of work that begins with it, and the most of such a chain that
  // leaves the cook's hands free.
  var chain = List.filled(plan.tasks.size, 0), hands_free = List.filled(plan.tasks.size, 0)
  for id, task in reverse plan.tasks {
    chain[id] += task.seconds
    if not task.work.needs_hands { hands_free[id] += task.seconds }
    if task.after is some(earlier) {
      chain[earlier] = max(chain[earlier], chain[id])
      hands_free[earlier] = max(hands_free[earlier], hands_free[id])
    }
  }

  ids = List.filled_by(plan.tasks.size, id => id).sorted_by(id => {
    urgency = match policy {
      :longest_first => 0
      :pots_first => Int(plan.tasks[id].pot is not none)
      :simmering_first => hands_free[id]
    }

    (-urgency, -chain[id])
  })

  var ranks = List.filled(ids.size, Size(0))
  for rank, id in ids { ranks[id] = rank }

  Priorities { ranks }
}

pub Priorities is Scheduler {
  fn rank(self, id: TaskId) -> Size { @ranks[id] }

  fn decide(self, _id: TaskId, _cooking: Cooking, _is_started: [Bool]) -> Decision { :start(none) }
}
