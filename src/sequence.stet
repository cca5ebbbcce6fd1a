// The sequence in which a timetable starts its tasks. If they take their hands, burners and pots in
// that sequence, an early end makes no task later, and lost time costs no task more than its
// length.
import ./cooking { Cooking }
import ./needs { Needs }
import ./plan { TaskId }
import ./scheduler { Decision, Scheduler }

// `pot` is the empty pot that's booked for the task's batch, if one is.
pub data Turn { task: TaskId, pot: Size? = none }

// `behind` has the tasks that are just ahead of this one for hands, for a burner and for its pot.
data Place { rank: Size = 0, pot: Size? = none, behind: List<TaskId> = [] }

// Has each task wait its turn for hands, for a burner and for its pot.
pub type Queues { places: List<Place> }  // By task.

// Tasks that have been started are passed over.
pub fn Queues.new(sequence: [Turn], wants: [Needs], is_started: [Bool]) -> Queues {
  var places = List.filled(wants.size, Place {})
  var by_hand: TaskId? = none, on_burner: TaskId? = none, in_pot = Map<Size, TaskId>()
  for rank, turn in sequence {
    if is_started[turn.task] { continue }
    edit place = places[turn.task]
    place.rank = rank
    if wants[turn.task].hands and replace(edit by_hand, turn.task) is some(ahead) {
      place.behind.push(ahead)
    }

    if wants[turn.task].burner and replace(edit on_burner, turn.task) is some(ahead) {
      place.behind.push(ahead)
    }

    if wants[turn.task].takes_empty_pot() and turn.pot is some(pot) {
      place.pot = pot
      if in_pot.get(pot) is some(ahead) { place.behind.push(ahead) }
      in_pot[pot] = turn.task
    }
  }

  Queues { places }
}

pub Queues is Scheduler {
  fn rank(self, id: TaskId) -> Size { @places[id].rank }

  fn decide(self, id: TaskId, cooking: Cooking, is_started: [Bool]) -> Decision {
    place = @places[id]
    if place.pot is some(pot) and cooking.pot_batches[pot] is not none { return :wait }
    if place.behind.all(ahead => is_started[ahead]) { :start(place.pot) } else { :wait }
  }
}

// Keeps the ranks and the booked pots of queues that are stuck, but has no task wait its turn.
pub data OutOfTurn { queues: Queues }

pub OutOfTurn is Scheduler {
  fn rank(self, id: TaskId) -> Size { @queues.places[id].rank }

  fn decide(self, id: TaskId, _cooking: Cooking, _is_started: [Bool]) -> Decision {
    :start(@queues.places[id].pot)
  }
}
