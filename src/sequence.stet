// The sequence in which a timetable starts its tasks. If they take their hands, burners and pots in
// that sequence, an early end makes no task later, and lost time costs no task more than its
// length.
import ./cooking { Cooking }
import ./needs { Needs }
import ./plan { TaskId }

// `pot` is the empty pot that's booked for the task's batch, if one is.
pub data Turn { task: TaskId, pot: Size? = none }

// `behind` has the tasks that are just ahead of this one for hands, for a burner and for its pot.
pub data Place { rank: Size = 0, pot: Size? = none, behind: List<TaskId> = [] }

// Returns each task's place, by its id. Those that have been started are passed over.
pub fn places_in(sequence: [Turn], wants: [Needs], is_started: [Bool]) -> List<Place> {
  var found = List.filled(wants.size, Place {})
  var by_hand: TaskId? = none, on_burner: TaskId? = none, in_pot = Map<Size, TaskId>()
  for rank, turn in sequence {
    if is_started[turn.task] { continue }
    edit place = found[turn.task]
    place.rank = rank
    if wants[turn.task].hands and replace(edit by_hand, turn.task) is some(ahead) {
      place.behind.push(ahead)
    }

    if wants[turn.task].burner and replace(edit on_burner, turn.task) is some(ahead) {
      place.behind.push(ahead)
    }

    if wants[turn.task].takes_empty_pot() and turn.pot is some(pot) {
      place.pot = pot
      if in_pot.get(pot) is some(ahead) { place.behind.push(ahead) }
      in_pot[pot] = turn.task
    }
  }

  found
}

// Returns whether the tasks ahead have been started, and any pot that's booked is empty.
pub fn Place.has_come(self, cooking: Cooking, is_started: [Bool]) -> Bool {
  if @pot is some(pot) and cooking.pot_batches[pot] is not none { return false }
  @behind.all(ahead => is_started[ahead])
}
