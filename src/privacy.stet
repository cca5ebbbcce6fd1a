// Proves that what a cook is shown doesn't depend on another cook's rows. Nothing calls this code.
import error
import time { Date }
import server/private_rows { Private }
import ./access { Viewer }
import ./day { Day }
import ./guide { Guide }
import ./kitchen { Kitchen }
import ./refusal
import ./state { State }

// Any change to one row of a cook's.
pub type Change = put_kitchen(Kitchen) | remove_kitchen | put_day(Date, Day) | remove_day(Date)

type Outcome = shown(Guide) | refused(error.Error)

fn outcome_of(state: State, viewer: Viewer, date: Date, clock: Moment) -> Outcome {
  :shown(refusal.as_conflict(() => Guide(state, viewer, date, clock)) catch failure {
    return :refused(failure)
  })
}

// Whatever happens to another cook's kitchen or days, this cook gets the same kitchen, and the same
// Guide or the same refusal. `fails nothing` makes sure that refusals are compared too.
pub fn keeps_cooks_apart(
  edit state: State,
  viewer: Viewer,
  date: Date,
  clock: Moment,
  other: Str,
  change: Change,
) -> ProofOnly<Bool> fails nothing {
  claim result

  if other == viewer.cook() { return proof_only(true) }
  spec was = state
  before = (viewer.kitchen(state), outcome_of(state, viewer, date, clock))
  match change {
    :put_kitchen(kitchen) => state.kitchens.put(other, Private(other, kitchen))
    :remove_kitchen => state.kitchens.remove(other)
    :put_day(its_date, day) => state.put_day(other, its_date, day)
    :remove_day(its_date) => state.days.remove((other, its_date))
  }

  prove identical(viewer.find_day(was, date), viewer.find_day(state, date))
  prove viewer.kitchen(was) == viewer.kitchen(state)
  prove was.day_under_way(viewer.cook()) == state.day_under_way(viewer.cook())
  prove if state.day_under_way(viewer.cook()) is some(begun) {
    identical(viewer.find_day(was, begun), viewer.find_day(state, begun))
  }

  after = (viewer.kitchen(state), outcome_of(state, viewer, date, clock))
  proof_only(identical(before, after))
}
