// A quick way for a forecast to pass over the tasks that can't start. Whenever a task ends,
// hundreds may be waiting, and asking the Cooking would compare each one's kind with those of every
// pot.
import ./cooking { Cooking }
import ./kind { Kind }
import ./plan { Plan, Task }

// Has a bit for each pot, by its position in the kitchen's list.
type PotSet = u32

fn only(pot: Size) -> PotSet { u32(1) << pot }

// What has to be free for a task to start. `one_of` is none unless it needs an empty pot.
pub type Needs { pub readonly hands: Bool, pub readonly burner: Bool, one_of: PotSet? }

pub fn Needs.takes_empty_pot(self) -> Bool { @one_of is not none }

pub fn of_each_task(cooking: Cooking) -> List<Needs> {
  pots = cooking.kitchen.pots
  var by_kind = Map<Kind, List<Size>>()
  for at, pot in pots {
    for own in pot.all_kinds() { by_kind.get_or_insert(own, []).push(at) }
  }

  cooking.plan.tasks.map(task => {
    one_of = if task.pot is some(need) and not is_in_pot_already(cooking.plan, task) {
      of_kind = by_kind.get(need.kind) else panic("the kitchen can do every task of its plan")
      PotSet(of_kind.sum(at => if pots[at].ml >= need.ml { only(at) } else { 0 }))
    } else {
      none
    }

    Needs { hands: task.work.needs_hands, burner: task.work.needs_burner, one_of }
  })
}

// Returns whether the task before this one leaves its batch in a pot.
fn is_in_pot_already(plan: Plan, task: Task) -> Bool {
  earlier = plan.tasks[task.after else return false]
  earlier.batch == task.batch and earlier.pot is not none and earlier.action is not :empty
}

// What's free at one moment.
pub type Spare { hands: Bool, burner: Bool, pots: PotSet }

pub fn Spare.new(cooking: Cooking) -> Spare {
  var pots: PotSet = 0
  for at, batch in cooking.pot_batches {
    if batch is none { pots |= only(at) }
  }

  (running, kitchen) = (cooking.running, cooking.kitchen)
  Spare {
    hands: running.count(run => run.equipment.hands is not none) < kitchen.pairs_of_hands,
    burner: running.count(run => run.equipment.burner is not none) < kitchen.burners.size,
    pots,
  }
}

pub fn Spare.meets(self, needs: Needs) -> Bool {
  if needs.one_of is some(pots) and (pots & @pots) == 0 { return false }
  (@hands or not needs.hands) and (@burner or not needs.burner)
}
