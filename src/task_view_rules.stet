// What it means for a task to be shown rightly. These are only used by claims.
part of task_view

// The view has the run's times, and names its equipment.
spec fn shows(view: TaskView, run: Run, kitchen: Kitchen) -> Bool {
  view.start == local_time.text(run.start)
    and view.end == local_time.text(run.end)
    and (if run.equipment.hands is some(at) {
      view.hands is some(pair) and pair == at + 1
    } else {
      view.hands is none
    })
    and (if run.equipment.burner is some(at) {
      view.burner is some(name) and kitchen.burners.get(at) is some(burner) and name == burner
    } else {
      view.burner is none
    })
    and if run.equipment.pot is some(at) {
      view.pot is some(name) and kitchen.pots.get(at) is some(pot) and name == pot.name
    } else {
      view.pot is none
    }
}

// The ingredients that none of these portions was ordered without.
spec fn wanted(ingredients: [Ingredient], orders: [Order], tins: [Tin]) -> [Ingredient] {
  ingredients.filter(ingredient => every tin in tins {
    not plan.refuses(orders, tin, ingredient.name.key)
  })
}

// Each ingredient is listed in its own unit, with the least amount that gives `portions` their
// share.
spec fn are_scaled(add: [Measure], ingredients: [Ingredient], serves: Int, portions: Int) -> Bool {
  add.size == ingredients.size and every at, added in add {
    ingredients.get(at) is some(whole)
      and added.name == whole.name
      and added.unit == whole.unit
      and (added.amount.units - 1) * serves
        < whole.amount.units * portions
        <= added.amount.units * serves
  }
}

// Each tin is given just the portions that are its own, under its customer's name.
pub spec fn share_out(helpings: [Helping], tins: [Tin], orders: [Order]) -> Bool {
  (every helping in helpings {
    1 <= helping.portions == plan.portions_in(tins, helping.tin - 1)
      and orders.get(helping.tin - 1) is some(order)
      and helping.customer == order.customer
  }) and every tin: Int { portions_for(helpings, tin) == plan.portions_in(tins, tin) }
}

pub spec fn portions_for(helpings: [Helping], tin: Int) -> Int {
  helpings.sum(helping => if helping.tin == tin + 1 { helping.portions } else { 0 })
}
