// How a change to a recipe bears on the orders that are already in.
import ./name { Name }
import ./order { Order }
import ./recipe { Recipe }
import ./refusal { Refusal }

// `dropped` lists the ingredients that now go in fewer times, and `added` the ones that are new.
pub type RecipeChange {
  pub readonly dish: Name,
  dropped: Set<Name>,
  pub readonly added: List<Name>,
}

// `before` is none for a new recipe, and `after` for one that's deleted.
pub fn RecipeChange.new(take dish: Name, before: Recipe?, after: Recipe?) -> RecipeChange {
  (had, has) = (times_added(before), times_added(after))
  RecipeChange {
    dish,
    dropped: Set.of(had.keys().filter(name => (has.get(name) else 0) < had[name])),
    added: has.keys().filter(name => not had.has(name)),
  }
}

fn times_added(recipe: Recipe?) -> Map<Name, Int> {
  var counts = Map<Name, Int>()
  steps = recipe?.steps else return counts
  for step in steps {
    for ingredient in step.adds { counts.increment(ingredient.name.key) }
  }

  counts
}

// Fails if someone would get a new ingredient in place of one that they ordered the dish without.
// It may be the same thing by another name, which their order would no longer match.
pub fn RecipeChange.check_replacements(self, orders: [Order]) {
  for order in orders {
    if not order.portions.has(@dish) { continue }
    new = @added.first_where(name => not order.without.has(name)) else continue
    unwanted = order.without.keys().first_where(name => @dropped.has(name)) else continue
    fail Refusal {
      reason: :ingredient_replaced,
      message: "{order.customer} ordered {@dish} without {unwanted}, and would get {new} instead.",
    }
  }
}
