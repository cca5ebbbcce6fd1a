// How a dish is made, and how that scales with the number of portions.
import json { Json }
import server/store
import ./kind { Kind }
import ./kitchen { Label, Milliliters }
import ./name { Name }
import ./spelling { Spelling }

// What a step keeps busy while it lasts. A bowl may take the place of its pot.
pub table Work | needs_hands: Bool | needs_pot: Bool | needs_burner: Bool {
  prep         | true              | false           | false
  mix          | true              | true            | false
  stir         | true              | true            | true
  simmer       | false             | true            | true
  rest         | false             | true            | false
}

pub type Hundredths = Decimal(2)
pub type Amount = Hundredths where 0 < it <= 1_000_000
pub data Ingredient { name: Spelling, amount: Amount, unit: Label }

pub type Instruction = Text where it.size <= 1_000 and not it.is_blank()
pub type Minutes = Int where 1 <= it <= 1_440
pub type SecondsPerPortion = Int where 0 <= it <= 3_600
pub type Ingredients = List<Ingredient> where it.size <= 30

// `adds` lists the ingredients that go into the food as the step begins. `pot_kind` is just
// what was given, and `Recipe.kind_at` has the kind that the step is done in.
pub data Step {
  text: Instruction,
  work: Work,
  minutes: Minutes,
  seconds_per_portion: SecondsPerPortion = 0,
  adds: Ingredients = [],
  pot_kind: Kind? = none,
}

pub type Serves = Int where 1 <= it <= 1_000
pub type Steps = List<Step> where 1 <= it.size <= 50
pub type Names = List<Name> where it.size <= 30

// The amounts are for `serves` portions. `ml_per_portion` is the most room that a portion takes in
// the pot. `optional` lists the ingredients that an order may go without.
pub data Recipe { serves: Serves, ml_per_portion: Milliliters, optional: Names = [], steps: Steps }
pub Recipe is Json

data RecipeV1 { serves: Serves, ml_per_portion: Milliliters, optional: Names = [], steps: Steps }
pub RecipeV1 is store.Row

pub Recipe is store.Row {
  version = 2
  fn upgrade(take old: RecipeV1) -> Recipe { old.renormalized() }
}

fn RecipeV1.renormalized(self) -> Recipe {
  Recipe {
    serves: @serves,
    ml_per_portion: @ml_per_portion,
    optional: @optional.map(name => name.renormalized()),
    steps: @steps.map(step => Step {
      ..step,
      adds: step.adds.map(each => Ingredient { ..each, name: each.name.renormalized() }),
    }),
  }
}

pub fn Recipe.has(self, name: Name) -> Bool {
  @steps.any(step => step.adds.any(ingredient => ingredient.name.key == name))
}

pub fn Recipe.names(self) -> Set<Name> {
  claim every name: Name { result.has(name) == @has(name) }

  var names = Set<Name>()
  for step in @steps {
    for ingredient in step.adds { names.add(ingredient.name.key) }
  }

  names
}

// A step that names no kind has that of the step before, and the first has "pot".
pub spec fn kind_of(steps: [Step], at: Int) -> Kind {
  decreases at + 1

  step = steps.get(at) else return kind.plain
  step.pot_kind else kind_of(steps, at - 1)
}

pub fn Recipe.kind_at(self, at: Size) -> Kind {
  require at < @steps.size
  claim result == kind_of(@steps, at)

  for earlier in reverse 0..at + 1 {
    if @steps[earlier].pot_kind is some(named) { return named }
  }

  kind.plain
}

// Returns the kind of pot that a step needs, or none if it's prep or is done in a bowl.
pub fn Recipe.pot_needed_at(self, at: Size) -> Kind? {
  require at < @steps.size

  own = @kind_at(at)
  if @steps[at].work.needs_pot and own != kind.bowl { own } else { none }
}

// Returns each kind of pot that a step needs, once.
pub fn Recipe.pots_needed(self) -> List<Kind> {
  var kinds = List<Kind>()
  for at in 0..@steps.size {
    if @pot_needed_at(at) is some(needed) { kinds.push_unique(needed) }
  }

  kinds
}

// Rounds up to a hundredth, so that a pinch for a small batch never becomes nothing.
pub fn Recipe.scale(self, amount: Amount, portions: Size) -> Hundredths {
  // It's the least amount that gives each portion its full share.
  claim (result.units - 1) * @serves < amount.units * portions <= result.units * @serves

  Hundredths.units((amount.units * portions).ceil_div(@serves))
}

pub fn Step.seconds_for(self, portions: Size) -> Int {
  60 * @minutes + @seconds_per_portion * portions
}
