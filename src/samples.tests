// A kitchen and some recipes for the tests to share.
import json
import random
import ./kind { Kinds }
import ./kitchen { Kitchen, Label, Pot }
import ./name { Name }
import ./order { Dish, Order, PortionCount }
import ./recipe { Hundredths, Ingredient, Recipe, Step, Work }
import ./spelling { Spelling }

pub const home_kitchen = `
  {"burners":["left","right"],
   "pots":[{"name":"big pot","ml":4000},{"name":"small pot","ml":2000}]}
  `

pub const labeled_kitchen = `
  {"burners":["left","right"],"pots":[
    {"name":"cooker","ml":3000,"kinds":["pressure cooker","pot"]},
    {"name":"patila","ml":4000},
    {"name":"tawa","ml":1000,"kinds":["tawa"]}]}
  `

pub const dal = `
  {"serves":10,"ml_per_portion":200,"optional":["garlic","chilli"],"steps":[
    {"text":"Rinse the dal","work":"prep","minutes":3,
     "adds":[{"name":"toor dal","amount":500,"unit":"g"}]},
    {"text":"Simmer","work":"simmer","minutes":25,
     "adds":[{"name":"salt","amount":2.5,"unit":"tsp"}]},
    {"text":"Temper","work":"stir","minutes":4,
     "adds":[{"name":"garlic","amount":8,"unit":"cloves"},{"name":"ghee","amount":3,"unit":"tbsp"}]},
    {"text":"Finish","work":"mix","minutes":1,
     "adds":[{"name":"chilli","amount":2,"unit":"pods"}]}]}
  `

pub const rice = `
  {"serves":10,"ml_per_portion":200,"steps":[
    {"text":"Wash the rice","work":"prep","minutes":4,
     "adds":[{"name":"rice","amount":700,"unit":"g"}]},
    {"text":"Boil","work":"simmer","minutes":15},
    {"text":"Leave covered","work":"rest","minutes":5}]}
  `

pub const salad = `
  {"serves":5,"ml_per_portion":80,"optional":["onion"],"steps":[
    {"text":"Chop","work":"prep","minutes":2,"seconds_per_portion":20,
     "adds":[{"name":"cucumber","amount":2,"unit":"whole"},{"name":"onion","amount":1,"unit":"whole"}]}]}
  `

pub const beans = `
  {"serves":6,"ml_per_portion":200,"steps":[
    {"text":"Pick over","work":"prep","minutes":5},
    {"text":"Boil","work":"simmer","minutes":90}]}
  `

pub const cooker_dal = `
  {"serves":6,"ml_per_portion":200,"optional":["garlic"],"steps":[
    {"text":"Simmer","work":"simmer","minutes":20,"pot_kind":"pressure cooker"},
    {"text":"Rest","work":"rest","minutes":10},
    {"text":"Stir","work":"stir","minutes":4,"pot_kind":"pot",
     "adds":[{"name":"garlic","amount":6,"unit":"cloves"}]}]}
  `

pub const chapati = `
  {"serves":6,"ml_per_portion":30,"steps":[
    {"text":"Knead","work":"mix","minutes":10,"pot_kind":"bowl"},
    {"text":"Rest","work":"rest","minutes":15},
    {"text":"Roast","work":"stir","minutes":20,"pot_kind":" Tawa"},
    {"text":"Butter","work":"prep","minutes":2,"pot_kind":"bowl"}]}
  `

pub fn named(text: Str) -> Name { Name.read(text) else panic("that's a name") }

pub fn as_saved(text: Str) -> Name { Name.read_saved(text) else panic("that's a name") }

pub fn recipe_from(text: Str) -> Recipe {
  json.try_decode<Recipe>(text) else panic("that's a recipe")
}

// Thirty tins of dal, rice and salad. Every fifth is without garlic and onion, and every seventh is
// without chilli.
pub fn thirty_orders() -> List<Order> {
  List.filled_by(30, at => {
    var without = Set<Name>()
    if at % 5 == 4 { without.extend([named("garlic"), named("onion")]) }
    if at % 7 == 6 { without.add(named("chilli")) }
    portions = Map.of(["dal", "rice", "salad"], dish => (named(dish), PortionCount(1)))
    Order { customer: "customer {at + 1}", portions, without }
  })
}

pub fn sample_menu() -> List<Dish> {
  [("dal", dal), ("rice", rice), ("salad", salad)].map(((name, text)) => Dish {
    name: named(name),
    recipe: recipe_from(text),
  })
}

// Small days for generated tests. They draw on few names, so that orders and recipes overlap.
pub type Flavor = garlic | onion | chilli
pub type Few = Int where 0 <= it <= 4
pub type DrawnKind = pot | cooker | tawa | bowl

pub data DrawnStep {
  work: Work,
  minutes: Few,
  per_portion: Few,
  adds: Flavor?,
  also_adds: Flavor?,
  pot_kind: DrawnKind?,
}

pub data DrawnOrder { portions: [Few; 3], without: Flavor?, also_without: Flavor? }
pub type DrawnSteps = List<DrawnStep> where 1 <= it.size <= 5
pub type DrawnOrders = List<DrawnOrder> where 1 <= it.size <= 8
pub data DrawnDay { recipes: [DrawnSteps; 3], tins: DrawnOrders }

fn names_of(first: Flavor?, second: Flavor?) -> List<Name> {
  [first, second].filter_map(flavor => flavor.map(it => named(it.name)))
}

// Returns the kind that each step names, mended where the server would refuse it.
fn named_kinds(steps: [DrawnStep]) -> List<DrawnKind?> {
  var kinds = List<DrawnKind?>(), current = DrawnKind.pot
  for step in steps {
    var own = step.pot_kind
    if step.work is :prep and own != :bowl { own = none }
    if step.work is :stir | :simmer and (own else current) == :bowl { own = :pot }
    current = own else current
    kinds.push(own)
  }

  kinds
}

// The kind that a step is done in, with no help from recipe.stet.
pub fn kind_of_step(recipe: Recipe, at: Int) -> Text {
  recipe.steps[..at + 1].filter_map(step => step.pot_kind?.text()).last() else "pot"
}

pub fn kinds_of_pot(pot: Pot) -> List<Text> { pot.kinds?.map(each => each.text()) else ["pot"] }

// Each step has a text and an amount of its own, and most amounts don't divide evenly.
pub fn DrawnDay.dishes(self) -> List<Dish> {
  List.filled_by(3, at => {
    kinds = named_kinds(@recipes[at])
    steps = List.filled_by(@recipes[at].size, number => {
      step = @recipes[at][number]
      amount = Hundredths.units(101 + 7 * number)
      Step {
        text: "Step {number}",
        work: step.work,
        minutes: 1 + 3 * step.minutes,
        seconds_per_portion: 7 * step.per_portion,
        adds: names_of(step.adds, step.also_adds)
          .map(name => Ingredient { name: Spelling(name), amount, unit: "g" }),
        pot_kind: kinds[number].map(own => named(own.name)),
      }
    })

    optional = steps.flat_map(step => step.adds.map(ingredient => ingredient.name.key))
    Dish {
      name: named("dish {at}"),
      recipe: Recipe { serves: 4 + at, ml_per_portion: 100 * (at + 1), optional, steps },
    }
  })
}

// Every tin has some of the first dish, so that none is empty.
pub fn DrawnDay.orders(self) -> List<Order> {
  @tins.map(tin => {
    var portions = Map<Name, PortionCount>()
    for at, drawn in tin.portions {
      count = if at == 0 { drawn + 1 } else { drawn }
      if count > 0 { portions[named("dish {at}")] = count }
    }

    Order {
      customer: "someone",
      portions,
      without: Set.of(names_of(tin.without, tin.also_without)),
    }
  })
}

// Names that are often similar, and often nearly so.
pub type Word = egg | eggs | egges | eggss | egge | eggplant | red | s
pub type Words = List<Word> where 1 <= it.size <= 3

pub table Gap | text: Str {
  space       | " "
  hyphen      | "-"
  comma       | ", "
  slash       | "/"
  bracket     | " ("
  danda       | "।"
}

pub data DrawnName { words: Words, gap: Gap }

pub fn DrawnName.text(self) -> Text { @words.map(word => word.name).join(@gap.text) }

// The rule in NOTES.md, with no help from the code that splits or compares names.
pub fn DrawnName.is_similar_to(self, other: DrawnName) -> Bool {
  @text() != other.text() and (@is_within(other) or other.is_within(self))
}

fn DrawnName.is_within(self, other: DrawnName) -> Bool {
  @words.all(a => other.words.any(b => {
    ["", "s", "es"].any(ending => "{a.name}{ending}" == b.name or "{b.name}{ending}" == a.name)
  }))
}

pub type OneOrTwo = Int where 1 <= it <= 2
pub data DrawnKinds { is_pot: Bool, is_cooker: Bool, is_tawa: Bool }

pub const every_kind = DrawnKinds { is_pot: true, is_cooker: true, is_tawa: true }

pub fn DrawnKinds.kinds(self) -> Kinds? {
  all = [("pot", @is_pot), ("cooker", @is_cooker), ("tawa", @is_tawa)]
  Kinds.of(all.filter_map(((name, is_one)) => if is_one { named(name) } else { none }))
}

pub data DrawnKitchen {
  burners: OneOrTwo,
  hands: OneOrTwo,
  small_pots: Few,
  kinds: [DrawnKinds; 5],
}

// It has a pot of 1,500 ml for each kind, which may all be the same one.
pub fn DrawnKitchen.kitchen(self) -> Kitchen {
  var pots = List.filled_by(@small_pots + 1, at => Pot {
    name: "pot {at}",
    ml: 1_500 - 300 * at,
    kinds: @kinds[at].kinds(),
  })

  for missing in ["pot", "cooker", "tawa"].filter(name => not kinds_of_pot(pots[0]).has(name)) {
    pots.push(Pot { name: "big {missing}", ml: 1_500, kinds: [named(missing)] })
  }

  burners = List.filled_by(@burners, at => Label("burner {at}"))
  Kitchen { burners, pots, pairs_of_hands: @hands }
}

pub fn sample_kitchen() -> Kitchen {
  json.try_decode<Kitchen>(home_kitchen) else panic("that's a kitchen")
}

// Thirty tins of four dishes, with two burners and up to three sizes of pot. Each step takes a
// multiple of five minutes, so tasks often end together.
pub fn ordinary_morning(seed: u32) -> (Kitchen, List<Order>, List<Dish>) {
  var rng = random.new(seed)
  dishes = ["dal", "kadhi", "rice", "sabzi"].map(name => {
    steps = List.filled_by(1 + rng.below(3), at => Step {
      text: "Step {at}",
      work: [Work.simmer, :simmer, :stir, :prep, :rest][rng.below(5)],
      minutes: 5 + 5 * rng.below(5),
    })

    Dish { name: named(name), recipe: Recipe { serves: 10, ml_per_portion: 200, steps } }
  })

  pots = List.filled_by(3 + rng.below(3), at => Pot {
    name: "pot {at}",
    ml: [2_000, 3_000, 6_000][rng.below(3)],
  })

  portions = Map.of(dishes, dish => (dish.name, PortionCount(1)))
  orders = List.filled(30, Order { customer: "someone", portions })
  (Kitchen { burners: ["left", "right"], pots }, orders, dishes)
}
