// A kitchen and some recipes for the tests to share.
import json
import ./name { Name }
import ./order { Order, PortionCount }
import ./recipe { Recipe }

pub const home_kitchen = `
  {"burners":["left","right"],
   "pots":[{"name":"big pot","ml":4000},{"name":"small pot","ml":2000}]}
  `

pub const dal = `
  {"serves":10,"ml_per_portion":200,"optional":["garlic","chilli"],"steps":[
    {"text":"Rinse the dal","work":"prep","minutes":3,
     "adds":[{"name":"toor dal","amount":500,"unit":"g"}]},
    {"text":"Simmer","work":"simmer","minutes":25,
     "adds":[{"name":"salt","amount":2.5,"unit":"tsp"}]},
    {"text":"Temper","work":"stir","minutes":4,
     "adds":[{"name":"garlic","amount":8,"unit":"cloves"},{"name":"ghee","amount":3,"unit":"tbsp"}]},
    {"text":"Finish","work":"mix","minutes":1,
     "adds":[{"name":"chilli","amount":2,"unit":"pods"}]}]}
  `

pub const rice = `
  {"serves":10,"ml_per_portion":200,"steps":[
    {"text":"Wash the rice","work":"prep","minutes":4,
     "adds":[{"name":"rice","amount":700,"unit":"g"}]},
    {"text":"Boil","work":"simmer","minutes":15},
    {"text":"Leave covered","work":"rest","minutes":5}]}
  `

pub const salad = `
  {"serves":5,"ml_per_portion":80,"optional":["onion"],"steps":[
    {"text":"Chop","work":"prep","minutes":2,"seconds_per_portion":20,
     "adds":[{"name":"cucumber","amount":2,"unit":"whole"},{"name":"onion","amount":1,"unit":"whole"}]}]}
  `

pub fn named(text: Str) -> Name { Name.read(text) else panic("that's a name") }

pub fn recipe_from(text: Str) -> Recipe {
  json.try_decode<Recipe>(text) else panic("that's a recipe")
}

// Thirty tins of dal, rice and salad. Every fifth is without garlic and onion, and every seventh is
// without chilli.
pub fn thirty_orders() -> List<Order> {
  List.filled_by(30, at => {
    var without = List<Name>()
    if at % 5 == 4 { without.extend([named("garlic"), named("onion")]) }
    if at % 7 == 6 { without.push(named("chilli")) }
    portions = Map.of(["dal", "rice", "salad"], dish => (named(dish), PortionCount(1)))
    Order { customer: "customer {at + 1}", portions, without }
  })
}
