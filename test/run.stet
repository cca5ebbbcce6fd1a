// Runs the built server on real sockets and files, with the largest days that its limits allow. The
// server stops a request that takes it too long, so one that's too slow fails here.
import exec
import io
import json { Json }
import random
import settings
import unix
import web

// Each scene has a new server with no data, so they can run in any order.
fn main() {
  most_batches()
  for dishes in [500, 100, 20, 5, 1] {
    most_steps = min(1_000 / dishes - 1, 50)
    for steps in Set.of([1, most_steps.ceil_div(2), most_steps]) { most_batch_sizes(dishes, steps) }
  }

  most_combinations(steps: 2, smallest_batch: 1)
  most_combinations(steps: 4, smallest_batch: 2)
  most_kinds()
  most_at_once()
  most_emptying()
  most_names()
  most_diets()
  longest_texts()
  longest_recipes()
}

fn most_batches() {
  title = "The most batches: 500 of one portion each."
  recipes = [Recipe { ml_per_portion: 1_000, steps: [longest_step] }]
  orders = List.filled_by(250, tin => order_of(tin, [0], 2))
  with_scene(title, kitchen_of(pot => 1_000 + pot), recipes, scene => scene.try_every_route(orders))
}

// Shares 2,000 portions among the dishes. One pot holds a whole dish, and the smaller pots each
// give another size of batch to try.
fn most_batch_sizes(dishes: Int, steps: Int) {
  title = "The most batch sizes to try, for {dishes} dishes of {steps} steps."
  kitchen = kitchen_of(pot => max(2_000 / dishes - 29, 1) + pot)
  recipes = List.filled(dishes, Recipe { steps: List.filled(steps, longest_step) }) + [spare_recipe]
  orders = List.filled_by(250, tin => if dishes == 1 {
    order_of(tin, [0], 8, without: spare_names)
  } else {
    order_of(tin, [2 * tin % dishes, (2 * tin + 1) % dishes], 4, without: spare_names)
  })

  with_scene(title, kitchen, recipes, scene => scene.put_orders(orders))
}

// Four dishes that each have three sizes of batch, with the most portions and ingredients for which
// every combination is tried. Each tin goes without 25 of those ingredients.
fn most_combinations(steps: Int, smallest_batch: Int) {
  title = "Every combination of sizes, for batches of {smallest_batch} and more in {steps} steps."
  optional = added_names[..25]
  recipes = List.filled_by(4, dish => Recipe {
    optional,
    steps: List.filled_by(steps, at => Step {
      work: if at % 2 == 0 { :simmer } else { :stir },
      minutes: 7 + 4 * dish + at,
      adds: ingredients(added_names.first_items(100 / steps)),
    }),
  })

  with_scene(title, kitchen_of(pot => smallest_batch + pot % 3), recipes, scene => {
    scene.put_orders(List.filled_by(90, tin => order_of(tin, [0, 1, 2, 3], 1, without: optional)))
    _ = call(scene.asha, "POST", "/days/{date}/tasks/0/start")
  })
}

fn most_kinds() {
  try_kinds("The most kinds to compare: every batch waits for one pot.", 500, dish => {
    [Step { work: :rest, minutes: 1 + dish, pot_kind: long_name(dish % 10) }]
  })
}

fn most_at_once() {
  title = "The most at once: half rest in bowls, while the others wait for a burner."
  try_kinds(title, 500, dish => if dish % 2 == 0 {
    [Step { work: :rest, minutes: 1_440 - dish, pot_kind: "bowl" }]
  } else {
    [Step { work: :simmer, minutes: 1 + dish % 50, pot_kind: long_name(dish % 300) }]
  })
}

fn most_emptying() {
  try_kinds("The most emptying: every step is of another kind.", 10, _ => {
    List.filled_by(50, at => Step { work: :stir, minutes: 5, pot_kind: long_name(6 * at) })
  })
}

// Orders one portion of each dish, which fills a pot. `steps` gives each dish's steps.
fn try_kinds(title: Str, dishes: Int, steps: fn(Int) -> List<Step>) {
  // Each pot has ten kinds of its own.
  var kitchen = kitchen_of(_ => 1_000)
  for number, edit pot in kitchen.pots {
    pot.kinds = List.filled_by(10, at => long_name(10 * number + at))
  }

  recipes = List.filled_by(dishes, dish => Recipe { ml_per_portion: 1_000, steps: steps(dish) })
  orders = List.filled_by(dishes / 2, tin => order_of(tin, [2 * tin, 2 * tin + 1], 1))
  with_scene(title, kitchen, recipes, scene => scene.try_every_route(orders))
}

// The day's 20 dishes have 29,400 ingredients. It goes without 9,000 others, which seven spare
// recipes make known. One dish then has all of its ingredients replaced.
fn most_names() {
  // Another seed may give a tin two names with the same words, and its order is then refused.
  var rng = random.new(1)
  recipes = List.filled_by(27, _ => wordy_recipe(edit rng))
  replacement = wordy_recipe(edit rng)
  spare_steps = recipes[20..].flat_map(recipe => recipe.steps)
  orders = List.filled_by(300, tin => {
    dishes = List.filled_by(if tin < 200 { 7 } else { 6 }, at => (tin + at) % 20)
    order_of(tin, dishes, 1, without: spare_steps[tin].adds.map(each => each.name))
  })

  with_scene("The most names to compare.", kitchen_of(pot => 100 + pot), recipes, scene => {
    scene.put_orders(orders)
    _ = call(scene.meera, "PUT", "/recipes/dish0", json.encode(replacement))
  })
}

fn wordy_recipe(edit rng: random.Rng) -> Recipe {
  steps = List.filled_by(49, _ => Step {
    work: :stir,
    minutes: 1,
    adds: ingredients(thirty_names(edit rng)),
  })

  Recipe { steps }
}

// Thirty names of 17 words each. They're drawn from only 34 words, so no word is rare.
fn thirty_names(edit rng: random.Rng) -> List<Text> {
  var words = "abcdfghijklmnopqrtuvwxyz0123456789".char_list().map(c => "{c}")
  List.filled_by(30, _ => {
    rng.shuffle(edit words)
    words[..17].join(" ")
  })
}

fn most_diets() {
  title = "The most diets to sort: every tin goes without all that its 20 dishes add."
  recipes = List.filled(20, Recipe { optional: added_names, steps: [longest_step] })
  every_dish = List.filled_by(20, dish => Int(dish))
  orders = List.filled_by(100, tin => order_of(tin, every_dish, 1, without: added_names))
  with_scene(title, kitchen_of(pot => 21 + pot), recipes, scene => scene.put_orders(orders))
}

fn longest_texts() {
  title = "The longest texts: every step leaves out all that it adds."
  recipes = List.filled(20, Recipe { optional: added_names, steps: List.filled(49, longest_step) })
  orders = List.filled_by(100, tin => order_of(tin, [tin % 20], 20, without: added_names))
  with_scene(title, kitchen_of(pot => 100 + pot), recipes, scene => scene.try_every_route(orders))
}

fn longest_recipes() {
  title = "The most portions, with the longest recipes, and the most to leave out."
  recipes = List.filled(20, Recipe { steps: List.filled(49, longest_step) }) + [spare_recipe]
  orders = List.filled_by(100, tin => order_of(tin, [tin % 20], 20, without: spare_names))
  with_scene(title, kitchen_of(pot => 100 + pot), recipes, scene => {
    scene.try_every_route(orders)
    scene.stop_cleanly()
  })
}

// What a client sends. These aren't the server's own types, so a change to the API fails here.
data Login is Json { name: Text, password: Text }
data Pot { name: Text, ml: Int, kinds: List<Text>? = none }
data Kitchen is Json { burners: List<Text>, pots: List<Pot>, pairs_of_hands: Int }
type Work = stir | simmer | rest
data Ingredient { name: Text, amount: Int, unit: Text }

data Step {
  text: Text = "Cook",
  work: Work,
  minutes: Int,
  seconds_per_portion: Int = 0,
  adds: List<Ingredient> = [],
  pot_kind: Text? = none,
}

data Recipe is Json {
  serves: Int = 1,
  ml_per_portion: Int = 1,
  optional: List<Text> = [],
  steps: List<Step>,
}

data Order { customer: Text, portions: Map<Text, Int>, without: List<Text> }
data Day is Json { start: Text, pickup: Text, orders: List<Order> }

// These are as long as they may be, and differ only at the end, so they're slow to compare.
fn long_name(number: Int, padding: Ascii = 'x') -> Text { "{number}".pad_start(100, padding) }
fn long_label(number: Int) -> Text { "{number}".pad_start(200, 'x') }

const added_names = List.filled_by(30, at => long_name(at))

const longest_step = Step {
  text: "x".repeat(1_000),
  work: :stir,
  minutes: 1_440,
  seconds_per_portion: 3_600,
  adds: ingredients(added_names),
}

// For an order to go without, though none of its dishes has them. It's refused unless some recipe
// does, which is what the spare one is for.
const spare_names = List.filled_by(30, at => long_name(at, padding: 'y'))
const spare_recipe = Recipe { steps: [Step { ..longest_step, adds: ingredients(spare_names) }] }

fn ingredients(names: [Text]) -> List<Ingredient> {
  names.map(name => Ingredient { name, amount: 1_000_000, unit: "g" })
}

// The largest kitchen. `ml` gives the size of each of its pots.
fn kitchen_of(ml: fn(Int) -> Int) -> Kitchen {
  Kitchen {
    burners: List.filled_by(20, at => long_label(at)),
    pots: List.filled_by(30, at => Pot { name: long_label(at), ml: ml(at) }),
    pairs_of_hands: 10,
  }
}

// `dishes` are positions among the scene's recipes, and the tin gets `portions` of each.
fn order_of(tin: Int, dishes: [Int], portions: Int, without: [Text] = []) -> Order {
  Order {
    customer: long_label(tin),
    portions: Map.of(dishes, dish => ("dish{dish}", portions)),
    without,
  }
}

const date = "2030-01-01"
const data_folder = "scene-data"
const password = "a long password"

// Meera is the coordinator, and Asha is the cook.
type Scene { server: exec.Child, meera: web.Client, asha: web.Client }

// Starts a server that has just this kitchen and these recipes, and removes its data afterward.
fn with_scene<E>(title: Str, kitchen: Kitchen, recipes: [Recipe], play: fn(edit Scene) fails E) {
  Console.print(title)
  server = start()
  var scene = Scene { server, meera: enter("/login", "meera"), asha: enter("/join", "asha") }
  _ = call(scene.asha, "PUT", "/kitchen", json.encode(kitchen))
  for dish, recipe in recipes {
    _ = send(scene.meera, "PUT", "/recipes/dish{dish}", json.encode(recipe))
  }

  play(edit scene)
  _ = exec.stop(scene.server, :kill, 0s)
  io.remove_tree(data_folder)
}

fn Scene.put_orders(self, orders: [Order]) {
  day = Day { start: "00:00", pickup: "23:59", orders }
  _ = call(@meera, "PUT", "/cooks/asha/days/{date}", json.encode(day))
}

// Takes orders that come to 1,000 tasks through each route, and through a crash.
fn Scene.try_every_route(edit self, orders: [Order]) {
  @put_orders(orders)
  _ = call(@meera, "GET", "/cooks/asha/days/{date}")
  _ = call(@meera, "GET", "/overview/{date}")
  _ = call(@meera, "PUT", "/recipes/dish0", call(@meera, "GET", "/recipes/dish0"))
  _ = call(@asha, "GET", "/days/{date}/tins")
  if count_of("tasks", call(@asha, "GET", "/days/{date}/tasks")) != 1_000 {
    panic("the day isn't the size that was meant")
  }

  first = offer_in(call(@asha, "GET", "/days/{date}"))
  _ = call(@asha, "POST", "/days/{date}/tasks/{first}/start")
  _ = call(@asha, "POST", "/days/{date}/tasks/{first}/delay", `{"minutes":1440}`)
  _ = call(@asha, "POST", "/days/{date}/delay", `{"minutes":1440}`)
  _ = call(@asha, "POST", "/days/{date}/tasks/{first}/done")
  _ = call(@asha, "DELETE", "/days/{date}/tasks/{first}/done")
  second = offer_in(call(@asha, "POST", "/days/{date}/tasks/{first}/done"))
  _ = call(@asha, "POST", "/days/{date}/tasks/{second}/start")

  // Her progress is really on the disk.
  _ = exec.stop(@server, :kill, 0s)
  @server = start()
  if count_of("running", call(@asha, "GET", "/days/{date}")) != 1 { panic("a report is lost") }

  _ = call(@asha, "DELETE", "/days/{date}/progress")
  _ = call(@meera, "DELETE", "/cooks/asha/days/{date}")
}

// This takes a second, so only one scene does it.
fn Scene.stop_cleanly(self) {
  // On Windows, :term is a kill.
  stopped = exec.stop(@server, :term, 10s)
  if stopped is not :exited(0) and Process.system() is not :windows {
    panic("the server didn't stop cleanly")
  }
}

fn count_of(list: Str, reply: [u8]) -> Int { json.parse(reply).at(list).items().count() }

fn offer_in(reply: [u8]) -> Int { json.parse(reply).at("next").at("id").int() }

// Starts the server, and waits until it says that it's ready.
fn start() -> exec.Child {
  program = settings.program("PROGRAM") else panic("PROGRAM isn't set")
  options = exec.Start {
    output: :pipe,
    error: :inherit,
    env: [
      exec.Variable { name: "COORDINATOR_NAME", value: "meera" },
      exec.Variable { name: "COORDINATOR_PASSWORD", value: password },
      exec.Variable { name: "DATA", value: data_folder },
    ],
    overrides: exec.any_environment(),
  }

  :started(server) = exec.start(program, options) else panic("the server didn't start")
  if Exec.stream(server, :output)?.next() is none { panic("the server didn't start") }
  server
}

data Joined is Json { token: Text }

fn enter(path: Url, name: Str) -> web.Client {
  url = settings.url("URL") else panic("URL isn't set")
  var client = web.Client { site: web.site(url) }
  token = client.post_json<Joined>(path, json.encode(Login { name, password })).token
  client.auth = web.bearer_from_secret(copy token, url)
  client
}

// Returns the reply's body, or fails unless it's a 2xx.
fn send(client: web.Client, method: Literal, path: Url, body: [u8]) -> List<u8> {
  request = web.Request {
    method,
    body: if body.is_empty() { :empty } else { :bytes("application/json", body) },
  }

  client.request(path, request).body
}

// As `send`, and prints how long it took.
fn call(client: web.Client, method: Literal, path: Url, body: [u8] = "") -> List<u8> {
  began = Clock.monotonic()
  reply = send(client, method, path, body)
  Console.print("{method} {Str(path)}: {reply.size} bytes in {(Clock.monotonic() - began).ms()} ms")
  reply
}
