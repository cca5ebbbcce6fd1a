// Runs the built server on real sockets and files, with the largest days that its limits allow.
import exec
import json { Json }
import random
import settings
import unix
import web

data Login is Json { name: Text, password: Text }
data Joined is Json { token: Text }

const password = "a long password"

// Starts the server, and waits until it says that it's ready.
fn start() -> exec.Child {
  program = settings.program("PROGRAM") else panic("PROGRAM isn't set")
  options = exec.Start {
    output: :pipe,
    error: :inherit,
    env: [
      exec.Variable { name: "COORDINATOR_NAME", value: "meera" },
      exec.Variable { name: "COORDINATOR_PASSWORD", value: password },
    ],
    overrides: exec.any_environment(),
  }

  :started(server) = exec.start(program, options) else panic("the server didn't start")
  if Exec.stream(server, :output)?.next() is none { panic("the server didn't start") }
  server
}

fn enter(path: Url, name: Str) -> web.Client {
  url = settings.url("URL") else panic("URL isn't set")
  var client = web.Client { site: web.site(url) }
  token = client.post_json<Joined>(path, json.encode(Login { name, password })).token
  client.auth = web.bearer_from_secret(copy token, url)
  client
}

// Fails unless the reply is a 2xx.
fn call(client: web.Client, method: Literal, path: Url, body: Str = "") -> json.Doc {
  began = Clock.monotonic()
  request = web.Request {
    method,
    body: if body.is_empty() { :empty } else { :bytes("application/json", body) },
  }

  reply = client.request(path, request)
  Console.print(
    "{method} {Str(path)}: {reply.body.size} bytes in {(Clock.monotonic() - began).ms()} ms"
  )
  json.parse(reply.body)
}

fn list_of(count: Int, item: fn(Int) -> Text) -> Text {
  "[{List.filled_by(count, at => item(at)).join(",")}]"
}

fn quoted(text: Str, width: Int) -> Text { json.quote(text.pad_start(width, 'x')) }

fn kitchen(smallest_ml: Int) -> Text {
  burners = list_of(20, at => quoted("{at}", 200))
  pots = list_of(30, at => "\{\"name\":{quoted("{at}", 200)},\"ml\":{smallest_ml + at}\}")
  "\{\"burners\":{burners},\"pots\":{pots},\"pairs_of_hands\":10\}"
}

// Every step adds 30 ingredients.
fn recipe(steps: Int, ml_per_portion: Int, optional: Str = "[]") -> Text {
  adds = list_of(30, at => "\{\"name\":{quoted("{at}", 100)},\"amount\":1000000,\"unit\":\"g\"\}")
  step = "\{\"text\":{quoted("", 1000)},\"work\":\"stir\",\"minutes\":1440,\"seconds_per_portion\":3600,\"adds\":{adds}\}"
  "\{\"serves\":1,\"ml_per_portion\":{ml_per_portion},\"optional\":{optional},\"steps\":{list_of(steps, _ => step)}\}"
}

fn orders(tins: Int, portions: fn(Int) -> Text, without: Str = "[]") -> Text {
  list = list_of(
    tins,
    at => "\{\"customer\":{quoted("{at}", 200)},\"portions\":{portions(at)},\"without\":{without}\}",
  )
  day_of(list)
}

fn day_of(tins: Str) -> Text {
  "\{\"start\":\"00:00\",\"pickup\":\"23:59\",\"orders\":{tins}\}"
}

// Takes a day through each route, and leaves one task running.
fn try_day(meera: web.Client, asha: web.Client, day: Str, task_count: Int) {
  _ = call(meera, "PUT", "/cooks/asha/days/2030-01-01", day)
  _ = call(meera, "GET", "/cooks/asha/days/2030-01-01")
  _ = call(meera, "GET", "/overview/2030-01-01")
  if call(asha, "GET", "/days/2030-01-01/tasks").at("tasks").items().count() != task_count {
    panic("the day isn't the size that was meant")
  }

  _ = call(asha, "GET", "/days/2030-01-01/tins")
  first = call(asha, "GET", "/days/2030-01-01").at("next").at("id").int()
  _ = call(asha, "POST", "/days/2030-01-01/tasks/{first}/start")
  _ = call(asha, "POST", "/days/2030-01-01/tasks/{first}/delay", `{"minutes":1440}`)
  _ = call(asha, "POST", "/days/2030-01-01/delay", `{"minutes":1440}`)
  _ = call(asha, "POST", "/days/2030-01-01/tasks/{first}/done")
  _ = call(asha, "DELETE", "/days/2030-01-01/tasks/{first}/done")
  second = call(asha, "POST", "/days/2030-01-01/tasks/{first}/done").at("next").at("id").int()
  _ = call(asha, "POST", "/days/2030-01-01/tasks/{second}/start")
}

fn put_recipes(meera: web.Client, dishes: Int, steps: Int, optional: Str = "[]") {
  request = web.Request {
    method: "PUT",
    body: :bytes("application/json", recipe(steps, 1, optional)),
  }

  for dish in 0..dishes { _ = meera.request("/recipes/dish{dish}", request) }
}

// Shares 2,000 portions among the dishes. One pot holds a whole dish, and the smaller pots each
// give another size of batch to try. The server refuses the orders if that takes it too long.
fn try_search(meera: web.Client, asha: web.Client, dishes: Int, steps: Int, without: Str) {
  Console.print("{dishes} dishes of {steps} steps:")
  _ = call(asha, "PUT", "/kitchen", kitchen(max(2_000 / dishes - 29, 1)))
  put_recipes(meera, dishes, steps)
  day = orders(250, at => eight_portions(at, dishes), without)
  _ = call(meera, "PUT", "/cooks/asha/days/2030-01-01", day)
  _ = meera.request("/cooks/asha/days/2030-01-01", web.Request { method: "DELETE" })
}

fn eight_portions(tin: Int, dishes: Int) -> Text {
  if dishes == 1 { return `{"dish0":8}` }
  "\{\"dish{2 * tin % dishes}\":4,\"dish{(2 * tin + 1) % dishes}\":4\}"
}

// Thirty names of 17 words each. They're drawn from only 34 words, so no word is rare.
fn thirty_names(edit rng: random.Rng) -> List<Text> {
  var words = "abcdfghijklmnopqrtuvwxyz0123456789".char_list().map(c => "{c}")
  List.filled_by(30, _ => {
    rng.shuffle(edit words)
    words[..17].join(" ")
  })
}

fn put_recipe_adding(meera: web.Client, dish: Int, names: [List<Text>]) {
  steps = list_of(names.size, step => {
    adds = list_of(30, at => "\{\"name\":\"{names[step][at]}\",\"amount\":1,\"unit\":\"g\"\}")
    "\{\"text\":\"Stir\",\"work\":\"stir\",\"minutes\":1,\"adds\":{adds}\}"
  })

  body = "\{\"serves\":1,\"ml_per_portion\":1,\"steps\":{steps}\}"
  _ = call(meera, "PUT", "/recipes/dish{dish}", body)
}

// The day has 29,400 ingredients, and goes without 9,000 others, which spare recipes make known.
fn try_names(meera: web.Client) {
  var rng = random.new(1)
  names = List.filled_by(28 * 49, _ => thirty_names(edit rng))
  for dish in 0..27 {
    put_recipe_adding(meera, dish, names[49 * dish..49 * (dish + 1)])
  }

  tins = list_of(300, tin => {
    dishes = List.filled_by(if tin < 200 { 7 } else { 6 }, at => "\"dish{(tin + at) % 20}\":1")
    without = json.encode(names[20 * 49 + tin])
    "\{\"customer\":\"{tin}\",\"portions\":\{{dishes.join(",")}\},\"without\":{without}\}"
  })

  _ = call(meera, "PUT", "/cooks/asha/days/2030-01-01", day_of(tins))
  put_recipe_adding(meera, 0, names[27 * 49..])
  _ = meera.request("/cooks/asha/days/2030-01-01", web.Request { method: "DELETE" })
}

// Each of the 30 pots has ten kinds of its own, whose names differ only at the end.
fn labeled_kitchen() -> Text {
  pots = list_of(30, pot => {
    kinds = list_of(10, at => quoted("{10 * pot + at}", 100))
    "\{\"name\":\"{pot}\",\"ml\":1000,\"kinds\":{kinds}\}"
  })

  "\{\"burners\":{list_of(20, at => "\"{at}\"")},\"pots\":{pots},\"pairs_of_hands\":10\}"
}

fn step_in(kind: Str, work: Str, minutes: Int) -> Text {
  "\{\"text\":\"Cook\",\"work\":\"{work}\",\"minutes\":{minutes},\"pot_kind\":{kind}\}"
}

// Makes a day of 1,000 tasks, with one portion of each dish. `steps` gives each dish's steps.
fn try_kinds(meera: web.Client, asha: web.Client, dishes: Int, steps: fn(Int) -> Text) {
  for dish in 0..dishes {
    body = "\{\"serves\":1,\"ml_per_portion\":1000,\"steps\":{steps(dish)}\}"
    request = web.Request { method: "PUT", body: :bytes("application/json", body) }
    _ = meera.request("/recipes/dish{dish}", request)
  }

  day = orders(dishes / 2, at => "\{\"dish{2 * at}\":1,\"dish{2 * at + 1}\":1\}")
  try_day(meera, asha, day, 1_000)
  _ = meera.request("/cooks/asha/days/2030-01-01", web.Request { method: "DELETE" })
}

// Four dishes that each have three sizes of batch, with the most portions and ingredients for which
// every combination is tried. Each tin goes without 25 of those ingredients.
fn try_combinations(meera: web.Client, asha: web.Client, steps: Int, smallest: Int) {
  Console.print("Batches of {smallest} and more, in {steps} steps:")
  pots = list_of(30, at => "\{\"name\":\"{at}\",\"ml\":{smallest + at % 3}\}")
  burners = list_of(20, at => "\"{at}\"")
  _ = call(
    asha,
    "PUT",
    "/kitchen",
    "\{\"burners\":{burners},\"pots\":{pots},\"pairs_of_hands\":10\}",
  )

  everything = list_of(25, at => quoted("{at}", 100))
  adds = list_of(
    min(100 / steps, 30),
    at => "\{\"name\":{quoted("{at}", 100)},\"amount\":1,\"unit\":\"g\"\}",
  )
  for dish in 0..4 {
    list = list_of(
      steps,
      at => "\{\"text\":\"Cook\",\"work\":\"{if at % 2 == 0 { "simmer" } else { "stir" }}\",\"minutes\":{7 + 4 * dish + at},\"adds\":{adds}\}",
    )
    _ = call(
      meera,
      "PUT",
      "/recipes/dish{dish}",
      "\{\"serves\":1,\"ml_per_portion\":1,\"optional\":{everything},\"steps\":{list}\}",
    )
  }

  day = orders(90, _ => `{"dish0":1,"dish1":1,"dish2":1,"dish3":1}`, everything)
  _ = call(meera, "PUT", "/cooks/asha/days/2030-01-01", day)
  _ = call(asha, "POST", "/days/2030-01-01/tasks/0/start")
  _ = meera.request("/cooks/asha/days/2030-01-01", web.Request { method: "DELETE" })
}

fn reset(asha: web.Client) {
  _ = asha.request("/days/2030-01-01/progress", web.Request { method: "DELETE" })
}

fn main() {
  var server = start()
  (meera, asha) = (enter("/login", "meera"), enter("/join", "asha"))

  Console.print("The most batches: 500 of one portion each.")
  _ = call(asha, "PUT", "/kitchen", kitchen(1_000))
  _ = call(meera, "PUT", "/recipes/huge", recipe(1, 1_000))
  try_day(meera, asha, orders(250, _ => `{"huge":2}`), 1_000)
  reset(asha)

  Console.print("The most batch sizes to try.")
  _ = call(meera, "PUT", "/recipes/other", recipe(1, 1).replace("xx", "yy"))
  without = list_of(30, at => quoted("{at}", 100)).replace("xx", "yy")
  for dishes in [500, 100, 20, 5, 1] {
    most_steps = min(1_000 / dishes - 1, 50)
    for steps in Set.of([1, most_steps.ceil_div(2), most_steps]) {
      try_search(meera, asha, dishes, steps, without)
    }
  }

  Console.print("The largest days that have every combination of sizes tried.")
  for (steps, smallest) in [(2, 1), (4, 2)] { try_combinations(meera, asha, steps, smallest) }

  Console.print("The most kinds to compare: every batch waits for one pot.")
  _ = call(asha, "PUT", "/kitchen", labeled_kitchen())
  try_kinds(meera, asha, 500, dish => "[{step_in(quoted("{dish % 10}", 100), "rest", 1 + dish)}]")

  Console.print("The most at once: half rest in bowls, while the others wait for a burner.")
  try_kinds(meera, asha, 500, dish => if dish % 2 == 0 {
    "[{step_in(`"bowl"`, "rest", 1_440 - dish)}]"
  } else {
    "[{step_in(quoted("{dish % 300}", 100), "simmer", 1 + dish % 50)}]"
  })

  Console.print("The most emptying: every step is of another kind.")
  try_kinds(meera, asha, 10, _ => list_of(50, at => step_in(quoted("{6 * at}", 100), "stir", 5)))

  Console.print("The most names to compare.")
  _ = call(asha, "PUT", "/kitchen", kitchen(100))
  try_names(meera)

  Console.print("The most diets to sort: every tin goes without all that its 20 dishes add.")
  everything = list_of(30, at => quoted("{at}", 100))
  _ = call(asha, "PUT", "/kitchen", kitchen(21))
  put_recipes(meera, 20, 1, optional: everything)
  each_dish = List.filled_by(20, at => "\"dish{at}\":1").join(",")
  _ = call(
    meera,
    "PUT",
    "/cooks/asha/days/2030-01-01",
    orders(100, _ => "\{{each_dish}\}", everything),
  )
  _ = meera.request("/cooks/asha/days/2030-01-01", web.Request { method: "DELETE" })

  Console.print("The longest texts: every step leaves out all that it adds.")
  _ = call(asha, "PUT", "/kitchen", kitchen(100))
  put_recipes(meera, 20, 49, optional: everything)
  try_day(meera, asha, orders(100, at => "\{\"dish{at % 20}\":20\}", everything), 1_000)
  _ = meera.request("/cooks/asha/days/2030-01-01", web.Request { method: "DELETE" })

  Console.print("The most portions, with the longest recipes, and the most to leave out.")
  _ = call(asha, "PUT", "/kitchen", kitchen(100))
  put_recipes(meera, 20, 49)
  try_day(meera, asha, orders(100, at => "\{\"dish{at % 20}\":20\}", without), 1_000)

  // Her progress is really on the disk.
  _ = exec.stop(server, :kill, 0s)
  server = start()
  if call(asha, "GET", "/days/2030-01-01").at("running").items().count() != 1 {
    panic("a report is lost")
  }

  // On Windows, :term is a kill.
  stopped = exec.stop(server, :term, 10s)
  if stopped is not :exited(0) and Process.system() is not :windows {
    panic("the server didn't stop cleanly")
  }
}
