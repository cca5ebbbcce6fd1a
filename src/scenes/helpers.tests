// What the scenes share. A scene runs the real server on a simulated network, disk and clock.
// It begins on a Monday, just after 14:30 in Mumbai, and most have orders for the next morning.
import json
import time
import server/scenarios { Reply, TestClient, anonymous, as_user, kill, start, stored_rows, wait }
import ../audit { Shown, Timetable }
import ../day_view { DayView }
import ../filling_list { FillingList }
import ../kitchen { Kitchen, Pot }
import ../main
import ../order { Order, PortionCount }
import ../recipe { Ingredient, Recipe, Step, Work }
import ../samples { dal, home_kitchen, named, rice, salad }
import ../spelling { Spelling }

// Tuesday's path, for the cook and for the coordinator.
pub const tuesday = "/days/2027-03-02"
pub const ashas_tuesday = "/cooks/asha{tuesday}"

// The first task of the plan for `thirty_orders`, which rinses a batch of dal by hand.
pub const rinse = "{tuesday}/tasks/0"

// Meera is the coordinator.
pub fn with_server(scenario: fn()) {
  coordinator = ["COORDINATOR_NAME=meera", "COORDINATOR_PASSWORD=meera password"]
  scenarios.run(main.main, settings: coordinator, scenario)
}

pub fn sign_up(name: Str) -> TestClient {
  as_user(name).with_login(anonymous().post("/join", "name={name}&password={name}+password", :form))
}

pub fn log_in(name: Str) -> TestClient {
  as_user(name)
    .with_login(anonymous().post("/login", "name={name}&password={name}+password", :form))
}

// Signs up a cook, who lists her kitchen. A burner has her name, so that a leak would show.
pub fn new_cook(name: Str) -> TestClient {
  cook = sign_up(name)
  expect cook.put("/kitchen", home_kitchen.replace("left", "{name}'s left")).status() == 200
  cook
}

pub const sample_recipes: List<(Str, Text)> = [("dal", dal), ("rice", rice), ("salad", salad)]
pub const only_simmered = recipe_of([step_of("Simmer", :simmer, 20)])

// Logs the coordinator in, and has her enter each dish's recipe.
pub fn coordinator_with(recipes: [(Str, Text)]) -> TestClient {
  meera = log_in("meera")
  for (dish, recipe) in recipes { expect meera.put("/recipes/{dish}", recipe).status() == 200 }

  meera
}

// Returns Meera, who has entered the recipes, and Asha, who has listed the kitchen. If there are
// any tins, they're Asha's orders for Tuesday.
pub fn set_scene(
  tins: [Order] = [],
  pickup: Str = "10:00",
  recipes: [(Str, Text)] = sample_recipes,
  kitchen: Str = home_kitchen,
) -> (TestClient, TestClient) {
  (meera, asha) = (coordinator_with(recipes), sign_up("asha"))
  expect asha.put("/kitchen", kitchen).status() == 200
  if not tins.is_empty() {
    expect meera.put(ashas_tuesday, day_of(tins, pickup)).status() == 200
  }

  (meera, asha)
}

// The body for a kitchen that has two burners, one pair of hands and pots of these sizes.
pub fn kitchen_of(pot_sizes: [Int]) -> Text {
  pots = List.filled_by(pot_sizes.size, at => Pot { name: "pot {at}", ml: pot_sizes[at] })
  json.encode(Kitchen { burners: ["left", "right"], pots })
}

pub fn step_of(
  text: Str,
  work: Work,
  minutes: Int,
  adds: [Text] = [],
  pot_kind: Str? = none,
) -> Step {
  Step {
    text,
    work,
    minutes,
    adds: adds.map(name => Ingredient { name: Spelling(named(name)), amount: 1, unit: "g" }),
    pot_kind: pot_kind.map(name => named(name)),
  }
}

// The body for a recipe. A portion takes 200 ml, and every ingredient is optional.
pub fn recipe_of(steps: [Step]) -> Text {
  optional = steps.flat_map(step => step.adds.map(ingredient => ingredient.name.key))
  json.encode(Recipe { serves: 6, ml_per_portion: 200, optional, steps })
}

// An order that has the same number of portions of each dish.
pub fn tin_of(
  dishes: [Text],
  portions: PortionCount = 1,
  without: [Text] = [],
  customer: Str = "Leela",
) -> Order {
  Order {
    customer,
    portions: Map.of(dishes, dish => (named(dish), portions)),
    without: Set.of(without.map(name => named(name))),
  }
}

// The body for a day that starts at 07:00.
pub fn day_of(tins: [Order], pickup: Str = "10:00") -> Text {
  json.object().put("start", "07:00").put("pickup", pickup).put("orders", tins).finish()
}

// Kills the server, and starts it again.
pub fn crash() {
  kill()
  start([])
}

pub table Weekday | date: Str {
  monday          | "2027-03-01"
  tuesday         | "2027-03-02"
}

// Moves the clock on to a time such as "07:00" in Mumbai, unless that has passed.
pub fn wait_until(time_of_day: Str, on: Weekday = :tuesday) {
  left = audit.moment("{on.date}T{time_of_day}:00+05:30") - Clock.now()
  wait(max(left + 1ms, 0s))  // A wait is rounded down to a millisecond.
}

// Writes a time such as "07:00:00" as a reply does.
pub fn on_tuesday(time_of_day: Str) -> Text { "2027-03-02T{time_of_day}+05:30" }

pub fn post_at(time_of_day: Str, cook: TestClient, path: Str, body: Str = "") -> Reply {
  wait_until(time_of_day)
  reply = cook.post(path, body)
  expect reply.status() == 200
  reply
}

// Does each task when it's offered, and reports it when it's due. Returns the last reply.
pub fn follow_the_guide(cook: TestClient) -> Reply {
  var day = cook.get(tuesday)
  loop {
    has_next = day.body.contains(`"next":`)
    is_busy = day.int_at("running.size") > 0
    if not has_next and not is_busy { return day }

    starts =
      has_next and (not is_busy or moment_in(day, "next.start") < moment_in(day, "running.0.end"))
    (task, action, due) = if starts {
      ("next", "start", "start")
    } else {
      ("running.0", "done", "end")
    }

    wait(max(moment_in(day, "{task}.{due}") - Clock.now(), 0s))
    day = cook.post("{tuesday}/tasks/{day.int_at("{task}.id")}/{action}", "")
    expect day.status() == 200
  }
}

// Tries to take back a "done", and returns the code of a refusal that has changed nothing.
pub fn refusal_to_take_back(cook: TestClient, task: Str) -> Text {
  before = stored_rows("days")
  refused = cook.delete("{task}/done")
  expect refused.status() == 409 and refused.text_at("message") != ""
  expect stored_rows("days") == before
  refused.text_at("error")
}

pub fn moment_in(reply: Reply, path: Str) -> Moment {
  time.parse(reply.text_at(path)) else panic("that's a time")
}

// Returns the status, the minutes late, and when the tins will be ready.
pub fn outlook_in(day: Reply) -> (Text, Int, Text) {
  outlook = json.decode<DayView>(day.body).outlook
  (outlook.status.name, outlook.minutes_late, outlook.ready_at)
}

pub fn is_ready_by(day: Reply, time_of_day: Str) -> Bool {
  moment_in(day, "outlook.ready_at") <= audit.moment(on_tuesday(time_of_day))
}

pub fn shown_to(cook: TestClient) -> Shown {
  Shown {
    day: json.decode<DayView>(cook.get(tuesday).body),
    tasks: json.decode<Timetable>(cook.get("{tuesday}/tasks").body).tasks,
    list: json.decode<FillingList>(cook.get("{tuesday}/tins").body),
  }
}

// Has a line for each task, with its times, its portions, its pot and its first word.
pub fn timetable_of(cook: TestClient) -> List<Text> {
  shown_to(cook).tasks.map(task => {
    times = "{task.start[11..19]} to {task.end[11..19]}"
    "{times}, {task.portions} {task.dish} in {task.pot else "no pot"}: {task.text.cut(' ').0}"
  })
}
