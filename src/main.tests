// These tests run the real server on a simulated network, disk and clock.
import json
import tasks
import server/access_test { Customer }
import server/request_search
import server/scenarios { Reply, TestClient, anonymous, start, stored_rows, wait }
import server/two_worlds
import ./audit { Reported, Shown, Told }
import ./day_view { DayView }
import ./name { Name }
import ./order { Dish }
import ./recipe { Ingredient, Recipe, Step }
import ./samples {
  DrawnDay, DrawnKitchen, Few, Flavor, beans, chapati, dal, home_kitchen, named, rice, salad,
}
import ./scenes/helpers {
  ashas_tuesday, coordinator_with, crash, day_of, follow_the_guide, kitchen_of, log_in, moment_in,
  new_cook, on_tuesday, outlook_in, post_at, recipe_of, refusal_to_take_back, sample_recipes,
  set_scene, shown_to, sign_up, step_of, tin_of, tuesday, wait_until, with_server,
}
import ./spelling { Spelling }
import ./task_view { TaskView }

const dal_simmer = "{tuesday}/tasks/0"
const dal_stir = "{tuesday}/tasks/1"
const dal_filling = "{tuesday}/tasks/2"
const rice_simmer = "{tuesday}/tasks/3"

// Sets the scene with one tin of these dishes, and has Asha start to simmer her dal at 07:00.
fn simmering_dal(dishes: [Text] = ["dal"], pickup: Str = "10:00") -> (TestClient, TestClient) {
  recipes = [
    ("dal", recipe_of([step_of("Simmer", :simmer, 20), step_of("Stir", :stir, 4)])),
    ("rice", recipe_of([step_of("Boil", :simmer, 18)])),
  ]

  (meera, asha) = set_scene([tin_of(dishes, 6)], pickup, recipes, kitchen_of([3_000, 4_000]))
  _ = post_at("07:00", asha, "{dal_simmer}/start")
  (meera, asha)
}

fn take_back_at(time_of_day: Str, cook: TestClient, task: Str) -> Reply {
  wait_until(time_of_day)
  reply = cook.delete("{task}/done")
  expect reply.status() == 200 and reply.body == cook.get(tuesday).body
  reply
}

fn times_of(cook: TestClient, id: Int) -> Text {
  task = shown_to(cook).tasks.first_where(task => task.id == id) else panic("that's no task")
  "{task.status.name} from {task.start[11..19]} to {task.end[11..19]}"
}

// She keeps to the timetable, but reports the filling done a minute early.
fn finish_dal(cook: TestClient) -> Reply {
  _ = post_at("07:20", cook, "{dal_simmer}/done")
  _ = post_at("07:20", cook, "{dal_stir}/start")
  _ = post_at("07:24", cook, "{dal_stir}/done")
  _ = post_at("07:24", cook, "{dal_filling}/start")
  post_at("07:25", cook, "{dal_filling}/done")
}

fn cook_at_once(cook: TestClient, day: Str, ids: [Int]) {
  for id in ids {
    for report in ["start", "done"] {
      expect cook.post("{day}/tasks/{id}/{report}", "").status() == 200
    }
  }
}

// What a cook does next. A `u8` chooses among the tasks that she might mean.
type Move =
  | follow_the_guide(Few)
  | start(u8)
  | finish(u8)
  | take_back(u8)
  | delay(u8, Few)
  | be_held_up(Few)
  | wait(Few)
  | reset
  | crash

type Moves = List<Move> where it.size <= 12

// Waits for the next whole second, so that the server's clock reads the same as the test's.
fn next_second() -> Moment {
  now = Clock.now().round_down(1s) + 1s
  wait(now - Clock.now() + 1ms)  // A wait is rounded down to a millisecond.
  now
}

// Returns false if it's refused, as it may be unless it was offered.
fn Told.start_task(edit self, cook: TestClient, task: TaskView) -> Bool {
  now = next_second()
  reply = cook.post("{tuesday}/tasks/{task.id}/start", "")
  if reply.status() == 409 { return false }
  expect reply.status() == 200
  @report(task.id, Reported { start: now, end: now + @length(task) }, now)
  @away_until = none
  true
}

fn Told.finish_task(edit self, cook: TestClient, id: Size) {
  now = next_second()
  expect cook.post("{tuesday}/tasks/{id}/done", "").status() == 200
  was = @reports[id]
  @report(id, Reported { start: was.start, end: now, is_done: true }, now)
  @dues[id] = (was.end, was.end)
}

// It's refused just if the task's batch has moved on, or its equipment has gone to another task.
fn Told.take_back(edit self, cook: TestClient, task: TaskView, shown: Shown) {
  now = next_second()
  path = "{tuesday}/tasks/{task.id}"
  if shown.refusal_to_take_back(task) is some(code) {
    expect refusal_to_take_back(cook, path) == code
    return
  }

  expect cook.delete("{path}/done").status() == 200
  (due, held_up_due) = @dues[task.id]
  end = if task.hands is not none and @away_until is some(back) and now <= back {
    max(held_up_due, back)
  } else {
    due
  }

  @reports[task.id] = Reported { start: @reports[task.id].start, end }
  again = shown_to(cook).tasks.first_where(each => each.id == task.id) else panic("it's a task")
  expect (again.hands, again.burner, again.pot) == (task.hands, task.burner, task.pot)
}

// Takes the offer, or finishes a task if that's due first.
fn Told.follow(edit self, cook: TestClient) {
  day = json.decode<DayView>(cook.get(tuesday).body)
  due = day.running.first().map(task => audit.moment(task.end))
  if day.next is some(next)
      and (due is none or due is some(end) and audit.moment(next.start) < end) {
    wait(max(audit.moment(next.start) - Clock.now(), 0s))
    expect @start_task(cook, next)
  } else if due is some(end) {
    wait(max(end - Clock.now(), 0s))
    @finish_task(cook, day.running[0].id)
  }
}

fn Told.make_move(edit self, cook: TestClient, move: Move, shown: Shown) {
  running = shown.day.running
  match move {
    :follow_the_guide(few) => for _ in 0..=6 * few { @follow(cook) }
    :start(choice) => {
      waiting = shown.tasks.filter(task => task.status is :waiting).first_items(4)
      if not waiting.is_empty() { _ = @start_task(cook, waiting[Int(choice) % waiting.size]) }
    }
    :finish(choice) => if not running.is_empty() {
      @finish_task(cook, running[Int(choice) % running.size].id)
    }
    :take_back(choice) => {
      done = shown.tasks.filter(task => task.status is :done).sorted_by(task => task.end[..])
      latest = done.last_items(4).reversed()
      if not latest.is_empty() { @take_back(cook, latest[Int(choice) % latest.size], shown) }
    }
    :delay(choice, few) => if not running.is_empty() {
      (id, minutes, now) = (running[Int(choice) % running.size].id, 1 + 9 * few, next_second())
      expect cook.post("{tuesday}/tasks/{id}/delay", "\{\"minutes\":{minutes}\}").status() == 200
      @report(id, Reported { ..@reports[id], end: max(@reports[id].end, now) + 1m * minutes }, now)
    }
    :be_held_up(few) => {
      (minutes, now) = (1 + 9 * few, next_second())
      expect cook.post("{tuesday}/delay", "\{\"minutes\":{minutes}\}").status() == 200
      in_hand = running.filter(task => task.hands is not none)
      for task in in_hand {
        @reports[task.id].end = max(@reports[task.id].end, now) + 1m * minutes
      }

      for _, edit dues in @dues { dues.1 = max(dues.1, now) + 1m * minutes }
      from = if in_hand.is_empty() { @free_at(now) } else { max(now, @away_until else now) }
      @away_until = from + 1m * minutes
    }
    :wait(few) => wait(7m * few)
    :reset => {
      expect cook.delete("{tuesday}/progress").status() == 204
      (@reports, @goes_straight_on, @away_until) = (Map(), false, none)
    }
    :crash => { crash() }
  }
}

fn put_recipe(meera: TestClient, dish: Dish) -> Reply {
  meera.put("/recipes/{dish.name.text().percent_encode()}", json.encode(dish.recipe))
}

// The sample recipes have to be in already, since they make each flavor a known ingredient.
fn enter_tuesday(
  meera: TestClient,
  asha: TestClient,
  day: DrawnDay,
  kitchen: DrawnKitchen,
  hours: Few,
) -> Told {
  seven = audit.moment(on_tuesday("07:00:00"))
  told = Told {
    kitchen: kitchen.kitchen(),
    dishes: day.dishes(),
    orders: day.orders(),
    midnight: seven - 7h,
    start: seven,
    pickup: seven + 1h * hours + 30m,
  }

  expect asha.put("/kitchen", json.encode(told.kitchen)).status() == 200
  for dish in told.dishes { expect put_recipe(meera, dish).status() == 200 }

  orders = json.object().put("start", "07:00").put("pickup", "{(7 + hours).zero_pad(2)}:30")
  expect meera.put(ashas_tuesday, orders.put("orders", told.orders).finish()).status() == 200
  told
}

// What the coordinator does to a flavor in one of a drawn day's recipes.
type Rewording = rename | rename_in_last_step | remove
data RecipeEdit { dish: u8, flavor: Flavor, how: Rewording }
type RecipeEdits = List<RecipeEdit> where 1 <= it.size <= 5

fn reworded(recipe: Recipe, how: Rewording, was: Name, name: Name) -> Recipe {
  last = recipe.steps.find_last_where(step => step.adds.any(each => each.name.key == was))
  steps = List.filled_by(recipe.steps.size, at => {
    adds = recipe.steps[at].adds.filter_map(each => {
      if each.name.key != was or (how is :rename_in_last_step and at != last) { return each }
      if how is :remove { none } else { Ingredient { ..each, name: Spelling(name) } }
    })

    Step { ..recipe.steps[at], adds }
  })

  Recipe { ..recipe, steps, optional: steps.flat_map(step => step.adds.map(each => each.name.key)) }
}

// The last two tests find each route by themselves. To them, each cook is a customer.
fn set_up_cook(name: Str) -> Customer {
  (cook, spare) = (new_cook(name), log_in(name))
  meera = coordinator_with(sample_recipes)
  expect meera.put("/recipes/chapati", chapati).status() == 200
  var tin = tin_of(["rice", "salad"], without: ["onion"], customer: "{name}'s customer")
  tin.portions[named("rice")] = 2
  expect meera.put("/cooks/{name}{tuesday}", day_of([tin])).status() == 200
  for report in ["0/start", "0/done", "1/start"] {
    expect cook.post("{tuesday}/tasks/{report}", "").status() == 200
  }

  Customer {
    people: [cook],
    staff: [meera],
    staff_only: ["/recipes/*", "/cooks/*", "/overview/*"],
    leavers: [(spare, spare.new_request("POST", "/logout", ""))],
  }
}

test "a simmer that's taken back is running as it was, and the stir has to wait" with scenarios {
  with_server(() => {
    (_, asha) = simmering_dal()
    before = asha.get(tuesday).json_at("running")
    expect post_at("07:05", asha, "{dal_simmer}/done").text_at("outlook.ready_at")
      == on_tuesday("07:11:00")

    day = take_back_at("07:06", asha, dal_simmer)
    expect day.json_at("running") == before
    expect times_of(asha, 0) == "running from 07:00:00 to 07:20:00"
    expect day.text_at("next.text") == "Stir"
      and day.text_at("next.start") == on_tuesday("07:20:00")
    expect day.text_at("outlook.ready_at") == on_tuesday("07:26:00")
    expect asha.post("{dal_stir}/start", "").text_at("error") == "not_ready"
  })
}

test "a task that's taken back has its delays, even after a restart" with scenarios {
  with_server(() => {
    (meera, asha) = simmering_dal(pickup: "07:30")
    _ = post_at("07:02", asha, "{dal_simmer}/delay", `{"minutes":10}`)
    expect post_at("07:05", asha, "{dal_simmer}/done").text_at("outlook.status") == "on_time"
    crash()

    expect take_back_at("07:06", asha, dal_simmer).text_at("running.0.end")
      == on_tuesday("07:30:00")
    for _ in 0..2 {
      day = asha.get(tuesday)
      expect outlook_in(day) == ("late", 6, on_tuesday("07:36:00"))
      expect meera.get("/overview/2027-03-02").json_at("cooks.0.outlook") == day.json_at("outlook")
      crash()
    }

    // It can be delayed, done and taken back again.
    _ = post_at("07:10", asha, "{dal_simmer}/delay", `{"minutes":5}`)
    _ = post_at("07:11", asha, "{dal_simmer}/done")
    expect take_back_at("07:12", asha, dal_simmer).text_at("running.0.end")
      == on_tuesday("07:35:00")
  })
}

test "a task that's taken back after it was due is overdue" with scenarios {
  with_server(() => {
    (_, asha) = simmering_dal()
    _ = post_at("07:05", asha, "{dal_simmer}/done")
    day = take_back_at("07:25", asha, dal_simmer)
    expect day.text_at("running.0.status") == "overdue"
    expect day.text_at("outlook.ready_at") == on_tuesday("07:31:01")

    expect post_at("07:27", asha, "{dal_simmer}/done").text_at("outlook.ready_at")
      == on_tuesday("07:33:00")
    expect times_of(asha, 0) == "done from 07:00:00 to 07:27:00"
  })
}

test "taking back the last filling reopens the day" with scenarios {
  with_server(() => {
    (_, asha) = simmering_dal()
    expect finish_dal(asha).text_at("outlook.status") == "finished"
    wait(30s)
    expect outlook_in(asha.delete("{dal_filling}/done")) == ("on_time", 0, on_tuesday("07:26:00"))
    expect not shown_to(asha).list.tins[0].items[0].is_filled
    expect post_at("07:26", asha, "{dal_filling}/done").text_at("outlook.status") == "finished"

    wait(72h)
    expect asha.delete("{dal_filling}/done").text_at("running.0.status") == "overdue"
  })
}

test "a task can be taken back though another was reported after it" with scenarios {
  with_server(() => {
    (_, asha) = simmering_dal(["dal", "rice"])
    _ = post_at("07:00", asha, "{rice_simmer}/start")
    _ = post_at("07:18", asha, "{dal_simmer}/done")
    _ = post_at("07:18", asha, "{rice_simmer}/done")
    expect take_back_at("07:19", asha, dal_simmer).text_at("outlook.ready_at")
      == on_tuesday("07:27:00")
    expect times_of(asha, 0) == "running from 07:00:00 to 07:20:00"
    expect times_of(asha, 3) == "done from 07:00:00 to 07:18:00"
  })
}

test "a task that isn't done can't be taken back" with scenarios {
  with_server(() => {
    (_, asha) = simmering_dal()
    expect refusal_to_take_back(asha, dal_simmer) == "not_done"
    expect refusal_to_take_back(asha, dal_stir) == "not_done"
    _ = post_at("07:05", asha, "{dal_simmer}/done")
    _ = take_back_at("07:06", asha, dal_simmer)
    expect refusal_to_take_back(asha, dal_simmer) == "not_done"

    before = stored_rows("days")
    expect asha.delete("{tuesday}/tasks/99/done").status() == 404 and stored_rows("days") == before

    expect asha.delete("{tuesday}/progress").status() == 204
    expect refusal_to_take_back(asha, dal_simmer) == "not_done"
    expect refusal_to_take_back(asha, "{tuesday}/tasks/99") == "not_done"
  })
}

test "a task can't be taken back once the next has been started" with scenarios {
  with_server(() => {
    (_, asha) = simmering_dal()
    _ = post_at("07:20", asha, "{dal_simmer}/done")
    _ = post_at("07:20", asha, "{dal_stir}/start")
    expect refusal_to_take_back(asha, dal_simmer) == "moved_on"
    _ = post_at("07:24", asha, "{dal_stir}/done")
    expect refusal_to_take_back(asha, dal_simmer) == "moved_on"
  })
}

test "taking back a simmer doesn't end her own delay" with scenarios {
  with_server(() => {
    (_, asha) = simmering_dal()
    _ = post_at("07:05", asha, "{dal_simmer}/done")
    _ = post_at("07:06", asha, "{tuesday}/delay", `{"minutes":30}`)
    day = take_back_at("07:06", asha, dal_simmer)
    expect day.text_at("running.0.end") == on_tuesday("07:20:00")
    expect day.text_at("next.start") == on_tuesday("07:36:00")
    expect day.text_at("outlook.ready_at") == on_tuesday("07:42:00")
  })
}

test "work by hand that's taken back while she's away has her delay, and has it once"
    with scenarios {
  reports = each(["tasks/0/done", "delay"], ["delay", "tasks/0/done"])
  with_server(() => {
    roti = recipe_of([step_of("Roll", :stir, 20)])
    (_, asha) = set_scene([tin_of(["roti"], 6)], pickup: "07:40", recipes: [("roti", roti)])
    _ = post_at("07:00", asha, "{tuesday}/tasks/0/start")
    for report in reports {
      _ = post_at("07:05", asha, "{tuesday}/{report}", `{"minutes":30}`)
    }

    day = take_back_at("07:30", asha, "{tuesday}/tasks/0")
    expect day.text_at("running.0.end") == on_tuesday("07:50:00")
    expect outlook_in(day) == ("late", 12, on_tuesday("07:52:00"))
  })
}

test "work by hand that's taken back once she's back is due when it was before" with scenarios {
  (time_of_day, times) = each(
    ("07:16", "running from 07:00:00 to 07:20:00"),
    ("07:21", "overdue from 07:00:00 to 07:21:01"),
  )
  with_server(() => {
    roti = recipe_of([step_of("Roll", :stir, 20)])
    (_, asha) = set_scene([tin_of(["roti"], 6)], pickup: "10:00", recipes: [("roti", roti)])
    _ = post_at("07:00", asha, "{tuesday}/tasks/0/start")
    _ = post_at("07:05", asha, "{tuesday}/tasks/0/done")
    _ = post_at("07:05", asha, "{tuesday}/delay", `{"minutes":10}`)
    _ = take_back_at(time_of_day, asha, "{tuesday}/tasks/0")
    expect times_of(asha, 0) == times
  })
}

test "taking back the evening's work doesn't bring the morning forward" with scenarios {
  (is_held_up, next) = each((false, "07:00:00"), (true, "07:30:00"))
  with_server(() => {
    (_, asha) = set_scene([tin_of(["beans"], 6)], pickup: "08:00", recipes: [("beans", beans)])
    for report in ["0/start", "0/done"] {
      expect asha.post("{tuesday}/tasks/{report}", "").status() == 200
    }

    if is_held_up {
      expect asha.post("{tuesday}/delay", `{"minutes":30}`).status() == 200
    }

    day = take_back_at("06:00", asha, "{tuesday}/tasks/0")
    expect day.text_at("running.0.end") == on_tuesday(if is_held_up { next } else { "06:00:01" })
    expect day.text_at("next.start") == on_tuesday(next)
    expect day.text_at("outlook.status") == "late"
  })
}

test "a simmer can't be taken back once the rice has had its burner" with scenarios {
  with_server(() => {
    (_, asha) = simmering_dal(["dal", "rice"])
    _ = post_at("07:05", asha, "{dal_simmer}/done")
    expect post_at("07:05", asha, "{rice_simmer}/start").text_at("running.0.burner") == "left"
    expect refusal_to_take_back(asha, dal_simmer) == "in_use"
    _ = post_at("07:10", asha, "{rice_simmer}/done")
    expect refusal_to_take_back(asha, dal_simmer) == "in_use"
  })
}

test "a filling can't be taken back once its pot was reused, even in the same second"
    with scenarios {
  with_server(() => {
    (_, asha) = simmering_dal(["dal", "rice"])
    _ = post_at("07:20", asha, "{dal_simmer}/done")
    cook_at_once(asha, tuesday, [1, 2])
    expect asha.post("{rice_simmer}/start", "").text_at("running.0.pot") == "pot 0"
    expect refusal_to_take_back(asha, dal_filling) == "in_use"
    expect asha.post("{rice_simmer}/done", "").status() == 200
    expect refusal_to_take_back(asha, dal_filling) == "in_use"
    cook_at_once(asha, tuesday, [4])
    expect refusal_to_take_back(asha, dal_filling) == "in_use"

    expect times_of(asha, 4) == "done from 07:20:00 to 07:20:00"
    _ = take_back_at("07:20", asha, "{tuesday}/tasks/4")
  })
}

test "a finished day isn't reopened once another has had the kitchen" with scenarios {
  other = each("/days/2027-03-01", "/days/2027-03-03")
  with_server(() => {
    (meera, asha) = simmering_dal()
    expect meera.put("/cooks/asha{other}", day_of([tin_of(["rice"], 6)])).status() == 200
    _ = finish_dal(asha)
    _ = post_at("07:25", asha, "{other}/tasks/0/start")
    expect refusal_to_take_back(asha, dal_filling) == "other_day"
    expect refusal_to_take_back(asha, dal_stir) == "moved_on"

    _ = post_at("07:25", asha, "{other}/tasks/0/done")
    cook_at_once(asha, other, [1])
    expect refusal_to_take_back(asha, dal_filling) == "other_day"

    // The day that had it last can be reopened.
    expect asha.delete("{other}/tasks/1/done").status() == 200
    expect asha.delete("{other}/progress").status() == 204
    _ = take_back_at("07:30", asha, dal_filling)
    expect asha.get(other).text_at("waiting_for") == "2027-03-02"
  })
}

test "another cook's later day doesn't keep hers from being reopened" with scenarios {
  with_server(() => {
    (meera, asha) = simmering_dal()
    bina = new_cook("bina")
    expect meera.put("/cooks/bina/days/2027-03-03", day_of([tin_of(["rice"], 6)])).status() == 200
    _ = finish_dal(asha)
    cook_at_once(bina, "/days/2027-03-03", [0, 1])
    _ = take_back_at("07:26", asha, dal_filling)
    _ = post_at("07:27", asha, "{dal_filling}/done")
    expect bina.delete("/days/2027-03-03/tasks/1/done").status() == 200
  })
}

test "when one phone takes back a task as another starts the next, only one of them does"
    with scenarios {
  rival = each(dal_stir, rice_simmer)
  with_server(() => {
    (_, asha) = simmering_dal(["dal", "rice"])
    _ = post_at("07:05", asha, "{dal_simmer}/done")
    statuses = simulate(only: [], () => tasks.map_index(2, at => {
      (if at == 0 {
        asha.delete("{dal_simmer}/done")
      } else {
        asha.post("{rival}/start", "")
      }).status()
    }))

    // The rice can have the other burner, if the dal has its own back first.
    expect statuses.sorted() == [200, 409] or (rival == rice_simmer and statuses == [200, 200])
    burners = shown_to(asha).day.running.map(task => task.burner else "")
    expect burners.sorted() == if statuses.has(409) { ["left"] } else { ["left", "right"] }
  })
}

test "whatever fails, an acknowledged taking back is kept, and a retry gets the same answer"
    with scenarios {
  with_server(() => {
    (_, asha) = simmering_dal()
    _ = post_at("07:05", asha, "{dal_simmer}/done")
    phone = asha.with_header("idempotency-key", "my mistake")
    reply = simulate(() => phone.delete("{dal_simmer}/done"))
    if reply.end is :status(200) { expect asha.get(tuesday).int_at("running.size") == 1 }
    expect phone.delete("{dal_simmer}/done").status() == 200
    expect asha.get(tuesday).int_at("running.size") == 1
  })
}

test "only the cook herself can take back her report" with scenarios {
  with_server(() => {
    (meera, asha) = simmering_dal()
    _ = post_at("07:05", asha, "{dal_simmer}/done")
    bina = new_cook("bina")
    expect meera.put("/cooks/bina/days/2027-03-02", day_of([tin_of(["dal"], 6)])).status() == 200
    statuses = [anonymous(), meera, bina].map(other => other.delete("{dal_simmer}/done").status())
    expect statuses == [401, 404, 409]
    expect times_of(asha, 0) == "done from 07:00:00 to 07:05:00"
  })
}

test "whatever a cook reports, what she's shown keeps every rule" (
  day: DrawnDay,
  kitchen: DrawnKitchen,
  hours: Few,
  moves: Moves,
  begins_the_night_before: Bool,
) with scenarios {
  set_time_limit(120s)
  with_server(() => {
    (meera, asha) = (coordinator_with(sample_recipes), sign_up("asha"))
    var told = enter_tuesday(meera, asha, day, kitchen, hours)

    // Monday's orders are still to be cooked too, so they wait for Tuesday's once those are begun.
    order = day_of([tin_of(["rice"])])
    expect meera.put("/cooks/asha/days/2027-03-01", order).status() == 200
    if begins_the_night_before {
      wait(told.midnight - 10m - Clock.now())
      expect told.start_task(asha, shown_to(asha).tasks[0])
    } else {
      wait(told.start - 5m - Clock.now())
    }

    for at in 0..=moves.size {
      now = next_second()
      shown = shown_to(asha)
      told.audit(shown, now)
      monday_starts = moment_in(asha.get("/days/2027-03-01/tasks"), "tasks.0.start")
      expect monday_starts == shown.kitchen_free_at(now)
      if moves.get(at) is some(move) { told.make_move(asha, move, shown) }
    }
  })
}

test "however the recipes are reworded, each tin gets just what its customer meant" (
  day: DrawnDay,
  kitchen: DrawnKitchen,
  edits: RecipeEdits,
  has_begun: Bool,
) with scenarios {
  set_time_limit(120s)
  with_server(() => {
    (meera, asha) = (coordinator_with(sample_recipes), sign_up("asha"))
    var meant = enter_tuesday(meera, asha, day, kitchen, 4)
    if has_begun {
      expect asha.post("{tuesday}/tasks/0/start", "").status() == 200
    }

    for number, change in edits {
      at = Int(change.dish) % meant.dishes.size
      (was, name) = (named(change.flavor.name), named("new name {number}"))
      before = meant.dishes[at]
      after = Dish { ..before, recipe: reworded(before.recipe, change.how, was, name) }
      if put_recipe(meera, after).status() == 200 {
        meant.dishes[at] = after
        for edit order in meant.orders {
          if order.without.has(was) { order.without.add(name) }
        }
      } else {
        // A change is only refused for the sake of someone's order.
        expect after.recipe.has(name)
        expect meant.orders.any(order => order.portions.has(after.name) and order.without.has(was))
      }
    }

    expect asha.delete("{tuesday}/progress").status() == 204
    meant.audit_food(shown_to(asha).tasks)
  })
}

test "a cook can't tell that another has a kitchen, has orders, or is cooking" with scenarios {
  set_time_limit(5m)
  two_worlds.run(with_server, worlds => {
    (meera, asha, bina) = (coordinator_with(sample_recipes), new_cook("asha"), sign_up("bina"))
    order = day_of([tin_of(["rice"], 2, customer: "Ravi")])
    expect meera.put(ashas_tuesday, order).status() == 200
    expect meera.put("/cooks/asha/days/2027-03-04", order).status() == 200
    _ = worlds.secretly(owner: bina, outsiders: [asha, anonymous()], () => {
      expect bina.put("/kitchen", home_kitchen).status() == 200
      for date in ["2027-03-02", "2027-03-03"] {
        expect meera.put("/cooks/bina/days/{date}", day_of([tin_of(["rice"], 2)])).status() == 200
      }

      reply = bina.post("{tuesday}/tasks/0/start", "")
      expect reply.status() == 200
      reply
    })

    // Asha looks at her day before she begins it, and has some reports refused.
    expect asha.get(tuesday).status() == 200
    expect asha.post("{tuesday}/tasks/0/start", "").status() == 200
    expect asha.post("{tuesday}/tasks/1/start", "").text_at("error") == "not_ready"
    expect asha.post("{tuesday}/tasks/1/done", "").text_at("error") == "not_running"
    expect asha.post("/days/2027-03-04/tasks/0/start", "").text_at("error") == "other_day"
    expect asha.delete("{tuesday}/tasks/0/done").text_at("error") == "not_done"
    expect asha.post("{tuesday}/tasks/0/done", "").status() == 200
    expect asha.delete("{tuesday}/tasks/0/done").status() == 200
    worlds.also_get(["/days?from=2027-03-03", "/days/2027-03-03", "/days/2027-03-03/tins"])
  })
}

test "each route keeps cooks apart" with scenarios {
  set_time_limit(5m)
  access_test.run(with_server, set_up_cook)
}

test "no sequence of requests breaks a rule" (seed: request_search.Seed) with scenarios {
  request_search.run(with_server, seed, set_up_cook)
}
