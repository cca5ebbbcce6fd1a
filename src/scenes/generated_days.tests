// Cooks generated days through the server, and has audit.tests check all that's shown.
import json
import server/scenarios { Reply, TestClient, start, wait }
import ../audit { Reported, Shown, Told }
import ../day_view { DayView }
import ../name { Name }
import ../order { Dish }
import ../recipe { Ingredient, Recipe, Step }
import ../samples { DrawnDay, DrawnKitchen, Few, Flavor, named }
import ../spelling { Spelling }
import ../task_view { TaskView }
import ./helpers {
  ashas_tuesday, coordinator_with, crash, day_of, follow_the_guide, moment_in, on_tuesday,
  refusal_to_take_back, sample_recipes, shown_to, sign_up, tin_of, tuesday, with_server,
}

// What a cook does next. A `u8` chooses among the tasks that she might mean.
type Move =
  | follow_the_guide(Few)
  | start(u8)
  | finish(u8)
  | take_back(u8)
  | delay(u8, Few)
  | be_held_up(Few)
  | wait(Few)
  | reset
  | crash

type Moves = List<Move> where it.size <= 12

// Waits for the next whole second, so that the server's clock reads the same as the test's.
fn next_second() -> Moment {
  now = Clock.now().round_down(1s) + 1s
  wait(now - Clock.now() + 1ms)  // A wait is rounded down to a millisecond.
  now
}

// Returns false if it's refused, as it may be unless it was offered.
fn Told.start_task(edit self, cook: TestClient, task: TaskView) -> Bool {
  now = next_second()
  reply = cook.post("{tuesday}/tasks/{task.id}/start", "")
  if reply.status() == 409 { return false }
  expect reply.status() == 200
  @report(task.id, Reported { start: now, end: now + @length(task) }, now)
  @away_until = none
  true
}

fn Told.finish_task(edit self, cook: TestClient, id: Size) {
  now = next_second()
  expect cook.post("{tuesday}/tasks/{id}/done", "").status() == 200
  was = @reports[id]
  @report(id, Reported { start: was.start, end: now, is_done: true }, now)
  @dues[id] = (was.end, was.end)
}

// It's refused just if the task's batch has moved on, or its equipment has gone to another task.
fn Told.take_back(edit self, cook: TestClient, task: TaskView, shown: Shown) {
  now = next_second()
  path = "{tuesday}/tasks/{task.id}"
  if shown.refusal_to_take_back(task) is some(code) {
    expect refusal_to_take_back(cook, path) == code
    return
  }

  expect cook.delete("{path}/done").status() == 200
  (due, held_up_due) = @dues[task.id]
  end = if task.hands is not none and @away_until is some(back) and now <= back {
    max(held_up_due, back)
  } else {
    due
  }

  @reports[task.id] = Reported { start: @reports[task.id].start, end }
  again = shown_to(cook).tasks.first_where(each => each.id == task.id) else panic("it's a task")
  expect (again.hands, again.burner, again.pot) == (task.hands, task.burner, task.pot)
}

// Takes the offer, or finishes a task if that's due first.
fn Told.follow(edit self, cook: TestClient) {
  day = json.decode<DayView>(cook.get(tuesday).body)
  due = day.running.first().map(task => audit.moment(task.end))
  if day.next is some(next)
      and (due is none or due is some(end) and audit.moment(next.start) < end) {
    wait(max(audit.moment(next.start) - Clock.now(), 0s))
    expect @start_task(cook, next)
  } else if due is some(end) {
    wait(max(end - Clock.now(), 0s))
    @finish_task(cook, day.running[0].id)
  }
}

fn Told.make_move(edit self, cook: TestClient, move: Move, shown: Shown) {
  running = shown.day.running
  match move {
    :follow_the_guide(few) => for _ in 0..=6 * few { @follow(cook) }
    :start(choice) => {
      waiting = shown.tasks.filter(task => task.status is :waiting).first_items(4)
      if not waiting.is_empty() { _ = @start_task(cook, waiting[Int(choice) % waiting.size]) }
    }
    :finish(choice) => if not running.is_empty() {
      @finish_task(cook, running[Int(choice) % running.size].id)
    }
    :take_back(choice) => {
      done = shown.tasks.filter(task => task.status is :done).sorted_by(task => task.end[..])
      latest = done.last_items(4).reversed()
      if not latest.is_empty() { @take_back(cook, latest[Int(choice) % latest.size], shown) }
    }
    :delay(choice, few) => if not running.is_empty() {
      (id, minutes, now) = (running[Int(choice) % running.size].id, 1 + 9 * few, next_second())
      expect cook.post("{tuesday}/tasks/{id}/delay", "\{\"minutes\":{minutes}\}").status() == 200
      @report(id, Reported { ..@reports[id], end: max(@reports[id].end, now) + 1m * minutes }, now)
    }
    :be_held_up(few) => {
      (minutes, now) = (1 + 9 * few, next_second())
      expect cook.post("{tuesday}/delay", "\{\"minutes\":{minutes}\}").status() == 200
      in_hand = running.filter(task => task.hands is not none)
      for task in in_hand {
        @reports[task.id].end = max(@reports[task.id].end, now) + 1m * minutes
      }

      for _, edit dues in @dues { dues.1 = max(dues.1, now) + 1m * minutes }
      from = if in_hand.is_empty() { @free_at(now) } else { max(now, @away_until else now) }
      @away_until = from + 1m * minutes
    }
    :wait(few) => wait(7m * few)
    :reset => {
      expect cook.delete("{tuesday}/progress").status() == 204
      (@reports, @goes_straight_on, @away_until) = (Map(), false, none)
    }
    :crash => { crash() }
  }
}

fn put_recipe(meera: TestClient, dish: Dish) -> Reply {
  meera.put("/recipes/{dish.name.text().percent_encode()}", json.encode(dish.recipe))
}

// The sample recipes have to be in already, since they make each flavor a known ingredient.
fn enter_tuesday(
  meera: TestClient,
  asha: TestClient,
  day: DrawnDay,
  kitchen: DrawnKitchen,
  hours: Few,
) -> Told {
  seven = audit.moment(on_tuesday("07:00:00"))
  told = Told {
    kitchen: kitchen.kitchen(),
    dishes: day.dishes(),
    orders: day.orders(),
    midnight: seven - 7h,
    start: seven,
    pickup: seven + 1h * hours + 30m,
  }

  expect asha.put("/kitchen", json.encode(told.kitchen)).status() == 200
  for dish in told.dishes { expect put_recipe(meera, dish).status() == 200 }

  orders = json.object().put("start", "07:00").put("pickup", "{(7 + hours).zero_pad(2)}:30")
  expect meera.put(ashas_tuesday, orders.put("orders", told.orders).finish()).status() == 200
  told
}

// What the coordinator does to a flavor in one of a drawn day's recipes.
type Rewording = rename | rename_in_last_step | remove
data RecipeEdit { dish: u8, flavor: Flavor, how: Rewording }
type RecipeEdits = List<RecipeEdit> where 1 <= it.size <= 5

fn reworded(recipe: Recipe, how: Rewording, was: Name, name: Name) -> Recipe {
  last = recipe.steps.find_last_where(step => step.adds.any(each => each.name.key == was))
  steps = List.filled_by(recipe.steps.size, at => {
    adds = recipe.steps[at].adds.filter_map(each => {
      if each.name.key != was or (how is :rename_in_last_step and at != last) { return each }
      if how is :remove { none } else { Ingredient { ..each, name: Spelling(name) } }
    })

    Step { ..recipe.steps[at], adds }
  })

  Recipe { ..recipe, steps, optional: steps.flat_map(step => step.adds.map(each => each.name.key)) }
}

test "whatever a cook reports, what she's shown keeps every rule" (
  day: DrawnDay,
  kitchen: DrawnKitchen,
  hours: Few,
  moves: Moves,
  begins_the_night_before: Bool,
) with scenarios {
  set_time_limit(120s)
  with_server(() => {
    (meera, asha) = (coordinator_with(sample_recipes), sign_up("asha"))
    var told = enter_tuesday(meera, asha, day, kitchen, hours)

    // Monday's orders are still to be cooked too, so they wait for Tuesday's once those are begun.
    order = day_of([tin_of(["rice"])])
    expect meera.put("/cooks/asha/days/2027-03-01", order).status() == 200
    if begins_the_night_before {
      wait(told.midnight - 10m - Clock.now())
      expect told.start_task(asha, shown_to(asha).tasks[0])
    } else {
      wait(told.start - 5m - Clock.now())
    }

    for at in 0..=moves.size {
      now = next_second()
      shown = shown_to(asha)
      told.audit(shown, now)
      monday_starts = moment_in(asha.get("/days/2027-03-01/tasks"), "tasks.0.start")
      expect monday_starts == shown.kitchen_free_at(now)
      if moves.get(at) is some(move) { told.make_move(asha, move, shown) }
    }
  })
}

test "however the recipes are reworded, each tin gets just what its customer meant" (
  day: DrawnDay,
  kitchen: DrawnKitchen,
  edits: RecipeEdits,
  has_begun: Bool,
) with scenarios {
  set_time_limit(120s)
  with_server(() => {
    (meera, asha) = (coordinator_with(sample_recipes), sign_up("asha"))
    var meant = enter_tuesday(meera, asha, day, kitchen, 4)
    if has_begun {
      expect asha.post("{tuesday}/tasks/0/start", "").status() == 200
    }

    for number, change in edits {
      at = Int(change.dish) % meant.dishes.size
      (was, name) = (named(change.flavor.name), named("new name {number}"))
      before = meant.dishes[at]
      after = Dish { ..before, recipe: reworded(before.recipe, change.how, was, name) }
      if put_recipe(meera, after).status() == 200 {
        meant.dishes[at] = after
        for edit order in meant.orders {
          if order.without.has(was) { order.without.add(name) }
        }
      } else {
        // A change is only refused for the sake of someone's order.
        expect after.recipe.has(name)
        expect meant.orders.any(order => order.portions.has(after.name) and order.without.has(was))
      }
    }

    expect asha.delete("{tuesday}/progress").status() == 204
    meant.audit_food(shown_to(asha).tasks)
  })
}
