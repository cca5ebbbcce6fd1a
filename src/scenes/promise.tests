// A cook who takes each offer finishes when she was told. punctuality.tests tries that on generated
// days.
import json
import server/scenarios { Reply, TestClient }
import ../day_view { DayView }
import ../samples { thirty_orders }
import ./helpers {
  ashas_tuesday, crash, day_of, follow_the_guide, is_ready_by, kitchen_of, moment_in, on_tuesday,
  outlook_in, post_at, recipe_of, set_scene, step_of, tin_of, tuesday, wait_until, with_server,
}

// Starts each task that's offered for this time of day, and returns the last reply.
fn take_offers_at(time_of_day: Str, cook: TestClient) -> Reply {
  var day = cook.get(tuesday)
  while day.text_at("next.start") == on_tuesday("{time_of_day}:00") {
    day = post_at(time_of_day, cook, "{tuesday}/tasks/{day.int_at("next.id")}/start")
  }

  day
}

// Returns a cook who has started three tasks at 07:00, and the paths of the two that are due at
// 07:10, which are a simmer of dal and the rice's prep.
fn three_dishes_on() -> (TestClient, Text, Text) {
  recipes = [
    ("dal", recipe_of([step_of("Simmer", :simmer, 10)])),
    ("rice", recipe_of([step_of("Prep", :prep, 10), step_of("Simmer", :simmer, 25)])),
    ("sabzi", recipe_of([step_of("Simmer", :simmer, 15), step_of("Stir", :stir, 10)])),
  ]

  (meera, asha) = set_scene(recipes: recipes, kitchen: kitchen_of([6_000, 6_000, 3_000]))
  tins = List.filled(30, tin_of(["dal", "rice", "sabzi"]))
  expect meera.put(ashas_tuesday, day_of(tins, pickup: "07:55")).status() == 200

  day = take_offers_at("07:00", asha)
  expect outlook_in(day) == ("on_time", 0, on_tuesday("07:44:30"))
  running = json.decode<DayView>(day.body).running.sorted_by(task => task.dish.as_str())
  expect running.map(task => "{task.portions} {task.dish}") == ["15 dal", "30 rice", "30 sabzi"]
  (asha, "{tuesday}/tasks/{running[0].id}", "{tuesday}/tasks/{running[1].id}")
}

test "a cook who follows the guide has her thirty tins ready when it said" with scenarios {
  with_server(() => {
    (_, asha) = set_scene(thirty_orders())
    promised = moment_in(asha.get(tuesday), "outlook.ready_at")
    wait_until("06:59")
    day = follow_the_guide(asha)
    expect day.text_at("outlook.status") == "finished"
    expect moment_in(day, "outlook.ready_at") <= promised
    expect asha.get("{tuesday}/tins").body.count(`"is_filled":true`) == 90
  })
}

test "finishing the dal a minute early doesn't make her late" with scenarios {
  restarts = each(false, true)
  with_server(() => {
    (asha, simmer, _) = three_dishes_on()
    wait_until("07:05")
    if restarts { crash() }

    day = post_at("07:09", asha, "{simmer}/done")
    expect day.text_at("outlook.status") == "on_time" and is_ready_by(day, "07:44:30")
    if restarts { crash() }

    expect is_ready_by(follow_the_guide(asha), "07:44:30")
  })
}

test "taking an offer between two reports that are due together doesn't make her late"
    with scenarios {
  with_server(() => {
    (asha, simmer, prep) = three_dishes_on()
    _ = post_at("07:10", asha, "{simmer}/done")
    _ = take_offers_at("07:10", asha)
    _ = post_at("07:10", asha, "{prep}/done")
    expect is_ready_by(follow_the_guide(asha), "07:44:30")
  })
}

test "a delay of one minute doesn't make her late by more" with scenarios {
  with_server(() => {
    (asha, _, prep) = three_dishes_on()
    expect is_ready_by(post_at("07:05", asha, "{prep}/delay", `{"minutes":1}`), "07:45:30")
    expect is_ready_by(follow_the_guide(asha), "07:45:30")
  })
}
