// A cook takes back a "done".
import tasks
import server/scenarios { Reply, TestClient, anonymous, stored_rows, wait }
import ../samples { beans }
import ./helpers {
  crash, day_of, kitchen_of, new_cook, on_tuesday, outlook_in, post_at, recipe_of,
  refusal_to_take_back, set_scene, shown_to, step_of, tin_of, tuesday, wait_until, with_server,
}

const dal_simmer = "{tuesday}/tasks/0"
const dal_stir = "{tuesday}/tasks/1"
const dal_filling = "{tuesday}/tasks/2"
const rice_simmer = "{tuesday}/tasks/3"

// Sets the scene with one tin of these dishes, and has Asha start to simmer her dal at 07:00.
fn simmering_dal(dishes: [Text] = ["dal"], pickup: Str = "10:00") -> (TestClient, TestClient) {
  recipes = [
    ("dal", recipe_of([step_of("Simmer", :simmer, 20), step_of("Stir", :stir, 4)])),
    ("rice", recipe_of([step_of("Boil", :simmer, 18)])),
  ]

  (meera, asha) = set_scene([tin_of(dishes, 6)], pickup, recipes, kitchen_of([3_000, 4_000]))
  _ = post_at("07:00", asha, "{dal_simmer}/start")
  (meera, asha)
}

fn take_back_at(time_of_day: Str, cook: TestClient, task: Str) -> Reply {
  wait_until(time_of_day)
  reply = cook.delete("{task}/done")
  expect reply.status() == 200 and reply.body == cook.get(tuesday).body
  reply
}

fn times_of(cook: TestClient, id: Int) -> Text {
  task = shown_to(cook).tasks.first_where(task => task.id == id) else panic("that's no task")
  "{task.status.name} from {task.start[11..19]} to {task.end[11..19]}"
}

// She keeps to the timetable, but reports the filling done a minute early.
fn finish_dal(cook: TestClient) -> Reply {
  _ = post_at("07:20", cook, "{dal_simmer}/done")
  _ = post_at("07:20", cook, "{dal_stir}/start")
  _ = post_at("07:24", cook, "{dal_stir}/done")
  _ = post_at("07:24", cook, "{dal_filling}/start")
  post_at("07:25", cook, "{dal_filling}/done")
}

fn cook_at_once(cook: TestClient, day: Str, ids: [Int]) {
  for id in ids {
    for report in ["start", "done"] {
      expect cook.post("{day}/tasks/{id}/{report}", "").status() == 200
    }
  }
}

test "a simmer that's taken back is running as it was, and the stir has to wait" with scenarios {
  with_server(() => {
    (_, asha) = simmering_dal()
    before = asha.get(tuesday).json_at("running")
    expect post_at("07:05", asha, "{dal_simmer}/done").text_at("outlook.ready_at")
      == on_tuesday("07:11:00")

    day = take_back_at("07:06", asha, dal_simmer)
    expect day.json_at("running") == before
    expect times_of(asha, 0) == "running from 07:00:00 to 07:20:00"
    expect day.text_at("next.text") == "Stir"
      and day.text_at("next.start") == on_tuesday("07:20:00")
    expect day.text_at("outlook.ready_at") == on_tuesday("07:26:00")
    expect asha.post("{dal_stir}/start", "").text_at("error") == "not_ready"
  })
}

test "a task that's taken back has its delays, even after a restart" with scenarios {
  with_server(() => {
    (meera, asha) = simmering_dal(pickup: "07:30")
    _ = post_at("07:02", asha, "{dal_simmer}/delay", `{"minutes":10}`)
    expect post_at("07:05", asha, "{dal_simmer}/done").text_at("outlook.status") == "on_time"
    crash()

    expect take_back_at("07:06", asha, dal_simmer).text_at("running.0.end")
      == on_tuesday("07:30:00")
    for _ in 0..2 {
      day = asha.get(tuesday)
      expect outlook_in(day) == ("late", 6, on_tuesday("07:36:00"))
      expect meera.get("/overview/2027-03-02").json_at("cooks.0.outlook") == day.json_at("outlook")
      crash()
    }

    // It can be delayed, done and taken back again.
    _ = post_at("07:10", asha, "{dal_simmer}/delay", `{"minutes":5}`)
    _ = post_at("07:11", asha, "{dal_simmer}/done")
    expect take_back_at("07:12", asha, dal_simmer).text_at("running.0.end")
      == on_tuesday("07:35:00")
  })
}

test "a task that's taken back after it was due is overdue" with scenarios {
  with_server(() => {
    (_, asha) = simmering_dal()
    _ = post_at("07:05", asha, "{dal_simmer}/done")
    day = take_back_at("07:25", asha, dal_simmer)
    expect day.text_at("running.0.status") == "overdue"
    expect day.text_at("outlook.ready_at") == on_tuesday("07:31:01")

    expect post_at("07:27", asha, "{dal_simmer}/done").text_at("outlook.ready_at")
      == on_tuesday("07:33:00")
    expect times_of(asha, 0) == "done from 07:00:00 to 07:27:00"
  })
}

test "taking back the last filling reopens the day" with scenarios {
  with_server(() => {
    (_, asha) = simmering_dal()
    expect finish_dal(asha).text_at("outlook.status") == "finished"
    wait(30s)
    expect outlook_in(asha.delete("{dal_filling}/done")) == ("on_time", 0, on_tuesday("07:26:00"))
    expect not shown_to(asha).list.tins[0].items[0].is_filled
    expect post_at("07:26", asha, "{dal_filling}/done").text_at("outlook.status") == "finished"

    wait(72h)
    expect asha.delete("{dal_filling}/done").text_at("running.0.status") == "overdue"
  })
}

test "a task can be taken back though another was reported after it" with scenarios {
  with_server(() => {
    (_, asha) = simmering_dal(["dal", "rice"])
    _ = post_at("07:00", asha, "{rice_simmer}/start")
    _ = post_at("07:18", asha, "{dal_simmer}/done")
    _ = post_at("07:18", asha, "{rice_simmer}/done")
    expect take_back_at("07:19", asha, dal_simmer).text_at("outlook.ready_at")
      == on_tuesday("07:27:00")
    expect times_of(asha, 0) == "running from 07:00:00 to 07:20:00"
    expect times_of(asha, 3) == "done from 07:00:00 to 07:18:00"
  })
}

test "a task that isn't done can't be taken back" with scenarios {
  with_server(() => {
    (_, asha) = simmering_dal()
    expect refusal_to_take_back(asha, dal_simmer) == "not_done"
    expect refusal_to_take_back(asha, dal_stir) == "not_done"
    _ = post_at("07:05", asha, "{dal_simmer}/done")
    _ = take_back_at("07:06", asha, dal_simmer)
    expect refusal_to_take_back(asha, dal_simmer) == "not_done"

    before = stored_rows("days")
    expect asha.delete("{tuesday}/tasks/99/done").status() == 404 and stored_rows("days") == before

    expect asha.delete("{tuesday}/progress").status() == 204
    expect refusal_to_take_back(asha, dal_simmer) == "not_done"
    expect refusal_to_take_back(asha, "{tuesday}/tasks/99") == "not_done"
  })
}

test "a task can't be taken back once the next has been started" with scenarios {
  with_server(() => {
    (_, asha) = simmering_dal()
    _ = post_at("07:20", asha, "{dal_simmer}/done")
    _ = post_at("07:20", asha, "{dal_stir}/start")
    expect refusal_to_take_back(asha, dal_simmer) == "moved_on"
    _ = post_at("07:24", asha, "{dal_stir}/done")
    expect refusal_to_take_back(asha, dal_simmer) == "moved_on"
  })
}

test "taking back a simmer doesn't end her own delay" with scenarios {
  with_server(() => {
    (_, asha) = simmering_dal()
    _ = post_at("07:05", asha, "{dal_simmer}/done")
    _ = post_at("07:06", asha, "{tuesday}/delay", `{"minutes":30}`)
    day = take_back_at("07:06", asha, dal_simmer)
    expect day.text_at("running.0.end") == on_tuesday("07:20:00")
    expect day.text_at("next.start") == on_tuesday("07:36:00")
    expect day.text_at("outlook.ready_at") == on_tuesday("07:42:00")
  })
}

test "work by hand that's taken back while she's away has her delay, and has it once"
    with scenarios {
  reports = each(["tasks/0/done", "delay"], ["delay", "tasks/0/done"])
  with_server(() => {
    roti = recipe_of([step_of("Roll", :stir, 20)])
    (_, asha) = set_scene([tin_of(["roti"], 6)], pickup: "07:40", recipes: [("roti", roti)])
    _ = post_at("07:00", asha, "{tuesday}/tasks/0/start")
    for report in reports {
      _ = post_at("07:05", asha, "{tuesday}/{report}", `{"minutes":30}`)
    }

    day = take_back_at("07:30", asha, "{tuesday}/tasks/0")
    expect day.text_at("running.0.end") == on_tuesday("07:50:00")
    expect outlook_in(day) == ("late", 12, on_tuesday("07:52:00"))
  })
}

test "work by hand that's taken back once she's back is due when it was before" with scenarios {
  (time_of_day, times) = each(
    ("07:16", "running from 07:00:00 to 07:20:00"),
    ("07:21", "overdue from 07:00:00 to 07:21:01"),
  )
  with_server(() => {
    roti = recipe_of([step_of("Roll", :stir, 20)])
    (_, asha) = set_scene([tin_of(["roti"], 6)], pickup: "10:00", recipes: [("roti", roti)])
    _ = post_at("07:00", asha, "{tuesday}/tasks/0/start")
    _ = post_at("07:05", asha, "{tuesday}/tasks/0/done")
    _ = post_at("07:05", asha, "{tuesday}/delay", `{"minutes":10}`)
    _ = take_back_at(time_of_day, asha, "{tuesday}/tasks/0")
    expect times_of(asha, 0) == times
  })
}

test "taking back the evening's work doesn't bring the morning forward" with scenarios {
  (is_held_up, next) = each((false, "07:00:00"), (true, "07:30:00"))
  with_server(() => {
    (_, asha) = set_scene([tin_of(["beans"], 6)], pickup: "08:00", recipes: [("beans", beans)])
    for report in ["0/start", "0/done"] {
      expect asha.post("{tuesday}/tasks/{report}", "").status() == 200
    }

    if is_held_up {
      expect asha.post("{tuesday}/delay", `{"minutes":30}`).status() == 200
    }

    day = take_back_at("06:00", asha, "{tuesday}/tasks/0")
    expect day.text_at("running.0.end") == on_tuesday(if is_held_up { next } else { "06:00:01" })
    expect day.text_at("next.start") == on_tuesday(next)
    expect day.text_at("outlook.status") == "late"
  })
}

test "a simmer can't be taken back once the rice has had its burner" with scenarios {
  with_server(() => {
    (_, asha) = simmering_dal(["dal", "rice"])
    _ = post_at("07:05", asha, "{dal_simmer}/done")
    expect post_at("07:05", asha, "{rice_simmer}/start").text_at("running.0.burner") == "left"
    expect refusal_to_take_back(asha, dal_simmer) == "in_use"
    _ = post_at("07:10", asha, "{rice_simmer}/done")
    expect refusal_to_take_back(asha, dal_simmer) == "in_use"
  })
}

test "a filling can't be taken back once its pot was reused, even in the same second"
    with scenarios {
  with_server(() => {
    (_, asha) = simmering_dal(["dal", "rice"])
    _ = post_at("07:20", asha, "{dal_simmer}/done")
    cook_at_once(asha, tuesday, [1, 2])
    expect asha.post("{rice_simmer}/start", "").text_at("running.0.pot") == "pot 0"
    expect refusal_to_take_back(asha, dal_filling) == "in_use"
    expect asha.post("{rice_simmer}/done", "").status() == 200
    expect refusal_to_take_back(asha, dal_filling) == "in_use"
    cook_at_once(asha, tuesday, [4])
    expect refusal_to_take_back(asha, dal_filling) == "in_use"

    expect times_of(asha, 4) == "done from 07:20:00 to 07:20:00"
    _ = take_back_at("07:20", asha, "{tuesday}/tasks/4")
  })
}

test "a finished day isn't reopened once another has had the kitchen" with scenarios {
  other = each("/days/2027-03-01", "/days/2027-03-03")
  with_server(() => {
    (meera, asha) = simmering_dal()
    expect meera.put("/cooks/asha{other}", day_of([tin_of(["rice"], 6)])).status() == 200
    _ = finish_dal(asha)
    _ = post_at("07:25", asha, "{other}/tasks/0/start")
    expect refusal_to_take_back(asha, dal_filling) == "other_day"
    expect refusal_to_take_back(asha, dal_stir) == "moved_on"

    _ = post_at("07:25", asha, "{other}/tasks/0/done")
    cook_at_once(asha, other, [1])
    expect refusal_to_take_back(asha, dal_filling) == "other_day"

    // The day that had it last can be reopened.
    expect asha.delete("{other}/tasks/1/done").status() == 200
    expect asha.delete("{other}/progress").status() == 204
    _ = take_back_at("07:30", asha, dal_filling)
    expect asha.get(other).text_at("waiting_for") == "2027-03-02"
  })
}

test "another cook's later day doesn't keep hers from being reopened" with scenarios {
  with_server(() => {
    (meera, asha) = simmering_dal()
    bina = new_cook("bina")
    expect meera.put("/cooks/bina/days/2027-03-03", day_of([tin_of(["rice"], 6)])).status() == 200
    _ = finish_dal(asha)
    cook_at_once(bina, "/days/2027-03-03", [0, 1])
    _ = take_back_at("07:26", asha, dal_filling)
    _ = post_at("07:27", asha, "{dal_filling}/done")
    expect bina.delete("/days/2027-03-03/tasks/1/done").status() == 200
  })
}

test "when one phone takes back a task as another starts the next, only one of them does"
    with scenarios {
  rival = each(dal_stir, rice_simmer)
  with_server(() => {
    (_, asha) = simmering_dal(["dal", "rice"])
    _ = post_at("07:05", asha, "{dal_simmer}/done")
    statuses = simulate(only: [], () => tasks.map_index(2, at => {
      (if at == 0 {
        asha.delete("{dal_simmer}/done")
      } else {
        asha.post("{rival}/start", "")
      }).status()
    }))

    // The rice can have the other burner, if the dal has its own back first.
    expect statuses.sorted() == [200, 409] or (rival == rice_simmer and statuses == [200, 200])
    burners = shown_to(asha).day.running.map(task => task.burner else "")
    expect burners.sorted() == if statuses.has(409) { ["left"] } else { ["left", "right"] }
  })
}

test "whatever fails, an acknowledged taking back is kept, and a retry gets the same answer"
    with scenarios {
  with_server(() => {
    (_, asha) = simmering_dal()
    _ = post_at("07:05", asha, "{dal_simmer}/done")
    phone = asha.with_header("idempotency-key", "my mistake")
    reply = simulate(() => phone.delete("{dal_simmer}/done"))
    if reply.end is :status(200) { expect asha.get(tuesday).int_at("running.size") == 1 }
    expect phone.delete("{dal_simmer}/done").status() == 200
    expect asha.get(tuesday).int_at("running.size") == 1
  })
}

test "only the cook herself can take back her report" with scenarios {
  with_server(() => {
    (meera, asha) = simmering_dal()
    _ = post_at("07:05", asha, "{dal_simmer}/done")
    bina = new_cook("bina")
    expect meera.put("/cooks/bina/days/2027-03-02", day_of([tin_of(["dal"], 6)])).status() == 200
    statuses = [anonymous(), meera, bina].map(other => other.delete("{dal_simmer}/done").status())
    expect statuses == [401, 404, 409]
    expect times_of(asha, 0) == "done from 07:00:00 to 07:05:00"
  })
}
