// Delays, and the warning that the tins will be late.
import server/scenarios { wait }
import ../recipe { Work }
import ../samples { beans, thirty_orders }
import ./helpers {
  Weekday, ashas_tuesday, day_of, kitchen_of, moment_in, on_tuesday, only_simmered, outlook_in,
  recipe_of, rinse, set_scene, step_of, tin_of, tuesday, wait_until, with_server,
}

test "the coordinator and the cook are warned the day before that the work won't fit"
    with scenarios {
  with_server(() => {
    (meera, asha) = set_scene(thirty_orders())
    expect asha.get(tuesday).text_at("outlook.ready_at") == on_tuesday("08:25:20")
    expect asha.get(tuesday).text_at("outlook.status") == "on_time"
    expect meera.put(ashas_tuesday, day_of(thirty_orders(), pickup: "08:29")).text_at("status")
      == "tight"
    expect meera.put(ashas_tuesday, day_of(thirty_orders(), pickup: "08:25")).text_at("status")
      == "late"
    expect asha.get(tuesday).text_at("outlook.warning")
      == "Running 1 minute late: 4 tins will miss the pickup."

    // The dal without chilli is finished last.
    expect asha.get(tuesday).json_at("outlook.late_tins") == "[7,14,21,28]"
  })
}

test "a cook who reports nothing is warned as time runs out" with scenarios {
  with_server(() => {
    (_, asha) = set_scene(thirty_orders())
    wait_until("06:59")
    expect asha.post("{rinse}/start", "").text_at("outlook.status") == "on_time"
    wait(2h)
    day = asha.get(tuesday)
    expect day.text_at("running.0.status") == "overdue" and day.text_at("outlook.status") == "late"
    expect day.text_at("outlook.pickup") == on_tuesday("10:00:00")
  })
}

test "a reported delay brings the warning at once" with scenarios {
  with_server(() => {
    (_, asha) = set_scene(thirty_orders(), pickup: "09:44")
    wait_until("06:59")
    expect asha.post("{rinse}/delay", `{"minutes":5}`).text_at("error") == "not_running"
    due = moment_in(asha.post("{rinse}/start", ""), "running.0.end")
    expect asha.post("{rinse}/delay", `{"minutes":0}`).status() == 400

    day = asha.post("{rinse}/delay", `{"minutes":90}`)
    expect moment_in(day, "running.0.end") == due + 90m and day.text_at("outlook.status") == "late"
    expect asha.post("{rinse}/done", "").text_at("outlook.status") == "on_time"
  })
}

test "a cook who is held up is offered nothing until she's back" with scenarios {
  with_server(() => {
    (_, asha) = set_scene(thirty_orders(), pickup: "09:44")
    day = asha.post("{tuesday}/delay", `{"minutes":90}`)
    expect day.text_at("next.start") == on_tuesday("08:30:00")
    expect day.int_at("outlook.minutes_late") == 12

    wait_until("06:59")
    expect asha.post("{rinse}/start", "").text_at("outlook.status") == "on_time"
  })
}

test "work done the evening before doesn't hide a late morning" with scenarios {
  with_server(() => {
    (_, asha) = set_scene([tin_of(["beans"], 6)], pickup: "08:00", recipes: [("beans", beans)])
    wait_until("20:00", on: :monday)
    expect asha.post("{tuesday}/tasks/0/start", "").status() == 200
    wait_until("20:05", on: :monday)
    evening = asha.post("{tuesday}/tasks/0/done", "")
    expect outlook_in(evening) == ("late", 32, on_tuesday("08:32:00"))
    expect evening.text_at("next.text") == "Boil"
    expect evening.text_at("next.start") == on_tuesday("07:00:00")

    wait_until("06:00")
    morning = asha.post("{tuesday}/tasks/1/start", "")
    expect outlook_in(morning) == ("on_time", 0, on_tuesday("07:32:00"))
  })
}

test "she goes straight on once she reports a task after midnight in Mumbai" with scenarios {
  (weekday, done, next) =
    each((Weekday.monday, "23:59", "07:00:00"), (Weekday.tuesday, "00:00", "00:00:00"))
  with_server(() => {
    (_, asha) = set_scene([tin_of(["beans"], 6)], pickup: "08:00", recipes: [("beans", beans)])
    expect asha.post("{tuesday}/tasks/0/start", "").status() == 200
    wait_until(done, on: weekday)
    expect asha.post("{tuesday}/tasks/0/done", "").text_at("next.start") == on_tuesday(next)
  })
}

test "her own delay holds up the task in her hands, and not a pot that's simmering" with scenarios {
  (work, end, status, minutes_late, ready_at) =
    each((Work.stir, "07:50", "late", 12, "07:52"), (Work.simmer, "07:20", "tight", 0, "07:32"))
  with_server(() => {
    roti = recipe_of([step_of("Roll", work, 20)])
    (_, asha) = set_scene([tin_of(["roti"], 6)], pickup: "07:40", recipes: [("roti", roti)])
    wait_until("07:00")
    expect asha.post("{tuesday}/tasks/0/start", "").status() == 200
    day = asha.post("{tuesday}/delay", `{"minutes":30}`)
    expect day.text_at("running.0.end") == on_tuesday("{end}:00")
    expect outlook_in(day) == (status, minutes_late, on_tuesday("{ready_at}:00"))
  })
}

test "a delay the evening before is the morning's, unless she has a task in her hands"
    with scenarios {
  with_server(() => {
    (_, asha) = set_scene([tin_of(["beans"], 6)], pickup: "10:00", recipes: [("beans", beans)])
    wait_until("20:00", on: :monday)
    expect asha.post("{tuesday}/tasks/0/start", "").status() == 200
    busy = asha.post("{tuesday}/delay", `{"minutes":30}`)
    expect busy.text_at("running.0.end") == "2027-03-01T20:35:00+05:30"
    expect busy.text_at("next.start") == on_tuesday("07:00:00")

    wait_until("20:35", on: :monday)
    expect asha.post("{tuesday}/tasks/0/done", "").status() == 200
    idle = asha.post("{tuesday}/delay", `{"minutes":30}`)
    expect idle.text_at("next.start") == on_tuesday("07:30:00")
  })
}

test "a day is late if another has the kitchen until after its pickup" with scenarios {
  with_server(() => {
    (meera, asha) = set_scene(thirty_orders())
    chana = recipe_of([step_of("Soak", :rest, 1_200)])
    expect meera.put("/recipes/chana", chana).status() == 200
    order = day_of([tin_of(["chana"])])
    expect meera.put("/cooks/asha/days/2027-03-03", order).status() == 200
    expect asha.post("/days/2027-03-03/tasks/0/start", "").status() == 200

    expect asha.post("{rinse}/start", "").text_at("error") == "other_day"
    expect asha.get(tuesday).text_at("outlook.status") == "late"
    expect meera.get("/overview/2027-03-02").text_at("cooks.0.outlook.status") == "late"

    expect asha.delete("/days/2027-03-03/progress").status() == 204
    expect asha.get(tuesday).text_at("outlook.status") == "on_time"
  })
}

test "her delays before she begins add up, and outlast new orders but not a reset" with scenarios {
  with_server(() => {
    (meera, asha) = set_scene(recipes: [("dal", only_simmered)], kitchen: kitchen_of([3_000]))
    day = "/days/2030-03-04"
    planned = meera.put("/cooks/asha{day}", day_of([tin_of(["dal"], 6)]))
    expect planned.text_at("ready_at") == "2030-03-04T07:22:00+05:30"

    expect asha.post("{day}/delay", `{"minutes":10}`).status() == 200
    held_up = asha.post("{day}/delay", `{"minutes":5}`)
    expect held_up.text_at("next.start") == "2030-03-04T07:15:00+05:30"
    expect held_up.text_at("outlook.ready_at") == "2030-03-04T07:37:00+05:30"
    expect asha.post("{day}/delay", `{"minutes":1441}`).status() == 400

    doubled = meera.put("/cooks/asha{day}", day_of([tin_of(["dal"], 12)]))
    expect doubled.text_at("ready_at") == "2030-03-04T07:38:00+05:30"
    expect asha.delete("{day}/progress").status() == 204
    expect asha.get(day).text_at("outlook.ready_at") == "2030-03-04T07:23:00+05:30"
  })
}
