// The batches, tasks and filling list that a day's orders become.
import json
import tasks
import server/scenarios
import ../filling_list { FillingList }
import ../samples { home_kitchen, named, thirty_orders }
import ./helpers {
  ashas_tuesday, day_of, is_ready_by, kitchen_of, new_cook, on_tuesday, only_simmered, outlook_in,
  recipe_of, set_scene, shown_to, sign_up, step_of, timetable_of, tin_of, tuesday, with_server,
}

test "a cook is offered her first task, with its amounts scaled" with scenarios {
  with_server(() => {
    (_, asha) = set_scene(thirty_orders())
    expect asha.get("/days").json_at("dates") == `["2027-03-02"]`
    expect asha.get("/days?from=2027-03-03").int_at("dates.size") == 0
    expect new_cook("bina").get(tuesday).status() == 404

    day = asha.get(tuesday)
    expect day.text_at("next.start") == on_tuesday("07:00:00")
    expect day.text_at("next.text") == "Rinse the dal" and day.int_at("next.portions") == 15
    expect day.json_at("next.add") == `[{"name":"toor dal","amount":750.00,"unit":"g"}]`

    tasks = asha.get("{tuesday}/tasks")
    expect tasks.contains("Before the garlic goes in, set aside 6 of these 15 portions")
    expect tasks.body.contains(`"unit":"tbsp"}],"leave_out":["garlic"]`)
  })
}

test "the plan follows the kitchen, and says when that can't make a dish" with scenarios {
  with_server(() => {
    (meera, asha) = set_scene(thirty_orders())
    expect asha.put("/kitchen", home_kitchen.replace("4000", "8000")).status() == 200
    expect asha.get(tuesday).int_at("next.portions") == 30
    expect asha.put("/kitchen", `{"burners":["left"],"pots":[]}`).status() == 200
    expect asha.get(tuesday).text_at("message") == "No pot is large enough for a portion of dal."

    _ = sign_up("bina")
    expect meera.put("/cooks/bina/days/2027-03-02", day_of(thirty_orders())).text_at("error")
      == "no_kitchen"
  })
}

test "the filling list says which batch each tin is filled from" with scenarios {
  with_server(() => {
    (meera, asha) = set_scene()
    var ravi = tin_of(["dal", "rice"], customer: "Ravi")
    ravi.portions[named("dal")] = 2
    leela = tin_of(["dal"], without: ["garlic"])
    expect meera.put(ashas_tuesday, day_of([ravi, leela])).status() == 200

    list = json.decode<FillingList>(asha.get("{tuesday}/tins").body)
    lines = list.tins.flat_map(tin => tin.items.map(item => {
      "tin {tin.tin}, {tin.customer}: {item.portions} {item.dish} from batch {item.batch}"
    }))

    expect lines == [
      "tin 1, Ravi: 2 dal from batch 1",
      "tin 1, Ravi: 1 rice from batch 3",
      "tin 2, Leela: 1 dal from batch 2",
    ]

    timetable = asha.get("{tuesday}/tasks")
    expect timetable.contains("set aside 1 of these 3 portions in a bowl, as batch 2.")
    expect timetable.body.contains(`"fill":[{"tin":2,"customer":"Leela","portions":1}]`)
    expect not list.tins[0].items[0].is_filled
  })
}

test "leaving the onion out of one salad doesn't split the dal" with scenarios {
  with_server(() => {
    recipes = [
      ("dal", recipe_of([step_of("Simmer", :simmer, 20, adds: ["garlic"])])),
      ("salad", recipe_of([step_of("Prep", :prep, 2, adds: ["onion"])])),
    ]

    (meera, asha) = set_scene(recipes: recipes, kitchen: kitchen_of([3_000, 3_000]))
    tins = List.filled_by(30, at => tin_of(["dal", "salad"], without: match at + 1 {
      1..=15 => ["garlic"]
      30 => ["onion"]
      else => []
    }))

    expect meera.put(ashas_tuesday, day_of(tins, pickup: "07:40")).status() == 200
    expect outlook_in(asha.get(tuesday)) == ("on_time", 0, on_tuesday("07:27:00"))
    simmers = shown_to(asha).tasks.filter(task => task.burner is not none)
    expect simmers.map(task => (task.portions, task.add.size)) == [(15, 1), (15, 0)]
  })
}

test "writing dal before rice costs nothing" with scenarios {
  with_server(() => {
    recipes = [
      ("rice", recipe_of([step_of("Simmer", :simmer, 20)])),
      ("dal", recipe_of([step_of("Simmer", :simmer, 20), step_of("Stir", :stir, 5)])),
    ]

    (meera, asha) = set_scene(recipes: recipes, kitchen: kitchen_of([2_000, 2_000, 3_000]))

    timetables = [["dal", "rice"], ["rice", "dal"]].map(dishes => {
      tins = List.filled(30, tin_of([dishes[0], dishes[1]]))
      expect meera.put(ashas_tuesday, day_of(tins, pickup: "08:15")).status() == 200
      day = asha.get(tuesday)
      expect day.text_at("outlook.status") == "on_time" and is_ready_by(day, "08:02:40")
      timetable_of(asha)
    })

    expect timetables[0] == timetables[1]
  })
}

test "dishes that tie go by the first tin that has each, and then by name" with scenarios {
  with_server(() => {
    recipes = [("dal", only_simmered), ("rice", only_simmered)]
    (meera, asha) = set_scene(recipes: recipes, kitchen: kitchen_of([3_000]))
    for (orders, first) in [
      (day_of([tin_of(["rice"], 6), tin_of(["dal"], 6)]), "rice"),
      (day_of([tin_of(["rice", "dal"], 6)]), "dal"),
    ] {
      expect meera.put("/cooks/asha/days/2030-03-04", orders).status() == 200
      day = asha.get("/days/2030-03-04")
      expect day.int_at("next.id") == 0 and day.text_at("next.dish") == first
      expect day.text_at("outlook.ready_at") == "2030-03-04T07:44:00+05:30"
    }
  })
}
