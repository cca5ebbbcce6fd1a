// Each step is done in a pot of its kind, or in a bowl.
import server/scenarios
import ../samples { chapati, cooker_dal, home_kitchen, labeled_kitchen, named }
import ./helpers {
  ashas_tuesday, day_of, follow_the_guide, on_tuesday, recipe_of, set_scene, shown_to, step_of,
  timetable_of, tin_of, tuesday, wait_until, with_server,
}

const recipes_with_kinds: List<(Str, Text)> = [
  ("dal", cooker_dal),
  ("chapati", chapati),
  ("rice", recipe_of([step_of("Boil", :simmer, 18)])),
  ("kheer", recipe_of([step_of("Boil", :simmer, 18)])),
  (
    "chana",
    recipe_of([
      step_of("Simmer", :simmer, 10, pot_kind: "pressure cooker"),
      step_of("Simmer", :simmer, 5, pot_kind: "kadai"),
    ]),
  ),
  (
    "korma",
    recipe_of([
      step_of("Simmer", :simmer, 10, pot_kind: "kadai"),
      step_of("Simmer", :simmer, 5, pot_kind: "pressure cooker"),
    ]),
  ),
]

test "dal is simmered in the cooker, emptied out, and stirred in the patila" with scenarios {
  with_server(() => {
    (meera, asha) = set_scene(recipes: recipes_with_kinds, kitchen: labeled_kitchen)
    expect meera.put(ashas_tuesday, day_of([tin_of(["dal"], 6)])).status() == 200
    expect timetable_of(asha) == [
      "07:00:00 to 07:20:00, 6 dal in cooker: Simmer",
      "07:20:00 to 07:30:00, 6 dal in cooker: Rest",
      "07:30:00 to 07:32:00, 6 dal in cooker: Empty",
      "07:32:00 to 07:36:00, 6 dal in patila: Stir",
      "07:36:00 to 07:38:00, 6 dal in patila: Fill",
    ]

    emptying = shown_to(asha).tasks[2]
    expect emptying.text == "Empty the pot into a bowl, and rinse the pot."
    expect emptying.hands == 1 and emptying.burner is none
  })
}

test "portions without garlic are set aside from the bowl" with scenarios {
  with_server(() => {
    (meera, asha) = set_scene(recipes: recipes_with_kinds, kitchen: labeled_kitchen)
    ravi = tin_of(["dal"], 4, customer: "Ravi")
    leela = tin_of(["dal"], 2, without: ["garlic"])
    expect meera.put(ashas_tuesday, day_of([ravi, leela])).status() == 200
    expect timetable_of(asha)[2..] == [
      "07:30:00 to 07:32:00, 6 dal in cooker: Empty",
      "07:32:00 to 07:33:00, 6 dal in no pot: Before",
      "07:33:00 to 07:37:00, 4 dal in patila: Stir",
      "07:37:00 to 07:41:00, 2 dal in cooker: Leave",
      "07:41:00 to 07:42:40, 4 dal in patila: Fill",
      "07:42:40 to 07:44:00, 2 dal in cooker: Fill",
    ]

    expect shown_to(asha).tasks.filter_map(task => task.add.first()?.amount) == [4]
  })
}

test "each batch fits the cooker, and waits until that has been emptied" with scenarios {
  with_server(() => {
    (meera, asha) = set_scene(recipes: recipes_with_kinds, kitchen: labeled_kitchen)
    outlook = meera.put(ashas_tuesday, day_of([tin_of(["dal"], 20)]))
    expect outlook.text_at("ready_at") == on_tuesday("08:10:40")
    expect timetable_of(asha).filter(line => line.ends_with("Simmer")) == [
      "07:00:00 to 07:20:00, 10 dal in cooker: Simmer",
      "07:32:00 to 07:52:00, 10 dal in cooker: Simmer",
    ]

    second_simmer = "{tuesday}/tasks/5/start"
    for report in ["0/start", "0/done", "1/start", "1/done", "2/start"] {
      expect asha.post("{tuesday}/tasks/{report}", "").status() == 200
      refused = asha.post(second_simmer, "")
      expect refused.status() == 409 and refused.text_at("error") == "in_use"
    }

    expect asha.post("{tuesday}/tasks/2/done", "").status() == 200
    expect asha.post(second_simmer, "").text_at("running.0.pot") == "cooker"
  })
}

test "an emptying is delayed and held up like other work by hand" with scenarios {
  with_server(() => {
    (meera, asha) = set_scene(recipes: recipes_with_kinds, kitchen: labeled_kitchen)
    expect meera.put(ashas_tuesday, day_of([tin_of(["dal"], 20)])).status() == 200
    wait_until("07:30")
    for report in ["0/start", "0/done", "1/start", "1/done", "2/start"] {
      expect asha.post("{tuesday}/tasks/{report}", "").status() == 200
    }

    delayed = asha.post("{tuesday}/tasks/2/delay", `{"minutes":3}`)
    expect delayed.text_at("running.0.end") == on_tuesday("07:35:00")
    expect asha.post("{tuesday}/delay", `{"minutes":10}`).status() == 200
    lines = timetable_of(asha)
    expect lines.has("07:30:00 to 07:45:00, 10 dal in cooker: Empty")
    expect lines.has("07:45:00 to 08:05:00, 10 dal in cooker: Simmer")
  })
}

test "dough rests in a bowl, and has the tawa only while it's roasted" with scenarios {
  with_server(() => {
    (meera, asha) = set_scene(recipes: recipes_with_kinds, kitchen: labeled_kitchen)
    expect meera.put(ashas_tuesday, day_of([tin_of(["chapati"], 6)])).status() == 200
    expect timetable_of(asha) == [
      "07:00:00 to 07:10:00, 6 chapati in no pot: Knead",
      "07:10:00 to 07:25:00, 6 chapati in no pot: Rest",
      "07:25:00 to 07:45:00, 6 chapati in tawa: Roast",
      "07:45:00 to 07:47:00, 6 chapati in tawa: Empty",
      "07:47:00 to 07:49:00, 6 chapati in no pot: Butter",
      "07:49:00 to 07:50:00, 6 chapati in no pot: Fill",
    ]

    expect shown_to(asha).tasks[5].text == "Fill the tins."
  })
}

test "the cooker is spared until the patila is taken" with scenarios {
  with_server(() => {
    (meera, asha) = set_scene(recipes: recipes_with_kinds, kitchen: labeled_kitchen)
    expect meera.put(ashas_tuesday, day_of([tin_of(["rice", "kheer"], 2)])).status() == 200
    expect timetable_of(asha) == [
      "07:00:00 to 07:18:00, 2 kheer in patila: Boil",
      "07:00:00 to 07:18:00, 2 rice in cooker: Boil",
      "07:18:00 to 07:19:20, 2 kheer in patila: Fill",
      "07:19:20 to 07:20:40, 2 rice in cooker: Fill",
    ]

    expect meera.put(ashas_tuesday, day_of([tin_of(["rice"], 2)])).status() == 200
    expect timetable_of(asha) == [
      "07:00:00 to 07:18:00, 2 rice in patila: Boil",
      "07:18:00 to 07:19:20, 2 rice in patila: Fill",
    ]

    unlabeled = labeled_kitchen
      .replace(`,"kinds":["pressure cooker","pot"]`, "")
      .replace(`,"kinds":["tawa"]`, "")
    expect asha.put("/kitchen", unlabeled).status() == 200
    expect asha.get(tuesday).text_at("next.pot") == "tawa"
  })
}

test "two dishes can swap pots" with scenarios {
  with_server(() => {
    kitchen = `
      {"burners":["left","right"],"pots":[
        {"name":"cooker","ml":3000,"kinds":["pressure cooker"]},
        {"name":"kadai","ml":3000,"kinds":["kadai"]}]}
      `
    (meera, asha) = set_scene(recipes: recipes_with_kinds, kitchen: kitchen)
    expect meera.put(ashas_tuesday, day_of([tin_of(["chana", "korma"], 6)])).status() == 200
    expect timetable_of(asha) == [
      "07:00:00 to 07:10:00, 6 chana in cooker: Simmer",
      "07:00:00 to 07:10:00, 6 korma in kadai: Simmer",
      "07:10:00 to 07:12:00, 6 chana in cooker: Empty",
      "07:12:00 to 07:14:00, 6 korma in kadai: Empty",
      "07:14:00 to 07:19:00, 6 chana in kadai: Simmer",
      "07:14:00 to 07:19:00, 6 korma in cooker: Simmer",
      "07:19:00 to 07:21:00, 6 chana in kadai: Fill",
      "07:21:00 to 07:23:00, 6 korma in cooker: Fill",
    ]
  })
}

test "orders are refused if she has no pot of a kind that holds a portion" with scenarios {
  with_server(() => {
    (meera, asha) = set_scene(recipes: recipes_with_kinds, kitchen: labeled_kitchen)
    var tin = tin_of(["rice", "chana"])
    tin.portions[named("chana")] = 6
    refused = meera.put(ashas_tuesday, day_of([tin]))
    expect refused.status() == 409 and refused.text_at("error") == "no_pot"
    expect refused.text_at("message") == `The kitchen has no pot of kind "kadai" for chana.`

    // Kinds match only whole.
    expect asha.put("/kitchen", labeled_kitchen.replace("tawa", "iron kadai")).status() == 200
    expect meera.put(ashas_tuesday, day_of([tin_of(["chana"], 6)])).text_at("error") == "no_pot"

    expect asha.put("/kitchen", labeled_kitchen.replace("1000", "29")).status() == 200
    expect meera.put(ashas_tuesday, day_of([tin_of(["chapati"], 6)])).text_at("message")
      == "No tawa is large enough for a portion of chapati."
    expect meera.get(ashas_tuesday).status() == 404
  })
}

test "a day shows that its tawa was taken away, unless it has begun" with scenarios {
  (has_begun, is_by_recipe) = (each(false, true), each(false, true))
  with_server(() => {
    (meera, asha) = set_scene(recipes: recipes_with_kinds, kitchen: labeled_kitchen)
    expect meera.put(ashas_tuesday, day_of([tin_of(["chapati"], 6)])).status() == 200
    if has_begun {
      expect asha.post("{tuesday}/tasks/0/start", "").status() == 200
    }

    (change, missing) = if is_by_recipe {
      (meera.put("/recipes/chapati", chapati.replace("Tawa", "griddle")), "griddle")
    } else {
      (asha.put("/kitchen", home_kitchen), "tawa")
    }

    expect change.status() == 200
    if has_begun {
      expect shown_to(asha).tasks[2].pot == "tawa"
      expect follow_the_guide(asha).text_at("outlook.status") == "finished"
    } else {
      reason = "The kitchen has no pot of kind \"{missing}\" for chapati."
      expect asha.get(tuesday).text_at("message") == reason
      expect meera.get("/overview/2027-03-02").text_at("cooks.0.problem") == reason
    }
  })
}
