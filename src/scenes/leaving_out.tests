// Orders that go without an ingredient, however its name is written.
import server/scenarios { Reply, TestClient, move_clock, wait }
import ../name
import ../samples { DrawnName, dal, home_kitchen, salad }
import ./helpers {
  ashas_tuesday, coordinator_with, crash, day_of, on_tuesday, recipe_of, sample_recipes, set_scene,
  shown_to, sign_up, step_of, tin_of, tuesday, wait_until, with_server,
}

// Saves a recipe of one step, which adds these ingredients.
fn put_ingredients(meera: TestClient, dish: Str, names: [Text]) -> Reply {
  meera.put("/recipes/{dish}", recipe_of([step_of("Fry", :stir, 5, adds: names)]))
}

// The coordinator has two dishes, and two days of one tin each.
type Either = Int where 0 <= it <= 1
type Unwanted = List<DrawnName> where it.size <= 2
data DrawnTin { dishes: [Either; 2] = [0, 0], without: Unwanted = [] }
type Entry = add(Either, DrawnName) | clear(Either) | order(Either, DrawnTin)
data Menu { recipes: [List<DrawnName>; 2], tins: [DrawnTin; 2] }

fn Menu.spoils_a_tin(self) -> Bool {
  @tins.any(tin => tin.dishes.any(dish => @recipes[dish].any(ingredient => {
    tin.without.all(name => name.text() != ingredient.text())
      and tin.without.any(name => name.is_similar_to(ingredient))
  })))
}

fn Menu.enter(edit self, meera: TestClient, entry: Entry) -> Reply {
  match entry {
    :add(dish, name) => {
      @recipes[dish].push(name)
      put_ingredients(meera, "dish{dish}", @recipes[dish].map(each => each.text()))
    }
    :clear(dish) => {
      @recipes[dish].clear()
      put_ingredients(meera, "dish{dish}", [])
    }
    :order(day, tin) => {
      @tins[day] = tin
      without = tin.without.map(name => name.text())
      expect put_ingredients(meera, "pantry", without).status() == 200
      dishes = Set.of(tin.dishes).map(dish => "dish{dish}")
      order = tin_of(dishes, without: without)
      meera.put("/cooks/asha/days/2027-03-0{day + 1}", day_of([order]))
    }
  }
}

test "a task's text begins with what to leave out, wherever it's shown" with scenarios {
  with_server(() => {
    (meera, asha) = set_scene(recipes: [])
    fry = step_of("Fry the garlic", :stir, 5, adds: ["ghee", "garlic", "chilli"])
    expect meera.put("/recipes/dal", recipe_of([fry])).status() == 200
    ravi = tin_of(["dal"], customer: "Ravi")
    leela = tin_of(["dal"], without: ["chilli", "garlic"])
    expect meera.put(ashas_tuesday, day_of([ravi, leela])).status() == 200

    hers = "Leave out garlic, chilli. Fry the garlic"
    steps = shown_to(asha).tasks.filter(task => task.fill.is_empty())
    expect steps.map(task => (task.add.size, task.text)) == [(1, hers), (3, "Fry the garlic")]
    expect asha.get(tuesday).text_at("next.text") == hers
    day = asha.post("{tuesday}/tasks/0/start", "")
    expect day.text_at("running.0.text") == hers and day.text_at("next.text") == "Fry the garlic"
    expect meera.get("/recipes/dal").text_at("steps.0.text") == "Fry the garlic"
  })
}

test "an ingredient is left out even if its name was pasted with an odd space" with scenarios {
  pasted = each("green\u{a0}chilli", "green chilli\u{200b}")
  with_server(() => {
    (meera, asha) = set_scene(recipes: [])
    expect meera.put("/recipes/salad", salad.replace("onion", "green chilli")).status() == 200
    expect meera.put("/recipes/dal", dal.replace("chilli", pasted)).status() == 200
    order = day_of([tin_of(["dal"], without: ["green chilli"])])
    expect meera.put(ashas_tuesday, order).status() == 200
    expect asha.get("{tuesday}/tasks").json_at("tasks.3.leave_out") == `["green chilli"]`
  })
}

test "a Marathi ingredient keeps its joiner, and is left out with it or without" with scenarios {
  mangoes = "\u{915}\u{948}\u{930}\u{94d}\u{200d}\u{92f}\u{93e}"
  with_server(() => {
    (meera, asha) = set_scene(recipes: [])
    saved = meera.put("/recipes/salad", salad.replace("onion", mangoes))
    expect saved.text_at("steps.0.adds.1.name") == mangoes

    // A Name drops its joiner, so the second tin's is put into the body as it's typed.
    tins = [
      tin_of(["salad"]),
      tin_of(["salad"], without: ["as typed"]),
      tin_of(["salad"], without: [mangoes.replace("\u{200d}", "")]),
    ]

    expect meera.put(ashas_tuesday, day_of(tins).replace("as typed", mangoes)).status() == 200
    expect asha.post("{tuesday}/tasks/0/start", "").status() == 200
    crash()

    expect meera.get("/recipes/salad").body == saved.body
    day = asha.get("{tuesday}/tasks")
    expect day.int_at("tasks.0.portions") == 2 and day.int_at("tasks.0.add.size") == 1
    expect day.int_at("tasks.1.portions") == 1 and day.text_at("tasks.1.add.1.name") == mangoes
  })
}

test "a tin that's ordered without onion doesn't get onions" with scenarios {
  with_server(() => {
    (meera, asha) = set_scene(recipes: [])
    expect put_ingredients(meera, "salad", ["onion"]).status() == 200
    expect put_ingredients(meera, "dal", ["onions"]).status() == 200

    refused = meera.put(ashas_tuesday, day_of([tin_of(["salad", "dal"], without: ["onion"])]))
    expect refused.status() == 409 and refused.text_at("error") == "similar_ingredient"
    expect refused.text_at("message") == "Leela ordered dal without onion, and would get onions."
    expect meera.get(ashas_tuesday).status() == 404

    neither = day_of([tin_of(["salad", "dal"], without: ["onion", "onions"])])
    expect meera.put(ashas_tuesday, neither).status() == 200
    expect shown_to(asha).tasks.all(task => task.add.is_empty())
    expect meera.put(ashas_tuesday, day_of([tin_of(["salad"], without: ["onion"])])).status() == 200
  })
}

test "punctuation doesn't hide an onion from an order" with scenarios {
  with_server(() => {
    (meera, asha) = set_scene(recipes: [])
    expect put_ingredients(meera, "salad", ["onion"]).status() == 200
    for hidden in ["onion, sliced", "ginger/onion paste", "masala (onion)", "ginger+onion"] {
      expect put_ingredients(meera, "dal", [hidden]).status() == 200
      refused = meera.put(ashas_tuesday, day_of([tin_of(["salad", "dal"], without: ["onion"])]))
      expect refused.status() == 409 and refused.text_at("error") == "similar_ingredient"

      neither = day_of([tin_of(["salad", "dal"], without: ["onion", hidden])])
      expect meera.put(ashas_tuesday, neither).status() == 200
      expect shown_to(asha).tasks.all(task => task.add.is_empty())
      expect meera.delete(ashas_tuesday).status() == 204
    }
  })
}

test "punctuation doesn't hide an onion in a changed recipe, and a vowel sign splits no word"
    with scenarios {
  with_server(() => {
    (meera, _) = set_scene(recipes: [])
    expect put_ingredients(meera, "salad", ["कांदा"]).status() == 200
    expect put_ingredients(meera, "dal", []).status() == 200
    order = day_of([tin_of(["salad", "dal"], without: ["कांदा"])])
    expect meera.put(ashas_tuesday, order).status() == 200

    refused = put_ingredients(meera, "dal", ["कांदा, चिरलेला"])
    expect refused.status() == 409 and refused.text_at("error") == "similar_ingredient"
    expect put_ingredients(meera, "dal", ["कंद"]).status() == 200
  })
}

test "an order is refused for whole words and their plurals" with scenarios {
  with_server(() => {
    (meera, _) = set_scene(recipes: [])
    known = put_ingredients(meera, "bhurji", ["garlic", "tomatoes", "egg", "green chilli"])
    expect known.status() == 200
    for (without, ingredient, status) in [
      ("garlic", "ginger-garlic paste", 409),
      ("tomatoes", "tomato", 409),
      ("egg", "eggplant", 200),
      ("green chilli", "red chilli", 200),
    ] {
      expect put_ingredients(meera, "sabzi", [ingredient]).status() == 200
      expect meera.put(ashas_tuesday, day_of([tin_of(["sabzi"], without: [without])])).status()
        == status
    }
  })
}

test "a recipe can't gain garlic paste while it's ordered without garlic" with scenarios {
  has_begun = each(false, true)
  with_server(() => {
    (meera, asha) = set_scene(recipes: [])
    with_garlic = recipe_of([step_of("Fry", :stir, 5, adds: ["garlic"])])
    expect meera.put("/recipes/dal", with_garlic).status() == 200
    expect meera.put(ashas_tuesday, day_of([tin_of(["dal"], without: ["garlic"])])).status() == 200
    if has_begun {
      expect asha.post("{tuesday}/tasks/0/start", "").status() == 200
    }

    refused = put_ingredients(meera, "dal", ["garlic", "garlic paste"])
    expect refused.status() == 409 and refused.text_at("error") == "similar_ingredient"
    expect refused.contains("Leela ordered dal without garlic, and would get garlic paste.")
    expect meera.get("/recipes/dal").body == with_garlic
    expect put_ingredients(meera, "dal", ["garlic", "cumin"]).status() == 200

    wait_until("23:59")
    expect put_ingredients(meera, "dal", ["garlic", "garlic paste"]).status() == 409
    wait(1m)
    expect put_ingredients(meera, "dal", ["garlic", "garlic paste"]).status() == 200
  })
}

test "every other refusal comes before one for a similar ingredient" with scenarios {
  with_server(() => {
    (meera, asha) = (coordinator_with(sample_recipes), sign_up("asha"))
    expect put_ingredients(meera, "sabzi", ["onions"]).status() == 200
    similar = tin_of(["sabzi"], without: ["onion"])
    expect meera.put(ashas_tuesday, day_of([similar])).text_at("error") == "no_kitchen"
    expect asha.put("/kitchen", home_kitchen).status() == 200
    for (dish, without, code) in [
      ("kheer", "garlic", "no_recipe"),
      ("dal", "garlik", "unknown_ingredient"),
      ("dal", "ghee", "not_optional"),
    ] {
      both = day_of([similar, tin_of([dish], without: [without])])
      expect meera.put(ashas_tuesday, both).text_at("error") == code
    }

    // Tuesday's order is similar to the new ingredient, and Wednesday's is spoiled in another way.
    expect meera.put(ashas_tuesday, day_of([tin_of(["salad"], without: ["garlic"])])).status()
      == 200
    no_onion = day_of([tin_of(["salad"], without: ["onion"])])
    expect meera.put("/cooks/asha/days/2027-03-03", no_onion).status() == 200
    with_paste = salad.replace("cucumber", "garlic paste")
    for (recipe, code) in [
      (with_paste, "similar_ingredient"),
      (with_paste.replace(`["onion"]`, "[]"), "not_optional"),
      (with_paste.replace("onion", "kanda"), "ingredient_replaced"),
    ] {
      expect meera.put("/recipes/salad", recipe).text_at("error") == code
    }
  })
}

test "a stored order with a similar ingredient is still cooked" with scenarios {
  with_server(() => {
    (meera, asha) = set_scene(recipes: [])
    tin = tin_of(["dal"], without: ["onion"])
    expect put_ingredients(meera, "dal", ["onion"]).status() == 200
    expect meera.put(ashas_tuesday, day_of([tin])).status() == 200

    // An older build could store this. Now it takes a clock that's set back.
    wait(48h)
    expect put_ingredients(meera, "dal", ["onion", "onions"]).status() == 200
    move_clock(-48h)

    expect put_ingredients(meera, "dal", ["onion", "onions", "cumin"]).status() == 200
    expect put_ingredients(meera, "dal", ["onion", "onions", "red onion"]).status() == 409
    later = day_of([tin], pickup: "11:00")
    expect meera.put(ashas_tuesday, later).text_at("error") == "similar_ingredient"
    expect asha.post("{tuesday}/tasks/0/start", "").status() == 200
    expect meera.put(ashas_tuesday, later).text_at("pickup") == on_tuesday("11:00:00")
  })
}

test "an order or a recipe is refused exactly if a tin would get a similar ingredient" (
  entries: [Entry; 30],
) with scenarios {
  set_time_limit(120s)
  with_server(() => {
    (meera, _) = set_scene(recipes: [])
    var menu = Menu { recipes: [[], []], tins: [DrawnTin {}, DrawnTin {}] }
    for dish in 0..2 { expect menu.enter(meera, :clear(dish)).status() == 200 }

    for entry in entries {
      var changed = copy menu
      reply = changed.enter(meera, entry)
      if changed.spoils_a_tin() {
        expect reply.status() == 409 and reply.text_at("error") == "similar_ingredient"
      } else {
        expect reply.status() == 200
        menu = changed
      }
    }
  })
}
