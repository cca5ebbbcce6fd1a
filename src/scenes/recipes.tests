// The coordinator enters recipes, and changes them while there are orders.
import json
import server/scenarios { wait }
import ../recipe { Recipe }
import ../samples { chapati, dal, named, rice, thirty_orders }
import ./helpers {
  ashas_tuesday, coordinator_with, day_of, log_in, recipe_of, rinse, sample_recipes, set_scene,
  sign_up, step_of, tuesday, with_server,
}

test "the coordinator keeps the recipes" with scenarios {
  with_server(() => {
    meera = coordinator_with(sample_recipes)
    expect meera.get("/recipes/Dal").text_at("steps.2.adds.0.name") == "garlic"
    expect meera.delete("/recipes/rice").status() == 204
    expect meera.delete("/recipes/rice").status() == 404
    expect meera.get("/recipes").json_at("dishes") == `["dal","salad"]`
    expect sign_up("asha").put("/recipes/rice", rice).status() == 403
  })
}

test "a recipe that makes no sense is refused" with scenarios {
  with_server(() => {
    meera = log_in("meera")
    for (good, bad) in [
      (`["garlic"`, `["garlik"`),
      (`"stir"`, `"bake"`),
      (":10", ":0"),
      ("500", "0"),
    ] {
      expect meera.put("/recipes/dal", dal.replace(good, bad)).status() == 400
    }
  })
}

test "a recipe reads back with the kinds that were given" with scenarios {
  with_server(() => {
    meera = log_in("meera")
    expect meera.put("/recipes/chapati", chapati).status() == 200
    steps = json.decode<Recipe>(meera.get("/recipes/chapati").body).steps
    expect steps.map(step => step.pot_kind?.text() else "") == ["bowl", "", "tawa", "bowl"]
  })
}

test "nothing is heated in a bowl, and a prep step names no other kind" with scenarios {
  with_server(() => {
    meera = log_in("meera")
    mix = step_of("Mix", :mix, 1, pot_kind: "bowl")
    valid = recipe_of([mix, step_of("Boil", :simmer, 1, pot_kind: "pot")])
    fried = recipe_of([mix, step_of("Fry", :stir, 1, pot_kind: "pot")])
    for invalid in [
      recipe_of([mix, step_of("Roll", :prep, 1, pot_kind: "tawa")]),
      recipe_of([mix, step_of("Roll", :prep, 1, pot_kind: "pot")]),
      recipe_of([mix, step_of("Fry", :stir, 1)]),
      recipe_of([mix, step_of("Boil", :simmer, 1)]),

      // A Step can't hold these two kinds as they're typed.
      fried.replace(`"pot"`, `" Bowl"`),
      valid.replace(`"pot"`, `" "`),
    ] {
      refused = meera.put("/recipes/kadhi", invalid)
      expect refused.status() == 400 and refused.text_at("field") == "steps[1].pot_kind"
    }

    expect meera.get("/recipes/kadhi").status() == 404
    expect meera.put("/recipes/kadhi", valid).status() == 200
  })
}

test "a recipe can't change in a way that spoils orders still to be cooked" with scenarios {
  with_server(() => {
    (meera, asha) = set_scene(thirty_orders())
    always_garlic = dal.replace(`["garlic",`, "[")
    expect meera.put("/recipes/dal", always_garlic).text_at("message")
      == "Change the orders for 2027-03-02 first. "
        + "customer 5 ordered dal without garlic, which isn't optional in it."
    expect meera.delete("/recipes/dal").text_at("error") == "no_recipe"

    expect meera.put("/recipes/dal", dal.replace("Rinse", "Wash")).status() == 200
    expect asha.get(tuesday).text_at("next.text") == "Wash the dal"

    wait(48h)
    expect meera.put("/recipes/dal", always_garlic).status() == 200
  })
}

test "renaming an ingredient doesn't put it in tins that were ordered without it" with scenarios {
  has_begun = each(false, true)
  with_server(() => {
    (meera, asha) = set_scene(thirty_orders())
    if has_begun { expect asha.post("{rinse}/start", "").status() == 200 }
    renaming = meera.put("/recipes/dal", dal.replace("garlic", "lasun"))
    if has_begun { expect asha.delete("{tuesday}/progress").status() == 204 }

    expect asha.get("{tuesday}/tasks").contains("goes in, set aside 6 of these 15 portions")
    expect renaming.text_at("error") == "ingredient_replaced"
  })
}

test "an ingredient can be renamed once the orders go without its new name" with scenarios {
  with_server(() => {
    (meera, asha) = set_scene(thirty_orders())
    renamed = dal.replace("garlic", "lasun")
    expect meera.put("/recipes/dal", renamed).text_at("message")
      == "Change the orders for 2027-03-02 first. "
        + "customer 5 ordered dal without garlic, and would get lasun instead."

    expect meera.put("/recipes/draft", renamed).status() == 200
    var tins = thirty_orders()
    for edit tin in tins {
      if tin.without.has(named("garlic")) { tin.without.add(named("lasun")) }
    }

    expect meera.put(ashas_tuesday, day_of(tins)).status() == 200
    expect meera.put("/recipes/dal", renamed).status() == 200
    expect asha.get("{tuesday}/tasks").contains("Before the lasun goes in, set aside 6 of these")
  })
}
