// The coordinator gives a cook her orders.
import json
import time { Date }
import server/scenarios
import ../samples { salad, thirty_orders }
import ./helpers {
  ashas_tuesday, coordinator_with, day_of, kitchen_of, new_cook, on_tuesday, only_simmered, rinse,
  sample_recipes, set_scene, tin_of, tuesday, with_server,
}

test "the coordinator gives a cook her orders" with scenarios {
  with_server(() => {
    meera = coordinator_with(sample_recipes)
    expect meera.put(ashas_tuesday, day_of(thirty_orders())).status() == 404

    asha = new_cook("asha")
    expect asha.put(ashas_tuesday, day_of(thirty_orders())).status() == 403
    expect meera.put(ashas_tuesday, day_of(thirty_orders(), pickup: "07:00")).text_at("field")
      == "pickup"
    expect meera.put(ashas_tuesday, day_of(thirty_orders())).text_at("pickup")
      == on_tuesday("10:00:00")
    expect meera.get(ashas_tuesday).int_at("orders.size") == 30
    expect meera.delete(ashas_tuesday).status() == 204
    expect meera.get(ashas_tuesday).status() == 404
  })
}

test "an order that can't be filled as it's written is refused" with scenarios {
  with_server(() => {
    (meera, _) = set_scene()
    as_typed = `
      {"start":"07:00","pickup":"10:00","orders":[
        {"customer":"Ravi","portions":{"dal":1},"without":["Garlic","onion"]}]}
      `
    expect meera.put(ashas_tuesday, as_typed).status() == 200
    expect meera.put(ashas_tuesday, as_typed.replace(`"dal":1`, `"dal":1,"Dal":2`)).status() == 400

    for (tin, code) in [
      (tin_of(["kheer"], without: ["garlic", "onion"]), "no_recipe"),
      (tin_of(["dal"], without: ["garlic", "onions"]), "unknown_ingredient"),
    ] {
      expect meera.put(ashas_tuesday, day_of([tin])).text_at("error") == code
    }

    no_ghee = tin_of(["dal"], without: ["garlic", "ghee"], customer: "Ravi")
    refused = meera.put(ashas_tuesday, day_of([no_ghee]))
    expect refused.status() == 409
    expect refused.text_at("message")
      == "Ravi ordered dal without ghee, which isn't optional in it."
  })
}

test "once cooking has begun, only the times can change" with scenarios {
  with_server(() => {
    (meera, asha) = set_scene(thirty_orders())
    expect asha.post("{rinse}/start", "").status() == 200
    tasks_before = asha.get("{tuesday}/tasks").int_at("tasks.size")
    var other_orders = thirty_orders()
    other_orders[29].customer = "Ravi"
    expect meera.put(ashas_tuesday, day_of(other_orders)).text_at("error") == "cooking_began"
    expect meera.put(ashas_tuesday, day_of(thirty_orders(), pickup: "11:00")).status() == 200
    expect meera.put("/recipes/rice", salad).status() == 200
    expect asha.put("/kitchen", `{"burners":[],"pots":[]}`).status() == 200
    expect asha.get(tuesday).int_at("running.size") == 1
    expect asha.get("{tuesday}/tasks").int_at("tasks.size") == tasks_before
  })
}

test "a day has at most 2,000 portions" with scenarios {
  with_server(() => {
    (meera, _) = set_scene()
    hundred = List.filled(100, tin_of(["salad"], 20))
    expect meera.put(ashas_tuesday, day_of(hundred)).status() == 200
    one_more = hundred + [tin_of(["salad"])]
    expect meera.put(ashas_tuesday, day_of(one_more)).text_at("field") == "orders"
  })
}

test "the first and last dates of the calendar can be planned" with scenarios {
  with_server(() => {
    (meera, asha) = set_scene(thirty_orders())
    for (date, status) in [("0000-01-01", "late"), ("9999-12-31", "on_time")] {
      expect meera.put("/cooks/asha/days/{date}", day_of(thirty_orders())).text_at("status")
        == status
      expect asha.post("/days/{date}/delay", `{"minutes":1440}`).text_at("outlook.status") == "late"
    }
  })
}

test "a cook's dates are listed a hundred at a time" with scenarios {
  with_server(() => {
    (meera, asha) = set_scene(recipes: [("dal", only_simmered)], kitchen: kitchen_of([3_000]))
    new_year = Date { year: 2030, month: 1, day: 1 }
    dates = List.filled_by(101, at => new_year.plus_days(at) else panic("that's a date"))
    for date in dates {
      expect meera.put("/cooks/asha/days/{date}", day_of([tin_of(["dal"], 6)])).status() == 200
    }

    first = asha.get("/days")
    expect first.json_at("dates") == json.encode(dates[..100])
    expect first.text_at("dates.99") == "2030-04-10"
    expect asha.get("/days?from=2030-04-11").json_at("dates") == `["2030-04-11"]`
  })
}

test "deleting the day that's under way frees her kitchen for the next" with scenarios {
  with_server(() => {
    (meera, asha) = set_scene(recipes: [("dal", only_simmered)], kitchen: kitchen_of([3_000]))
    (first, later) = ("/days/2030-03-04", "/days/2030-03-05")
    for day in [first, later] {
      expect meera.put("/cooks/asha{day}", day_of([tin_of(["dal"], 6)])).status() == 200
    }

    expect asha.post("{first}/tasks/0/start", "").status() == 200
    expect asha.get(later).text_at("waiting_for") == "2030-03-04"

    expect meera.delete("/cooks/asha{first}").status() == 204
    expect asha.post("{first}/tasks/0/done", "").status() == 404
    freed = asha.get(later)
    expect freed.status() == 200 and not freed.contains("waiting_for")
    expect asha.post("{later}/tasks/0/start", "").status() == 200
  })
}
