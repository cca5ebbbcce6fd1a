// The tests that try every route. Those of one subject are in scenes/.
import server/access_test { Customer }
import server/request_search
import server/scenarios { anonymous }
import server/two_worlds
import ./samples { chapati, home_kitchen, named }
import ./scenes/helpers {
  ashas_tuesday, coordinator_with, day_of, log_in, new_cook, sample_recipes, sign_up, tin_of,
  tuesday, with_server,
}

// The last two tests find each route by themselves. To them, each cook is a customer.
fn set_up_cook(name: Str) -> Customer {
  (cook, spare) = (new_cook(name), log_in(name))
  meera = coordinator_with(sample_recipes)
  expect meera.put("/recipes/chapati", chapati).status() == 200
  var tin = tin_of(["rice", "salad"], without: ["onion"], customer: "{name}'s customer")
  tin.portions[named("rice")] = 2
  expect meera.put("/cooks/{name}{tuesday}", day_of([tin])).status() == 200
  for report in ["0/start", "0/done", "1/start"] {
    expect cook.post("{tuesday}/tasks/{report}", "").status() == 200
  }

  Customer {
    people: [cook],
    staff: [meera],
    staff_only: ["/recipes/*", "/cooks/*", "/overview/*"],
    leavers: [(spare, spare.new_request("POST", "/logout", ""))],
  }
}

test "a cook can't tell that another has a kitchen, has orders, or is cooking" with scenarios {
  set_time_limit(5m)
  two_worlds.run(with_server, worlds => {
    (meera, asha, bina) = (coordinator_with(sample_recipes), new_cook("asha"), sign_up("bina"))
    order = day_of([tin_of(["rice"], 2, customer: "Ravi")])
    expect meera.put(ashas_tuesday, order).status() == 200
    expect meera.put("/cooks/asha/days/2027-03-04", order).status() == 200
    _ = worlds.secretly(owner: bina, outsiders: [asha, anonymous()], () => {
      expect bina.put("/kitchen", home_kitchen).status() == 200
      for date in ["2027-03-02", "2027-03-03"] {
        expect meera.put("/cooks/bina/days/{date}", day_of([tin_of(["rice"], 2)])).status() == 200
      }

      reply = bina.post("{tuesday}/tasks/0/start", "")
      expect reply.status() == 200
      reply
    })

    // Asha looks at her day before she begins it, and has some reports refused.
    expect asha.get(tuesday).status() == 200
    expect asha.post("{tuesday}/tasks/0/start", "").status() == 200
    expect asha.post("{tuesday}/tasks/1/start", "").text_at("error") == "not_ready"
    expect asha.post("{tuesday}/tasks/1/done", "").text_at("error") == "not_running"
    expect asha.post("/days/2027-03-04/tasks/0/start", "").text_at("error") == "other_day"
    expect asha.delete("{tuesday}/tasks/0/done").text_at("error") == "not_done"
    expect asha.post("{tuesday}/tasks/0/done", "").status() == 200
    expect asha.delete("{tuesday}/tasks/0/done").status() == 200
    worlds.also_get(["/days?from=2027-03-03", "/days/2027-03-03", "/days/2027-03-03/tins"])
  })
}

test "each route keeps cooks apart" with scenarios {
  set_time_limit(5m)
  access_test.run(with_server, set_up_cook)
}

test "no sequence of requests breaks a rule" (seed: request_search.Seed) with scenarios {
  request_search.run(with_server, seed, set_up_cook)
}
