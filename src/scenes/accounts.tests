// Joining, logging out, and removing a cook or a coordinator.
import server/scenarios {
  TestClient, anonymous, becomes_true, checkpoint, kill, start, stored_rows, wait,
}
import ../samples { Few, dal, home_kitchen, thirty_orders }
import ./helpers {
  ashas_tuesday, coordinator_with, crash, day_of, log_in, new_cook, sample_recipes, set_scene,
  sign_up, tuesday, with_server,
}

fn restart_with_coordinator(name: Str) {
  kill()
  start(["COORDINATOR_NAME={name}", "COORDINATOR_PASSWORD={name} password"])
}

fn login_status(name: Str) -> Int {
  anonymous().post("/login", "name={name}&password={name}+password", :form).status()
}

fn is_shut_out(client: TestClient) -> Bool {
  reads = [
    "/recipes",
    "/recipes/dal",
    "/cooks",
    ashas_tuesday,
    "/overview/2027-03-02",
    "/kitchen",
    "/days",
    tuesday,
  ]
  puts = [
    ("/recipes/dal", Text(dal)),
    (ashas_tuesday, day_of(thirty_orders())),
    ("/kitchen", Text(home_kitchen)),
  ]
  reads.all(path => client.get(path).status() == 401)
    and puts.all(((path, body)) => client.put(path, body).status() == 401)
    and ["/recipes/dal", ashas_tuesday, "/cooks/asha"].all(
      path => client.delete(path).status() == 401
    )
}

// A `Few` chooses among the coordinators who are left.
type Succession = add | remove(Few, Few) | restart

test "with a JOIN_CODE, only those who send it can join" with scenarios {
  with_server(() => {
    _ = sign_up("asha")
    since = checkpoint()
    start(["JOIN_CODE=tiffin-4821"])
    expect anonymous().post("/login", "name=asha&password=asha+password", :form).status() == 200

    bina = "name=bina&password=bina+password"
    for code in ["tiffin-4822", "Tiffin-4821", "tiffin-482", "tiffin-48210", ""] {
      refused = anonymous().with_header("join-code", code).post("/join", bina, :form)
      expect refused.status() == 403 and not refused.contains("tiffin")
    }

    // Without the code, she can't even learn that a name is taken.
    for form in [bina, "name=asha&password=asha+password", ""] {
      expect anonymous().post("/join", form, :form).status() == 403
    }

    meera = log_in("meera")
    expect meera.get("/cooks").int_at("cooks.size") == 2

    joined = anonymous().with_header("join-code", "tiffin-4821").post("/join", bina, :form)
    expect joined.status() == 200 and not joined.contains("tiffin")
    expect meera.get("/cooks").contains("bina")
    expect not since.was_logged("tiffin") and not since.output().contains("tiffin")
  })
}

test "with an empty JOIN_CODE, anyone can join" with scenarios {
  with_server(() => {
    start(["JOIN_CODE="])
    expect anonymous().post("/join", "name=asha&password=asha+password", :form).status() == 200
    guesser = anonymous().with_header("join-code", "anything")
    expect guesser.post("/join", "name=bina&password=bina+password", :form).status() == 200
  })
}

test "the coordinator can find a cook whose name is an email address" with scenarios {
  with_server(() => {
    (meera, _) = (coordinator_with(sample_recipes), new_cook("asha@example.com"))
    day = "/cooks/asha@example.com/days/2027-03-02"
    expect meera.put(day, day_of(thirty_orders())).status() == 200
      and meera.get(day).status() == 200
    expect meera.delete(day).status() == 204
    expect meera.delete("/cooks/asha@example.com").status() == 204
  })
}

test "a cook can be removed once she has no orders to come" with scenarios {
  with_server(() => {
    (meera, asha) = set_scene(thirty_orders())
    expect meera.get("/cooks").json_at("cooks.1") == `{"name":"asha","has_kitchen":true}`
    expect meera.delete("/cooks/meera").status() == 403
    expect meera.delete("/cooks/asha").text_at("error") == "has_orders"

    wait(48h)
    expect meera.delete("/cooks/asha").status() == 204
    expect asha.get("/kitchen").status() == 401
    expect becomes_true(
      5m,
      () => stored_rows("days").is_empty() and stored_rows("kitchens").is_empty(),
    )
  })
}

test "a new coordinator can remove the one who has left" with scenarios {
  with_server(() => {
    (meera, asha) = set_scene(thirty_orders())
    restart_with_coordinator("nita")
    nita = log_in("nita")
    expect meera.delete("/cooks/nita").status() == 403
      and nita.delete("/cooks/nita").status() == 403
    expect nita.delete("/cooks/meera").status() == 204
    for name in ["nita", "meera"] {
      expect login_status("meera") == 401 and meera.get(ashas_tuesday).status() == 401
      wait(5m)
      restart_with_coordinator(name)
    }

    expect login_status("meera") == 401
    expect nita.get("/recipes/dal").status() == 200 and nita.get(ashas_tuesday).status() == 200
    expect nita.put("/recipes/dal", dal.replace("Rinse", "Wash")).status() == 200
    expect nita.put(ashas_tuesday, day_of(thirty_orders(), pickup: "11:00")).status() == 200
    expect asha.get(tuesday).text_at("next.text") == "Wash the dal"

    restart_with_coordinator("uma")
    expect log_in("uma").delete("/cooks/nita").status() == 204
    expect nita.get("/recipes").status() == 401
  })
}

test "a coordinator can remove just those who came before her, and they stay shut out" (
  steps: [Succession; 12],
) with scenarios {
  set_time_limit(120s)
  with_server(() => {
    (meera, _) = set_scene(thirty_orders())
    kept = (stored_rows("recipes"), stored_rows("days"))
    var serving = [(Text("meera"), meera)].list(), removed = List<TestClient>()
    for at, step in steps {
      match step {
        :add => {
          restart_with_coordinator("nita{at}")
          serving.push(("nita{at}", log_in("nita{at}")))
        }
        :remove(first, second) => {
          (caller, target) = (first % serving.size, second % serving.size)
          status = serving[caller].1.delete("/cooks/{serving[target].0}").status()
          expect status == if target < caller { 204 } else { 403 }
          if target < caller { removed.push(serving.remove(target).1) }
        }
        :restart => restart_with_coordinator("meera")
      }

      expect removed.all(client => is_shut_out(client))
      expect serving.all(
        ((_, client)) => client.get("/cooks").int_at("cooks.size") == serving.size + 1
      )
    }

    wait(5m)
    expect (stored_rows("recipes"), stored_rows("days")) == kept
  })
}

test "a coordinator who has orders of her own is removed as a cook is" with scenarios {
  with_server(() => {
    meera = coordinator_with(sample_recipes)
    restart_with_coordinator("nita")
    nita = log_in("nita")
    for (name, client) in [("meera", meera), ("nita", nita)] {
      expect client.put("/kitchen", home_kitchen).status() == 200
      expect client.put("/cooks/{name}{tuesday}", day_of(thirty_orders())).status() == 200
    }

    expect meera.delete("/cooks/nita").status() == 403
    expect nita.delete("/cooks/meera").text_at("error") == "has_orders"
    expect nita.delete("/cooks/meera{tuesday}").status() == 204
    expect nita.delete("/cooks/meera").status() == 204
  })
}

test "logging out of one phone leaves her logged in on the other" with scenarios {
  with_server(() => {
    phones = [new_cook("asha"), log_in("asha")]
    expect phones[0].post("/logout", "").status() == 204
    expect phones.map(phone => phone.get("/kitchen").status()) == [401, 200]
    crash()
    expect phones.map(phone => phone.get("/kitchen").status()) == [401, 200]
  })
}
