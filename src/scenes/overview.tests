// The coordinator's view of all the cooks.
import server/scenarios
import ../samples { home_kitchen, thirty_orders }
import ./helpers {
  coordinator_with, day_of, kitchen_of, new_cook, only_simmered, set_scene, sign_up, tin_of,
  with_server,
}

test "the coordinator sees who is late, and whose day can't be planned" with scenarios {
  with_server(() => {
    (meera, _) = set_scene(thirty_orders(), pickup: "08:00")
    bina = new_cook("bina")
    expect meera.put("/cooks/bina/days/2027-03-02", day_of(thirty_orders())).status() == 200
    expect bina.put("/kitchen", home_kitchen.replace(`"left","right"`, "")).status() == 200

    overview = meera.get("/overview/2027-03-02")
    expect overview.text_at("cooks.0.cook") == "asha"
    expect overview.text_at("cooks.0.outlook.status") == "late"
    expect overview.text_at("cooks.1.problem") == "The kitchen has no burner for dal."
    expect meera.get("/overview/2027-03-03").int_at("cooks.size") == 0
  })
}

test "the coordinator sees which day a cook is waiting for" with scenarios {
  is_reset = each(false, true)
  with_server(() => {
    (meera, asha) = set_scene()
    _ = new_cook("bina")
    for day in ["asha/days/2027-03-04", "asha/days/2027-03-05", "bina/days/2027-03-05"] {
      expect meera.put("/cooks/{day}", day_of([tin_of(["salad"])])).status() == 200
    }

    expect asha.post("/days/2027-03-04/tasks/0/start", "").status() == 200
    fifth = meera.get("/overview/2027-03-05")
    expect fifth.text_at("cooks.0.cook") == "asha" and fifth.body.count("waiting_for") == 1
    expect fifth.text_at("cooks.0.waiting_for") == "2027-03-04"
    expect fifth.text_at("cooks.0.outlook.status") == "on_time"
    expect not meera.get("/overview/2027-03-04").contains("waiting_for")

    if is_reset {
      expect asha.delete("/days/2027-03-04/progress").status() == 204
    } else {
      for report in ["0/done", "1/start", "1/done"] {
        expect asha.post("/days/2027-03-04/tasks/{report}", "").status() == 200
      }
    }

    for date in ["2027-03-04", "2027-03-05"] {
      expect not meera.get("/overview/{date}").contains("waiting_for")
    }
  })
}

test "the accounts and the overview come twenty to a page, and list nobody twice" with scenarios {
  with_server(() => {
    meera = coordinator_with([("dal", only_simmered)])
    cooks = [Text("asha")] + List.filled_by(20, at => "cook{at}")
    for name in cooks {
      expect sign_up(name).put("/kitchen", kitchen_of([3_000])).status() == 200
      expect meera.put("/cooks/{name}/days/2030-03-04", day_of([tin_of(["dal"], 6)])).status()
        == 200
    }

    for (path, field, everyone) in [
      ("/cooks", "name", cooks + ["meera"]),
      ("/overview/2030-03-04", "cook", cooks),
    ] {
      first = meera.get(path)
      second = meera.get("{path}?from={first.text_at("next").percent_encode()}")
      expect first.int_at("cooks.size") == 20 and not second.body.contains(`"next"`)

      listed = [first, second].flat_map(page => {
        List.filled_by(page.int_at("cooks.size"), at => page.text_at("cooks.{at}.{field}"))
      })

      expect listed.sorted() == everyone.sorted()
    }
  })
}
