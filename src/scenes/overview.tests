// The coordinator's view of all the cooks.
import server/scenarios { start }
import ../samples { dal, home_kitchen, salad, thirty_orders }
import ./helpers { day_of, new_cook, set_scene, tin_of, with_server }

test "the coordinator sees who is late, and whose day can't be planned" with scenarios {
  with_server(() => {
    (meera, _) = set_scene(thirty_orders(), pickup: "08:00")
    bina = new_cook("bina")
    expect meera.put("/cooks/bina/days/2027-03-02", day_of(thirty_orders())).status() == 200
    expect bina.put("/kitchen", home_kitchen.replace(`"left","right"`, "")).status() == 200

    overview = meera.get("/overview/2027-03-02")
    expect overview.text_at("cooks.0.cook") == "asha"
    expect overview.text_at("cooks.0.outlook.status") == "late"
    expect overview.text_at("cooks.1.problem") == "The kitchen has no burner for dal."
    expect meera.get("/overview/2027-03-03").int_at("cooks.size") == 0
  })
}

test "the coordinator sees which day a cook is waiting for" with scenarios {
  is_reset = each(false, true)
  with_server(() => {
    (meera, asha) = set_scene()
    _ = new_cook("bina")
    for day in ["asha/days/2027-03-04", "asha/days/2027-03-05", "bina/days/2027-03-05"] {
      expect meera.put("/cooks/{day}", day_of([tin_of(["salad"])])).status() == 200
    }

    expect asha.post("/days/2027-03-04/tasks/0/start", "").status() == 200
    fifth = meera.get("/overview/2027-03-05")
    expect fifth.text_at("cooks.0.cook") == "asha" and fifth.body.count("waiting_for") == 1
    expect fifth.text_at("cooks.0.waiting_for") == "2027-03-04"
    expect fifth.text_at("cooks.0.outlook.status") == "on_time"
    expect not meera.get("/overview/2027-03-04").contains("waiting_for")

    if is_reset {
      expect asha.delete("/days/2027-03-04/progress").status() == 204
    } else {
      for report in ["0/done", "1/start", "1/done"] {
        expect asha.post("/days/2027-03-04/tasks/{report}", "").status() == 200
      }
    }

    for date in ["2027-03-04", "2027-03-05"] {
      expect not meera.get("/overview/{date}").contains("waiting_for")
    }
  })
}
