// A cook reports her tasks started and done.
import tasks
import server/scenarios { move_clock }
import ../samples { thirty_orders }
import ./helpers { day_of, moment_in, rinse, set_scene, tuesday, wait_until, with_server }

// The first task of the second batch of dal, which needs hands as `rinse` does.
const rinse_more = "{tuesday}/tasks/5"

test "a report that doesn't fit the kitchen is refused" with scenarios {
  with_server(() => {
    (_, asha) = set_scene(thirty_orders())
    expect asha.post("{rinse}/done", "").text_at("error") == "not_running"
    expect asha.post("{tuesday}/tasks/1/start", "").text_at("error") == "not_ready"
    expect asha.post("{tuesday}/tasks/999/start", "").status() == 404
    expect asha.post("{rinse}/start", "").int_at("running.0.hands") == 1
    expect asha.post("{rinse}/start", "").text_at("error") == "not_ready"
    expect asha.post("{rinse_more}/start", "").text_at("error") == "in_use"
    expect asha.post("{tuesday}/tasks/999/done", "").status() == 404
  })
}

test "when two phones start tasks for the same hands, only one gets them" with scenarios {
  with_server(() => {
    (_, asha) = set_scene(thirty_orders())
    paths = ["{rinse}/start", "{rinse_more}/start"]
    statuses = simulate(only: [], () => tasks.map_index(2, at => asha.post(paths[at], "").status()))
    expect statuses.sorted() == [200, 409]
  })
}

test "whatever fails, an acknowledged start is kept, and a retry gets the same answer"
    with scenarios {
  with_server(() => {
    (_, asha) = set_scene(thirty_orders())
    phone = asha.with_header("idempotency-key", "first task")
    reply = simulate(() => phone.post("{rinse}/start", ""))
    if reply.end is :status(200) { expect asha.get(tuesday).int_at("running.size") == 1 }
    expect phone.post("{rinse}/start", "").status() == 200
    expect asha.get(tuesday).int_at("running.size") == 1
  })
}

test "a task never ends before it began, even if the clock is set back" with scenarios {
  with_server(() => {
    (_, asha) = set_scene(thirty_orders())
    wait_until("06:59")
    began = moment_in(asha.post("{rinse}/start", ""), "running.0.start")
    move_clock(-1h)
    expect moment_in(asha.post("{rinse}/done", ""), "next.start") == began
  })
}

test "two days can't use the kitchen at once" with scenarios {
  with_server(() => {
    (meera, asha) = set_scene(thirty_orders())
    expect meera.put("/cooks/asha/days/2027-03-03", day_of(thirty_orders())).status() == 200
    expect asha.post("{rinse}/start", "").status() == 200
    wednesday = asha.get("/days/2027-03-03")
    expect wednesday.text_at("waiting_for") == "2027-03-02" and not wednesday.contains(`"next"`)
    expect asha.post("/days/2027-03-03/tasks/0/start", "").text_at("error") == "other_day"

    expect asha.delete("{tuesday}/progress").status() == 204
    expect asha.post("/days/2027-03-03/tasks/0/start", "").status() == 200
  })
}
