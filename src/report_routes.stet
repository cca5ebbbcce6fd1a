// What a cook reports as she works. Each report is answered with her day as it now stands.
import error
import time { Date }
import server/http { Request, Response, SignedIn }
import server/verbs { Verbs }
import ./access { Viewer }
import ./day { Day }
import ./day_view
import ./guide { Guide }
import ./plan { TaskId }
import ./refusal { Refusal }
import ./state { database, State }

pub fn add_routes(edit router: http.Router<Text>) {
  router.write("POST /days/:date/tasks/:id/start", start_task)
  router.write("POST /days/:date/tasks/:id/done", finish_task)
  router.write("DELETE /days/:date/progress", reset)
}

fn start_task(caller: SignedIn<Text>, request: Request, date: Date, id: TaskId) -> Response {
  database.write(request, caller, (state, tx) => refusal.as_conflict(() => {
    viewer = access.writer_for(tx)
    var day = viewer.day(state, date)
    if not day.has_begun() { begin(state, viewer, edit day) }
    check_exists(day, id)
    day.start_task(id, tx.now)
    save(edit state, viewer, date, day, tx.now)
  }))
}

// Each day books the whole kitchen, so a cook may have only one under way.
fn begin(state: State, viewer: Viewer, edit day: Day) {
  if state.day_under_way(viewer.cook()) is some(other) {
    fail Refusal {
      reason: :other_day,
      message: "Finish the cooking for {other} first, or reset it.",
    }
  }

  day.begin(guide.fresh_plan(state, viewer, day))
}

fn finish_task(caller: SignedIn<Text>, request: Request, date: Date, id: TaskId) -> Response {
  database.write(request, caller, (state, tx) => refusal.as_conflict(() => {
    viewer = access.writer_for(tx)
    var day = viewer.day(state, date)
    check_exists(day, id)
    day.finish_task(id, tx.now)
    save(edit state, viewer, date, day, tx.now)
  }))
}

fn reset(caller: SignedIn<Text>, request: Request, date: Date) -> Response {
  database.write(request, caller, (state, tx) => {
    viewer = access.writer_for(tx)
    var day = viewer.day(state, date)
    day.reset()
    state.put_day(viewer.cook(), date, day)
    http.empty(204)
  })
}

fn check_exists(day: Day, id: TaskId) {
  if day.cooking is some(cooking) and id >= cooking.plan.tasks.size { fail error.not_found() }
}

fn save(edit state: State, viewer: Viewer, date: Date, day: Day, now: Moment) -> Response {
  state.put_day(viewer.cook(), date, day)
  http.json_of(200, day_view.of(Guide(state, viewer, date, now)))
}
