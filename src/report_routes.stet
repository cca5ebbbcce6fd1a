// What a cook reports as she works. Each report is answered with her day as it now stands.
import error
import json { Json }
import time { Date }
import server/http { Request, Response, SignedIn }
import server/verbs { Verbs }
import ./access { Viewer }
import ./day { Day, Report }
import ./day_view
import ./guide { Guide }
import ./plan { TaskId }
import ./recipe { Minutes }
import ./refusal { Refusal }
import ./state { database, State }

pub fn add_routes(edit router: http.Router<Text>) {
  router.write("POST /days/:date/tasks/:id/start", start_task)
  router.write("POST /days/:date/tasks/:id/done", finish_task)
  router.write("DELETE /days/:date/tasks/:id/done", reopen_task)
  router.write("POST /days/:date/tasks/:id/delay", delay_task)
  router.write("POST /days/:date/delay", pause)
  router.write("DELETE /days/:date/progress", reset)
}

fn start_task(caller: SignedIn<Text>, request: Request, date: Date, id: TaskId) -> Response {
  record(caller, request, date, :start(id))
}

fn finish_task(caller: SignedIn<Text>, request: Request, date: Date, id: TaskId) -> Response {
  record(caller, request, date, :done(id))
}

fn reopen_task(caller: SignedIn<Text>, request: Request, date: Date, id: TaskId) -> Response {
  record(caller, request, date, :reopen(id))
}

data Delay is Json { minutes: Minutes }

fn delay_task(
  caller: SignedIn<Text>,
  request: Request,
  date: Date,
  id: TaskId,
  delay: Delay,
) -> Response {
  record(caller, request, date, :delay(id, 1m * delay.minutes))
}

fn pause(caller: SignedIn<Text>, request: Request, date: Date, delay: Delay) -> Response {
  record(caller, request, date, :pause(1m * delay.minutes))
}

// Changes the caller's day, and replies with the work that's left, reshuffled.
fn record(caller: SignedIn<Text>, request: Request, date: Date, report: Report) -> Response {
  database.write(request, caller, (state, tx) => refusal.as_conflict(() => {
    viewer = access.writer_for(tx)
    var day = viewer.day(state, date)
    if report is :start(_) and not day.has_begun() { begin(state, viewer, edit day) }
    if report is :start(id) | :done(id) | :reopen(id) | :delay(id, _) { check_exists(day, id) }

    was_under_way = day.is_under_way()
    day.record(report, tx.now)
    if report is :reopen(id) and not was_under_way { check_reopening(state, viewer, date, day, id) }

    state.put_day(viewer.cook(), date, day)
    http.json_of(200, day_view.of(Guide(state, viewer, date, tx.now)))
  }))
}

fn check_exists(day: Day, id: TaskId) {
  if day.cooking is some(cooking) and id >= cooking.plan.tasks.size { fail error.not_found() }
}

// Each day books the whole kitchen, so a cook may have only one under way.
fn check_kitchen_is_free(state: State, viewer: Viewer) {
  if state.day_under_way(viewer.cook()) is some(other) {
    fail Refusal {
      reason: :other_day,
      message: "Finish the cooking for {other} first, or reset it.",
    }
  }
}

fn begin(state: State, viewer: Viewer, edit day: Day) {
  check_kitchen_is_free(state, viewer)
  day.begin(guide.fresh_plan(state, viewer, day))
}

// A finished day takes the kitchen back from when the task began, so no other may have had it
// since.
fn check_reopening(state: State, viewer: Viewer, date: Date, day: Day, id: TaskId) {
  check_kitchen_is_free(state, viewer)
  began = day.cooking?.run_of(id)?.start else panic("the task is running again")
  if state.other_day_finished(viewer.cook(), date, began) is some(other) {
    fail Refusal {
      reason: :other_day,
      message: "The kitchen has since been used for the cooking for {other}.",
    }
  }
}

fn reset(caller: SignedIn<Text>, request: Request, date: Date) -> Response {
  database.write(request, caller, (state, tx) => {
    viewer = access.writer_for(tx)
    var day = viewer.day(state, date)
    day.reset()
    state.put_day(viewer.cook(), date, day)
    http.empty(204)
  })
}
