// What a cook reads during her day.
import json { Json }
import time { Date }
import server/http { Request, SignedIn }
import server/verbs { Verbs }
import ./access
import ./day_view { DayView }
import ./filling_list { FillingList }
import ./guide { Guide }
import ./local_time
import ./refusal
import ./state { database }
import ./task_view { TaskView }

pub fn add_routes(edit router: http.Router<Text>) {
  router.read("GET /days", list)
  router.read("GET /days/:date", show)
  router.read("GET /days/:date/tasks", list_tasks)
  router.read("GET /days/:date/tins", list_tins)
}

data Since is http.Query { from: Date? }
data Dates is Json { dates: List<Date> }

const dates_per_reply = 100

fn list(caller: SignedIn<Text>, request: Request, since: Since) -> Dates {
  from = since.from else local_time.date_at(Clock.now())
  database.read(request, state => {
    days = state.days.all().under(caller.id).from((caller.id, from)).limit(dates_per_reply)
    Dates { dates: days.keys().map(((_, date)) => date) }
  })
}

fn read_guide<T: Copy + Owned>(
  caller: SignedIn<Text>,
  request: Request,
  date: Date,
  view: pure fn(Guide) -> T,
) -> T {
  now = Clock.now()
  database.read(request, state => refusal.as_conflict(() => {
    view(Guide(state, access.viewer_for(caller), date, now))
  }))
}

fn show(caller: SignedIn<Text>, request: Request, date: Date) -> DayView {
  read_guide(caller, request, date, day_view.of)
}

data Timetable is Json { tasks: List<TaskView> }

fn list_tasks(caller: SignedIn<Text>, request: Request, date: Date) -> Timetable {
  read_guide(caller, request, date, guide => {
    runs = guide.forecast.runs.sorted_by(run => run.start)
    Timetable { tasks: runs.map(run => task_view.of(guide, run.task)) }
  })
}

fn list_tins(caller: SignedIn<Text>, request: Request, date: Date) -> FillingList {
  read_guide(caller, request, date, filling_list.of)
}
