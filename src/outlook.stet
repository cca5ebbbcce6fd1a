// Whether the tins will be ready by pickup.
import json { Json }
import ./guide { Guide }
import ./local_time
import ./plan { Task }

pub type Status = on_time | tight | late | finished

// `late_tins` lists the tins that won't be full when the carrier comes, or that weren't.
pub data Outlook {
  status: Status,
  pickup: Text,
  ready_at: Text,
  minutes_late: Int,
  late_tins: List<Int>,
  warning: Text?,
}

pub Outlook is Json

// With less than this to spare, one small delay makes her late.
const safe_margin = 10m

pub fn of(guide: Guide) -> Outlook {
  // While there's work left, she's told that she's late exactly if a task would end after pickup.
  claim if not guide.cooking.is_finished() {
    (result.status is :late) == any run in guide.forecast.runs { run.end > guide.day.pickup }
  }

  claim if result.status is :late { result.warning is not none and result.minutes_late >= 1 }
  claim (result.status is :finished) == every record in guide.cooking.done { record is not none }
  claim every number: Int {
    result.late_tins.has(number) == is_late(guide, guide.cooking.plan.tasks, number - 1)
  }

  // However the forecast is made, she's warned of a task that's due after pickup, and of one that
  // she couldn't finish by then even if she began it as soon as she's free.
  claim if guide.day.is_valid() and result.status is not :late {
    every run in guide.cooking.running {
      run.end <= guide.day.pickup and guide.now <= guide.day.pickup
    }
  }

  claim if guide.day.is_valid() and result.status is not :late {
    every id, task in guide.cooking.plan.tasks {
      if guide.cooking.is_waiting(id) {
        max(guide.now, guide.day.resume_at()) + Duration.from_seconds(task.seconds)
          <= guide.day.pickup
      }
    }
  }

  (pickup, ready_at) = (guide.day.pickup, guide.forecast.ready_at)
  status = status_of(guide.cooking.is_finished(), ready_at, pickup)
  minutes_late = if ready_at > pickup {
    (ready_at - pickup).micros().ceil_div(1m.micros())
  } else {
    0
  }

  tins = late_tins(guide)
  warning: Text? = match status {
    :late => "Running {minutes_late.with_noun("minute", "minutes")} late: "
      + "{tins.size.with_noun("tin", "tins")} will miss the pickup."
    :tight => "There's less than {safe_margin.seconds() / 60} minutes to spare."
    :on_time | :finished => none
  }

  Outlook {
    status,
    pickup: local_time.text(pickup),
    ready_at: local_time.text(ready_at),
    minutes_late,
    late_tins: tins,
    warning,
  }
}

fn status_of(is_finished: Bool, ready_at: Moment, pickup: Moment) -> Status {
  if is_finished { return :finished }
  if ready_at > pickup {
    :late
  } else if pickup - ready_at < safe_margin {
    :tight
  } else {
    :on_time
  }
}

// One of these tasks puts food into the tin after pickup.
spec fn is_late(guide: Guide, tasks: [Task], tin: Int) -> Bool {
  any id, task in tasks {
    task.action is :fill
      and task.tins.any(each => each == tin)
      and guide.forecast.runs.get(id) is some(run)
      and run.end > guide.day.pickup
  }
}

fn late_tins(guide: Guide) -> List<Int> {
  claim every number: Int {
    result.has(number) == is_late(guide, guide.cooking.plan.tasks, number - 1)
  }

  var tins = Set<Int>()
  for id, task in guide.cooking.plan.tasks {
    invariant every number: Int {
      tins.has(number) == is_late(guide, guide.cooking.plan.tasks[..id], number - 1)
    }

    if task.action is :fill and guide.forecast.runs[id].end > guide.day.pickup {
      spec before = tins
      for done, tin in task.tins {
        invariant every number: Int {
          tins.has(number)
            == (before.has(number) or task.tins[..done].any(each => each == number - 1))
        }

        tins.add(tin + 1)
      }
    }
  }

  tins.keys().sorted()
}

test "finishing just as the carrier comes isn't late" {
  pickup = Moment.epoch() + 10h
  expect status_of(false, pickup - 10m, pickup) == :on_time
  expect status_of(false, pickup, pickup) == :tight
  expect status_of(false, pickup + 1s, pickup) == :late
}
