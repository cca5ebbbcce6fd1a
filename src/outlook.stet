// Whether the tins will be ready by pickup.
import json { Json }
import ./guide { Guide }
import ./local_time

pub type Status = on_time | tight | late | finished

// `late_tins` lists the tins that won't be full when the carrier comes, or that weren't.
pub data Outlook {
  status: Status,
  pickup: Text,
  ready_at: Text,
  minutes_late: Int,
  late_tins: List<Int>,
  warning: Text?,
}

pub Outlook is Json

// With less than this to spare, one small delay makes her late.
const safe_margin = 10m

pub fn of(guide: Guide) -> Outlook {
  // While there's work left, she's told that she's late exactly if a task would end after pickup.
  claim if not guide.cooking.is_finished() {
    (result.status is :late) == any run in guide.forecast.runs { run.end > guide.day.pickup }
  }

  claim if result.status is :late { result.warning is not none and result.minutes_late >= 1 }

  (pickup, ready_at) = (guide.day.pickup, guide.forecast.ready_at)
  status = status_of(guide.cooking.is_finished(), ready_at, pickup)
  minutes_late = if ready_at > pickup {
    (ready_at - pickup).micros().ceil_div(1m.micros())
  } else {
    0
  }

  tins = late_tins(guide)
  warning: Text? = match status {
    :late => "Running {minutes_late.with_noun("minute", "minutes")} late: "
      + "{tins.size.with_noun("tin", "tins")} will miss the pickup."
    :tight => "There's less than {safe_margin.seconds() / 60} minutes to spare."
    :on_time | :finished => none
  }

  Outlook {
    status,
    pickup: local_time.text(pickup),
    ready_at: local_time.text(ready_at),
    minutes_late,
    late_tins: tins,
    warning,
  }
}

fn status_of(is_finished: Bool, ready_at: Moment, pickup: Moment) -> Status {
  if is_finished { return :finished }
  if ready_at > pickup {
    :late
  } else if pickup - ready_at < safe_margin {
    :tight
  } else {
    :on_time
  }
}

fn late_tins(guide: Guide) -> List<Int> {
  var tins = Set<Int>()
  for id, task in guide.cooking.plan.tasks {
    if task.action is :fill and guide.forecast.runs[id].end > guide.day.pickup {
      for tin in task.tins { tins.add(tin + 1) }
    }
  }

  tins.keys().sorted()
}

test "finishing just as the carrier comes isn't late" {
  pickup = Moment.epoch() + 10h
  expect status_of(false, pickup - 10m, pickup) == :on_time
  expect status_of(false, pickup, pickup) == :tight
  expect status_of(false, pickup + 1s, pickup) == :late
}
