// One cook's work for one day, and what she reports about it.
import server/store
import ./cooking { Cooking }
import ./finishes { Finish, Finishes }
import ./forecast { Forecast }
import ./local_time
import ./order { Orders }
import ./plan { TaskId }
import ./refusal { Refusal }
import ./reshuffle
import ./turns { Turn }

// `reopen` takes back a "done". `delay` is one task's, and `pause` is a delay of her own.
pub type Report =
  | start(TaskId)
  | done(TaskId)
  | reopen(TaskId)
  | delay(TaskId, Duration)
  | pause(Duration)

// `start` is when the cook means to begin, and `pickup` is when the carrier comes.
//
// There's no `cooking` until she starts her first task. That fixes the plan, along with the kitchen
// and the recipes that it was made from.
pub type Day {
  pub readonly start: Moment,
  pub readonly pickup: Moment,
  pub readonly orders: Orders,
  pub readonly cooking: Cooking? = none,
  last_at_work: Moment? = none,  // When she last reported a task's start, end or delay.
  pub readonly away_until: Moment? = none,
  finishes: Finishes = Finishes([]),
  turns: List<Turn>? = none,  // The order that her last report left the work in.
}
  claim every method {
    if (old self).is_valid() { @is_valid() }
  }
  claim every method except [revise] { @keeps_orders_of(old self) }
  // A delay of her own stands until she starts a task or resets the day.
  claim every method except [record, start_task, reset] { @keeps_delay_of(old self) }

pub Day is store.Row { last_at_work as "last_report" }

// Its plan is the one for its orders, and what she has reported makes sense. This isn't a claim on
// each Day, which the store would test each time that it read one. See `State.rules`.
pub spec fn Day.is_valid(self) -> Bool {
  cooking = @cooking else return true
  cooking.plan.fills(@orders)
    and (every run in cooking.running {
      if run.takes_hands(cooking.plan) and @away_until is some(back) { run.end >= back }
    })
    and every now: Moment {
      if now >= (@last_at_work else now) { cooking.is_valid_at(now) }
    }
}

pub spec fn Day.keeps_orders_of(self, before: Day) -> Bool {
  identical(@orders, before.orders) and @start == before.start and @pickup == before.pickup
}

spec fn Day.keeps_delay_of(self, before: Day) -> Bool {
  if before.away_until is some(until) {
    @resume_at() >= until and @away_until is some(it) and it >= until
  }
}

pub fn Day.new(start: Moment, pickup: Moment, take orders: Orders) -> Day {
  Day { start, pickup, orders }
}

pub fn Day.has_begun(self) -> Bool { @cooking is not none }

pub fn Day.is_under_way(self) -> Bool { @cooking is some(cooking) and not cooking.is_finished() }

// When she reported its last task done, or none if there's work left.
pub fn Day.finished_at(self) -> Moment? {
  if @is_under_way() { none } else { @last_at_work }
}

// The day's time never runs backward, even if the machine's clock is set back.
pub fn Day.time_at(self, clock: Moment) -> Moment {
  claim result.seconds() >= clock.seconds() and (result <= clock or result == @last_at_work)
  claim if @last_at_work is some(last) { result >= last }

  now = local_time.whole_second(clock)
  max(now, @last_at_work else now)
}

// Whether she has reported a task on the day's own date or later.
pub fn Day.has_reported_on_its_date(self) -> Bool {
  @last_at_work is some(last) and local_time.date_at(last) >= local_time.date_at(@start)
}

// No task is planned to start before this.
pub fn Day.resume_at(self) -> Moment {
  claim if @away_until is some(until) { result >= until }
  claim if not @has_reported_on_its_date() { result >= @start }
  claim result == @away_until
    or if @has_reported_on_its_date() { result == @last_at_work } else { result == @start }

  usual = if @last_at_work is some(last) and @has_reported_on_its_date() { last } else { @start }
  max(usual, @away_until else usual)
}

// Until a report has fixed an order, it's that of the last forecast that she was given.
fn Day.order_of_work(self, cooking: Cooking) -> List<Turn> {
  @turns else forecast.of(cooking, @last_at_work else @start, @resume_at()).turns
}

// Only a report reshuffles the work. If a read did, it could promise a finish that isn't saved.
pub fn Day.expected(self, clock: Moment) -> Forecast {
  claim if @is_valid() and @cooking is some(begun) {
    result.is_of(begun, @time_at(clock), @resume_at())
  }

  cooking = @cooking else panic("the day has begun")
  forecast.in_turn(cooking, @order_of_work(cooking), @time_at(clock), @resume_at())
}

pub fn Day.revise(edit self, start: Moment, pickup: Moment, orders: Orders) {
  // Food that's in a pot can't be divided again.
  claim if (old self).has_begun() { @orders == old @orders }
  claim fails == ((old self).has_begun() and orders != old @orders)
  claim if succeeds { @orders == orders and @start == start and @pickup == pickup }

  if not @has_begun() {
    @orders = orders
  } else if orders != @orders {
    fail Refusal { reason: :cooking_began, message: "Cooking has begun, so the orders are fixed." }
  }

  @start = start
  @pickup = pickup
}

pub fn Day.begin(edit self, take cooking: Cooking) {
  require not @has_begun()
  proved require cooking.plan.fills(@orders) and cooking.is_fresh()

  @cooking = cooking
}

// Forgets all that was cooked, so that the day can be planned afresh.
pub fn Day.reset(edit self) { self = Day(@start, @pickup, @orders) }

// Takes a report, and reshuffles the work that's left.
pub fn Day.record(edit self, report: Report, clock: Moment) {
  claim report is :start(_) or @keeps_delay_of(old self)

  now = @time_at(clock)
  promise = @promise_at(now)
  match report {
    :start(id) => @start_task(id, clock, @pot_booked_for(id, promise, now))
    :done(id) => @finish_task(id, clock)
    :reopen(id) => @reopen_task(id, clock)
    :delay(id, extra) => @delay_task(id, extra, clock)
    :pause(extra) => @pause(extra, clock)
  }

  if @cooking is some(cooking) and promise is some(told) {
    lost = if report is :delay(_, extra) | :pause(extra) { extra } else { 0s }
    @turns = reshuffle.choose(cooking, told.turns, told.ready_by + lost, now, @resume_at())
  }
}

// How the work stood just before a report, and when she would then have finished.
data Promise { turns: List<Turn>, ready_by: Moment }

// Returns none until the day has begun, since there's no work to reshuffle.
fn Day.promise_at(self, now: Moment) -> Promise? {
  cooking = @cooking else return none
  former = @order_of_work(cooking)
  ready_by = reshuffle.finish_time(cooking, former, now, @resume_at())
  Promise { turns: former, ready_by }
}

// Only the task that's offered has a pot booked, which is the one that she was shown.
fn Day.pot_booked_for(self, id: TaskId, promise: Promise?, now: Moment) -> Size? {
  cooking = @cooking else return none
  told = promise else return none
  shown = forecast.in_turn(cooking, told.turns, now, @resume_at())
  if shown.next == id { shown.runs[id].equipment.pot } else { none }
}

fn Day.start_task(edit self, id: TaskId, clock: Moment, booked: Size? = none) {
  claim succeeds == ((old @cooking)?.can_start(id) == true)
  claim if succeeds and (old @cooking) is some(was) {
    @cooking?.has_started(was, id, (old self).time_at(clock)) == true
  }

  now = @time_at(clock)
  edit cooking = @cooking else fail not_running()
  if not cooking.is_ready(id) {
    fail Refusal { reason: :not_ready, message: "That isn't the next task for its batch." }
  }

  if not cooking.start(id, now, booked) {
    fail Refusal {
      reason: :in_use,
      message: "That task needs hands, a burner or a pot that's in use.",
    }
  }

  @last_at_work = now
  @away_until = none  // She's back.
}

fn Day.finish_task(edit self, id: TaskId, clock: Moment) {
  claim succeeds == ((old @cooking)?.is_running(id) == true)
  claim if succeeds and (old @cooking) is some(was) {
    @cooking?.has_finished(was, id, (old self).time_at(clock)) == true
  }

  claim if succeeds and (old @cooking)?.run_of(id) is some(run) {
    @finishes.value
      == old @finishes.value + [Finish { task: id, due: run.end, held_up_due: run.end }]
  }

  now = @time_at(clock)
  edit cooking = @cooking else fail not_running()
  due = cooking.run_of(id)?.end else fail not_running()
  if not cooking.finish(id, now) { fail not_running() }

  @last_at_work = now
  @finishes.add(id, due)
}

// Takes back a "done". That says nothing of when she's at work, so `last_at_work` stays as it is.
fn Day.reopen_task(edit self, id: TaskId, clock: Moment) {
  claim if fails { identical(self, old self) }
  claim @away_until == old @away_until and @resume_at() == (old self).resume_at()
  claim if (old self).is_valid() and (old @cooking) is some(was) {
    succeeds
      == (was.can_reopen(id)
        and was.done[id] is some(past)
        and not (old @finishes).was_handed_on(was, past))
  }

  // Only this task changes, and it has the start and the equipment that it had.
  claim if succeeds {
    (old @cooking) is some(was)
      and @cooking is some(cooking)
      and cooking.running.last() is some(run)
      and cooking.has_reopened(was, id, run.end)
  }

  // It's never due sooner than it was, and only a delay of her own makes it due later.
  claim if succeeds and @cooking is some(cooking) and cooking.running.last() is some(run) {
    if (old @finishes).value.first_where(each => each.task == id) is some(finish) {
      if run.takes_hands(cooking.plan) and @away_until is not none {
        run.end >= finish.due
      } else {
        run.end == finish.due
      }
    }
  }

  now = @time_at(clock)
  edit cooking = @cooking else fail not_done()
  past = cooking.done[id] else fail not_done()
  if cooking.has_moved_on_from(id) {
    fail Refusal { reason: :moved_on, message: "A task that follows that one has been started." }
  }

  due = @finishes.due_again(cooking, past, now, @away_until)
  if @finishes.was_handed_on(cooking, past) or not cooking.reopen(id, due) {
    fail Refusal {
      reason: :in_use,
      message: "That task's hands, burner or pot have since gone to another task.",
    }
  }

  @finishes.remove(id)
}

fn Day.delay_task(edit self, id: TaskId, extra: Duration, clock: Moment) {
  require extra > 0s
  claim succeeds == ((old @cooking)?.is_running(id) == true)
  claim if succeeds and (old @cooking) is some(was) {
    @cooking?.has_delayed(was, id, extra, (old self).time_at(clock)) == true
  }

  now = @time_at(clock)
  edit cooking = @cooking else fail not_running()
  if not cooking.delay(id, extra, now) { fail not_running() }

  @last_at_work = now
}

// The cook herself is held up. Simmering and resting go on, but work by hand stops, and nothing new
// starts.
fn Day.pause(edit self, extra: Duration, clock: Moment) {
  require extra > 0s
  spec told_at = (old self).time_at(clock)
  spec is_busy = (old @cooking) is some(begun)
    and any run in begun.running { run.takes_hands(begun.plan) }
  claim if is_busy and not (old self).has_reported_on_its_date() {
    @away_until == max(told_at, (old @away_until) else told_at) + extra
  } else {
    @away_until == max(told_at, (old self).resume_at()) + extra
  }

  claim if (old @cooking) is some(was) { @cooking?.has_held_up(was, extra, told_at) == true }

  now = @time_at(clock)
  @away_until = @next_at_work(now) + extra
  if edit @cooking is some(cooking) { cooking.hold_up(extra, now) }
  @finishes.hold_up(extra, now)
}

// With a task in her hands she's at work already, even on the evening before.
fn Day.next_at_work(self, now: Moment) -> Moment {
  if @cooking is some(cooking) and cooking.running.any(run => run.takes_hands(cooking.plan)) {
    max(now, @away_until else now)
  } else {
    max(now, @resume_at())
  }
}

fn not_done() -> Refusal {
  Refusal { reason: :not_done, message: "That task isn't done." }
}

fn not_running() -> Refusal {
  Refusal { reason: :not_running, message: "That task isn't under way." }
}
