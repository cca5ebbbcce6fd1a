// One cook's orders and work for one day.
part day_reports, day_rules

import server/store
import ./cooking { Cooking }
import ./finishes { Finish, Finishes }
import ./forecast { Forecast }
import ./local_time
import ./order { Orders }
import ./plan { TaskId }
import ./refusal { Refusal }
import ./reshuffle
import ./sequence { Turn }

// `start` is when the cook means to begin, and `pickup` is when the carrier comes.
//
// There's no `cooking` until she starts her first task. That fixes the plan, along with the kitchen
// and the recipes that it was made from.
pub type Day {
  pub readonly start: Moment,
  pub readonly pickup: Moment,
  pub readonly orders: Orders,
  pub readonly cooking: Cooking? = none,
  last_at_work: Moment? = none,  // When she last reported a task's start, end or delay.
  pub readonly away_until: Moment? = none,
  finishes: Finishes = Finishes([]),
  sequence: List<Turn>? = none,  // The one that her last report left the work in.
}
  claim every method {
    if (old self).is_valid() { @is_valid() }
  }
  claim every method except [revise] { @keeps_orders_of(old self) }
  // A delay of her own stands until she starts a task or resets the day.
  claim every method except [record, start_task, reset] { @keeps_delay_of(old self) }

pub Day is store.Row {
  last_at_work as "last_report"
  sequence as "turns"
}

pub fn Day.new(start: Moment, pickup: Moment, take orders: Orders) -> Day {
  Day { start, pickup, orders }
}

pub fn Day.has_begun(self) -> Bool { @cooking is not none }

pub fn Day.is_under_way(self) -> Bool { @cooking is some(cooking) and not cooking.is_finished() }

// When she reported its last task done, or none if there's work left.
pub fn Day.finished_at(self) -> Moment? {
  if @is_under_way() { none } else { @last_at_work }
}

// The day's time never runs backward, even if the machine's clock is set back.
pub fn Day.time_at(self, clock: Moment) -> Moment {
  claim result.seconds() >= clock.seconds() and (result <= clock or result == @last_at_work)
  claim if @last_at_work is some(last) { result >= last }

  now = local_time.whole_second(clock)
  max(now, @last_at_work else now)
}

// Whether she has reported a task on the day's own date or later.
pub fn Day.has_reported_on_its_date(self) -> Bool {
  @last_at_work is some(last) and local_time.date_at(last) >= local_time.date_at(@start)
}

// No task is planned to start before this.
pub fn Day.resume_at(self) -> Moment {
  claim if @away_until is some(until) { result >= until }
  claim if not @has_reported_on_its_date() { result >= @start }
  claim result == @away_until
    or if @has_reported_on_its_date() { result == @last_at_work } else { result == @start }

  usual = if @last_at_work is some(last) and @has_reported_on_its_date() { last } else { @start }
  max(usual, @away_until else usual)
}

// Until a report has fixed a sequence, it's that of the last forecast that she was given.
fn Day.sequence_of_work(self, cooking: Cooking) -> List<Turn> {
  @sequence else forecast.afresh(cooking, @last_at_work else @start, @resume_at()).sequence
}

// Only a report reshuffles the work. If a read did, it could promise a finish that isn't saved.
pub fn Day.expected(self, clock: Moment) -> Forecast {
  claim if @is_valid() and @cooking is some(begun) {
    result.is_of(begun, @time_at(clock), @resume_at())
  }

  cooking = @cooking else panic("the day has begun")
  forecast.in_sequence(cooking, @sequence_of_work(cooking), @time_at(clock), @resume_at())
}

pub fn Day.revise(edit self, start: Moment, pickup: Moment, orders: Orders) {
  // Food that's in a pot can't be divided again.
  claim if (old self).has_begun() { @orders == old @orders }
  claim fails == ((old self).has_begun() and orders != old @orders)
  claim if succeeds { @orders == orders and @start == start and @pickup == pickup }

  if not @has_begun() {
    @orders = orders
  } else if orders != @orders {
    fail Refusal { reason: :cooking_began, message: "Cooking has begun, so the orders are fixed." }
  }

  @start = start
  @pickup = pickup
}

pub fn Day.begin(edit self, take cooking: Cooking) {
  require not @has_begun()
  proved require cooking.plan.fills(@orders) and cooking.is_fresh()

  @cooking = cooking
}

// Forgets all that was cooked, so that the day can be planned afresh.
pub fn Day.reset(edit self) { self = Day(@start, @pickup, @orders) }
