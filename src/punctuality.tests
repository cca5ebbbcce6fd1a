// Cooks generated days, and checks that nothing makes her later than she was told, apart from the
// time that she has lost herself.
import random
import ./cooking { Cooking, Run }
import ./day { Day, Report }
import ./forecast { Forecast }
import ./kitchen { Kitchen }
import ./order { Dish, Order }
import ./planner
import ./samples { DrawnDay, DrawnKitchen, ordinary_morning }

const seven = Moment.epoch() + 7h

// `promised` is the soonest that she has been told, plus all the time that she has lost since.
data Cook { day: Day, now: Moment, promised: Moment }

fn Cook.cooking(self) -> Cooking { @day.cooking else panic("the day has begun") }

// Reads her day, as she may at any moment.
fn Cook.look(edit self) -> Forecast {
  told = @day.expected(@now)
  expect told.ready_at <= @promised + @grace()
  @promised = min(@promised, told.ready_at)
  told
}

// A task that's due is given one more second.
fn Cook.grace(self) -> Duration {
  if @cooking().running.any(run => run.end <= @now) { 1s } else { 0s }
}

// Also checks that she isn't made to wait, or given an unusual pot, where there's plainly no need.
fn Cook.report(edit self, report: Report, lost: Duration = 0s) {
  good_enough = @look().ready_at - @grace() + lost
  @day.record(report, @now)
  @promised += lost

  (told, free_at) = (@look(), max(@now, @day.resume_at()))
  afresh = forecast.afresh(@cooking(), @now, free_at)
  if afresh.ready_at <= good_enough { expect told == afresh }

  // A task that ends while she's away frees its equipment, and its report will reshuffle the work.
  if told == afresh or free_at > @now and @cooking().running.any(run => run.end <= free_at) {
    return
  }

  var harmless = List<Run>(), usual = List<Run>()
  for turn in told.sequence.filter(turn => @cooking().is_ready(turn.task)) {
    var trying = @cooking()
    if not trying.start(turn.task, free_at) { continue }
    run = trying.run_of(turn.task) else panic("it has just started")
    usual.push(run)
    if forecast.afresh(trying, @now, free_at).ready_at <= good_enough { harmless.push(run) }
  }

  expect harmless.is_empty() or told.next is some(id) and usual.has(told.runs[id])
}

// Starts the offer if its time has come, ends any task, or waits for no longer than she may.
fn Cook.keep_time(edit self, edit rng: random.Rng) {
  (told, running) = (@look(), @cooking().running)
  offer = told.next.map(id => told.runs[id])
  match rng.below(8) {
    0..=2 => if offer is some(run) and run.start == @now {
      @report(:start(run.task))
      expect @cooking().run_of(run.task) == run
    }
    3 => if rng.choice(running) is some(run) { @report(:done(run.task)) }
    4 | 5 => if rng.choice(running.filter(run => run.end <= @now)) is some(run) {
      @report(:done(run.task))
    }
    else => {
      var times = running.map(run => run.end)
      if offer is some(run) { times.push(run.start) }
      @now = max(@now, (times.min() else panic("there's work left")) - 1m * rng.below(2))
    }
  }
}

fn Cook.lose_time(edit self, edit rng: random.Rng) {
  lost = [1s, 1m, 7m][rng.below(3)]
  match rng.below(3) {
    0 => (@now, @promised) = (@now + lost, @promised + lost)
    1 => @report(:pause(lost), lost)
    else => @report(:delay(rng.choice(@cooking().running)?.task else return, lost), lost)
  }
}

fn cook_through(kitchen: Kitchen, orders: [Order], dishes: [Dish], seed: u32, is_punctual: Bool) {
  var cook = Cook { day: Day(seven, seven + 3h, orders), now: seven - 5m, promised: seven + 999h }
  cook.day.begin(planner.prepare(kitchen, orders, dishes))

  var rng = random.new(seed)
  while cook.day.is_under_way() {
    if not is_punctual and rng.below(12) == 0 { cook.lose_time(edit rng) }
    cook.keep_time(edit rng)
  }

  expect cook.look().ready_at == cook.now
}

test "on an ordinary morning, only the time that she loses makes her later" (
  seed: u32,
  is_punctual: Bool,
) {
  set_time_limit(120s)
  (kitchen, orders, dishes) = ordinary_morning(seed)
  cook_through(kitchen, orders, dishes, seed, is_punctual)
}

test "with kinds, diets and a helper too, only the time that she loses makes her later" (
  day: DrawnDay,
  kitchen: DrawnKitchen,
  seed: u32,
  is_punctual: Bool,
) {
  set_time_limit(120s)
  orders = day.orders()
  dishes = day.dishes().filter(dish => orders.any(order => order.portions.has(dish.name)))
  cook_through(kitchen.kitchen(), orders, dishes, seed, is_punctual)
}
