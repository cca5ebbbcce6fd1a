// A cook's day as it stands at one moment: what's been done, and what's expected.
import time { Date }
import ./access { Viewer }
import ./cooking { Cooking }
import ./day { Day }
import ./forecast { Forecast }
import ./order
import ./planner
import ./refusal { Refusal }
import ./state { State }

// `waiting_for` is another day that she's still cooking for. This one's forecast begins after it.
pub type Guide {
  pub readonly day: Day,
  pub readonly cooking: Cooking,
  pub readonly forecast: Forecast,
  pub readonly now: Moment,
  pub readonly waiting_for: Date?,
}
  // Every view is made from a Guide, so these are true of all that a cook is shown. That each
  // stored day is valid is proved in `State.rules`.
  claim if @day.is_valid() { @cooking.plan.fills(@day.orders) }
  claim if @day.is_valid() { @forecast.is_of(@cooking, @now, @day.resume_at()) }
  claim if @day.cooking is some(begun) { identical(@cooking, begun) } else { @cooking.is_fresh() }
  // No step is done or expected in a pot that can't do it, and only prep and bowls go without one.
  claim if @day.is_valid() {
    every run in @forecast.runs { @cooking.has_right_pot(run) }
  }
  // Work that she did on an earlier date brings none of the rest forward.
  claim if @day.is_valid() and not @day.has_reported_on_its_date() {
    every run in @forecast.runs { not @cooking.is_waiting(run.task) or run.start >= @day.start }
  }
  // No task that takes hands is expected to be finished while she has said that she's away.
  claim if @day.is_valid() and @day.away_until is some(back) {
    every run in @forecast.runs {
      if run.takes_hands(@cooking.plan) and @cooking.done.get(run.task) is some(none) {
        run.end >= back
      }
    }
  }

pub fn Guide.new(state: State, viewer: Viewer, date: Date, clock: Moment) -> Guide {
  claim if succeeds {
    state.day_at((viewer.cook(), date)) is some(stored) and identical(result.day, stored)
  }

  claim if succeeds { result.now == result.day.time_at(clock) }
  claim if succeeds and state.is_valid() { result.day.is_valid() }

  // Nothing is booked for this day until every task of the day that has her kitchen is over.
  claim if succeeds and state.is_valid() and not result.day.has_begun() {
    if state.day_under_way(viewer.cook()) is some(its_date)
        and state.day_at((viewer.cook(), its_date)) is some(other)
        and other.has_begun() {
      every earlier in other.expected(clock).runs {
        every run in result.forecast.runs { earlier.end <= run.start }
      }
    }
  }

  day = viewer.day(state, date)
  cooking = day.cooking else fresh_plan(state, viewer, day)
  now = day.time_at(clock)
  waiting_for = if day.has_begun() { none } else { state.day_under_way(viewer.cook()) }
  resume_at = if waiting_for is some(other) {
    max(day.resume_at(), expected_finish(state, viewer, other, clock))
  } else {
    day.resume_at()
  }

  expected = if day.has_begun() {
    day.expected(clock)
  } else {
    forecast.afresh(cooking, now, resume_at)
  }

  prove if not day.has_begun() { cooking.is_fresh() and cooking.is_valid_at(now) }
  prove if not day.has_begun() {
    every run in expected.runs { run.start >= resume_at }
  }

  Guide { day, cooking, forecast: expected, now, waiting_for }
}

fn expected_finish(state: State, viewer: Viewer, under_way: Date, clock: Moment) -> Moment {
  day = viewer.find_day(state, under_way) else panic("a day that's under way is stored")
  day.expected(clock).ready_at
}

// Plans the day from the kitchen and the recipes as they are now.
pub fn fresh_plan(state: State, viewer: Viewer, day: Day) -> Cooking {
  claim if succeeds { result.plan.fills(day.orders) and result.is_fresh() }
  claim if succeeds { viewer.kitchen(state) == result.kitchen }

  // Each dish is made by the recipe of its name, and goes without only what that allows.
  claim if succeeds {
    every dish in result.plan.dishes {
      state.recipes.row(dish.name.text()) == dish.recipe and order.allows(dish, day.orders)
    }
  }

  names = order.dishes_in(day.orders)
  dishes = names.map(name => state.dish_for(day.orders, name))
  kitchen = viewer.kitchen(state) else fail Refusal {
    reason: :no_kitchen,
    message: "The cook hasn't listed her burners and pots.",
  }

  planner.prepare(kitchen, day.orders, dishes)
}
