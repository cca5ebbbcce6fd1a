// A cook's day as it stands at one moment: what's been done, and what's expected.
import ./access { Viewer }
import ./cooking { Cooking }
import ./day { Day }
import ./forecast { Forecast }
import ./local_time
import ./planner
import ./refusal { Refusal }
import ./state { State }

pub data Guide { day: Day, cooking: Cooking, forecast: Forecast, now: Moment }

pub fn Guide.new(state: State, viewer: Viewer, take day: Day, clock: Moment) -> Guide {
  cooking = fresh_plan(state, viewer, day)
  now = local_time.whole_second(clock)
  expected = forecast.of(cooking, now, day.start)
  Guide { day, cooking, forecast: expected, now }
}

// Plans the day from the kitchen and the recipes as they are now.
pub fn fresh_plan(state: State, viewer: Viewer, day: Day) -> Cooking {
  dishes = state.menu_for(day.orders)
  kitchen = viewer.kitchen(state) else fail Refusal {
    reason: :no_kitchen,
    message: "The cook hasn't listed her burners and pots.",
  }

  planner.prepare(kitchen, day.orders, dishes)
}
