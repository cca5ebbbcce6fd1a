// The coordinator gives each cook her orders for a day.
import error
import json { Json }
import time { Date, TimeOfDay }
import server/http { Request, Response }
import server/verbs { Verbs }
import ./access { Coordinator }
import ./day { Day }
import ./guide { Guide }
import ./local_time
import ./order { Dish, Order, Orders }
import ./outlook
import ./refusal { Refusal }
import ./similar { Lookalikes }
import ./state { database, State }

pub fn add_routes(edit router: http.Router<Text>) {
  router.read("GET /cooks/:cook/days/:date", show)
  router.write("PUT /cooks/:cook/days/:date", save)
  router.write("DELETE /cooks/:cook/days/:date", delete)
}

data OrdersReply is Json { start: Text, pickup: Text, orders: List<Order> }

fn show(caller: Coordinator, request: Request, cook: Str, date: Date) -> OrdersReply {
  member = error.found(database.members().any_by_name(cook))
  database.read(request, state => {
    day = access.overseer_for(caller, member.id).day(state, date)
    OrdersReply {
      start: local_time.text(day.start),
      pickup: local_time.text(day.pickup),
      orders: day.orders,
    }
  })
}

data NewOrders is Json { start: TimeOfDay, pickup: TimeOfDay, orders: Orders }

fn save(caller: Coordinator, request: Request, cook: Str, date: Date, new: NewOrders) -> Response {
  start = local_time.whole_second(local_time.moment(date, new.start))
  pickup = local_time.whole_second(local_time.moment(date, new.pickup))
  if pickup <= start {
    fail error.with_field(error.bad_request("must be after start"), "pickup")
  }

  if order.portion_count(new.orders) > order.max_portions {
    fail error.with_field(error.bad_request("has too many portions"), "orders")
  }

  database.write(request, caller, (state, tx) => refusal.as_conflict(() => {
    member = error.found(tx.members.any_by_name(cook))
    viewer = access.overseer_for(caller, member.id)
    var day = viewer.find_day(state, date) else Day(start, pickup, new.orders)
    day.revise(start, pickup, new.orders)
    if not day.has_begun() { check_ingredients_are_known(state, new.orders) }
    state.put_day(member.id, date, day)

    // This fails, so that nothing is saved, if the cook couldn't fill the orders at all.
    planned = Guide(state, viewer, date, tx.now)
    if not planned.day.has_begun() { check_lookalikes(new.orders, planned.cooking.plan.dishes) }
    http.json_of(200, outlook.of(planned))
  }))
}

// A misspelled ingredient would match nothing, and so would go into the tin.
fn check_ingredients_are_known(state: State, orders: [Order]) {
  for order in orders {
    if order.without.keys().first_where(name => not state.knows_ingredient(name)) is some(name) {
      fail Refusal {
        reason: :unknown_ingredient,
        message: "No recipe has {name}. Check its spelling.",
      }
    }
  }
}

// Planning doesn't check this, so that orders which are already stored can still be cooked.
fn check_lookalikes(orders: [Order], dishes: [Dish]) {
  for dish in dishes {
    Lookalikes(dish.name, dish.recipe.names().into_list(), order.unwanted_in(orders, dish.name))
      .check(orders)
  }
}

fn delete(caller: Coordinator, request: Request, cook: Str, date: Date) -> Response {
  database.write(request, caller, (state, tx) => {
    member = error.found(tx.members.any_by_name(cook))
    if not state.days.has((member.id, date)) { fail error.not_found() }
    state.days.remove((member.id, date))
    http.empty(204)
  })
}
