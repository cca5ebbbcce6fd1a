// What it means for a day to be right. These are only used by claims.
part of day

// Its plan is the one for its orders, and what she has reported makes sense. This isn't a claim on
// each Day, which the store would test each time that it read one. See `State.rules`.
pub spec fn Day.is_valid(self) -> Bool {
  cooking = @cooking else return true
  cooking.plan.fills(@orders)
    and (every run in cooking.running {
      if run.takes_hands(cooking.plan) and @away_until is some(back) { run.end >= back }
    })
    and every now: Moment {
      if now >= (@last_at_work else now) { cooking.is_valid_at(now) }
    }
}

pub spec fn Day.keeps_orders_of(self, before: Day) -> Bool {
  identical(@orders, before.orders) and @start == before.start and @pickup == before.pickup
}

spec fn Day.keeps_delay_of(self, before: Day) -> Bool {
  if before.away_until is some(until) {
    @resume_at() >= until and @away_until is some(it) and it >= until
  }
}
