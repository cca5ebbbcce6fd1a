// One cook's work for one day.
import server/store
import ./order { Orders }

// `start` is when the cook means to begin, and `pickup` is when the carrier comes.
pub type Day {
  pub readonly start: Moment,
  pub readonly pickup: Moment,
  pub readonly orders: Orders,
}

pub Day is store.Row

pub fn Day.new(start: Moment, pickup: Moment, orders: Orders) -> Day {
  Day { start, pickup, orders }
}
