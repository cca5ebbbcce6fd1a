// Days and times of day are Mumbai's, whose clocks never change.
import time { Date, TimeOfDay }

const utc_offset = 330m

pub fn moment(date: Date, time_of_day: TimeOfDay) -> Moment { date.at(time_of_day) - utc_offset }

pub fn date_at(at: Moment) -> Date { time.date(at + utc_offset) }

// Plans are made to the second.
pub fn whole_second(at: Moment) -> Moment { Moment.from_seconds(at.seconds()) }

// Writes RFC 3339 in local time, which both a cook and a program can read.
pub fn text(at: Moment) -> Text {
  clock = time.time_of_day(at + utc_offset)
  "{date_at(at)}T{clock.hour.zero_pad(2)}:{clock.minute.zero_pad(2)}:{clock.second.zero_pad(2)}+05:30"
}

test "the day changes at midnight in Mumbai" {
  at = time.parse("2027-02-28T18:30:00Z") else panic("that's a time")
  expect text(at) == "2027-03-01T00:00:00+05:30"
  expect text(at - 1s) == "2027-02-28T23:59:59+05:30"
  expect moment(date_at(at), TimeOfDay { hour: 0, minute: 0, second: 0, ms: 0 }) == at
}
