// Times as the staff write them. All are in one zone, and Korea's has no daylight saving.
import time

// Reads a time such as "2027-01-08 23:00".
pub fn parse(text: Str) -> Moment? {
  (date, clock) = text.cut(' ')
  moment = try time.parse("{date}T{try clock}:00Z")
  if to_minute(moment) == text { moment } else { none }
}

pub fn to_minute(moment: Moment) -> Text {
  clock = time.time_of_day(moment)
  "{time.date(moment)} {clock.hour.zero_pad(2)}:{clock.minute.zero_pad(2)}"
}

pub fn to_second(moment: Moment) -> Text {
  "{to_minute(moment)}:{time.time_of_day(moment).second.zero_pad(2)}"
}

expect parse("1970-01-02 01:30") == Moment.epoch() + 25h + 30m
expect parse("2027-02-29 23:00") is none
expect parse("2027-01-08") is none
expect to_second(Moment.epoch() + 61s) == "1970-01-01 00:01:01"
