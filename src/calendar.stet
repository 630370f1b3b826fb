// Days and hours at the dam. Its clock is a fixed offset from UTC, so every day has 24 hours.
import error
import settings
import time { Date }

pub data UtcOffset { ahead: Duration }

// Reads an offset such as -07:00.
pub fn parse_offset(text: Str) -> UtcOffset? {
  if not (text.starts_with("+") or text.starts_with("-")) { return none }
  UtcOffset { ahead: Moment.epoch() - try time.parse("1970-01-01T00:00:00{text}") }
}

fn wall_clock() -> Moment { Clock.now() + settings.Given<UtcOffset>.get().ahead }

pub fn today() -> Date { time.date(wall_clock()) }

// Readings cover a whole day. Waiting for its end also means that no order can be placed or
// canceled for a release that's already in the books.
pub fn check_has_ended(day: Date) {
  if day >= today() {
    fail error.conflict("that day hasn't ended yet", code: "too_early")
  }
}

// Hours are numbered from midnight on 1970-01-01, so that travel times can be subtracted from them.
pub fn hour_number(day: Date, hour: Int) -> Int { day.day_number() * 24 + hour }

// No order can be for a later day than this hour's.
pub const last_hour = hour_number(Date { year: 9_999, month: 12, day: 31 }, 23)

pub fn day_and_hour(number: Int) -> (Date, Int) {
  claim 0 <= result.1 < 24 and hour_number(result.0, result.1) == number

  (Date.from_day_number(number.floor_div(24)), number.floor_mod(24))
}

pub fn current_hour() -> Int { wall_clock().seconds().floor_div(3_600) }

expect parse_offset("-07:00")?.ahead == -7h
expect parse_offset("+05:30")?.ahead == 330m
expect parse_offset("7") is none and parse_offset("") is none and parse_offset(".5Z") is none
