// Ties the planner's hours to real dates. Hour 0 is the local midnight that began Monday,
// December 29, 1969.
import time
import zone
import ./rules/hours { Hour, Span, hours_per_week }

const hours_before_1970 = 3 * 24
const ms_per_hour = 3_600_000

// The first whole hour at or after a moment, on a clock that's `offset` ahead of UTC.
pub fn hour_from(moment: Moment, offset: Duration) -> Hour {
  (moment + offset).ms().ceil_div(ms_per_hour) + hours_before_1970
}

// The last whole hour at or before it.
pub fn hour_reached(moment: Moment, offset: Duration) -> Hour {
  (moment + offset).ms().floor_div(ms_per_hour) + hours_before_1970
}

pub fn week_of(hour: Int) -> Int { hour / hours_per_week }

fn format(pattern: Str, hour: Int) -> Text {
  zone.format(
    pattern,
    time.Date.from_day_number((hour - hours_before_1970).floor_div(24)).start_of_day(),
  )
}

pub fn weekday(hour: Int) -> Text { format("%a", hour) }

pub fn short_day(hour: Int) -> Text { format("%a %-d", hour) }

pub fn day(hour: Int) -> Text { format("%a %b %-d", hour) }

pub fn date(hour: Int) -> Text { format("%b %-d", hour) }

pub fn time_of_day(hour: Int) -> Text {
  match hour % 24 {
    0 => "12 am"
    12 => "noon"
    1..=11 => "{hour % 12} am"
    else => "{hour % 12} pm"
  }
}

pub fn day_and_time(hour: Int) -> Text { "{day(hour)}, {time_of_day(hour)}" }

pub fn span(span: Span) -> Text {
  end = if span.from / 24 == span.to / 24 { time_of_day(span.to) } else { day_and_time(span.to) }
  "{day_and_time(span.from)} to {end}"
}

test "a moment is rounded up to a local hour" {
  moment = time.parse("2027-01-08T03:10:00Z") else panic("that's a valid time")
  expect day_and_time(hour_from(moment, 0h)) == "Fri Jan 8, 4 am"
  expect day_and_time(hour_from(moment, 0h - 5h)) == "Thu Jan 7, 11 pm"
  expect day(week_of(hour_from(moment, 0h)) * hours_per_week) == "Mon Jan 4"
}

test "an hour is reached at its stroke, and not a moment before" {
  two = time.parse("2027-03-08T14:00:00Z") else panic("that's a valid time")
  expect day_and_time(hour_reached(two, 0h)) == "Mon Mar 8, 2 pm"
  expect day_and_time(hour_reached(two - 1ms, 0h)) == "Mon Mar 8, 1 pm"
  expect day_and_time(hour_reached(two, 5h + 30m)) == "Mon Mar 8, 7 pm"
}

expect span(Span { from: 8, to: 12 }) == "Mon Dec 29, 8 am to noon"
expect span(Span { from: 13, to: 24 }) == "Mon Dec 29, 1 pm to Tue Dec 30, 12 am"
