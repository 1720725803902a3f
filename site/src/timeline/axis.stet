// Where each hour lies across the timeline, as a percentage of its width. Nights and weekends are
// squeezed and not left out, so that drying can be seen to run through them.
import ../rules/hours { Booking, Span, Week, hours_per_week, slots_before, slots_per_week }

pub const hours_shown = 2 * hours_per_week
pub const slots_shown = 2 * slots_per_week

// Every hour is one unit wide, and a working hour has this many more.
const extra_width = 7

pub data Axis { first_hour: Int, first_slot: Int }

pub fn Axis.from_week(week: Week) -> Axis {
  Axis { first_hour: week * hours_per_week, first_slot: week * slots_per_week }
}

pub fn Axis.span(self) -> Span { Span { from: @first_hour, to: @first_hour + hours_shown } }

pub fn Axis.last_hour(self) -> Int { @first_hour + hours_shown - 1 }

// The hour at which each day begins.
pub fn Axis.days(self) -> List<Int> { List.filled_by(14, day => @first_hour + day * 24) }

// An hour outside the two weeks is put at their edge.
pub fn Axis.percent(self, hour: Int) -> F64 {
  since = (hour - @first_hour).clamp(0, hours_shown)
  F64(since + extra_width * slots_before(since)) * 100.0
    / F64(hours_shown + extra_width * slots_shown)
}

pub fn Axis.width(self, span: Span) -> F64 { @percent(span.to) - @percent(span.from) }

pub fn Axis.nearest_hour(self, percent: F64) -> Int {
  hours = List.filled_by(hours_shown, since => @first_hour + since)
  hours.min_by(hour => (@percent(hour) - percent).abs()) else panic("two weeks have hours")
}

// Moves a booking by some slots, but no further outside the two weeks than it already is.
pub fn Axis.shift(self, booking: Booking, slots: Int) -> Booking {
  earliest = min(booking.start, @first_slot)
  latest = max(booking.start, @first_slot + slots_shown - booking.labor)
  Booking { ..booking, start: (booking.start + slots).clamp(earliest, latest) }
}

// Gives each span the first row in which it hides no other.
pub fn stack(spans: [Span]) -> List<Int> {
  var rows = List<Int>()
  for span in spans {
    var taken = Set<Int>()
    for earlier, row in rows {
      if spans[earlier].overlaps(span) { taken.add(row) }
    }

    var row = 0
    while taken.has(row) { row += 1 }
    rows.push(row)
  }

  rows
}

test "a working hour is as wide as eight of the night's" {
  axis = Axis.from_week(1)
  expect axis.percent(168 + 8).to_fixed(3) == "0.893"
    and axis.percent(168 + 9).to_fixed(3) == "1.786"
  expect [axis.percent(0), axis.percent(336), axis.percent(9999)] == [0.0, 50.0, 100.0]
}

test "spans that overlap are stacked, and those that touch aren't" {
  spans = [(0, 4), (2, 6), (3, 5), (4, 9)].map(((from, to)) => Span { from, to })
  expect stack(spans) == [0, 1, 2, 0]
}
