// The planner has two measures of time. An *hour* is an hour of the wall clock, and drying and
// absences are counted in those. A *slot* is a working hour, and labor is counted in those, so
// work can't be booked at night or on a weekend. Both count from the same Monday midnight.
//
// The rules never read the clock. They're given `reached` or `next_hour`, which `Reading` in
// wall_clock.stet explains.

pub const day_starts = 8
pub const slots_per_day = 8
pub const slots_per_week = 5 * slots_per_day
pub const hours_per_week = 7 * 24

// The calendar ends in the 2350s, which keeps a damaged save from overflowing anything.
pub const last_week = 20_000

pub type Week = Int where 0 <= it <= last_week
pub type Slot = Int where 0 <= it <= (last_week + 100) * slots_per_week
pub type Hour = Int where 0 <= it <= (last_week + 200) * hours_per_week
pub type Labor = Int where 1 <= it <= slots_per_week, "Enter 1 to 40 working hours."

// The hours from `from` up to, but not including, `to`.
pub data Span { from: Hour, to: Hour }

pub fn Span.has(self, hour: Int) -> Bool { @from <= hour < @to }

pub fn Span.overlaps(self, other: Span) -> Bool { max(@from, other.from) < min(@to, other.to) }

pub spec fn includes(spans: [Span], hour: Int) -> Bool {
  any span in spans { span.from <= hour < span.to }
}

// Crews work from Monday to Friday, 8 am to 4 pm.
pub fn is_working_hour(hour: Hour) -> Bool { hour / 24 % 7 < 5 and 8 <= hour % 24 < 16 }

// The hour at which a slot begins.
pub fn hour_of(slot: Int) -> Hour {
  require slot >= 0
  claim is_working_hour(result) and slots_before(result) == slot

  weekday = slot % slots_per_week / slots_per_day
  slot / slots_per_week * hours_per_week + weekday * 24 + day_starts + slot % slots_per_day
}

// How many slots have ended by this hour. That's also the first slot that begins at or after it.
pub fn slots_before(hour: Hour) -> Int {
  weekday = hour % hours_per_week / 24
  today = (hour % 24 - day_starts).clamp(0, slots_per_day)
  hour / hours_per_week * slots_per_week + min(weekday * slots_per_day + today, slots_per_week)
}

pub proof fn only_working_hours_are_counted(hour: Hour, next: Hour) {
  require next == hour + 1
  claim slots_before(next) - slots_before(hour) == if is_working_hour(hour) { 1 } else { 0 }
}

// A run of working hours, which pauses for nights and weekends.
pub data Booking { start: Slot, labor: Labor }

pub fn Booking.begins(self) -> Hour {
  claim is_working_hour(result) and slots_before(result) == @start

  hour_of(@start)
}

pub fn Booking.ends(self) -> Hour {
  // A booking takes exactly its labor in working hours, and ends as the last of them does.
  claim slots_before(result) - slots_before(@begins()) == @labor
  claim result > @begins() and is_working_hour(result - 1)

  hour_of(@start + @labor - 1) + 1
}

pub fn Booking.span(self) -> Span { Span { from: @begins(), to: @ends() } }

// The working hours that are in both bookings, if there are any.
pub fn Booking.shared_with(self, other: Booking) -> Booking? {
  start = max(@start, other.start)
  end = min(@start + @labor, other.start + other.labor)
  if start < end { Booking { start, labor: end - start } } else { none }
}

pub fn Booking.labor_done_by(self, hour: Hour) -> Int {
  (slots_before(hour) - @start).clamp(0, @labor)
}

pub fn Booking.is_at_work(self, hour: Hour) -> Bool {
  claim result == (is_working_hour(hour) and @start <= slots_before(hour) < @start + @labor)

  @span().has(hour) and is_working_hour(hour)
}

pub fn Booking.works_during(self, span: Span) -> Bool {
  claim result == any hour: Hour { span.from <= hour < span.to and @is_at_work(hour) }

  first = max(@start, slots_before(span.from))
  end = min(@start + @labor, slots_before(span.to))
  prove if first < end { span.has(hour_of(first)) and @is_at_work(hour_of(first)) }
  first < end
}

pub proof fn labor_is_only_done_at_work(booking: Booking, hour: Hour, next: Hour) {
  require next == hour + 1
  claim booking.labor_done_by(0) == 0
  claim booking.labor_done_by(next) - booking.labor_done_by(hour)
    == if booking.is_at_work(hour) { 1 } else { 0 }
}

// The part of the booking that falls on each day.
pub fn Booking.shifts(self) -> List<Span> {
  var shifts = List<Span>(), slot: Int = @start
  while slot < @start + @labor {
    end = min((slot / slots_per_day + 1) * slots_per_day, @start + @labor)
    shifts.push(Span { from: hour_of(slot), to: hour_of(end - 1) + 1 })
    slot = end
  }

  shifts
}
