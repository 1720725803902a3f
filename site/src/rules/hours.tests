test "a job that fills a day ends that afternoon, and not the next morning" {
  expect Booking { start: 0, labor: 8 }.span() == Span { from: 8, to: 16 }
}

test "labor pauses for the weekend" {
  friday_at_two = Booking { start: 38, labor: 5 }
  expect friday_at_two.shifts() == [Span { from: 110, to: 112 }, Span { from: 176, to: 179 }]

  saturday_noon = 132
  expect friday_at_two.labor_done_by(saturday_noon) == 2
  expect not friday_at_two.is_at_work(saturday_noon)
}

test "bookings that only touch share nothing" {
  morning = Booking { start: 0, labor: 4 }
  expect morning.shared_with(Booking { start: 4, labor: 4 }) is none
  expect morning.shared_with(Booking { start: 3, labor: 4 }) == Booking { start: 3, labor: 1 }
}

test "a booking ends where a walk along the clock says it does" (booking: Booking) {
  var hour = booking.begins(), left: Int = booking.labor
  while left > 0 {
    if is_working_hour(hour) { left -= 1 }
    hour += 1
  }

  expect booking.ends() == hour
  expect booking.shifts().sum(shift => shift.to - shift.from) == booking.labor
}
