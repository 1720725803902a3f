// Which jobs move when work is put off, and where to. `Plan.put_off` makes the move.
import ./hours { Booking, Hour, slots_before, slots_per_day }
import ./job { Part, booking_of, record_of }
import ./layers { Layer }
import ./plan { Plan }

pub const most_days_lost = 5
pub type DaysLost = Int where 1 <= it <= most_days_lost

// `from` is the midnight that begins the first day that's lost. With no `house`, it's for them all.
pub data Postponement { from: Hour, days: DaysLost, house: Int? }

pub fn Postponement.reaches(self, layer: Layer, booking: Booking) -> Bool {
  (@house is none or @house == layer.house) and booking.begins() >= @from
}

// Only a layer's last round can move, since the others are all recorded.
fn Postponement.moves(self, layer: Layer, part: Part) -> Bool {
  match part {
    :work => not layer.is_finished and @reaches(layer, layer.work)
    :inspection =>
      not layer.has_passed and layer.inspection is some(visit) and @reaches(layer, visit)
  }
}

pub fn Postponement.jobs_to_move(self, plan: Plan) -> Int {
  plan.layers.sum(layer => Part.all.count(part => @moves(layer, part)))
}

fn Postponement.later(self, booking: Booking) -> Booking {
  claim is_days_later(booking, result, @days)

  Booking { ..booking, start: booking.start + @days * slots_per_day }
}

pub fn Postponement.applied_to(self, take layer: Layer) -> Layer {
  claim is_put_off(old layer, result, self)
  claim jobs_moved(old layer, result) == Part.all.count(part => @moves(old layer, part))

  if @moves(layer, :work) { layer.work = @later(layer.work) }
  if @moves(layer, :inspection) {
    layer.inspection = layer.inspection.map(visit => @later(visit))
  }

  layer
}

// It's as long as it was, and begins at the same time of day, that many eight-hour days later.
spec fn is_days_later(was: Booking, booking: Booking, days: Int) -> Bool {
  booking.labor == was.labor
    and booking.begins() % 24 == was.begins() % 24
    and slots_before(booking.begins()) - slots_before(was.begins()) == days * 8
}

// Each job of a chosen house that has no record, and begins on or after the day, is that many days
// later. Nothing else about the layer changes.
pub spec fn is_put_off(was: Layer, layer: Layer, asked: Postponement) -> Bool {
  is_chosen = asked.house is none or asked.house == was.house
  layer == Layer { ..was, work: layer.work, inspection: layer.inspection }
    and every round in 0..=was.last_round() {
      every part: Part {
        if booking_of(was, part, round) is some(booked)
            and is_chosen
            and booked.begins() >= asked.from
            and record_of(was, part, round) is none {
          booking_of(layer, part, round) is some(moved) and is_days_later(booked, moved, asked.days)
        } else {
          booking_of(layer, part, round) == booking_of(was, part, round)
        }
      }
    }
}

pub spec fn jobs_moved(was: Layer, layer: Layer) -> Int {
  (if layer.work == was.work { 0 } else { 1 })
    + (if layer.inspection == was.inspection { 0 } else { 1 })
}
