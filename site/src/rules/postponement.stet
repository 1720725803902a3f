// Which jobs move when work is put off, and where to. `Plan.put_off` makes the move.
import ./hours { Booking, Hour, slots_per_day }
import ./layers { Layer }
import ./plan { Part, Plan }

pub const most_days_lost = 5
pub type DaysLost = Int where 1 <= it <= most_days_lost

// `from` is the midnight that begins the first day that's lost. With no `house`, it's for them all.
pub data Postponement { from: Hour, days: DaysLost, house: Int? }

pub fn Postponement.reaches(self, layer: Layer, booking: Booking) -> Bool {
  (@house is none or @house == layer.house) and booking.begins() >= @from
}

// Only a layer's last round can move, since the others are all recorded.
fn Postponement.moves(self, layer: Layer, part: Part) -> Bool {
  match part {
    :work => not layer.is_finished and @reaches(layer, layer.work)
    :inspection =>
      not layer.has_passed and layer.inspection is some(visit) and @reaches(layer, visit)
  }
}

pub fn Postponement.jobs_to_move(self, plan: Plan) -> Int {
  plan.layers.sum(layer => Part.all.count(part => @moves(layer, part)))
}

fn Postponement.later(self, booking: Booking) -> Booking {
  Booking { ..booking, start: booking.start + @days * slots_per_day }
}

pub fn Postponement.applied_to(self, take layer: Layer) -> Layer {
  if @moves(layer, :work) { layer.work = @later(layer.work) }
  if @moves(layer, :inspection) {
    layer.inspection = layer.inspection.map(visit => @later(visit))
  }

  layer
}
