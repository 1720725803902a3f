// What a job is, and what can be recorded of it.
import ./hours { Booking, Hour }
import ./layers { Layer }

// A job is the work on a layer, or its inspection, in one of its rounds. `layer` is the layer's id.
pub type Part = work | inspection
pub data Job { layer: Int, part: Part, round: Size = 0 }

pub fn latest_job(layer: Layer, part: Part) -> Job {
  Job { layer: layer.id, part, round: layer.last_round() }
}

pub fn booking_of(layer: Layer, part: Part, round: Size) -> Booking? {
  if round > layer.last_round() { return none }
  if part == :work { layer.work_in(round) } else { layer.visit_in(round) }
}

pub table Record | label: Str {
  finished       | "Finished"
  passed         | "Passed"
  failed         | "Failed"
}

pub fn record_of(layer: Layer, part: Part, round: Size) -> Record? {
  if round > layer.last_round() { return none }
  if round < layer.last_round() {
    return if part == :work { :finished } else { :failed }
  }

  match part {
    :work => if layer.is_finished { :finished } else { none }
    :inspection => if layer.has_passed { :passed } else { none }
  }
}

// A job is due once it has ended with no record.
pub fn is_due(booking: Booking, record: Record?, reached: Hour) -> Bool {
  record is none and booking.ends() <= reached
}
