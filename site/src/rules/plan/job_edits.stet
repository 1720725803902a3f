// The edits to when a job is booked, and to who does it.
part of plan

// Moves a job or changes its length. Clashes are reported and never refused, since a plan often has
// to pass through one on the way to something better.
pub fn Plan.rebook(edit self, job: Job, booking: Booking) {
  claim fails == ((old self).record(job) is not none)

  // That job gets the booking, and nothing else in the plan changes.
  claim identical(self, Plan { ..old self, layers: @layers })
  claim @layers.size == old @layers.size
  claim every i, was in old @layers {
    if fails {
      @layers[i] == was
    } else if job == latest_job(was, :work) {
      @layers[i] == Layer { ..was, work: booking }
    } else if job == latest_job(was, :inspection) and was.inspection is not none {
      @layers[i] == Layer { ..was, inspection: booking }
    } else {
      @layers[i] == was
    }
  }

  if @record(job) is some(record) { fail Refusal.closed_off(record) }
  if @booking(job) is none { return }
  edit layer = @layers[@position_of(job.layer) else return]
  match job.part {
    :work => layer.work = booking
    :inspection => layer.inspection = booking
  }
}

pub fn Plan.assign(edit self, layer_id: Int, crew: Crew, round: Size = 0) {
  spec work = Job { layer: layer_id, part: :work, round }
  claim fails == ((old self).record(work) is not none)
  claim identical(self, Plan { ..old self, layers: @layers })
  claim @layers.size == old @layers.size
  claim every i, was in old @layers {
    @layers[i]
      == if succeeds and work == latest_job(was, :work) { Layer { ..was, crew } } else { was }
  }

  edit layer = @layers[@position_of(layer_id) else return]
  if record_of(layer, :work, round) is some(record) { fail Refusal.closed_off(record) }
  if round == layer.last_round() { layer.crew = crew }
}

pub fn Plan.put_off(edit self, postponement: Postponement) {
  claim identical(self, Plan { ..old self, layers: @layers })
  claim @layers.size == old @layers.size
  claim every i, was in old @layers { is_put_off(was, @layers[i], postponement) }

  // The harm: no more jobs move than she was told, and no fewer. She's told the count for the plan
  // that she's asked about, and her yes only counts if this is still that plan.
  claim every asked_about: Plan {
    if (old self).is_same_but_for_weeks(asked_about) {
      range_list(0, @layers.size).sum(i => jobs_moved(old @layers[i], @layers[i]))
        == postponement.jobs_to_move(asked_about)
    }
  }

  @layers = @layers.map(layer => postponement.applied_to(layer))
}
