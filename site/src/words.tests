import ./rules/job { Job }
import ./sample

// These are positions in the sample, whose first Monday is December 29 here.
const alder_cellulose = 4
const alder_wallboard = 5

fn verdict(plan: Plan, job: Job) -> List<Text> {
  reviewed = review.review(plan).first_where(it => it.job == job) else panic("no such job")
  var lines = reviewed.clashes.map(clash => explain(plan, reviewed, clash))
  if tear_out(plan, reviewed) is some(line) { lines.push(line) }
  lines
}

test "a burial says what the layer is waiting for" {
  var plan = sample.plan(0)
  board = Job { layer: plan.layers[alder_wallboard].id, part: :work }
  (start, reason) = each(
    (24, "won't be started until Thu Jan 1, 8 am"),
    (29, "won't be finished until Thu Jan 1, 2 pm"),
    (32, "won't be dry until Sat Jan 3, 2 pm"),
    (45, "won't be inspected until Mon Jan 5, 2 pm"),
  )
  plan.rebook(board, Booking { start, labor: 1 })
  expect verdict(plan, board).first() == "Buries the damp cellulose, which {reason}."
  expect verdict(plan, board).last()
    == "Tear out the paint, joint compound and wallboard: 9 hours of work lost."

  for _ in 0..2 { plan.remove_layer(plan.layers[alder_wallboard + 1].id) }
  expect verdict(plan, board).last() == "Tear out the wallboard: 1 hour of work lost."
}

test "an inspection that comes too soon spoils everything above it" {
  var plan = sample.plan(0)
  visit = Job { layer: plan.layers[alder_cellulose].id, part: :inspection }
  board = Job { layer: plan.layers[alder_wallboard].id, part: :work }
  plan.rebook(visit, Booking { start: 27, labor: 2 })
  plan.rebook(board, Booking { start: 46, labor: 8 })

  expect verdict(plan, visit) == [
    "Too soon to count: the damp cellulose won't be finished and dry until Sat Jan 3, 2 pm.",
    "The inspector is also booked for the 8 Birch Lane attic, Thu Jan 1, 10 am to noon.",
  ]
  expect verdict(plan, board) == [
    "Buries the damp cellulose, whose inspection is booked too soon to count.",
    "Tear out the paint, joint compound and wallboard: 16 hours of work lost.",
  ]
}
