import ../helpers { one_lane }
import ./materials { Material }
import ./review { review_job }

test "cellulose that dries on Sunday can be covered first thing on Monday" {
  plan = one_lane(:wall, [(:cellulose, 34, 6), (:wallboard, 36, 8)])
  offer = offer_for(plan, review.review(plan)[1], 0)
  expect offer == Offer { booking: Booking { start: 40, labor: 8 }, upsets: [] }
}

test "the first and the last slot of the 12 weeks can be offered, and none after them" {
  early = one_lane(:wall, [(:batts, 0, 8), (:wallboard, 0, 8)])
  expect offer_for(early, review.review(early)[1], 20)?.booking == Booking { start: 20, labor: 8 }

  late = one_lane(:wall, [(:batts, 491, 8), (:wallboard, 0, 8)])
  expect offer_for(late, review.review(late)[1], 20)?.booking == Booking { start: 499, labor: 8 }
  expect offer_for(late, review.review(late)[1], 19) is none
}

test "an offer names the later job that it would upset" {
  plan = one_lane(:wall, [(:batts, 0, 8), (:wallboard, 4, 8), (:compound, 12, 4), (:paint, 40, 4)])
  offer = offer_for(plan, review.review(plan)[1], 0) else panic("no offer")

  // The wool is in by slot 8, but the finishing crew is booked for the compound until 16.
  expect offer.booking.start == 16
  expect offer.upsets.map(it => it.layer.material) == [:compound]
}

test "foam has no clear slot while the residents never leave" {
  plan = one_lane(:crawl, [(:foam, 0, 4)])
  expect offer_for(plan, review.review(plan)[0], 0) is none
}

type Start = Int where 0 <= it < 80

test "taking an offer clears the job" (jobs: [(Material, Start, Labor, Start?); 5]) {
  var plan = one_lane(:wall, jobs.map(it => (it.0, Int(it.1), Int(it.2))))
  for at, job in jobs {
    plan.set_inspection(plan.layers[at].id, job.3.map(start => Booking { start, labor: 2 }))
  }

  for reviewed in review.review(plan) {
    offer = offer_for(plan, reviewed, 0) else continue
    var after = copy plan
    after.rebook(reviewed.job, offer.booking)
    expect review_job(after, reviewed.at, reviewed.job.part, 0)?.has_clash() == false
  }
}
