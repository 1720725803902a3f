import ./rules/offers { offer_for }

// Takes each offer in turn, and then each that's left, until nothing clashes.
fn expect_offers_to_clear(start: Plan, moves_left: Int) {
  for job in review(start).filter(it => it.has_clash()) {
    offer = offer_for(start, job, 0) else panic("every mistake has an offer")
    expect moves_left > 0 and offer.upsets == [] and offer.booking.ends() < 2 * hours_per_week

    var after = copy start
    after.rebook(job.job, offer.booking)
    expect_offers_to_clear(after, moves_left - 1)
  }
}

test "three offers clear the sample within its two weeks, in any order, and upset nothing" {
  expect_offers_to_clear(plan(0), 3)
}
