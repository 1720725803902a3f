// The example under "Try it" in README.md.
import test_tabs { BrowserTab, css, open_tab, wait }
import ./helpers { open_with, skip_to, the_attic }

with test_tabs

// Presses the offer on a job's card, and returns what it said, with its date left out.
fn take_offer(tab: BrowserTab, heading: Str) -> Text {
  at = tab.texts(css(".job-card .heading")).find(heading) else panic("that job has no card")
  button = css(".job-card:nth-of-type({at + 1}) .offer button")
  said = tab.texts(button)[0]
  wait(1s)
  tab.click(button)
  "{said.first_bytes("Move to Mon".size)} …,{said.cut(',').1 else panic("an offer has a time")}"
}

test "the example goes as README.md says on any date, on a first visit or after starting over" {
  set_time_limit(120s)

  // These are a Monday, a Friday afternoon, the last half hour of a week, New Year's Eve, and the
  // week before a leap day. The days count from March 1, 2027.
  (day, hour) = each((1, 9), (5, 15), (7, 23), (306, 12), (360, 9))
  skip_to(day, hour, past: 30m)
  is_first_visit = each(true, false)
  tab = if is_first_visit { open_tab("/") } else { open_with(the_attic()) }
  if not is_first_visit {
    for step in ["Help", "Replace my plan with the sample", "Replace"] { tab.click(step) }
  }

  expect tab.texts(css("h2")) == ["4 jobs clash"]
  expect tab.has_text(css("#cards"), "Buries the damp cellulose")
  expect tab.has_text(css("#cards"), "16 hours of work lost")

  expect take_offer(tab, "Wallboard 14 Alder Street wall") == "Move to Mon …, 2 pm"
  expect tab.texts(css(".selected .verdict"))[0].starts_with("Clear")
  expect tab.texts(css("h2")) == ["3 jobs clash"]

  expect take_offer(tab, "Loose fill 230 Cedar Court attic") == "Move to Wed …, 2 pm"
  expect tab.texts(css("h2")) == ["1 job clashes"]

  expect tab.texts(css(".job-card:has(.offer) .heading")) == ["Spray foam 8 Birch Lane crawl space"]
  tab.click("Leave it: they've agreed to be away")
  expect tab.texts(css("h2")) == ["No clashes"]
}
