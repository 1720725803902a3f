// What the page does when the clock jumps with no time passing for it, as when a laptop wakes.
import test_tabs { css, wait }
import ./helpers {
  booked, card, march, mark, open_at, open_with, recorded_attic, saved_in, the_attic, this_week,
}
import ./rules/plan { Plan }

with test_tabs, WallClock = JumpingClock {}

shared type JumpingClock { ahead: Duration = 0s }

JumpingClock is WallClock {
  fn now(self) -> Moment { Clock.now() + @ahead }
}

const visit = "Air sealing inspection, A attic"

test "after a jump, a failure books from the real time, whether or not the page has caught up" {
  tab = open_at(recorded_attic(1), 9, 11, past: 5s)
  expect tab.texts(css(".to-confirm")) == ["1 to confirm"]
  WallClock.ahead = 72h
  if each(true, false) {
    tab.hide()
    tab.show()
    expect tab.texts(css(".to-confirm")) == ["3 to confirm"]
  }

  mark(tab, visit, "Failed")
  expect booked(tab, "Air sealing repair, A attic") == "Fri Mar 12, noon to 2 pm"
  expect booked(tab, "Air sealing inspection 2, A attic") == "Mon Mar 15, 8 am to 10 am"
  expect card(tab, "Vent baffles, A attic").has("Move to Mon Mar 15, 10 am")
}

fn attic_with_fill_on_tuesday(hour: Int) -> Plan {
  var attic = the_attic()
  attic.rebook(helpers.fill_job, march(9, hour, 5))
  attic
}

test "an offer whose time has passed isn't taken, and she's shown the new one" {
  early = attic_with_fill_on_tuesday(12)
  tab = open_at(early, 8, 9)
  WallClock.ahead = 98h + 5s
  tab.click("Move to Tue Mar 9, 2 pm")
  expect saved_in(tab) == early and tab.is_disabled("Undo")
  expect tab.is_visible("That offer was out of date, so nothing has moved.")

  wait(1s)
  tab.click("Move to Fri Mar 12, noon")
  expect booked(tab, "Loose fill, A attic") == "Fri Mar 12, noon to Mon Mar 15, 9 am"
}

test "after a jump, an offer can be taken up to the hour at which it begins" {
  early = attic_with_fill_on_tuesday(12)
  tab = open_at(early, 8, 9)
  is_in_time = each(true, false)
  WallClock.ahead = if is_in_time { 28h + 30m } else { 29h + 5s }
  tab.click("Move to Tue Mar 9, 2 pm")
  if is_in_time {
    expect saved_in(tab) == attic_with_fill_on_tuesday(14) and tab.count(css(".toast")) == 0
    expect tab.texts(css("h2")) == ["No clashes"]
    expect tab.texts(css(".to-confirm")) == ["2 to confirm"]
  } else {
    expect saved_in(tab) == early
    expect tab.is_visible("That offer was out of date, so nothing has moved.")
    expect tab.texts(css(".offer button")) == ["Move to Tue Mar 9, 3 pm"]
  }
}

type Act =
  | add_house
  | add_layer
  | require_inspection
  | fail_after_a_question
  | confirm_all
  | bring_back_the_sample
  | start_over

// The attic's air sealing is Finished, and its inspection clashes, since it's too soon.
fn start_for(act: Act) -> Plan {
  if act == :bring_back_the_sample { return Plan(this_week + 1) }
  var attic = recorded_attic(1)
  if act == :fail_after_a_question { attic.rebook(helpers.visit_job, march(8, 14, 2)) }
  attic
}

// The clicks that lead up to the one that acts, and then that one.
table steps(act: Act) -> List<Text> {
  :add_house             => ["Add a house"]
  :add_layer             => ["Edit house", "Add a layer to the wall", "Paint"]
  :require_inspection    => ["Edit house", "Inspect the attic's vent baffles"]
  :fail_after_a_question => ["Failed: Air sealing inspection, A attic", "Record it"]
  :confirm_all           => ["1 to confirm", "All went as planned"]
  :bring_back_the_sample => ["Bring back the sample houses"]
  :start_over            => ["Help", "Replace my plan with the sample", "Replace"]
}

fn carry_out(act: Act, jump: Duration, browser: Str) -> Plan {
  tab = open_with(start_for(act), browser: browser)
  for i, step in steps(act) {
    if i == steps(act).size - 1 { WallClock.ahead += jump }
    tab.click(if step == "1 to confirm" { css(".to-confirm") } else { step })
  }

  if act == :confirm_all { tab.click("Record them") }
  saved_in(tab)
}

test "whatever she does just after a jump, it turns out as on a page that's opened then" {
  set_time_limit(120s)
  (act, jump) = (Act.all[each(0..7)], each(72h, 24 * 24h))
  helpers.skip_to(9, 11, past: 5s)
  woken = carry_out(act, jump, "laptop")
  expect woken != start_for(act) and woken == carry_out(act, 0s, "phone")
}

test "a double click on an offer that has passed doesn't take the new one" {
  early = attic_with_fill_on_tuesday(12)
  tab = open_at(early, 8, 9)
  WallClock.ahead = 98h + 5s
  tab.double_click("Move to Tue Mar 9, 2 pm")
  expect saved_in(tab) == early and tab.is_visible("Move to Fri Mar 12, noon")
}

test "a job isn't recorded if the clock goes back to before its end while she's being asked" {
  tab = open_at(the_attic(), 9, 14)
  tab.click("3 to confirm")
  tab.click("All went as planned")
  WallClock.ahead = 0s - 1h
  tab.click("Record them")
  expect saved_in(tab) == recorded_attic(2)
}
