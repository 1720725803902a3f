// What the page does when the clock jumps with no time passing for it, as when a laptop wakes.
import test_tabs { css, wait }
import ./helpers { booked, card, march, mark, open_at, recorded_attic, saved_in, the_attic }
import ./wall_clock { WallClock }

with test_tabs, WallClock = JumpingClock {}

shared type JumpingClock { ahead: Duration = 0s }

JumpingClock is WallClock {
  fn now(self) -> Moment { Clock.now() + @ahead }
}

const visit = "Air sealing inspection, A attic"

test "after a jump, a failure books from the real time, whether or not the page has caught up" {
  tab = open_at(recorded_attic(1), 9, 11, past: 5s)
  expect tab.texts(css(".to-confirm")) == ["1 to confirm"]
  WallClock.ahead = 72h
  if each(true, false) {
    tab.hide()
    tab.show()
    expect tab.texts(css(".to-confirm")) == ["3 to confirm"]
  }

  mark(tab, visit, "Failed")
  expect booked(tab, "Air sealing repair, A attic") == "Fri Mar 12, noon to 2 pm"
  expect booked(tab, "Air sealing inspection 2, A attic") == "Mon Mar 15, 8 am to 10 am"
  expect card(tab, "Vent baffles, A attic").has("Move to Mon Mar 15, 10 am")
}

test "an offer whose time has passed isn't taken, and she's shown the new one" {
  var early = the_attic()
  early.rebook(helpers.fill_job, march(9, 12, 5))
  tab = open_at(early, 8, 9)
  WallClock.ahead = 98h + 5s
  tab.click("Move to Tue Mar 9, 2 pm")
  expect saved_in(tab) == early and tab.is_disabled("Undo")
  expect tab.is_visible("That offer was out of date, so nothing has moved.")

  wait(1s)
  tab.click("Move to Fri Mar 12, noon")
  expect booked(tab, "Loose fill, A attic") == "Fri Mar 12, noon to Mon Mar 15, 9 am"
}
