import test_tabs { BrowserTab, css, open_blank_tab, open_tab, wait }
import ../helpers { alder_board, bar, booked, open_with, reasons, saved_in, the_attic }

with test_tabs

const alder_fill = "Loose fill, 14 Alder Street attic"
const as_planned = "Wed Mar 10, 9 am to 2 pm"

fn attic() -> Text { css("[aria-label='14 Alder Street'] .lane-attic .track") }

// How far along a lane a working hour of the first week is, in pixels.
fn x_of(tab: BrowserTab, day: Int, hour: Int) -> F64 {
  F64(day * 80 + 8 + (hour - 8) * 8) * tab.bounding_box(attic()).width / 896.0
}

// Picks up the loose fill an hour after its start, and holds it so that it starts on Monday at 10.
fn hold_fill_over_the_sealing(tab: BrowserTab) {
  tab.point_at(attic(), x_of(tab, 2, 10), 12.0)
  tab.pointer_down()
  tab.point_at(attic(), x_of(tab, 1, 10), 12.0)
  tab.point_at(attic(), x_of(tab, 0, 11), 12.0)
}

test "a job that's held too early shows what it would bury, before it's dropped" {
  tab = open_tab("/")
  tab.click("Show 8 Birch Lane")
  hold_fill_over_the_sealing(tab)
  expect reasons(tab) == [
    "Buries the air sealing, which won't be finished until Mon Mar 8, 2 pm.",
    "Buries the vent baffles, which won't be started until Tue Mar 9, 10 am.",
    "The insulation crew is also booked for the 8 Birch Lane wall, Mon Mar 8, 8 am to 4 pm.",
  ]
  expect tab.texts(css(".selected .damage")) == ["Tear out the loose fill: 5 hours of work lost."]
  expect tab.texts(css(".drawn-attic .tag")) == ["Buried", "Buried", "Tear out"]
  expect tab.count(css(".lane-attic .bar.buried")) == 2
  expect tab.attribute(css(".opening"), "data-tip") == "Earliest clear slot: Tue Mar 9, 2 pm"
  expect tab.stored(:local, "plan") is none

  tab.pointer_up()
  expect booked(tab, alder_fill) == "Mon Mar 8, 10 am to 3 pm"
  expect tab.stored(:local, "plan") is not none
  tab.click("Undo")
  expect booked(tab, alder_fill) == as_planned and tab.is_disabled("Undo")
}

test "Escape puts a held job back, and Undo waits while it's held" {
  tab = open_tab("/")
  tab.click("Move to Mon Mar 15, 2 pm")
  hold_fill_over_the_sealing(tab)
  tab.press("ctrl+z")
  tab.press("escape")
  tab.pointer_up()
  expect booked(tab, alder_fill) == as_planned
  expect tab.texts(css("h2")) == ["3 jobs clash"]
}

test "a touch that's interrupted moves nothing" {
  tab = open_blank_tab()
  tab.add_touch_screen()
  tab.visit("/")
  tab.finger_down(attic(), x_of(tab, 2, 10), 12.0)
  wait(1s)
  tab.finger_move(attic(), x_of(tab, 0, 11), 12.0)
  expect booked(tab, alder_fill) == "Mon Mar 8, 10 am to 3 pm"
  tab.cancel_touch()
  expect booked(tab, alder_fill) == as_planned
}

test "the arrows skip the night, and stop at the start of the two weeks" {
  tab = open_tab("/")
  for _ in 0..2 { tab.press_in(bar(alder_fill), "left") }
  expect booked(tab, alder_fill) == "Tue Mar 9, 3 pm to Wed Mar 10, noon"
  for _ in 0..3 { tab.press("shift+left") }
  expect booked(tab, alder_fill) == "Mon Mar 8, 8 am to 1 pm"
}

test "a move that upsets another job says so, and leaves that job alone" {
  tab = open_tab("/")
  for _ in 0..4 {
    tab.press_in(bar("Borate wash, 14 Alder Street crawl space"), "left")
  }

  expect tab.is_visible("That made a clash for the air sealing in the 8 Birch Lane attic.")
  expect booked(tab, "Air sealing, 8 Birch Lane attic") == "Wed Mar 10, 10 am to 4 pm"
}

test "an arrow with Ctrl or Alt moves nothing, and P on a bar only plays and pauses" {
  tab = open_with(the_attic())
  tab.press_in(bar("Loose fill, A attic"), "enter")
  for key in ["ctrl+right", "alt+right"] { tab.press(key) }
  expect tab.texts(css(".when")) == ["Wed Mar 10, noon"]

  tab.press("p")
  wait(500ms)
  tab.press("p")
  wait(2s)
  expect tab.texts(css(".when")) == ["Wed Mar 10, 2 pm"]
  expect saved_in(tab) == the_attic() and tab.is_disabled("Undo")
}
