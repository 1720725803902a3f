import test_tabs { css, open_tab, role }
import ../helpers { booked, type_and_enter }

with test_tabs

test "one more hour of drying makes the paint clash, and doesn't move it" {
  tab = open_tab("/")
  tab.click("Waiting times")

  // The compound is finished on Wednesday at noon, 44 hours before the paint goes on.
  type_and_enter(tab, "Joint compound drying", "44")
  expect tab.count(css(".clashing.material-paint")) == 0
  type_and_enter(tab, "Joint compound drying", "45")
  expect tab.count(css(".clashing.material-paint")) == 1
  expect tab.is_visible("That made a clash for the paint in the 14 Alder Street wall.")
  expect booked(tab, "Paint, 14 Alder Street wall") == "Fri Mar 19, 8 am to noon"

  tab.click("Restore the examples")
  expect tab.value("Joint compound drying") == "24" and tab.count(css(".bar.clashing")) == 4
}

test "a wait that upsets the selected job says so too, since its card is behind the dialog" {
  tab = open_tab("/")
  tab.click(css(".layer.material-paint"))
  tab.click("Waiting times")
  type_and_enter(tab, "Paint re-entry", "0")
  expect tab.is_visible(
    "That made a clash for the paint in the 14 Alder Street wall, and 2 other jobs."
  )
  type_and_enter(tab, "Paint re-entry", "")
  expect tab.count(css(".clashing.material-paint")) == 0
}

test "what isn't a number of hours isn't saved" {
  tab = open_tab("/")
  tab.click("Waiting times")
  type_and_enter(tab, "Damp cellulose drying", each("", "-1", "337", "two", "1.5"))
  tab.click(role(:button, "Done"))
  tab.click("Waiting times")
  expect tab.value("Damp cellulose drying") == "48" and tab.is_disabled("Restore the examples")
}

test "a wait that has been typed is kept when Escape closes the dialog" {
  tab = open_tab("/")
  tab.click("Waiting times")
  tab.type("Joint compound drying", "45")
  tab.press("escape")
  expect tab.count(css("dialog")) == 0
  expect tab.count(css(".clashing.material-paint")) == 1
}

test "the dialog warns of the hour that's lost in the spring" {
  tab = open_tab("/")
  tab.click("Waiting times")
  expect tab.has_text(css("dialog"), "Add an hour to a wait that crosses the spring change")
}

test "a mistyped wait that's left by Escape isn't dropped without a word" {
  tab = open_tab("/")
  tab.click("Waiting times")
  tab.type("Damp cellulose drying", each("72 hours", "400"))
  tab.press("escape")
  expect tab.is_visible(
    "The damp cellulose's drying time wasn't saved. Whole hours from 0 to 336 are allowed. The wait is still 48 hours."
  )
}

test "every wait from 0 to 336 can be typed, and no other number" {
  for hours in -2..340 {
    expect read_hours("{hours}") == if 0 <= hours <= 336 { hours } else { none }
  }

  for typed in [" 72 ", "+72", "072", "７２", "٧٢"] { expect read_hours(typed) == 72 }
  for typed in ["7 2", "7e1", "72.0", "99999999999999999999"] { expect read_hours(typed) is none }
}

test "each field has one notice, which goes once its own wait is put right" {
  tab = open_tab("/")
  errors = css(".toast[data-kind=error]")
  tab.click("Waiting times")
  for _ in 0..2 {
    type_and_enter(tab, "Damp cellulose drying", "337")
    expect tab.value("Damp cellulose drying") == "48"
  }

  type_and_enter(tab, "Paint drying", "five")
  expect tab.count(errors) == 2

  type_and_enter(tab, "Paint drying", "5")
  expect tab.count(errors) == 1 and tab.has_text(errors, "still 48 hours")
  type_and_enter(tab, "Damp cellulose drying", "336")
  expect tab.count(errors) == 0

  tab.reload()
  tab.click("Waiting times")
  expect tab.value("Damp cellulose drying") == "336"
}

test "a notice can be dismissed, and comes back if the mistake is made again" {
  tab = open_tab("/")
  tab.click("Waiting times")
  for _ in 0..2 {
    type_and_enter(tab, "Damp cellulose drying", "337")
    tab.click("OK")
    expect tab.count(css(".toast")) == 0 and tab.count(css("dialog")) == 1
  }
}
