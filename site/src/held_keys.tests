// How many steps of Undo a key makes while it's held down.
import test_tabs { BrowserTab, css }
import ./helpers { bar, booked, open_with, saved_in, the_attic }

with test_tabs

fn hold(tab: BrowserTab, key: Str, repeats: Int) {
  tab.key_down(key)
  for _ in 0..repeats { tab.key_repeat(key) }
  tab.key_up(key)
}

test "a held arrow is one step of Undo, so a plan that was replaced can still be brought back" {
  set_time_limit(120s)
  sealing = "Air sealing, 14 Alder Street attic"
  (monday, thursday) = ("Mon Mar 8, 8 am to 2 pm", "Thu Mar 18, 2 pm to Fri Mar 19, noon")
  tab = open_with(the_attic())
  for step in ["Help", "Replace my plan with the sample", "Replace"] { tab.click(step) }
  tab.focus(bar(sealing))
  for (key, time) in [("right", thursday), ("left", monday), ("right", thursday)] {
    hold(tab, key, 69)
    expect booked(tab, sealing) == time
  }

  for time in [monday, thursday, monday] {
    tab.press("ctrl+z")
    expect booked(tab, sealing) == time
  }

  tab.press("ctrl+z")
  expect saved_in(tab) == the_attic() and tab.is_disabled("Undo")
}

test "three taps of an arrow take three Undos" {
  tab = open_with(the_attic())
  for _ in 0..3 { tab.press_in(bar("Loose fill, A attic"), "right") }
  for time in ["11 am to 4 pm", "10 am to 3 pm", "9 am to 2 pm"] {
    tab.click("Undo")
    expect booked(tab, "Loose fill, A attic") == "Wed Mar 10, {time}"
  }

  expect tab.is_disabled("Undo")
}
