// Undo and Redo. How many steps a held key makes is tested beside held_keys.stet.
import random
import test_tabs { css, open_tab }
import ./helpers { alder_board, bar, booked, open_with, reasons, the_attic }
import ./rules/hours { Booking }
import ./rules/plan { Plan }

with test_tabs

test "a move can be undone and redone" {
  tab = open_tab("/")
  tab.click("Move to Mon Mar 15, 2 pm")
  tab.press("ctrl+z")
  expect booked(tab, alder_board) == "Fri Mar 12, 10 am to Mon Mar 15, 10 am"
  expect tab.is_disabled("Undo")
  tab.click("Redo")
  expect reasons(tab) == [] and tab.is_disabled("Redo")
}

test "starting over can be undone" {
  tab = open_tab("/")
  tab.click("Move to Mon Mar 15, 2 pm")
  tab.click("Help")
  tab.click("Replace my plan with the sample")
  tab.click("Replace")
  expect tab.texts(css("h2")) == ["4 jobs clash"]
  tab.click("Undo")
  expect tab.texts(css("h2")) == ["3 jobs clash"]
}

test "Undo goes back 200 steps, as Help says" {
  set_time_limit(120s)
  tab = open_with(the_attic())
  tab.focus(bar("Loose fill, A attic"))
  for press in 0..201 {
    tab.press(if press % 2 == 0 { "right" } else { "left" })
  }

  for _ in 0..199 { tab.press("ctrl+z") }
  tab.click("Undo")
  expect booked(tab, "Loose fill, A attic") == "Wed Mar 10, 10 am to 3 pm"
    and tab.is_disabled("Undo")
  tab.click("Help")
  expect tab.has_text(css("dialog"), "Undo goes back up to 200 steps.")
}

test "two tabs keep each other's changes, and neither can undo the other's" {
  (first, second) = (open_tab("/"), open_tab("/"))
  first.click("Move to Mon Mar 15, 2 pm")
  second.click("Move to Wed Mar 17, 2 pm")
  expect first.texts(css("h2")) == ["1 job clashes"] and first.is_disabled("Undo")
  second.click("Undo")
  expect first.texts(css("h2")) == ["3 jobs clash"]
}

test "a move that was undone can still be redone after a look at another week" {
  tab = open_tab("/")
  tab.click("Move to Mon Mar 15, 2 pm")
  tab.click("Undo")
  tab.click("A week later")
  expect tab.is_enabled("Redo")
  tab.click("Redo")
  expect tab.texts(css("h2")) == ["3 jobs clash"]
}

test "Undo brings back a removed house, and its weeks, after another tab has shown other weeks" {
  (tab, other) = (open_tab("/"), open_tab("/"))
  tab.click("Edit house")
  tab.click("Remove this house")
  tab.click("Remove")
  other.click("A week later")
  expect tab.is_enabled("Undo")
  tab.click("Undo")
  expect tab.count(css(".bar")) == 40 and tab.texts(css(".weeks")) == ["Mar 8 to Mar 21"]
}

type Step = lengthen | undo | redo | look_earlier | look_later | look_in_another_tab

test "Undo and Redo follow the changes alone, whatever is looked at meanwhile" {
  set_time_limit(120s)
  var one_job = Plan(100)
  _ = one_job.add_layer(one_job.add_house("A"), :crawl, :foam, Booking { start: 4000, labor: 8 })
  (tab, other) = (open_with(one_job), open_tab("/"))

  // Each change adds an hour to the selected job, which starts with eight.
  var hours = 8, most_hours = 8, dice = random.new(1)
  for _ in 0..120 {
    match Step.all[dice.below(Step.all.size)] {
      :lengthen => {
        hours += 1
        most_hours = hours
        tab.type("Working hours", "{hours} h")
      }
      :undo => {
        hours = max(hours - 1, 8)
        tab.press("ctrl+z")
      }
      :redo => {
        hours = min(hours + 1, most_hours)
        tab.press("ctrl+shift+z")
      }
      :look_earlier => tab.click("A week earlier")
      :look_later => tab.click("A week later")
      :look_in_another_tab => other.click("A week later")
    }

    expect tab.value("Working hours") == "{hours}" and other.value("Working hours") == "{hours}"
    expect tab.is_enabled("Undo") == (hours > 8)
    expect tab.is_enabled("Redo") == (hours < most_hours)
  }
}
