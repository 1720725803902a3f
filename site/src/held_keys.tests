// How many steps of Undo a key makes while it's held down.
import random
import test_tabs { BrowserTab, css, open_tab }
import ./helpers { bar, booked, open_with, saved_in, the_attic }
import ./rules/plan { Plan }

with test_tabs

fn hold(tab: BrowserTab, key: Str, repeats: Int) {
  tab.key_down(key)
  for _ in 0..repeats { tab.key_repeat(key) }
  tab.key_up(key)
}

test "a held arrow is one step of Undo, so a plan that was replaced can still be brought back" {
  set_time_limit(120s)
  sealing = "Air sealing, 14 Alder Street attic"
  (monday, thursday) = ("Mon Mar 8, 8 am to 2 pm", "Thu Mar 18, 2 pm to Fri Mar 19, noon")
  tab = open_with(the_attic())
  for step in ["Help", "Replace my plan with the sample", "Replace"] { tab.click(step) }
  tab.focus(bar(sealing))
  for (key, time) in [("right", thursday), ("left", monday), ("right", thursday)] {
    hold(tab, key, 69)
    expect booked(tab, sealing) == time
  }

  for time in [monday, thursday, monday] {
    tab.press("ctrl+z")
    expect booked(tab, sealing) == time
  }

  tab.press("ctrl+z")
  expect saved_in(tab) == the_attic() and tab.is_disabled("Undo")
}

test "three taps of an arrow take three Undos" {
  tab = open_with(the_attic())
  for _ in 0..3 { tab.press_in(bar("Loose fill, A attic"), "right") }
  for time in ["11 am to 4 pm", "10 am to 3 pm", "9 am to 2 pm"] {
    tab.click("Undo")
    expect booked(tab, "Loose fill, A attic") == "Wed Mar 10, {time}"
  }

  expect tab.is_disabled("Undo")
}

type Gesture = hold_on_a_bar | hold_in_a_field | choose_in_a_field | undo | redo

test "whatever is held, and for however long, each Undo takes back one press that changed the plan" {
  set_time_limit(120s)
  tab = open_with(the_attic())
  tab.press_in(bar("Loose fill, A attic"), "enter")
  var done: List<Plan> = [the_attic()], undone = List<Plan>(), dice = random.new(1)
  for _ in 0..150 {
    gesture = Gesture.all[dice.below(Gesture.all.size)]
    match gesture {
      :hold_on_a_bar => {
        tab.focus(bar(["Vent baffles, A attic", "Loose fill, A attic"][dice.below(2)]))
        by_days = dice.below(3) == 0
        if by_days { tab.key_down("shift") }
        hold(tab, ["left", "right"][dice.below(2)], dice.below(5))
        if by_days { tab.key_up("shift") }
      }
      :hold_in_a_field => {
        tab.focus(["Day", "Start", "Working hours", "Crew"][dice.below(4)])
        hold(tab, ["up", "down"][dice.below(2)], dice.below(5))
      }
      :choose_in_a_field => tab.type("Working hours", "{dice.below(8) + 1} h")
      :undo => {
        tab.press("ctrl+z")
        if done.size > 1 { undone.push(done.remove(done.size - 1)) }
      }
      :redo => {
        tab.press("ctrl+shift+z")
        if undone.pop() is some(again) { done.push(again) }
      }
    }

    if gesture is not :undo | :redo and saved_in(tab) != done.last() {
      done.push(saved_in(tab))
      undone.clear()
    }

    expect saved_in(tab) == done.last() and tab.is_enabled("Undo") == (done.size > 1)
  }

  for earlier in reverse done {
    expect saved_in(tab) == earlier
    tab.press("ctrl+z")
  }
}

type Interruption = other_bar | undo | other_tab | other_weeks

test "a key that stays down begins a new step after anything but a look at other weeks" {
  (tab, other) = (open_with(the_attic()), open_tab("/"))
  tab.focus(bar("Loose fill, A attic"))
  tab.press("right")
  var before = saved_in(tab)
  tab.key_down("right")
  interruption = Interruption.all[each(0..4)]
  match interruption {
    :other_bar => tab.focus(bar("Vent baffles, A attic"))
    :undo => tab.press("ctrl+z")
    :other_tab => other.press_in(bar("Vent baffles, A attic"), "right")
    :other_weeks => other.click("A week earlier")
  }

  if interruption != :other_weeks { before = saved_in(tab) }
  for _ in 0..2 { tab.key_repeat("right") }
  tab.key_up("right")
  expect not saved_in(tab).is_same_but_for_weeks(before)
  tab.press("ctrl+z")
  expect saved_in(tab) == before
}

test "Shift, pressed while an arrow is held on a bar, doesn't begin a new step" {
  tab = open_with(the_attic())
  tab.focus(bar("Loose fill, A attic"))
  for key in ["right", "shift"] { tab.key_down(key) }
  tab.key_repeat("right")
  for key in ["shift", "right"] { tab.key_up(key) }
  expect booked(tab, "Loose fill, A attic") == "Thu Mar 11, 10 am to 3 pm"
  tab.click("Undo")
  expect saved_in(tab) == the_attic()
}

test "a press on a bar is a step of its own, even if only its repeats move the job" {
  tab = open_with(the_attic())
  tab.press_in(bar("Loose fill, A attic"), "right")
  for key in ["ctrl", "right"] { tab.key_down(key) }
  tab.key_up("ctrl")
  for _ in 0..2 { tab.key_repeat("right") }
  tab.key_up("right")
  expect booked(tab, "Loose fill, A attic") == "Wed Mar 10, noon to Thu Mar 11, 9 am"
  tab.click("Undo")
  expect booked(tab, "Loose fill, A attic") == "Wed Mar 10, 10 am to 3 pm"
}

test "a drag is a step of its own, even while a key repeats" {
  tab = open_with(the_attic())
  tab.press_in(bar("Loose fill, A attic"), "right")
  before = saved_in(tab)
  tab.key_down("shift")
  tab.key_repeat("shift")
  tab.drag(bar("Loose fill, A attic"), bar("Air sealing, A attic"))
  tab.key_up("shift")
  expect saved_in(tab) != before
  tab.click("Undo")
  expect saved_in(tab) == before
}
