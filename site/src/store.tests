import random
import test_tabs { css, open_tab }
import ./helpers { open_with }
import ./rules/hours { Booking }

with test_tabs

test "a move that was undone can still be redone after a look at another week" {
  tab = open_tab("/")
  tab.click("Move to Mon Mar 15, 2 pm")
  tab.click("Undo")
  tab.click("A week later")
  expect tab.is_enabled("Redo")
  tab.click("Redo")
  expect tab.texts(css("h2")) == ["3 jobs clash"]
}

test "Undo brings back a removed house, and its weeks, after another tab has shown other weeks" {
  (tab, other) = (open_tab("/"), open_tab("/"))
  tab.click("Edit house")
  tab.click("Remove this house")
  tab.click("Remove")
  other.click("A week later")
  expect tab.is_enabled("Undo")
  tab.click("Undo")
  expect tab.count(css(".bar")) == 40 and tab.texts(css(".weeks")) == ["Mar 8 to Mar 21"]
}

type Step = lengthen | undo | redo | look_earlier | look_later | look_in_another_tab

test "Undo and Redo follow the changes alone, whatever is looked at meanwhile" {
  set_time_limit(120s)
  var one_job = Plan(100)
  _ = one_job.add_layer(one_job.add_house("A"), :crawl, :foam, Booking { start: 4000, labor: 8 })
  (tab, other) = (open_with(one_job), open_tab("/"))

  // Each change adds an hour to the selected job, which starts with eight.
  var hours = 8, most_hours = 8, dice = random.new(1)
  for _ in 0..120 {
    match Step.all[dice.below(Step.all.size)] {
      :lengthen => {
        hours += 1
        most_hours = hours
        tab.type("Working hours", "{hours} h")
      }
      :undo => {
        hours = max(hours - 1, 8)
        tab.press("ctrl+z")
      }
      :redo => {
        hours = min(hours + 1, most_hours)
        tab.press("ctrl+shift+z")
      }
      :look_earlier => tab.click("A week earlier")
      :look_later => tab.click("A week later")
      :look_in_another_tab => other.click("A week later")
    }

    expect tab.value("Working hours") == "{hours}" and other.value("Working hours") == "{hours}"
    expect tab.is_enabled("Undo") == (hours > 8)
    expect tab.is_enabled("Redo") == (hours < most_hours)
  }
}

const damaged_save = `{"first_week":2984,"houses":[{"id":1,"name":"1 Érable`

test "a save that can't be read can be downloaded from its notice, even after a change" {
  tab = open_tab("/")
  tab.store(:local, "plan", damaged_save)
  if each(true, false) { tab.reload() }
  tab.set_storage_full(each(true, false))
  if each(true, false) { tab.click("Move to Mon Mar 15, 2 pm") }
  tab.click("Download its text")
  expect tab.downloads().map(it => it.text()) == [damaged_save]
}

test "Help has a save that couldn't be read, after it has been saved over and the page reloaded" {
  button = "Download the save that couldn't be read"
  tab = open_tab("/")
  tab.click("Help")
  expect not tab.is_visible(button)

  tab.store(:local, "plan", damaged_save)
  tab.reload()
  tab.click("Move to Mon Mar 15, 2 pm")
  tab.reload()
  tab.click("Help")
  tab.click(button)
  expect tab.downloads().map(it => it.text()) == [damaged_save]
}
