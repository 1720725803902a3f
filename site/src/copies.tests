import test_tabs { BrowserTab, css, open_tab }
import ./helpers { open_copy, saved_in, set_wait, this_week }
import ./rules/materials { Wait }
import ./sample

with test_tabs

fn saved_copy(tab: BrowserTab) -> Text {
  tab.click("Save a copy")
  tab.downloads().last()?.text() else panic("nothing was downloaded")
}

test "a copy brings back a removed house and an edited wait, as one step of Undo" {
  var expected = sample.plan(this_week + 1)
  expected.set_wait(:paint, Wait { drying: 30 })
  tab = open_tab("/")
  set_wait(tab, "Paint drying", 30)
  file = saved_copy(tab)
  expect tab.downloads().map(it => it.name) == ["plan-2027-03-01.json"]

  tab.click("Show 8 Birch Lane")
  tab.click("Edit house")
  tab.click("Remove this house")
  tab.click("Cancel")
  expect saved_in(tab) == expected

  tab.click("Remove this house")
  tab.click("Remove")
  tab.click("Waiting times")
  tab.click("Restore the examples")
  tab.reload()
  without_birch = tab.stored(:local, "plan")

  open_copy(tab, file)
  tab.click("Replace")
  expect saved_in(tab) == expected
  expect tab.count(css("[aria-label='8 Birch Lane'] .bar")) == 14
  expect tab.count(css("[aria-label='8 Birch Lane'] .agreed")) == 1

  tab.click("Undo")
  expect tab.stored(:local, "plan") == without_birch and tab.is_disabled("Undo")
  expect tab.texts(css("[role=tab]")) == ["14 Alder Street", "230 Cedar Court"]
}

test "a copy isn't opened if she says no, and can then be chosen again" {
  tab = open_tab("/")
  open_copy(tab, plan_file.write(Plan(5)))
  expect tab.is_visible("Replace your plan with copy.json?")
  expect tab.has_text(css("dialog"), "That copy has 0 houses.")
  tab.click("Cancel")
  expect tab.stored(:local, "plan") is none and tab.is_disabled("Undo")

  open_copy(tab, plan_file.write(Plan(5)))
  tab.click("Replace")
  expect saved_in(tab) == Plan(5)
}

test "a file that isn't a plan is refused, and changes neither the plan nor Undo and Redo" {
  tab = open_tab("/")
  tab.click("Move to Mon Mar 15, 2 pm")
  tab.click("Move to Wed Mar 17, 2 pm")
  tab.click("Undo")
  file = saved_copy(tab)
  not_plans: List<List<u8>> = [
    [],
    concat(["\{}"]),
    concat([file.first_bytes(file.size / 2)]),
    [255, 254],
  ]
  open_copy(tab, not_plans[each(0..4)])
  expect tab.is_visible("copy.json isn't a readable plan, so nothing has changed.")
  expect tab.count(css("dialog")) == 0 and tab.stored(:local, "plan") == file

  expect tab.is_enabled("Redo")
  tab.click("Undo")
  expect tab.texts(css("h2")) == ["4 jobs clash"] and tab.is_disabled("Undo")
}

test "a copy has the changes that the browser wouldn't save" {
  tab = open_tab("/")
  tab.set_storage_full(true)
  tab.click("Move to Mon Mar 15, 2 pm")
  elsewhere = open_tab("/", browser: "phone")
  open_copy(elsewhere, saved_copy(tab))
  elsewhere.click("Replace")
  expect elsewhere.texts(css("h2")) == ["3 jobs clash"]
}

test "what another tab did while the question was open stays, and Undo brings it back after a new yes" {
  (tab, other) = (open_tab("/"), open_tab("/"))
  open_copy(tab, plan_file.write(Plan(5)))
  other.click("Move to Mon Mar 15, 2 pm")
  tab.click("Replace")
  expect tab.is_visible(helpers.plan_changed) and other.texts(css("h2")) == ["3 jobs clash"]

  open_copy(tab, plan_file.write(Plan(5)))
  tab.click("Replace")
  expect other.is_visible("No houses yet")
  tab.click("Undo")
  expect other.texts(css("h2")) == ["3 jobs clash"]
}
