import test_tabs { browser_only, css, open_tab, role }
import ../helpers { alder_board, booked, open_with, reasons, set_wait, this_week, type_and_enter }
import ../rules/plan { Plan }

with test_tabs

test "a new house gets its layers and a name, but never a blank one" {
  tab = open_tab("/")
  tab.click("Add a house")
  expect tab.value("Address") == "House 4"
  type_and_enter(tab, "Address", " 5 Dogwood Way ")
  tab.type("Address", "  ")
  tab.click(role(:button, "Done"))
  expect tab.texts(css("[role=tab][aria-selected=true]")) == ["5 Dogwood Way"]
  expect tab.count(css(".layer")) == 10 and tab.texts(css("h2")) == ["5 jobs clash"]

  // The sealing crew's first gap of four hours is on the first Friday, so only four of the new
  // jobs fall in these two weeks.
  expect tab.count(css(".bar")) == 44
  expect booked(tab, "Air sealing, 5 Dogwood Way attic") == "Fri Mar 12, 8 am to noon"
}

test "a new house's name passes over one that's taken" {
  var start = Plan(this_week + 1)
  for name in ["A", "House 3"] { _ = start.add_house(name) }
  tab = open_with(start)
  tab.click("Add a house")
  expect tab.value("Address") == "House 4"
}

test "a new layer goes on top, in the earliest clear slot" {
  tab = open_tab("/")
  tab.click("Edit house")
  tab.click("Add a layer to the attic")
  tab.click(role(:menuitem, "Mineral wool"))
  expect tab.texts(css(".order-attic .what"))
    == ["Air sealing", "Vent baffles", "Loose fill", "Mineral wool"]
  expect booked(tab, "Mineral wool, 14 Alder Street attic")
    == "Fri Mar 12, noon to Mon Mar 15, 10 am"
}

test "changing the order changes what's buried, and moves no job" {
  tab = open_tab("/")
  tab.click("Edit house")
  tab.press_in(css(".order-attic li:first-child > button"), "space")
  tab.press("down")
  tab.press("space")
  expect tab.texts(css(".layers-attic .material")) == ["Vent baffles", "Air sealing", "Loose fill"]
  expect tab.texts(css(".layers-attic .buried .material")) == ["Vent baffles"]
  expect booked(tab, "Air sealing, 14 Alder Street attic") == "Mon Mar 8, 8 am to 2 pm"
}

test "asking for an inspection books one, and holds up what covers it" {
  tab = open_tab("/")
  tab.click("Edit house")
  tab.click("Inspect the crawl space's borate wash")
  expect booked(tab, "Borate wash inspection, 14 Alder Street crawl space")
    == "Fri Mar 12, noon to 2 pm"
  expect tab.texts(css(".layers-crawl .buried .material")) == ["Borate wash"]
  tab.click("Inspect the crawl space's borate wash")
  expect tab.count(css(".layers-crawl .buried")) == 0
}

test "the selected job's layer can be removed" {
  tab = open_tab("/")
  tab.click("Edit house")
  tab.click("Remove the wall's wallboard")
  expect reasons(tab) == [] and tab.count(css(".bar.clashing")) == 3
}

test "with every house removed, the page offers a new start" {
  tab = open_tab("/")
  for _ in 0..3 {
    tab.click("Edit house")
    tab.click("Remove this house")
    tab.click("Remove")
  }

  tab.reload()
  expect tab.is_visible("No houses yet") and tab.count(css(".bar")) == 0
  tab.click("Bring back the sample houses")
  expect booked(tab, alder_board) == "Fri Mar 12, 10 am to Mon Mar 15, 10 am"
}

test "a double click doesn't also remove the layer that slides under the pointer" {
  tab = open_tab("/")
  tab.click("Edit house")
  pressed = tab.bounding_box("Remove the attic's air sealing")
  tab.double_click("Remove the attic's air sealing")
  expect tab.bounding_box("Remove the attic's vent baffles").overlaps(pressed)
  expect tab.texts(css(".order-attic .what")) == ["Vent baffles", "Loose fill"]
}

test "bringing back the sample houses keeps the waiting times" {
  tab = open_tab("/")
  set_wait(tab, "Spray foam re-entry", 72)
  for _ in 0..3 {
    tab.click("Edit house")
    tab.click("Remove this house")
    tab.click("Remove")
  }

  tab.click("Bring back the sample houses")
  tab.click("Waiting times")
  expect tab.value("Spray foam re-entry") == "72"
}

test "a house isn't removed if she says no" {
  tab = open_tab("/")
  tab.click("Edit house")
  tab.click("Remove this house")
  expect tab.is_visible("Remove 14 Alder Street?")
  if each(true, false) { tab.click("Cancel") } else { tab.press("escape") }
  expect tab.stored(:local, "plan") is none and tab.value("Address") == "14 Alder Street"
}

test "the question goes if another tab removes the house first" {
  (tab, other) = (open_tab("/"), open_tab("/"))
  for asked in [tab, other] {
    asked.click("Edit house")
    asked.click("Remove this house")
  }

  other.click("Remove")
  expect tab.count(css("dialog")) == 0
  expect tab.texts(css("[role=tab]")) == ["8 Birch Lane", "230 Cedar Court"]
}
