import test_tabs { css, open_tab }
import ../helpers { alder_board, bar, booked, reasons }

with test_tabs

test "each field changes its own part of the booking" {
  tab = open_tab("/")
  tab.type("Day", "Mon Mar 15")
  expect booked(tab, alder_board) == "Mon Mar 15, 10 am to Tue Mar 16, 10 am"
  tab.type("Start", "2 pm")
  tab.type("Working hours", "3 h")
  expect booked(tab, alder_board) == "Mon Mar 15, 2 pm to Tue Mar 16, 9 am"
  expect reasons(tab) == []

  tab.type("Crew", "Sealing crew")
  expect reasons(tab)
    == ["The sealing crew is also booked for the 230 Cedar Court wall, Mon Mar 15, noon to 4 pm."]
}

test "an inspection of wet cellulose leaves the wallboard with no clear slot" {
  tab = open_tab("/")
  tab.click(bar("Damp cellulose inspection, 14 Alder Street wall"))
  expect not tab.is_visible("Crew")
  tab.type("Day", "Fri Mar 12")
  expect tab.texts(css(".selected .offer button")) == ["Move to Mon Mar 15, 8 am"]

  tab.click(bar(alder_board))
  expect tab.is_visible("Crew")
  expect tab.texts(css(".selected .caution"))
    == ["No slot is clear until the damp cellulose inspection is moved later."]
}

test "an offer that would upset a later job says so first, and doesn't move it" {
  tab = open_tab("/")
  tab.click(bar("Air sealing, 14 Alder Street attic"))
  tab.type("Day", "Tue Mar 9")
  tab.click(bar("Air sealing inspection, 14 Alder Street attic"))
  tab.click(css(".selected .offer button"))
  tab.click(bar("Loose fill, 14 Alder Street attic"))
  tab.type("Working hours", "2 h")
  tab.click(css(".selected .offer button"))
  expect booked(tab, "Loose fill, 14 Alder Street attic") == "Wed Mar 10, 10 am to noon"

  tab.click(bar("Vent baffles, 14 Alder Street attic"))
  expect tab.texts(css(".selected .caution"))
    == ["That would make a clash for the loose fill in the 14 Alder Street attic."]
  tab.click(css(".selected .offer button"))
  expect booked(tab, "Vent baffles, 14 Alder Street attic") == "Fri Mar 12, 8 am to noon"
  expect booked(tab, "Loose fill, 14 Alder Street attic") == "Wed Mar 10, 10 am to noon"
}
