import test_tabs { css, open_tab }

with test_tabs

test "foam clashes until the residents' hours cover all of its wait" {
  tab = open_tab("/")
  tab.click(css(".layer.material-foam"))
  tab.click("Edit house")
  tab.click("Remove Wed Mar 17, 8 am to Thu Mar 18, 6 pm")
  expect tab.texts(css(".selected .caution")) == [
    "No clear slot from Mar 8 to May 28 fits the hours that the residents have agreed to be away.",
  ]

  tab.type("Leave on", "Wed Mar 17")
  expect tab.is_visible("They have to leave before they return.")
    and tab.is_disabled("Add these hours")

  tab.type("Return on", "Thu Mar 18")
  tab.type("Return at", "3 pm")
  tab.click("Add these hours")
  expect tab.attribute(css("[aria-label='14 Alder Street'] .caught"), "data-tip")
    == "Residents must be away, but are home Thu Mar 18, 3 pm to 4 pm"

  tab.type("Return at", "4 pm")
  tab.double_click("Add these hours")
  expect tab.count(css(".absence")) == 2
  expect tab.texts(css(".verdict")) == ["Clear: Wed Mar 17, noon to 4 pm."]
}
