import test_tabs { css, open_tab }

with test_tabs

test "foam clashes until the residents' hours cover all of its wait" {
  tab = open_tab("/")
  tab.click(css(".layer.material-foam"))
  tab.click("Edit house")
  tab.click("Remove Tue Mar 16, 8 am to Wed Mar 17, 6 pm")
  expect tab.texts(css(".selected .caution")) == [
    "No clear slot from Mar 8 to May 28 fits the hours that the residents have agreed to be away.",
  ]

  tab.type("Leave on", "Tue Mar 16")
  expect tab.is_visible("They have to leave before they return.")
    and tab.is_disabled("Add these hours")

  tab.type("Return on", "Wed Mar 17")
  tab.type("Return at", "11 am")
  tab.click("Add these hours")
  expect tab.attribute(css("[aria-label='14 Alder Street'] .caught"), "data-tip")
    == "Residents must be away, but are home Wed Mar 17, 11 am to noon"

  tab.type("Return at", "noon")
  tab.double_click("Add these hours")
  expect tab.count(css(".absence")) == 2
  expect tab.texts(css(".verdict")) == ["Clear: Tue Mar 16, 8 am to noon."]
}
