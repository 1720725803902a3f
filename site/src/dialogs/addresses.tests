// The list to confirm and the Job list have to show which house each row is for.
import test_tabs { BrowserTab, css, role }
import ../helpers { open_at, this_week }
import ../sample

with test_tabs

const unit_a = "418 Maple Grove Terrace, Unit A"
const apartment = "1234 North Massachusetts Avenue, Apt 12B"

// Nothing is cut off or has to be scrolled to, across the window or within the table.
fn expect_whole(tab: BrowserTab, list: Str) {
  expect not tab.overflows_horizontally(css("html, dialog, {list}, {list} td, {list} td *"))
}

test "both lists show each long address and each job whole" {
  set_time_limit(120s)
  var start = sample.plan(this_week + 1)
  start.rename_house(start.houses[0].id, unit_a)
  start.rename_house(start.houses[1].id, apartment)
  tab = open_at(start, 10, 15)
  for (width, height) in [(1920, 1080), (1280, 800), (390, 800)] {
    tab.resize(width, height)
    tab.click("9 to confirm")
    houses = tab.texts(css(".due-table td:nth-child(2)"))
    expect houses.size == 9 and houses.all(it => it.ends_with(unit_a) or it.ends_with(apartment))
    expect_whole(tab, ".due-table")
    tab.click(role(:button, "Done"))
    tab.click("Job list")
    expect_whole(tab, ".job-table")
    tab.click(role(:button, "Done"))
  }
}
