// The list to confirm and the Job list have to show which house each row is for.
import test_tabs { BrowserTab, css, role }
import ../helpers { march, march_at, open_at, this_week }
import ../rules/materials { Material, Zone, suits }
import ../rules/plan { Plan }
import ../sample

with test_tabs

const unit_a = "418 Maple Grove Terrace, Unit A"
const apartment = "1234 North Massachusetts Avenue, Apt 12B"

// Nothing is cut off or has to be scrolled to, across the window or within the table.
fn expect_whole(tab: BrowserTab, list: Str) {
  expect not tab.overflows_horizontally(css("html, dialog, {list}, {list} td, {list} td *"))
}

test "both lists show each long address and each job whole" {
  set_time_limit(120s)
  var start = sample.plan(this_week + 1)
  start.rename_house(start.houses[0].id, unit_a)
  start.rename_house(start.houses[1].id, apartment)
  tab = open_at(start, 10, 15)
  for (width, height) in [(1920, 1080), (1280, 800), (390, 800)] {
    tab.resize(width, height)
    tab.click("9 to confirm")
    houses = tab.texts(css(".due-table td:nth-child(2)"))
    expect houses.size == 9 and houses.all(it => it.ends_with(unit_a) or it.ends_with(apartment))
    expect_whole(tab, ".due-table")
    tab.click(role(:button, "Done"))
    tab.click("Job list")
    expect_whole(tab, ".job-table")
    tab.click(role(:button, "Done"))
  }
}

// Every material in every lane that suits it, with an inspection. They all run over two days, and
// the first is Finished, so that its inspection has both of its buttons.
fn every_job(address: Str) -> Plan {
  var start = Plan(this_week + 1)
  house = start.add_house(address)
  for zone in Zone.all {
    for material in Material.all.filter(it => suits(it, zone)) {
      layer = start.add_layer(house, zone, material, march(10, 14, 4))
      start.set_inspection(layer, march(10, 15, 2))
    }
  }

  start.confirm(helpers.sealing_job, march_at(12, 0))
  start
}

test "neither list cuts anything off, for any width of address or of window" {
  set_time_limit(120s)
  address = each("A", "W".repeat(40), "Wm ".repeat(13) + "W", "東".repeat(40))
  tab = open_at(every_job(address), 12, 9)
  for (button, list) in [(css(".to-confirm"), ".due-table"), ("Job list", ".job-table")] {
    tab.click(button)
    for width in [320, 390, 600, 641, 700, 800, 1024, 1280, 1920] {
      tab.resize(width, 800)
      expect tab.has_text(css(list), address)
      expect_whole(tab, list)
    }

    tab.click(role(:button, "Done"))
  }
}
