import test_tabs { css, open_tab, role, wait }
import ../helpers { go_to }

with test_tabs

test "the page opens on wallboard going over wet cellulose" {
  tab = open_tab("/")
  expect tab.texts(css(".when")) == ["Fri Mar 12, 2 pm"]
  expect tab.texts(css(".layers-wall .progress"))
    == ["Done", "Wet till Sat 13", "4 of 8 hours", "From Wed 17", "From Fri 19"]
  expect tab.texts(css(".layer.buried .material")) == ["Damp cellulose"]
  expect tab.texts(css(".layer .fate")) == ["Gets buried", "Tear out", "Tear out", "Tear out"]
}

test "over the weekend the cellulose dries, but no more wallboard is hung" {
  tab = open_tab("/")
  go_to(tab, 6, 12)
  expect tab.texts(css(".layers-wall .progress"))[1..3] == ["Not inspected", "6 of 8 hours"]
}

test "an inspection that comes after the wallboard is too late, until the wallboard is moved" {
  tab = open_tab("/")
  go_to(tab, 9, 0)
  expect tab.texts(css(".layers-wall .progress"))[1..3] == ["Too late", "Done"]
  tab.click("Move to Mon Mar 15, 2 pm")
  go_to(tab, 9, 0)
  expect tab.texts(css(".layers-wall .progress"))[1..3] == ["Inspected", "Done"]
}

test "a tab or a name on the timeline shows another house" {
  tab = open_tab("/")
  tab.click(role(:tab, "8 Birch Lane"))
  expect tab.texts(css(".layers-crawl .material"))
    == ["Vapor retarder", "Spray foam", "Fire coating"]
  tab.click("Show 230 Cedar Court")
  expect tab.texts(css(".layers-crawl .material"))
    == ["Borate wash", "Vapor retarder", "Mineral wool"]
}

test "playing stops at the end, starts over from there, and gives way to the slider" {
  tab = open_tab("/")
  go_to(tab, 13, 12)
  tab.click("Play the two weeks")
  wait(2s)
  expect tab.texts(css(".when")) == ["Sun Mar 21, 11 pm"]
  tab.click("Play the two weeks")
  wait(420ms)
  expect tab.texts(css(".when")) == ["Mon Mar 8, 8 am"]
  go_to(tab, 2, 9)
  wait(2s)
  expect tab.texts(css(".when")) == ["Wed Mar 10, 9 am"]
}

test "the cursor follows a press along the days, and stays where that ends" {
  tab = open_tab("/")
  unit = tab.bounding_box(css("#days")).width / 896.0
  tab.point_at(css("#days"), 40.0 * unit, 10.0)
  tab.pointer_down()
  expect tab.texts(css(".when")) == ["Mon Mar 8, noon"]
  tab.point_at(css("#days"), 128.0 * unit, 10.0)
  tab.pointer_up()
  tab.point_at(css("#days"), 500.0 * unit, 10.0)
  expect tab.texts(css(".when")) == ["Tue Mar 9, 1 pm"]
}
