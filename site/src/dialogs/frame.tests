import test_tabs { css, open_tab, role }

with test_tabs

type WayOut = done | escape | click_outside

test "what has been typed in a dialog is saved, however the dialog is closed" {
  (opener, field) = each(
    ("Edit house", "Address"),
    ("Waiting times", "Spray foam drying"),
    ("Waiting times", "Spray foam re-entry"),
  )
  way_out = each(WayOut.done, WayOut.escape, WayOut.click_outside)
  tab = open_tab("/")
  tab.click(opener)
  tab.type(field, "72")
  match way_out {
    :done => tab.click(role(:button, "Done"))
    :escape => tab.press("escape")
    :click_outside => {
      tab.point_at(css("dialog"), -30.0, 50.0)
      tab.pointer_down()
      tab.pointer_up()
    }
  }

  expect tab.count(css("dialog")) == 0 and tab.is_focused(opener)
  tab.reload()
  tab.click(opener)
  expect tab.value(field) == "72"
}
