import test_tabs { BrowserTab, css, open_tab, role, wait }

with test_tabs

type WayOut = enter | next_field | done | escape | click_outside

fn leave(tab: BrowserTab, way_out: WayOut) {
  match way_out {
    :enter => tab.press("enter")
    :next_field => tab.press("tab")
    :done => tab.click(role(:button, "Done"))
    :escape => tab.press("escape")
    :click_outside => {
      tab.point_at(css("dialog"), -30.0, 50.0)
      tab.pointer_down()
      tab.pointer_up()
    }
  }
}

test "what has been typed in a dialog is saved, however the dialog is closed" {
  (opener, field) = each(
    ("Edit house", "Address"),
    ("Waiting times", "Spray foam drying"),
    ("Waiting times", "Spray foam re-entry"),
  )
  way_out = each(WayOut.done, WayOut.escape, WayOut.click_outside)
  tab = open_tab("/")
  tab.click(opener)
  tab.type(field, "72")
  leave(tab, way_out)
  expect tab.count(css("dialog")) == 0 and tab.is_focused(opener)
  tab.reload()
  tab.click(opener)
  expect tab.value(field) == "72"
}

const drying_notice = "The damp cellulose's drying time wasn't saved. Whole hours from 0 to 336 are allowed. The wait is still 48 hours."
const reentry_notice = "The spray foam's re-entry time wasn't saved. Whole hours from 0 to 336 are allowed, or a blank for none. The wait is still 24 hours."
const no_reentry_notice = "The paint's re-entry time wasn't saved. Whole hours from 0 to 336 are allowed, or a blank for none. There's still none."
const address_notice = "The address wasn't saved. Up to 40 characters are allowed, and it can't be blank. It's still 14 Alder Street."

test "an entry that isn't saved gets a notice, however its field is left" {
  set_time_limit(120s)
  (opener, field, typed, notice) = each(
    ("Waiting times", "Damp cellulose drying", "337", drying_notice),
    ("Waiting times", "Damp cellulose drying", "72 hours", drying_notice),
    ("Waiting times", "Damp cellulose drying", "", drying_notice),
    ("Waiting times", "Spray foam re-entry", "-1", reentry_notice),
    ("Waiting times", "Paint re-entry", "1.5", no_reentry_notice),
    ("Edit house", "Address", "  ", address_notice),
  )
  tab = open_tab("/")
  for way_out in WayOut.all {
    tab.click(opener)
    tab.type(field, typed)
    expect not tab.is_visible(notice)
    leave(tab, way_out)

    // She may not be looking at that corner.
    wait(30s)
    expect tab.is_visible(notice) and tab.count(css(".toast")) == 1
    expect tab.stored(:local, "plan") is none
    tab.reload()
  }
}
