import test_tabs { BrowserTab, css, open_tab, role, wait }
import ../helpers { alder_board, bar, booked, confirm_all, label_of, open_at, recorded_attic }
import ../rules/review { review }
import ../sample

with test_tabs

// The edges of each match, in units of one hour of the night. A working hour is 8 of those, a
// weekday 80, a day of the weekend 24, and the whole track 896.
fn edges(tab: BrowserTab, target: Str) -> List<Text> {
  track = tab.bounding_box(css(".ruler .track"))
  tab.bounding_boxes(target).map(box => {
    left = (box.x - track.x) * 896.0 / track.width
    "{left.abs().to_fixed(0)}-{(left + box.width * 896.0 / track.width).to_fixed(0)}"
  })
}

test "each house has three lanes, and only the jobs that clash are flagged" {
  tab = open_tab("/")
  expect tab.texts(css(".lane .name"))[..4] == ["Attic", "Wall", "Crawl space", "Attic"]
  expect tab.count(css(".lane")) == 9 and tab.count(css(".bar")) == 40
  expect tab.count(css(".bar.clashing")) == 4
  expect booked(tab, alder_board) == "Fri Mar 12, 10 am to Mon Mar 15, 10 am"
}

test "a bar pauses for the weekend, while drying runs on into it" {
  tab = open_tab("/")
  expect edges(tab, css(".clashing.material-wallboard .shift")) == ["344-392", "456-472"]

  tip = "Damp cellulose dries Thu Mar 11, 2 pm to Sat Mar 13, 2 pm"
  expect edges(tab, css(".drying[data-tip='{tip}']")) == ["296-414"]
}

test "the hours that are booked twice are marked, and so are residents who are still home" {
  tab = open_tab("/")
  expect tab.attribute(css(".doubled"), "data-tip")
    == "Blowing machine booked twice: Wed Mar 17, noon to 2 pm"
  expect tab.attribute(css(".caught"), "data-tip")
    == "Residents must be away, but are home Fri Mar 12, 8 am to Sat Mar 13, noon"
  expect tab.attribute(css("[aria-label='14 Alder Street'] .agreed"), "data-tip")
    == "Residents will be away Wed Mar 17, 8 am to Thu Mar 18, 6 pm"
  expect tab.count(css(".busy[data-tip^='Blowing machine']")) == 5
  expect tab.count(css(".busy[data-tip^='Finishing crew']")) == 11
  expect tab.count(css(".busy[data-tip^='Inspector']")) == 8
}

test "the cursor and the outline of the offered slot are drawn at their hours" {
  tab = open_tab("/")
  expect edges(tab, css(".opening")) == ["504-584"]

  // The cursor is two pixels wide, and its middle is at 376, which is Friday at 2 pm. The
  // pinned rows have their own.
  expect edges(tab, css(".cursor")) == ["375-377", "375-377"]
}

test "a bar can be clicked through the tip of the bar above it" {
  tab = open_tab("/")
  beneath = bar("Vapor retarder, 14 Alder Street crawl space")
  tab.hover(bar(alder_board))
  wait(1s)
  expect tab.bounding_box(role(:tooltip)).overlaps(tab.bounding_box(beneath))
  tab.click(beneath)
  expect tab.texts(css(".selected .heading strong")) == ["Vapor retarder"]
}

test "every job can be clicked after the pointer has rested on another" {
  set_time_limit(120s)
  tab = open_tab("/")
  shown = sample.plan(0)
  labels = review(shown).sorted_by(job => job.booking.start).map(job => label_of(shown, job))
  for i, label in labels {
    tab.hover(bar(labels[(i + 1) % labels.size]))
    wait(400ms)
    tab.click(bar(label))
    expect tab.attribute(css(".bar.chosen"), "aria-label") == label
  }
}

test "a house whose jobs are all recorded and out of sight keeps its tab and loses its lanes" {
  set_time_limit(120s)
  first = open_tab("/")
  for offer in [
    "Move to Mon Mar 15, 2 pm",
    "Move to Wed Mar 17, 2 pm",
    "Move to Mon Mar 15, 8 am",
  ] {
    first.click(offer)
  }

  first.close()
  wait(24h * 21)
  tab = open_tab("/")
  for _ in 0..2 { tab.click("A week later") }
  expect tab.count(css(".lane")) == 9 and tab.texts(css(".to-confirm")) == ["40 to confirm"]

  confirm_all(tab)
  expect tab.count(css(".to-confirm")) == 0 and tab.texts(css(".weeks")) == ["Mar 22 to Apr 4"]
  expect tab.count(css(".lane, .house")) == 0 and tab.count(css("[role=tab]")) == 3

  tab.click("A week earlier")
  expect tab.count(css(".lane")) == 9
}

test "a house keeps its lanes if it has no layers, or one job with no record" {
  recorded = each(3, 4)
  var start = recorded_attic(recorded)
  _ = start.add_house("B")
  start.show_from(start.first_week + 2)
  tab = open_at(start, 22, 9)
  expect tab.count(css("[aria-label='B'] .lane")) == 3
  expect tab.count(css("[aria-label='A'] .lane")) == if recorded == 4 { 0 } else { 3 }
}
