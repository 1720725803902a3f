import test_tabs { browser_only, css, open_blank_tab, open_tab, wait }
import ../helpers { bar, booked, label_of, open_with, this_week }
import ../rules/hours { Booking }
import ../rules/materials { Material }
import ../rules/plan { Plan }
import ../rules/review { review }
import ../sample
import ../words

with test_tabs

test "each clash has its reason and its earliest clear slot" {
  tab = open_tab("/")
  expect tab.texts(css("h2")) == ["4 jobs clash"]
  expect tab.texts(css(".reason")) == [
    "Buries the damp cellulose, which won't be dry until Sat Mar 13, 2 pm.",
    "Residents must be away Fri Mar 12, 8 am to Sat Mar 13, noon, and haven't agreed to all of that.",
    "The blowing machine is also booked for the 230 Cedar Court attic, Wed Mar 17, noon to Thu Mar 18, 9 am.",
    "The blowing machine is also booked for the 8 Birch Lane attic, Wed Mar 17, 8 am to 2 pm.",
  ]
  expect tab.texts(css(".damage"))
    == ["Tear out the paint, joint compound and wallboard: 16 hours of work lost."]
  expect tab.texts(css(".offer button")) == [
    "Move to Mon Mar 15, 2 pm",
    "Move to Mon Mar 15, 8 am",
    "Move to Mon Mar 15, 8 am",
    "Move to Wed Mar 17, 2 pm",
  ]
}

test "three decisions clear the sample, and they last through a reload" {
  tab = open_tab("/")
  tab.click("Move to Mon Mar 15, 2 pm")
  expect tab.texts(css(".verdict")) == ["Clear: Mon Mar 15, 2 pm to Tue Mar 16, 2 pm."]
  tab.click("Move to Wed Mar 17, 2 pm")
  expect tab.texts(css("h2")) == ["1 job clashes"]
  tab.click("Leave it: they've agreed to be away")
  tab.reload()
  expect tab.texts(css("h2")) == ["No clashes"]
  expect tab.count(css(".doubled, .caught, .clashing, .buried-part")) == 0
  expect booked(tab, "Spray foam, 8 Birch Lane crawl space") == "Fri Mar 12, 8 am to noon"
}

test "no slot is offered in the past" {
  tab = open_tab("/")
  tab.click("Leave it: they've agreed to be away")
  tab.close()

  // This is half past two on the second Monday.
  wait(24h * 14 + 5h + 30m)
  later = open_tab("/")
  expect later.texts(css(".selected .offer button")) == ["Move to Mon Mar 15, 3 pm"]
}

test "today is the device's own day" {
  tab = open_blank_tab()

  // It's still Sunday there, so next week begins on March 1.
  tab.set_time_zone("Pacific/Pago_Pago")
  tab.visit("/")
  expect tab.texts(css(".weeks")) == ["Mar 1 to Mar 14"]
}

test "a double click on an offer makes one change" {
  tab = open_tab("/")
  tab.resize(1440, 1400)
  third_offer = css(".job-card:nth-of-type(3) .offer button")
  expect tab.bounding_box(third_offer).overlaps(tab.bounding_box(css("#cards")))
  tab.double_click(third_offer)
  tab.click("Undo")
  expect tab.texts(css("h2")) == ["4 jobs clash"] and tab.is_disabled("Undo")
}

test "looking two weeks ahead doesn't put off the offers for these weeks' jobs" {
  tab = open_tab("/")
  offers = tab.texts(css(".offer button"))
  for _ in 0..2 { tab.click("A week later") }
  expect offers.size == 4 and tab.texts(css(".offer button")) == offers
}

test "a card doesn't rule out the residents' hours in a week that wasn't searched" {
  tab = open_tab("/")
  tab.press_in(bar("Spray foam, 8 Birch Lane crawl space"), "enter")
  for _ in 0..2 { tab.click("A week later") }

  // They're away on March 15, when the foam would be clear.
  tab.type("Day", "Mon Mar 22")
  expect tab.texts(css(".selected .caution")) == [
    "No clear slot from Mar 22 to Jun 11 fits the hours that the residents have agreed to be away.",
  ]
}

test "a card with no offer names just the days that were searched" {
  material = each(Material.foam, Material.wallboard)
  (weeks_ahead, days) =
    each((-3, "from Mar 1 to May 24"), (1, "from Mar 8 to May 28"), (9, "from Mar 29 to Jun 18"))

  // The job is four weeks from now, and the wool beneath it is thirty.
  var far_off = Plan(this_week + weeks_ahead)
  house = far_off.add_house("A")
  _ = far_off.add_layer(house, :wall, :batts, Booking { start: (this_week + 30) * 40, labor: 4 })
  _ = far_off.add_layer(house, :wall, material, Booking { start: (this_week + 4) * 40, labor: 4 })
  expect open_with(far_off).has_text(css(".caution"), days)
}

test "the keyboard can find out when a clear job needs the residents to be away" {
  tab = open_tab("/")
  tab.press_in(bar("Spray foam, 14 Alder Street crawl space"), "enter")
  expect tab.texts(css(".selected .wait")) == [
    "Spray foam dries Wed Mar 17, 4 pm to Thu Mar 18, 4 am.",
    "Residents must be away Wed Mar 17, noon to Thu Mar 18, 4 pm.",
  ]
}

test "the cards give just the waits that the timeline's tips do" {
  set_time_limit(120s)
  tab = open_tab("/")
  tab.click("Leave it: they've agreed to be away")
  shown = sample.plan(0)
  var waits_read = 0
  for job in review(shown) {
    tab.press_in(bar(label_of(shown, job)), "enter")
    house = "[aria-label='{words.house_name(shown, job.layer)}']"
    for sentence in tab.texts(css(".selected .wait")) {
      expect tab.count(css("{house} [data-tip='{sentence.replace(".", "")}']")) == 1
      waits_read += 1
    }
  }

  expect waits_read == tab.count(css(".timeline .drying, .timeline .needed"))
}
