import test_tabs { BrowserTab, css, open_tab }
import ../helpers { go_to }

with test_tabs

fn layers_drawn(tab: BrowserTab) -> List<Int> {
  Zone.all.map(zone => tab.count(css(".drawn-{zone.name} .in-place")))
}

fn wallboard_height(tab: BrowserTab) -> F64? {
  (try tab.attribute(css(".in-place.material-wallboard"), "height")).to_float()
}

test "the house fills up as the cursor moves" {
  tab = open_tab("/")
  go_to(tab, 0, 8)
  expect layers_drawn(tab) == [0, 0, 0]
  go_to(tab, 1, 15)
  expect layers_drawn(tab) == [2, 1, 0]
  go_to(tab, 13, 0)
  expect layers_drawn(tab) == [3, 5, 4]
  expect tab.count(css(".wet")) == 0 and tab.count(css(".tick")) == 3
}

test "a layer is drawn as far as it has got, and the one that it buries is marked" {
  tab = open_tab("/")
  expect wallboard_height(tab) == 54.0
  expect tab.count(css(".wet")) == 1 and tab.count(css(".buried-part")) == 1
  expect tab.count(css(".drawn-wall .buried-part.material-cellulose")) == 1
  expect tab.texts(css(".material-wallboard .tag")) == ["Tear out"]
  go_to(tab, 7, 10)
  expect wallboard_height(tab) == 108.0
  expect tab.texts(css(".material-cellulose .sign")) == ["?"]
}
