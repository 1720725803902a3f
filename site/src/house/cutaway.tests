import test_tabs { BrowserTab, css, open_tab }
import ../helpers { go_to }

with test_tabs

fn layers_drawn(tab: BrowserTab) -> List<Int> {
  Zone.all.map(zone => tab.count(css(".drawn-{zone.name} .in-place")))
}

fn wallboard_height(tab: BrowserTab) -> F64? {
  (try tab.attribute(css(".in-place.material-wallboard"), "height")).to_float()
}

test "the house fills up as the cursor moves" {
  tab = open_tab("/")
  go_to(tab, 0, 8)
  expect layers_drawn(tab) == [0, 0, 0]
  go_to(tab, 1, 15)
  expect layers_drawn(tab) == [2, 1, 0]
  go_to(tab, 13, 0)
  expect layers_drawn(tab) == [3, 5, 4]
  expect tab.count(css(".wet")) == 0 and tab.count(css(".tick")) == 2
}

test "a layer is drawn as far as it has got, and the one that it buries is marked" {
  tab = open_tab("/")
  expect wallboard_height(tab) == 54.0
  expect tab.count(css(".wet")) == 1 and tab.count(css(".buried-part")) == 1
  expect tab.count(css(".drawn-wall .buried-part.material-cellulose")) == 1
  expect tab.texts(css(".material-wallboard .tag")) == ["Tear out"]
  go_to(tab, 7, 10)
  expect wallboard_height(tab) == 108.0
  expect tab.texts(css(".material-cellulose .sign")) == ["?"]
}

fn visitors(tab: BrowserTab) -> List<Text> {
  kinds: List<Text> = ["van", "worker", "blower", "inspector"]
  kinds.filter(kind => tab.count(css(".{kind}")) > 0)
}

test "crews, the machine and the inspector are only there while they work" {
  tab = open_tab("/")
  go_to(tab, 2, 11)
  expect visitors(tab) == ["van", "worker", "blower"]
  go_to(tab, 5, 11)
  expect visitors(tab) == []
  go_to(tab, 7, 9)
  expect visitors(tab) == ["van", "worker"]
  go_to(tab, 7, 13)
  expect visitors(tab) == ["inspector"]
}

test "the residents leave when they've agreed to, and are flagged when they should have" {
  tab = open_tab("/")
  expect tab.texts(css(".household")) == ["Residents home"] and tab.count(css(".family")) == 1
  tab.click("Show 8 Birch Lane")
  expect tab.texts(css(".household")) == ["Should be away!"]
  go_to(tab, 8, 2)
  expect tab.texts(css(".household")) == ["Residents away"] and tab.count(css(".family")) == 0
}
