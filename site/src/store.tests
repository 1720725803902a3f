// A save that can't be read or written. The store's history is tested in undo.tests.
import test_tabs { css, open_tab }

with test_tabs

test "changes add up on the page even if the browser won't save them" {
  tab = open_tab("/")
  tab.set_storage_full(true)
  tab.click("Move to Mon Mar 15, 2 pm")
  tab.click("Move to Wed Mar 17, 2 pm")
  expect tab.texts(css("h2")) == ["1 job clashes"]
}

test "a damaged save is reported, and the page goes on with the sample" {
  tab = open_tab("/")
  tab.store(:local, "plan", `{"first_week":-4}`)
  tab.reload()
  expect tab.is_visible("Your saved plan couldn't be read, so these are the sample houses.")
  expect tab.texts(css("h2")) == ["4 jobs clash"]
}

const damaged_save = `{"first_week":2984,"houses":[{"id":1,"name":"1 Érable`

test "a save that can't be read can be downloaded from its notice, even after a change" {
  tab = open_tab("/")
  tab.store(:local, "plan", damaged_save)
  if each(true, false) { tab.reload() }
  tab.set_storage_full(each(true, false))
  if each(true, false) { tab.click("Move to Mon Mar 15, 2 pm") }
  tab.click("Download its text")
  expect tab.downloads().map(it => it.text()) == [damaged_save]
}

test "Help has a save that couldn't be read, after it has been saved over and the page reloaded" {
  button = "Download the save that couldn't be read"
  tab = open_tab("/")
  tab.click("Help")
  expect not tab.is_visible(button)

  tab.store(:local, "plan", damaged_save)
  tab.reload()
  tab.click("Move to Mon Mar 15, 2 pm")
  tab.reload()
  tab.click("Help")
  tab.click(button)
  expect tab.downloads().map(it => it.text()) == [damaged_save]
}
