// What a yes does if the plan has changed since the question was asked.
import test_tabs { BrowserTab, css, open_tab, role }
import ./helpers { listed_states, open_at, the_attic }

with test_tabs

const told = "The plan changed while you were being asked, so your yes has changed nothing."

test "all went as planned records only the job that she was asked about, or nothing" {
  (tab, other) = (open_at(the_attic(), 9, 15), open_tab("/"))
  other.click("Put work off")
  other.type("From", "Tue Mar 9")
  other.click("Continue")
  other.click("Put off")
  tab.click("1 to confirm")
  tab.click("All went as planned")
  expect tab.has_text(css("dialog"), "1 job will be marked Finished or Passed.")

  is_undone = each(true, false)
  other.click(if is_undone { "Undo" } else { "A week later" })
  tab.click("Record them")
  expect tab.is_visible(told) == is_undone
  if is_undone {
    expect other.count(css(".bar.recorded")) == 0
    expect tab.texts(css(".to-confirm")) == ["3 to confirm"]
  } else {
    other.click("A week earlier")
    expect listed_states(other) == ["Finished", "Clear", "Clear", "Clear"]
  }
}
