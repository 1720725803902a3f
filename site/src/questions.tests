// What a yes does if the plan has changed since the question was asked.
import json
import test_tabs { BrowserTab, css, open_tab, role, wait }
import ./helpers {
  listed_states, march, march_at, open_at, open_copy, plan_changed, saved_in, set_wait, the_attic,
  this_week,
}
import ./rules/job { Job }
import ./rules/plan { Plan }
import ./sample

with test_tabs

test "all went as planned records only the job that she was asked about, or nothing" {
  (tab, other) = (open_at(the_attic(), 9, 15), open_tab("/"))
  other.click("Put work off")
  other.type("From", "Tue Mar 9")
  other.click("Continue")
  other.click("Put off")
  tab.click("1 to confirm")
  tab.click("All went as planned")
  expect tab.has_text(css("dialog"), "1 job will be marked Finished or Passed.")

  is_undone = each(true, false)
  other.click(if is_undone { "Undo" } else { "A week later" })
  tab.click("Record them")
  expect tab.is_visible(plan_changed) == is_undone
  if is_undone {
    expect other.count(css(".bar.recorded")) == 0
    expect tab.texts(css(".to-confirm")) == ["3 to confirm"]
  } else {
    other.click("A week earlier")
    expect listed_states(other) == ["Finished", "Clear", "Clear", "Clear"]
  }
}

table Question | yes: Str {
  all_planned  | "Record them"
  clashing_job | "Record it"
  put_off      | "Put off"
  remove_house | "Remove"
  sample       | "Replace"
  open_copy    | "Replace"
}

// Adds a house, whose id is 5, with foam that clashes. The page opens on that house.
fn with_foam(take start: Plan) -> Plan {
  _ = start.add_layer(start.add_house("B"), :crawl, :foam, march(8, 8, 4))
  start
}

fn bring_up(tab: BrowserTab, question: Question) {
  match question {
    :all_planned => for step in ["4 to confirm", "All went as planned"] { tab.click(step) }
    :clashing_job => helpers.mark(tab, "Spray foam, B crawl space", "Finished")
    :put_off => {
      tab.click("Put work off")
      tab.type("For", "A")
      tab.type("From", "Wed Mar 10")
      tab.click("Continue")
    }
    :remove_house => for step in ["Edit house", "Remove this house"] { tab.click(step) }
    :sample => for step in ["Help", "Replace my plan with the sample"] { tab.click(step) }
    :open_copy => open_copy(tab, json.encode(Plan(5)))
  }
}

// What a yes makes of the plan on Tue Mar 9 at 2 pm, when the baffles have just ended.
fn after_yes(take asked: Plan, question: Question) -> Plan {
  match question {
    :all_planned => for job in [helpers.sealing_job, helpers.visit_job, helpers.baffles_job] {
      asked.confirm(job, march_at(9, 14))
    }
    :clashing_job => asked.confirm(Job { layer: 6, part: :work }, march_at(9, 14))
    :put_off => asked.rebook(helpers.fill_job, march(11, 9, 5))
    :remove_house => asked.remove_house(5)
    :sample => return sample.plan(this_week + 2)
    :open_copy => return Plan(5)
  }

  asked
}

type Meanwhile = longer_wait | unheard_copy | other_weeks

test "a yes to any question does just what was asked, and nothing if the plan has changed" {
  set_time_limit(120s)
  (question, meanwhile) = (Question.all[each(0..6)], Meanwhile.all[each(0..3)])
  var changed = with_foam(the_attic())
  tab = open_at(changed, 9, 14)
  bring_up(tab, question)
  match meanwhile {
    :longer_wait => {
      other = open_tab("/")
      set_wait(other, "Paint drying", 9)
      changed = saved_in(other)
    }
    :unheard_copy => {
      changed.rename_house(5, "C")
      tab.store(:local, "plan", json.encode(changed), is_heard: false)
    }
    :other_weeks => {
      changed.show_from(this_week + 3)
      tab.store(:local, "plan", json.encode(changed))
    }
  }

  tab.click(question.yes)
  expect tab.is_visible(plan_changed) == (meanwhile != :other_weeks)
  if meanwhile != :other_weeks {
    expect saved_in(tab) == changed and tab.is_disabled("Undo")
    if meanwhile == :unheard_copy { return }

    wait(1s)
    if tab.count(css("dialog")) > 0 { tab.press("escape") }
    bring_up(tab, question)
    tab.click(question.yes)
  }

  expect saved_in(tab) == after_yes(changed, question) and tab.is_enabled("Undo")
}
