// What the page says of jobs that have ended with no record, and of those that rest on them.
import test_tabs { css, wait }
import ../helpers { card, go_to, listed_states, open_at, recorded_attic, the_attic }

with test_tabs

const waiting = "Waiting for a record of the air sealing"

test "at the stroke of its end a job is unconfirmed, and what rests on it is on hold" {
  tab = open_at(the_attic(), 8, 13, past: 30m + 20s)
  go_to(tab, 13, 0)
  wait(29m + 30s)
  expect listed_states(tab) == ["Clear", "Clear", "Clear", "Clear"]
  expect tab.texts(css(".layer .progress")) == ["Inspected", "Done", "Done"]

  expect tab.count(css(".to-confirm")) == 0

  wait(10s)
  expect tab.texts(css("h2")) == ["No clashes"]
    and tab.texts(css(".to-confirm")) == ["1 to confirm"]
  expect tab.texts(css(".layer .progress")) == ["Unconfirmed", "Done", "Done"]
  expect listed_states(tab) == ["Unconfirmed", "On hold", "On hold", "On hold"]
  expect card(tab, "Air sealing, A attic") == ["Unconfirmed: Mon Mar 8, 8 am to 2 pm."]
  for label in ["Air sealing inspection", "Vent baffles", "Loose fill"] {
    expect card(tab, "{label}, A attic")[1..] == ["{waiting}, Mon Mar 8, 8 am to 2 pm."]
  }
}

test "a job on hold names the oldest of those that are due, and none that's recorded" {
  tab = open_at(recorded_attic(1), 9, 15)
  expect listed_states(tab) == ["Finished", "Unconfirmed", "Unconfirmed", "On hold"]
  expect card(tab, "Air sealing, A attic") == ["Finished: Mon Mar 8, 8 am to 2 pm."]
  expect card(tab, "Loose fill, A attic")
    == ["On hold: Wed Mar 10, 9 am to 2 pm.", "{waiting} inspection, Tue Mar 9, 8 am to 10 am."]
  go_to(tab, 13, 0)
  expect tab.texts(css(".layer .progress")) == ["Unconfirmed", "Unconfirmed", "Done"]
}
