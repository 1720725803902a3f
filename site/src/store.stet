// The plan as it's saved in this browser, and the time of day.
import locale
import storage
import ./calendar
import ./rules/hours { Hour }
import ./rules/plan { Plan }
import ./sample

pub var now = current_hour()

live slot = storage.slot("plan", sample.plan(calendar.week_of(@now) + 1))

pub live saved: Plan = @slot.value

fn current_hour() -> Hour {
  moment = Clock.now()
  calendar.hour_from(moment, locale.utc_offset(moment) else 0s)
}

task follow_the_clock {
  loop {
    await sleep(1m)
    @now = current_hour()
  }
}
