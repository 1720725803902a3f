// The real time. Views show `last_read`, which may be out of date, as when a laptop has just woken.
// So a handler that books or records anything calls `read_afresh`.
import locale
import ./calendar
import ./rules/hours { Hour, Week }

// It's a port of its own so that a test can make it jump while no timer runs.
pub port WallClock {
  now() -> Moment
}

pub data BrowserClock {}

pub BrowserClock is WallClock {
  fn now(self) -> Moment { Clock.now() }
}

// `reached` is the last whole hour that has come, and a job that ends by then can be recorded.
// Work can be booked from `next_hour`. At 1:30 those are 1 and 2 o'clock, and at 2:00 both are 2.
pub data Reading { reached: Hour, next_hour: Hour }

pub fn Reading.next_week(self) -> Week { calendar.week_of(@next_hour) + 1 }

pub var last_read = take_reading()

// This also brings the screen up to date.
pub fn read_afresh() -> ignorable Reading {
  reading = take_reading()

  // Writing the same reading again would have every view that shows it worked out again.
  if reading != @last_read { @last_read = reading }
  reading
}

fn take_reading() -> Reading {
  moment = WallClock.now()
  offset = locale.utc_offset(moment) else 0s
  Reading {
    reached: calendar.hour_reached(moment, offset),
    next_hour: calendar.hour_from(moment, offset),
  }
}

task follow_the_clock {
  loop {
    // Waking on the minute makes a job due just as it ends.
    await sleep(1m - Duration.from_ms(Clock.now().ms().floor_mod(60_000)))
    read_afresh()
  }
}

// Timers stand still while a computer sleeps.
task catch_up_when_she_returns {
  loop {
    await Window.wait_for(["focus", "pageshow", "visibilitychange"])
    read_afresh()
  }
}
