// The real time. It's a port of its own so that a test can make it jump while no timer runs.
pub port WallClock {
  now() -> Moment
}

pub data BrowserClock {}

pub BrowserClock is WallClock {
  fn now(self) -> Moment { Clock.now() }
}
