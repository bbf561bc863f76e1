// Reads the machine's clock as minutes of moving day.
import system
import time
import zone
import ./minutes { Minute }

pub data WallClock { midnight: Moment }

// Moving day is today, in the machine's time zone.
pub fn WallClock.today() -> WallClock {
  now = Clock.now()
  local = zone.local(system.time_zone()).to_local(now)
  WallClock { midnight: now - Duration.from_ms(local.time.ms_since_midnight()) }
}

pub fn WallClock.date(self) -> time.Date {
  zone.local(system.time_zone()).to_local(@midnight + 12h).date
}

pub fn WallClock.now(self) -> Minute { (Clock.now() - @midnight).ms().floor_div(60_000) }

pub fn WallClock.time_until(self, minute: Int) -> Duration { @midnight + 1m * minute - Clock.now() }
