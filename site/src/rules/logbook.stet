// All that the page saves: a day, and the clock that it runs by.
import json { Json }
import ./clock { Minute, last_minute }
import ./day { Change, Day, keeps_gone }

pub data Logbook is Json { day: Day, now: Minute }

// The practice clock stands still until it's put on, or a start is marked as gone.
pub fn Logbook.apply(edit self, change: Change) {
  claim if fails { identical(self, old self) }
  claim keeps_gone(old @day.order.gone, @day.order.gone)

  now = if change is :mark_gone(_, gun) { gun.clamp(@now, last_minute) } else { @now }
  @day.apply(change, now)
  @now = now
}

pub fn Logbook.advance(edit self, minutes: u8) { @now = min(@now + minutes, last_minute) }
