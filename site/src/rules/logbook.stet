// All that the page saves: a day, and the clock that it runs by.
import json { Json }
import ./clock { Minute, last_minute }
import ./day { Change, Day }
import ./promises/record { keeps_gone }
import ./refusal { Refusal }

// What the device's clock says, with the local date as a count of days.
pub data DeviceTime { date: Int, minute: Minute }

// The practice clock stands still until it's put on, or a start is marked as gone.
pub type Timepiece = practice(Minute) | real(date: Int)

pub Timepiece is Json

pub type Logbook { pub readonly day: Day, pub readonly timepiece: Timepiece }
  claim every method { keeps_gone(old @day.order.gone, @day.order.gone) }

pub Logbook is Json

pub fn Logbook.new(take day: Day, timepiece: Timepiece) -> Logbook { Logbook { day, timepiece } }

// It's never earlier than the last gun, even if the device's clock is put back.
pub fn Logbook.now(self, device: DeviceTime) -> Minute {
  reading: Minute = match @timepiece {
    :practice(minute) => minute
    :real(date) if device.date < date => 0
    :real(date) if device.date > date => last_minute
    :real(_) => device.minute
  }

  max(reading, @day.order.gone.last()?.gun else 0)
}

pub fn Logbook.is_over(self, device: DeviceTime) -> Bool {
  @timepiece is :real(date) and device.date > date
}

pub type Step = change(Change) | undo(earlier: Day) | advance(minutes: u8)

pub fn Logbook.enter(edit self, step: Step, device: DeviceTime) {
  claim if fails { identical(self, old self) }

  match step {
    :change(change) => @apply(change, device)
    :undo(earlier) => @day.restore(earlier, @now(device))
    :advance(minutes) => @advance(minutes, device)
  }
}

fn Logbook.apply(edit self, change: Change, device: DeviceTime) {
  claim if fails { identical(self, old self) }

  now = @now(device)
  if @timepiece is :practice(_) and change is :mark_gone(_, gun) {
    @day.apply(change, max(now, Minute.of(gun) else fail Refusal.past_midnight))
  } else {
    @day.apply(change, now)
  }
}

fn Logbook.advance(edit self, minutes: u8, device: DeviceTime) {
  if @timepiece is :practice(_) {
    @timepiece = :practice(min(@now(device) + minutes, last_minute))
  }
}
