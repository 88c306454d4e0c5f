// All that the page saves: a day, and the clock that it runs by.
import json { Json }
import ./clock { Instant, Minute, Second, is_too_soon, last_minute, sharp }
import ./day { Change, Day }
import ./promises/allowed { can_change, may_refuse }
import ./promises/changes { is_changed, is_retimed }
import ./promises/midnight { keeps_to_midnight }
import ./promises/notice { cuts_no_notice, gives_notice, is_held_for_notice }
import ./promises/record { changes_laps_in_time, keeps_gone }
import ./refusal { Refusal }
import ./wind { Shift }

// What the device's clock says, with the local date as a count of days.
pub data DeviceTime { date: Int, minute: Minute, second: Second }

// The practice clock stands still until it's put on, or a start is marked as gone.
pub type Timepiece = practice(Minute) | real(date: Int)

pub Timepiece is Json

pub type Logbook { pub readonly day: Day, pub readonly timepiece: Timepiece }
  claim every method { keeps_gone(old @day.order.gone, @day.order.gone) }

pub Logbook is Json

pub fn Logbook.new(take day: Day, timepiece: Timepiece) -> Logbook { Logbook { day, timepiece } }

// It's never earlier than the last gun, even if the device's clock is put back.
pub fn Logbook.now(self, device: DeviceTime) -> Minute {
  claim every it in @day.order.gone { result >= it.gun }
  claim if @timepiece == :real(device.date) {
    result == max(device.minute, @day.order.gone.last()?.gun else 0)
  }

  claim if @timepiece is :practice(minute) {
    result == max(minute, @day.order.gone.last()?.gun else 0)
  }

  reading: Minute = match @timepiece {
    :practice(minute) => minute
    :real(date) if device.date < date => 0
    :real(date) if device.date > date => last_minute
    :real(_) => device.minute
  }

  max(reading, @day.order.gone.last()?.gun else 0)
}

// The page's clock, to the second. While it's stopped or held back, it stands on the minute.
pub fn Logbook.instant(self, device: DeviceTime) -> Instant {
  claim result.minute == @now(device)
  claim if @timepiece is :practice(_) { result.second == 0 }

  // Notice that's counted from this is never short by the device's clock.
  claim if @timepiece == :real(device.date) {
    result.minute * 60 + result.second
      == max(device.minute * 60 + device.second, (@day.order.gone.last()?.gun else 0) * 60)
  }

  minute = @now(device)
  is_running = @timepiece == :real(device.date) and minute == device.minute
  if is_running { Instant { minute, second: device.second } } else { sharp(minute) }
}

pub fn Logbook.is_over(self, device: DeviceTime) -> Bool {
  @timepiece is :real(date) and device.date > date
}

// Once the afternoon is over, nothing more can be recorded of it.
pub fn Logbook.is_too_late_for(self, change: Change, device: DeviceTime) -> Bool {
  @is_over(device) and change is :mark_gone(_, _) | :mark_ended(_, _, _) | :still_racing(_)
}

// What Undo needs of a change: the day from before it, and the page's clock when it was made.
pub data Undoable { earlier: Day, at: Minute }

const late_undo_minutes = 2

pub type Step = change(Change) | undo(last: Undoable, has_yes: Bool) | advance(minutes: u8)

pub fn Logbook.enter(edit self, step: Step, device: DeviceTime) {
  claim if step is :change(change) {
    if succeeds {
      is_made(change, old self, self, device)
    } else {
      is_refusable(change, old self, device)
    }
  }

  claim if step is :undo(last, has_yes) {
    if succeeds {
      is_undone(last, old self, self, device)
    } else {
      may_refuse_undo(last, has_yes, old self, device)
    }
  }

  // No late Undo erases a wind without a yes.
  claim if step is :undo(last, false) and is_late(last, old @now(device)) {
    @day.winds == old @day.winds
  }

  claim if step is :advance(_) {
    succeeds and @day == old @day
  } else {
    @timepiece == old @timepiece
  }

  claim if fails { identical(self, old self) }

  match step {
    :change(change) => @apply(change, device)
    :undo(last, has_yes) => @undo(last, has_yes, device)
    :advance(minutes) => @advance(minutes, device)
  }
}

spec fn is_made(change: Change, before: Logbook, after: Logbook, device: DeviceTime) -> Bool {
  instant = instant_of(change, before, device)
  can_change(change, before.day, instant)
    and is_changed(change, before.day, after.day, instant)
    and is_retimed(change, before.day, after.day, instant)
    and keeps_to_midnight(change, before.day, after.day, instant)
    and (change is :mark_gone(_, _) or gives_notice(before.day, after.day, instant))
    and (change is not :mark_ended(_, _, _) | :set_rest(_)
      or cuts_no_notice(before.day, after.day, instant))
    and not (is_sighting(change) and is_later_date(before, device))
}

// Whether the change tells of something that happened on the water.
spec fn is_sighting(change: Change) -> Bool {
  change is :mark_gone(_, _) | :mark_ended(_, _, _) | :still_racing(_)
}

spec fn is_refusable(change: Change, logbook: Logbook, device: DeviceTime) -> Bool {
  may_refuse(change, logbook.day, instant_of(change, logbook, device))
    or (is_sighting(change) and is_later_date(logbook, device))
    or (change is :mark_gone(_, gun) and not (0 <= gun <= last_minute))
}

spec fn is_later_date(logbook: Logbook, device: DeviceTime) -> Bool {
  logbook.timepiece is :real(date) and date < device.date
}

// Undo can't cross a gun, or give back a lap that it's now too late to sail.
spec fn can_undo(logbook: Logbook, earlier: Day, device: DeviceTime) -> Bool {
  (gone, wanted) = (logbook.day.order.gone, earlier.order.gone)
  wanted.size == gone.size
    and changes_laps_in_time(gone, wanted, logbook.now(device), logbook.day.winds)
}

spec fn is_late(last: Undoable, now: Int) -> Bool { now - last.at >= 2 }

spec fn is_undone(last: Undoable, before: Logbook, after: Logbook, device: DeviceTime) -> Bool {
  instant = before.instant(device)
  can_undo(before, last.earlier, device)
    and if is_late(last, instant.minute) {
      is_held_for_notice(before.day, last.earlier, after.day, instant)
        and cuts_no_notice(before.day, after.day, instant)
    } else {
      after.day == last.earlier
    }
}

spec fn may_refuse_undo(
  last: Undoable,
  has_yes: Bool,
  logbook: Logbook,
  device: DeviceTime,
) -> Bool {
  instant = logbook.instant(device)
  lacks_yes = last.earlier.winds != logbook.day.winds and not has_yes
  not can_undo(logbook, last.earlier, device)
    or (is_late(last, instant.minute) and (lacks_yes or is_too_soon(last_minute, instant)))
}

spec fn instant_of(change: Change, logbook: Logbook, device: DeviceTime) -> Instant {
  instant = logbook.instant(device)
  if logbook.timepiece is :practice(_)
      and change is :mark_gone(_, gun)
      and instant.minute < gun <= last_minute {
    sharp(gun)
  } else {
    instant
  }
}

fn Logbook.apply(edit self, change: Change, device: DeviceTime) {
  claim if succeeds {
    is_made(change, old self, self, device)
  } else {
    is_refusable(change, old self, device)
  }

  claim if fails { identical(self, old self) } else { @timepiece == old @timepiece }

  // The page hides Gone at midnight, but its question may still be open.
  if @is_too_late_for(change, device) { fail Refusal.afternoon_over }

  instant = @instant(device)
  if @timepiece is :practice(_) and change is :mark_gone(_, gun) {
    @day.apply(change, sharp(max(instant.minute, Minute.of(gun) else fail Refusal.past_midnight)))
  } else {
    @day.apply(change, instant)
  }
}

fn Logbook.undo(edit self, last: Undoable, has_yes: Bool, device: DeviceTime) {
  instant = @instant(device)
  if instant.minute < last.at + late_undo_minutes {
    @day.restore(last.earlier, instant.minute)
  } else if last.earlier.winds != @day.winds and not has_yes {
    fail Refusal.needs_yes(Shift { at: last.at, wind: @day.winds.at(last.at) })
  } else {
    @day.restore_late(last.earlier, instant)
  }
}

fn Logbook.advance(edit self, minutes: u8, device: DeviceTime) {
  if @timepiece is :practice(_) {
    @timepiece = :practice(min(@now(device) + minutes, last_minute))
  }
}
