// What follows a change once it has been made. The next gun is held so that its fleets keep their
// notice, and then the change is refused if it takes the afternoon too far past midnight.
part of day

import ./promises/midnight { ends_after_midnight, has_no_newly_late_start }

// How far a hold on the next gun can reach, which matters only in the day's last five minutes.
type Reach =
  // Until 23:59. If that's too soon for a fleet that's new to the next gun, the change is refused.
  // A fleet that was there already may have its gun come forward from after midnight.
  | to_midnight
  // Until 23:59, and the change is refused if that's too soon for any fleet.
  | to_midnight_in_full
  // For as long as it takes, so the change is never refused.
  | past_midnight

// Which starts midnight limits.
type Limit =
  // The day's last start can't get later, if that leaves it after midnight.
  | last_start
  // Nor can any start be added after midnight, or carried across it, even if the last stays put.
  | every_start

table Kind    | hold: Reach?         | limit: Limit? {
  // She has asked for more racing or more waiting, so it has to fit in the day.
  lengthening | :to_midnight         | :every_start
  // This adds nothing, but the hold for a fleet that it brings to the next gun delays the others.
  removal     | :to_midnight         | :last_start
  // She has to be free to reorder the day and to follow the weather, however late it runs.
  adjustment  | :to_midnight         | none
  // An end is a fact and a rest is her choice, so neither is refused. Both can free a fleet sooner.
  release     | :past_midnight       | none
  // The earlier day was allowed once, but its next gun may be too near by now.
  late_undo   | :to_midnight_in_full | none
  // Nothing comes sooner. And after Gone, a hold would stop her catching up with overdue guns.
  exempt      | none                 | none
}

// A resail isn't one kind, but a release and then a lengthening.
fn kind_of(change: Change, before: Day) -> Kind {
  match change {
    :amend(:add_fleet(_, _) | :add_race | :add_lap(_) | :widen_gap(_)) | :postpone => :lengthening
    :amend(:remove_fleet(_) | :remove_start(_) | :remove_race(_)) => :removal
    :amend(:remove_lap(_) | :narrow_gap(_)) => :removal
    :move(_) | :set_wind(_) | :bring_forward | :shorten(_) | :still_racing(_) => :adjustment
    :mark_ended(_, _, _) => :release
    :set_rest(rest) => if rest < before.rest { :release } else { :exempt }
    :mark_gone(_, _) => :exempt
  }
}

// Follows up a change of this kind, which has just turned `before` into this day.
fn Day.safeguard(edit self, kind: Kind, before: Day, instant: Instant) {
  proved require kind != :release or next_start(self)?.entries == next_start(before)?.entries

  if kind.hold is some(reach) { @hold_next_gun(reach, before, instant) }
  if kind.limit is some(limit) { @refuse_past_midnight(limit, before) }
}

// The fleets at the next gun are owed five minutes' notice, unless they already had less.
fn Day.hold_next_gun(edit self, reach: Reach, before: Day, instant: Instant) {
  spec is_same_start = next_start(old self)?.entries == next_start(before)?.entries

  proved require reach != :past_midnight or next_start(self)?.entries == next_start(before)?.entries
  claim if succeeds { gives_notice(before, self, instant) }
  claim if succeeds and reach != :to_midnight { cuts_no_notice(before, self, instant) }
  claim if reach == :past_midnight or (reach == :to_midnight and is_same_start) { succeeds }
  claim if fails {
    fails Refusal.past_midnight and is_too_soon(last_minute, instant)
  }

  // Nothing changes but the hold.
  claim @order == old @order, @winds == old @winds, @rest == old @rest
  claim old @hold <= @hold <= max(old @hold, notice_end(instant))
  claim every minute: Int {
    is_due(self, minute) == (is_due(old self, minute) and minute >= @hold)
  }

  // The next gun is held until its old time or five minutes from now, whichever comes first.
  claim if reach == :past_midnight {
    every minute: Int {
      if is_due(before, minute) {
        minute >= @hold or @hold == old @hold
      } else {
        next_start(self) is none or minute < @hold or not is_too_soon(minute, instant)
      }
    }
  }

  expected = @expected_gun(before)
  soonest = instant.soonest_gun()
  owed = min(soonest, expected else soonest)
  if reach == :past_midnight {
    if expected is not none { @hold = max(@hold, owed) }
    return
  }

  @hold = max(@hold, min(owed, last_minute))
  if owed > last_minute and @next_slot() is some(next) {
    if expected is none or (reach == :to_midnight_in_full and next.gun < owed) {
      fail Refusal.past_midnight
    }
  }
}

// The time that the next gun had before, unless it now has a fleet that wasn't expecting it.
fn Day.expected_gun(self, before: Day) -> Int? {
  next = try @order.races.first_where(race => race.starts.size > 0)?.starts[0]
  was = try before.next_slot()
  is_expected = next.entries.all(entry => was.start.entries.any(it => it.fleet == entry.fleet))
  if is_expected { was.gun } else { none }
}

fn Day.refuse_past_midnight(self, limit: Limit, before: Day) {
  claim if fails { ends_after_midnight(self) }
  claim if succeeds and limit == :every_start { has_no_newly_late_start(before, self) }

  (earlier, slots) = (before.slots(), @slots())
  if last_gun(slots) > max(last_gun(earlier), last_minute) { fail Refusal.past_midnight }
  if limit == :last_start { return }

  for slot in slots {
    if slot.gun <= last_minute { continue }
    if not earlier.any(was => was.start.id == slot.start.id and was.gun > last_minute) {
      fail Refusal.past_midnight
    }
  }
}

fn last_gun(slots: [Slot]) -> Int { slots.last()?.gun else 0 }
