// An afternoon's racing. Other files can only read a Day, so every change comes through here.
import json { Json }
import ./amending { Amendment, amend }
import ./clock { Minute, last_minute }
import ./course { lap_cables }
import ./order { Order }
import ./outline { Gone, Laps }
import ./rearranging { Move, carries_everything, rearrange }
import ./refusal { Refusal }
import ./sailing { Passage }
import ./timetable {
  Slot, interval_minutes, is_soonest, is_well_timed, lists_every_start, resting_fleet, schedule,
}
import ./wind { Wind, Winds }

// No waiting start goes before `hold`, which is how a postponement is remembered.
pub type Day { pub readonly order: Order, pub readonly hold: Minute, pub readonly winds: Winds }

pub Day is Json

pub type Change =
  | move(Move)
  | amend(Amendment)
  | set_wind(Wind)
  | postpone
  | bring_forward
  | shorten(entry: Int)
  | mark_gone(start: Int, gun: Int)

pub fn Day.new(take order: Order, first_gun: Minute, wind: Wind) -> Day {
  Day { order, hold: first_gun, winds: Winds(wind) }
}

pub fn Day.slots(self) -> List<Slot> {
  claim lists_every_start(result, @order.gone, @order.races)
  claim every at in @order.gone.size..result.size { is_well_timed(result, at, @hold, @winds) }
  claim every at in @order.gone.size..result.size {
    is_soonest(result[at].start, result[at].gun, result[..at], @hold, @winds)
  }

  schedule(@order.gone, @order.races, @hold, @winds)
}

pub fn Day.next_slot(self) -> Slot? { @slots().get(@order.gone.size) }

pub fn Day.apply(edit self, change: Change, now: Minute) {
  claim if fails { identical(self, old self) }
  claim keeps_gone(old @order.gone, @order.gone)
  claim if succeeds and change is :move(move) { carries_everything(move, old @order, @order) }

  self = @after(change, now)
}

// Returns the day as the change would leave it, or fails with a Refusal.
pub fn Day.after(self, change: Change, now: Minute) -> Day {
  claim if succeeds { keeps_gone(@order.gone, result.order.gone) }
  claim if succeeds and change is :move(move) { carries_everything(move, @order, result.order) }

  // The change is made to a copy, so that a refusal partway through disturbs nothing.
  var draft = copy self
  match change {
    :move(move) => rearrange(edit draft.order, move)
    :amend(amendment) => amend(edit draft.order, amendment)
    :set_wind(wind) => draft.winds.shift(wind, now)
    :postpone => draft.postpone(now)
    :bring_forward => draft.bring_forward(now)
    :shorten(entry) => shorten(edit draft.order.gone, entry, @winds, now)
    :mark_gone(start, gun) => draft.mark_gone(start, gun, now)
  }

  draft.order.refuse_repeated_fleet()
  if change is not :mark_gone(_, _) { draft.allow_for_warning(@next_slot(), now) }
  if change is :amend(_) | :postpone { draft.refuse_overrun(@last_gun()) }

  draft
}

// Whether each start that had gone still has, in the same race, at its time and with its fleets.
pub fn keeps_gone(before: [Gone], after: [Gone]) -> Bool {
  before.size <= after.size and every at in 0..before.size { is_same_gun(before[at], after[at]) }
}

fn is_same_gun(a: Gone, b: Gone) -> Bool {
  (ours, theirs) = (a.start.entries[..], b.start.entries[..])
  (a.race, a.gun, a.start.id, ours.size) == (b.race, b.gun, b.start.id, theirs.size)
    and every at in 0..ours.size { ours[at].fleet == theirs[at].fleet }
}

// A change never gives a fleet less than five minutes' warning, unless it already had less.
fn Day.allow_for_warning(edit self, was_next: Slot?, now: Minute) {
  var soonest = now + interval_minutes
  if was_next is some(before) and @next_slot() is some(next) {
    warned = before.start.fleets()
    if next.start.fleets().all(fleet => warned.has(fleet)) { soonest = min(soonest, before.gun) }
  }

  @hold = min(max(@hold, soonest), last_minute)
}

fn Day.last_gun(self) -> Int { @slots().last()?.gun else 0 }

fn Day.refuse_overrun(self, last_gun_before: Int) {
  if @last_gun() > max(last_gun_before, last_minute) { fail Refusal.past_midnight }
}

// A start that's overdue is postponed from now, since its own time is no use to anyone.
fn Day.postpone(edit self, now: Minute) {
  next = @next_slot() else fail Refusal.nothing_waiting
  @hold = Minute.of(max(next.gun, now) + interval_minutes) else fail Refusal.past_midnight
}

fn Day.bring_forward(edit self, now: Minute) {
  next = @next_slot() else fail Refusal.nothing_waiting
  wanted = max(next.gun - interval_minutes, now + interval_minutes)
  if wanted >= next.gun { fail Refusal.needs_warning }

  @hold = min(@hold, wanted)
  if next.start.gap > 0 { amend(edit @order, :narrow_gap(next.start.id)) }
  if @next_slot()?.gun != next.gun { return }

  fleet = resting_fleet(@slots(), @order.gone.size, @winds) else fail Refusal.needs_warning
  fail Refusal.resting(fleet, next.gun)
}

// A gun can be late, but an early one could cut into a fleet's rest.
fn Day.mark_gone(edit self, id: Int, gun: Int, now: Minute) {
  place = @order.waiting_start(id)
  next = @next_slot() else fail Refusal.nothing_waiting
  if next.start.id != id { fail Refusal.not_next }
  if gun < next.gun or gun > now { fail Refusal.not_due(next.gun) }

  start = @order.races[place.race].starts.remove(place.start)
  @order.gone.push(Gone { race: next.race, gun, start })
}

// A fleet that's racing can lose its last lap, until its leaders have begun that.
fn shorten(edit gone: List<Gone>, id: Int, winds: Winds, now: Minute) {
  claim keeps_gone(old gone, gone)

  holder =
    gone.find_where(it => it.start.entries.any(entry => entry.id == id)) else fail Refusal.missing
  at = gone[holder].start.entries.find_where(entry => entry.id == id) else fail Refusal.missing
  gun = gone[holder].gun
  edit entry = gone[holder].start.entries[at]

  laps = Laps.of(entry.laps - 1) else fail Refusal.only_lap(entry.fleet)
  new_finish = Passage { fleet: entry.fleet, gun }.arrival(:leaders, laps * lap_cables, winds)
  if new_finish <= now * 60 { fail Refusal.too_late_to_shorten(entry.fleet) }
  entry.laps = laps
}

// Goes back to an earlier version of the day, for Undo, but never to before a gun.
pub fn Day.restore(edit self, earlier: Day) {
  claim if fails { identical(self, old self) }
  claim keeps_gone(old @order.gone, @order.gone)

  if not keeps_gone(@order.gone, earlier.order.gone) { fail Refusal.gun_since }
  self = earlier
}
