// An afternoon's racing. Other files can only read a Day, so every change comes through here.
// safeguards.stet says which changes then hold the next gun, and which of them midnight limits.
import json { Json }
import ./amending { Amendment, add_fleet, amend }
import ./clock { ExtendedMinute, Instant, Minute, is_too_soon, last_minute }
import ./ids { repeats_an_id }
import ./order { Order }
import ./outline { Gone, Sailing }
import ./promises/allowed { can_change, is_wait_in_the_way, may_refuse }
import ./promises/changes { is_changed, is_fired, is_retimed }
import ./promises/ends { can_end, corrected_by, is_ended, keeps_ends }
import ./promises/midnight { keeps_to_midnight }
import ./promises/next { is_due, is_ready, is_timetable, next_race, next_start }
import ./promises/notice { cuts_no_notice, gives_notice, is_held_for_notice, notice_end }
import ./promises/record { changes_laps_in_time, gains_no_lap, had_rests, keeps_gone, keeps_rests }
import ./promises/soundness { has_unique_ids, is_well_formed, sails_each_race_once }
import ./rearranging { Move, carries_everything, rearrange }
import ./recording { Ending, record_end, record_still_racing, refuse_rewriting, shorten }
import ./refusal { Refusal }
import ./rests { were_rested }
import ./timetable { Rest, Slot, gone_slots, is_well_timed, resting_fleet, schedule, usual_rest }
import ./wind { Wind, Winds }

part safeguards, proofs/day

// How far one press puts the next gun back, or brings it forward again.
const postponement_minutes = 5

// No waiting start goes before `hold`. That begins as the time of the first gun. Postpone puts it
// later, and so does any change after which the next gun has to wait for its five minutes' notice.
// A saved day that breaks one of these claims can't be read.
pub type Day {
  pub readonly order: Order,
  pub readonly hold: ExtendedMinute,
  pub readonly winds: Winds,
  pub readonly rest: Rest = usual_rest,
}
  // allow(slow-guard): a day has tens of starts.
  claim is_well_formed(@order)
  claim not repeats_an_id(@order)
  claim were_rested(@order.gone, @winds)
  // allow(slow-guard): as above.
  claim sails_each_race_once(@order.gone, @order.races)

pub Day is Json

// Gone can't be undone, so it carries the whole slot that she was asked about, and not just an id.
// An end carries its sailing likewise, since another tab may have altered that.
pub type Change =
  | move(Move)
  | amend(Amendment)
  | set_wind(Wind)
  | set_rest(Rest)
  | postpone
  | bring_forward
  | shorten(entry: Int)
  | mark_gone(asked: Slot, gun: Int)
  | mark_ended(asked: Sailing, ending: Ending, minute: Int)
  | still_racing(entry: Int)

pub fn Day.new(take order: Order, first_gun: Minute, wind: Wind, rest: Rest = usual_rest) -> Day {
  proved require is_well_formed(order), has_unique_ids(order)
  proved require sails_each_race_once(order.gone, order.races), had_rests(order.gone, Winds(wind))
  claim result.order == old order, result.hold == first_gun, result.rest == rest
  claim every second: Int { result.winds.during(second) == wind }

  Day { order, hold: first_gun, winds: Winds(wind), rest }
}

pub fn Day.slots(self) -> List<Slot> {
  claim is_timetable(result, self)
  claim every at in @order.gone.size..result.size {
    is_well_timed(result, at, @hold, @winds, @rest)
  }

  schedule(@order.gone, @order.races, @hold, @winds, @rest)
}

pub fn Day.next_slot(self) -> Slot? {
  claim result?.start == next_start(self)
  claim if result is some(slot) and next_race(self) is some(position) {
    slot.race == @order.races[position].number
  }

  claim if result is some(slot) {
    every minute: Int { is_due(self, minute) == (minute >= slot.gun) }
  }

  slots = @slots()
  proof first_start_is_first(@order.races)
  prove slots[..@order.gone.size] == gone_slots(@order.gone)
  slots.get(@order.gone.size)
}

pub fn Day.apply(edit self, change: Change, instant: Instant) {
  claim if fails { identical(self, old self) }
  claim if succeeds {
    can_change(change, old self, instant)
  } else {
    may_refuse(change, old self, instant)
  }

  claim if succeeds { is_changed(change, old self, self, instant) }
  claim if succeeds { is_retimed(change, old self, self, instant) }
  claim if succeeds and change is not :mark_gone(_, _) { gives_notice(old self, self, instant) }
  claim if succeeds { keeps_to_midnight(change, old self, self, instant) }
  claim keeps_gone(old @order.gone, @order.gone)
  claim keeps_rests(old self, self)
  claim gains_no_lap(old @order.gone, @order.gone)
  claim changes_laps_in_time(old @order.gone, @order.gone, instant.minute, old @winds)
  claim if succeeds and change is :move(move) { carries_everything(move, old @order, @order) }

  // Only her own correction alters a recorded end, and recording one cuts no fleet's notice short.
  claim keeps_ends(old @order.gone, @order.gone, corrected_by(change))
  claim if succeeds and change is :mark_ended(_, _, _) { cuts_no_notice(old self, self, instant) }

  // A rest can be chosen at any time, and it cuts no fleet's notice short either.
  claim if change is :set_rest(_) { succeeds and cuts_no_notice(old self, self, instant) }

  self = @after(change, instant)
  proof a_change_keeps_rests(change, old self, self, instant)
}

// Returns the day as the change would leave it, or fails with a Refusal.
pub fn Day.after(self, change: Change, instant: Instant) -> Day {
  claim if succeeds { can_change(change, self, instant) } else { may_refuse(change, self, instant) }
  claim if succeeds { is_changed(change, self, result, instant) }
  claim if succeeds { is_retimed(change, self, result, instant) }
  claim if succeeds and change is not :mark_gone(_, _) { gives_notice(self, result, instant) }
  claim if succeeds { keeps_to_midnight(change, self, result, instant) }
  claim if succeeds { keeps_gone(@order.gone, result.order.gone) }
  claim if succeeds { gains_no_lap(@order.gone, result.order.gone) }
  claim if succeeds {
    changes_laps_in_time(@order.gone, result.order.gone, instant.minute, @winds)
  }

  claim if succeeds and change is :move(move) { carries_everything(move, @order, result.order) }
  claim if succeeds {
    keeps_ends(@order.gone, result.order.gone, corrected_by(change))
  }

  claim if succeeds and change is :mark_ended(_, _, _) { cuts_no_notice(self, result, instant) }
  claim if change is :set_rest(_) { succeeds and cuts_no_notice(self, result, instant) }

  // The change is made to a copy, so that a refusal partway through disturbs nothing.
  var draft = copy self
  match change {
    :move(move) => {
      rearrange(edit draft.order, move)
      draft.order.refuse_repeated_fleet()
    }
    :amend(amendment) => {
      amend(edit draft.order, amendment)
      draft.order.refuse_repeated_fleet()
    }
    :set_wind(wind) => draft.set_wind(wind, instant)
    :set_rest(rest) => draft.set_rest(rest)
    :postpone => draft.postpone(instant)
    :bring_forward => draft.bring_forward(instant)
    :shorten(entry) => shorten(edit draft.order.gone, entry, @winds, instant.minute)
    :mark_gone(asked, gun) => draft.mark_gone(asked, gun, instant)
    :mark_ended(asked, :resailed, minute) => return @after_resail(asked, minute, instant)
    :mark_ended(asked, ending, minute) => draft.mark_ended(asked, ending, minute, instant)
    :still_racing(entry) =>
      record_still_racing(edit draft.order.gone, entry, @winds, instant.minute)
  }

  draft.safeguard(kind_of(change, self), self, instant)
  draft
}

// A lull from before the last gun could take away a rest that a fleet has already had.
fn Day.set_wind(edit self, wind: Wind, instant: Instant) {
  claim is_changed(:set_wind(wind), old self, self, instant), @hold == old @hold

  from = max(instant.minute, @order.gone.last()?.gun else 0)
  @winds.shift(wind, from)
  proof a_new_wind_keeps_rests(@order.gone, old @winds, @winds, wind, from)
}

fn Day.set_rest(edit self, rest: Rest) {
  claim identical(self, Day { ..old self, rest })
  claim every minute: Int {
    if rest >= old @rest and is_due(self, minute) { is_due(old self, minute) }
  }

  @rest = rest
}

// A start that's overdue is postponed from now, since its own time is no use to anyone.
fn Day.postpone(edit self, instant: Instant) {
  claim if succeeds {
    can_change(:postpone, old self, instant)
  } else {
    may_refuse(:postpone, old self, instant)
  }

  claim if succeeds {
    is_retimed(:postpone, old self, self, instant) and @hold >= notice_end(instant)
  }

  claim @order == old @order, @winds == old @winds, @rest == old @rest

  next = @next_slot() else fail Refusal.nothing_waiting
  wanted = max(next.gun + postponement_minutes, instant.soonest_gun())
  @hold = Minute.of(wanted) else fail Refusal.past_midnight
}

fn Day.bring_forward(edit self, instant: Instant) {
  claim succeeds == can_change(:bring_forward, old self, instant)
  claim if succeeds { is_changed(:bring_forward, old self, self, instant) }
  claim if succeeds { is_retimed(:bring_forward, old self, self, instant) }
  claim if succeeds { not is_due(old self, notice_end(instant)) }

  next = @next_slot() else fail Refusal.nothing_waiting
  wanted = max(next.gun - postponement_minutes, instant.soonest_gun())
  if wanted >= next.gun { fail Refusal.needs_notice }

  proof {
    next_is_waiting(self)
    due_when_ready(self)
  }

  prove is_due(self, next.gun),
    not is_due(self, next.gun - 1),
    not is_due(self, notice_end(instant))
  cuts_wait = next.start.gap > 0 and not @could_go_at(wanted)
  prove cuts_wait == is_wait_in_the_way(self, instant)
  @hold = min(@hold, wanted)
  if cuts_wait { amend(edit @order, :narrow_gap(next.start.id)) }
  proof {
    waiting_less_keeps_ready(old self, self, instant)
    due_when_ready(self)
  }

  proof stays_ready(self, next.gun - next.start.gap, next.gun - next.start.gap + 4)
  prove is_due(self, next.gun - 1) == can_change(:bring_forward, old self, instant)
  if @next_slot()?.gun != next.gun { return }

  fleet = resting_fleet(@slots(), @order.gone.size, @winds, @rest) else fail Refusal.needs_notice
  fail Refusal.resting(fleet, next.gun)
}

// Whether the next start would be due at this minute, if it weren't held.
fn Day.could_go_at(self, minute: Int) -> Bool {
  proved require minute >= 0
  claim if next_start(self) is some(next) { result == is_ready(self, minute - next.gap) }

  unheld = Day { ..self, hold: 0 }
  proof due_when_ready(unheld)
  unheld.next_slot() is some(slot) and slot.gun <= minute
}

// A gun can be late, but an early one could cut into a fleet's rest.
fn Day.mark_gone(edit self, asked: Slot, gun: Int, instant: Instant) {
  claim succeeds == can_change(:mark_gone(asked, gun), old self, instant)
  claim if succeeds {
    is_fired(old self, self, asked, gun) and is_due(old self, gun) and gun <= instant.minute
  }

  proof next_is_waiting(self)
  place = @order.waiting_start(asked.start.id)
  next = @next_slot() else fail Refusal.nothing_waiting
  if next.start.id != asked.start.id { fail Refusal.not_next }
  if next.race != asked.race or next.start != asked.start { fail Refusal.altered }
  if gun < next.gun or gun > instant.minute { fail Refusal.not_due(next.gun) }

  prove is_due(self, gun + next.start.gap)
  start = @order.races[place.race].starts.remove(place.start)
  @order.gone.push(Gone { race: next.race, gun, start })
  proof a_due_gun_keeps_rests(old @order.gone, @order.gone, @hold, @winds, @rest)
}

fn Day.mark_ended(edit self, asked: Sailing, ending: Ending, minute: Int, instant: Instant) {
  claim succeeds == can_end(old @order.gone, asked, ending, minute, instant.minute)
  claim if succeeds {
    is_ended(old @order.gone, @order.gone, asked.entry.id, ending, minute)
  }

  claim @order.races == old @order.races, @hold == old @hold
  claim @winds == old @winds, @rest == old @rest

  record_end(edit @order.gone, asked, ending, minute, instant.minute)
}

// A resail is two changes. It abandons the sailing, and then adds its fleet again as "Add a fleet…"
// would, with the laps that it had. So midnight judges the new start against the abandoned day.
fn Day.after_resail(self, asked: Sailing, minute: Int, instant: Instant) -> Day {
  spec change = Change.mark_ended(asked, :resailed, minute)
  claim if succeeds { can_change(change, self, instant) } else { may_refuse(change, self, instant) }
  claim if succeeds { is_changed(change, self, result, instant) }
  claim if succeeds { is_retimed(change, self, result, instant) }
  claim if succeeds { cuts_no_notice(self, result, instant) }
  claim if succeeds { keeps_to_midnight(change, self, result, instant) }

  var abandoned = copy self
  abandoned.mark_ended(asked, :abandoned, minute, instant)
  abandoned.safeguard(:release, self, instant)
  proof abandoning_frees_a_place(@order, abandoned.order.gone, asked, minute, instant.minute)
  prove next_start(abandoned) == next_start(self)
  spec abandonment = Change.mark_ended(asked, :abandoned, minute)
  prove is_changed(abandonment, self, abandoned, instant),
    is_retimed(abandonment, self, abandoned, instant)

  var draft = copy abandoned
  add_fleet(edit draft.order, asked.race, asked.entry.fleet, asked.entry.laps)

  // However long the next gun is then held, this is a resail, which midnight may refuse.
  prove every held: Day {
    if (held.order, held.winds, held.rest) == (draft.order, @winds, @rest)
        and abandoned.hold <= held.hold <= max(abandoned.hold, notice_end(instant)) {
      is_changed(change, self, held, instant) and is_retimed(change, self, held, instant)
    }
  }

  draft.safeguard(:lengthening, abandoned, instant)
  prove every due: Int {
    if is_due(draft, due) { due >= abandoned.hold }
  }

  draft
}

// Goes back to an earlier version of the day, for Undo, if the record allows that.
pub fn Day.restore(edit self, earlier: Day, now: Minute) {
  spec gone = old @order.gone
  claim succeeds
    == (earlier.order.gone.size == gone.size
      and changes_laps_in_time(gone, earlier.order.gone, now, old @winds))
  claim if succeeds { identical(self, earlier) } else { identical(self, old self) }
  claim keeps_gone(gone, @order.gone)

  refuse_rewriting(@order.gone, earlier.order.gone, now, @winds)
  self = earlier
}

// Goes back as `restore` does, but holds the next gun if its fleets would lose their notice.
pub fn Day.restore_late(edit self, earlier: Day, instant: Instant) {
  spec gone = old @order.gone
  spec can_restore = earlier.order.gone.size == gone.size
    and changes_laps_in_time(gone, earlier.order.gone, instant.minute, old @winds)
  claim if succeeds { can_restore } else { not can_restore or is_too_soon(last_minute, instant) }
  claim if succeeds { is_held_for_notice(old self, earlier, self, instant) }
  claim if succeeds { cuts_no_notice(old self, self, instant) } else { identical(self, old self) }
  claim keeps_gone(gone, @order.gone)

  var draft = copy self
  draft.restore(earlier, instant.minute)
  draft.safeguard(:late_undo, self, instant)
  self = draft
}
