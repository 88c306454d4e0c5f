// Steps on the way to the claims of `Day`.
part of day

import ../outline { Place, Race, has_place }
import ../promises/moves { waiting_start }
import ../promises/record { gone_place }
import ../promises/soundness { entries_in_race, entries_in_start, id_count, uses_in_races }
import ../timetable { has_finished, may_go, numbered_starts }
import ../wind { is_shifted }

proof fn first_start_is_first(races: [Race]) {
  claim races.flat_map(numbered_starts).first()
    == match races.find_where(race => race.starts.size > 0) {
      some(position) => some((races[position].number, races[position].starts[0]))
      none => none
    }

  if races.size > 0 { first_start_is_first(races[..races.size - 1]) }
}

// Ids are unique, so the next start's id finds that start, and none that has gone.
proof fn next_is_waiting(day: Day) {
  claim if next_race(day) is some(race) and next_start(day) is some(next) {
    waiting_start(day.order, next.id) == Place { race, start: 0 }
  }

  if next_race(day) is some(race) and next_start(day) is some(next) {
    prove has_place(day.order.races, Place { race, start: 0 })
    prove id_count(day.order, next.id) <= 1 <= uses_in_races(day.order.races, next.id)
  }
}

proof fn due_when_ready(day: Day) {
  claim if next_start(day) is some(next) {
    every minute: Int {
      is_due(day, minute) == (minute >= day.hold and is_ready(day, minute - next.gap))
    }
  }
}

proof fn stays_ready(day: Day, from: Int, until: Int) {
  require from <= until
  claim if is_ready(day, from) { is_ready(day, until) }

  prove every slot in gone_slots(day.order.gone), entry in slot.start.entries {
    if has_finished(entry, slot.gun, from - day.rest, day.winds) {
      has_finished(entry, slot.gun, until - day.rest, day.winds)
    }
  }
}

proof fn waiting_less_keeps_ready(before: Day, after: Day, instant: Instant) {
  require is_changed(:bring_forward, before, after, instant)
  claim next_start(before) is some(was)
    and next_start(after) is some(next)
    and next.entries == was.entries
    and next.gap == if is_wait_in_the_way(before, instant) { was.gap - 5 } else { was.gap }
  claim every minute: Int { is_ready(after, minute) == is_ready(before, minute) }

  next_is_waiting(before)
  prove next_race(after) == next_race(before)
}

// The abandoned sailing was the fleet's only one in its race, so a resail can't be a second.
proof fn abandoning_frees_a_place(
  before: Order,
  after: [Gone],
  asked: Sailing,
  minute: Int,
  now: Int,
) {
  require sails_each_race_once(before.gone, before.races)
  require can_end(before.gone, asked, :abandoned, minute, now)
  require is_ended(before.gone, after, asked.entry.id, :abandoned, minute)
  claim every race in before.races {
    race.number != asked.race or entries_in_race(asked.entry.fleet, race, after) == 0
  }

  (turn, at) = gone_place(before.gone, asked.entry.id) else return
  fleet = asked.entry.fleet
  prove entries_in_start(fleet, after[turn].start)
    == entries_in_start(fleet, before.gone[turn].start) - 1
  prove after[..turn] == before.gone[..turn], after[turn + 1..] == before.gone[turn + 1..]
  prove every race in before.races {
    race.number != asked.race
      or entries_in_race(fleet, race, after) == entries_in_race(fleet, race, before.gone) - 1
  }
}

proof fn a_new_wind_keeps_rests(gone: [Gone], before: Winds, after: Winds, wind: Wind, now: Int) {
  require had_rests(gone, before), is_shifted(before, after, wind, now)
  require now >= (gone.last()?.gun else 0), now < 1440
  claim had_rests(gone, after)
}

proof fn a_due_gun_keeps_rests(before: [Gone], after: [Gone], hold: Int, winds: Winds, rest: Rest) {
  require had_rests(before, winds), after.size == before.size + 1, after[..before.size] == before

  spec fired = after[before.size]

  require may_go(fired.start, fired.gun + fired.start.gap, gone_slots(before), hold, winds, rest)

  claim had_rests(after, winds)
}

proof fn a_change_keeps_rests(change: Change, before: Day, after: Day, instant: Instant) {
  require can_change(change, before, instant), is_changed(change, before, after, instant)
  claim keeps_rests(before, after)
}
