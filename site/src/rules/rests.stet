// A start that has gone had its rest, and nothing that happens afterward can take that away.
import ./timetable { gone_slots, interval_minutes, leaves_room, may_go, rest_minutes }
import ./outline { Gone }
import ./promises/record { gains_no_lap, had_rests, had_room }
import ./sailing { Passage, sailed }
import ./fleets { Boats, Fleet }
import ./wind { Wind, Winds, is_shifted }

pub fn were_rested(gone: [Gone], winds: Winds) -> Bool {
  claim never panics
  claim result == had_rests(gone, winds)

  every later in 0..gone.size {
    gone[..later].all(earlier => left_room(earlier, gone[later], winds))
  }
}

fn left_room(earlier: Gone, later: Gone, winds: Winds) -> Bool {
  claim never panics
  claim result == had_room(earlier, later, winds)

  for entry in earlier.start.entries {
    if not later.start.entries.any(again => again.fleet == entry.fleet) { continue }
    finish = Passage { fleet: entry.fleet, gun: earlier.gun }.lap_end(:tail, entry.laps, winds)
    if finish > later.gun - rest_minutes { return false }
  }

  later.gun >= earlier.gun + interval_minutes
}

pub proof fn a_new_wind_keeps_rests(
  gone: [Gone],
  before: Winds,
  after: Winds,
  wind: Wind,
  now: Int,
) {
  require had_rests(gone, before), is_shifted(before, after, wind, now)
  require now >= (gone.last()?.gun else 0), now < 1440
  claim had_rests(gone, after)

  prove every later in 0..gone.size, earlier in 0..later, entry in gone[earlier].start.entries {
    sailed(entry.fleet, :tail, gone[earlier].gun, (gone[later].gun - 10) * 60, after)
      == sailed(entry.fleet, :tail, gone[earlier].gun, (gone[later].gun - 10) * 60, before)
  } by {
    prove gone[later].gun <= gone[gone.size - 1].gun
    a_new_wind_keeps_what_was_sailed(
      entry.fleet,
      :tail,
      gone[earlier].gun,
      (gone[later].gun - 10) * 60,
      before,
      after,
    )
  }
}

proof fn a_new_wind_keeps_what_was_sailed(
  fleet: Fleet,
  boats: Boats,
  gun: Int,
  until: Int,
  before: Winds,
  after: Winds,
) {
  require every second in gun * 60..until { after.during(second) == before.during(second) }
  decreases until - gun * 60
  claim sailed(fleet, boats, gun, until, after) == sailed(fleet, boats, gun, until, before)

  if until > gun * 60 {
    a_new_wind_keeps_what_was_sailed(fleet, boats, gun, until - 1, before, after)
  }
}

pub proof fn fewer_laps_keep_rests(before: [Gone], after: [Gone], winds: Winds) {
  require had_rests(before, winds), gains_no_lap(before, after), after.size == before.size
  claim had_rests(after, winds)
}

pub proof fn a_due_gun_keeps_rests(before: [Gone], after: [Gone], hold: Int, winds: Winds) {
  require had_rests(before, winds), after.size == before.size + 1, after[..before.size] == before

  spec fired = after[before.size]

  require may_go(fired.start, fired.gun + fired.start.gap, gone_slots(before), hold, winds)

  claim had_rests(after, winds)

  prove every at, it in before {
    it.gun <= before[before.size - 1].gun
      and leaves_room(fired.start, fired.gun, gone_slots(before)[at], winds)
  }
}
