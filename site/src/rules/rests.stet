// A start that has gone had its rest, and nothing that happens afterward can take that away. The
// length may have changed since its gun, so a saved day is held only to the shortest.
import ./outline { Gone }
import ./promises/record { had_rests, had_room }
import ./timetable { Rest, finish_after, gone_slots, interval_minutes, may_go, shortest_rest }
import ./wind { Wind, Winds, is_shifted }

pub fn were_rested(gone: [Gone], winds: Winds) -> Bool {
  claim never panics
  claim result == had_rests(gone, winds)

  every later in 0..gone.size {
    gone[..later].all(earlier => left_room(earlier, gone[later], winds))
  }
}

fn left_room(earlier: Gone, later: Gone, winds: Winds) -> Bool {
  claim never panics
  claim result == had_room(earlier, later, winds)

  for entry in earlier.start.entries {
    if not later.start.entries.any(again => again.fleet == entry.fleet) { continue }
    if finish_after(entry, earlier.gun, winds) > later.gun - shortest_rest { return false }
  }

  later.gun >= earlier.gun + interval_minutes
}

pub proof fn a_new_wind_keeps_rests(
  gone: [Gone],
  before: Winds,
  after: Winds,
  wind: Wind,
  now: Int,
) {
  require had_rests(gone, before), is_shifted(before, after, wind, now)
  require now >= (gone.last()?.gun else 0), now < 1440
  claim had_rests(gone, after)
}

pub proof fn a_due_gun_keeps_rests(
  before: [Gone],
  after: [Gone],
  hold: Int,
  winds: Winds,
  rest: Rest,
) {
  require had_rests(before, winds), after.size == before.size + 1, after[..before.size] == before

  spec fired = after[before.size]

  require may_go(fired.start, fired.gun + fired.start.gap, gone_slots(before), hold, winds, rest)

  claim had_rests(after, winds)
}
