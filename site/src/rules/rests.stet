// A start that has gone had its rest, and nothing that happens afterward can take that away. The
// length may have changed since its gun, so a saved day is held only to the shortest.
import ./outline { Gone }
import ./promises/record { had_rests, had_room }
import ./timetable { finish_after, interval_minutes, shortest_rest }
import ./wind { Winds }

pub fn were_rested(gone: [Gone], winds: Winds) -> Bool {
  claim never panics
  claim result == had_rests(gone, winds)

  every later in 0..gone.size {
    gone[..later].all(earlier => left_room(earlier, gone[later], winds))
  }
}

fn left_room(earlier: Gone, later: Gone, winds: Winds) -> Bool {
  claim never panics
  claim result == had_room(earlier, later, winds)

  for entry in earlier.start.entries {
    if not later.start.entries.any(again => again.fleet == entry.fleet) { continue }
    if finish_after(entry, earlier.gun, winds) > later.gun - shortest_rest { return false }
  }

  later.gun >= earlier.gun + interval_minutes
}
