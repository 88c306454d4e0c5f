// Finds where one fleet may reach a mark just behind another, since the speeds are rough.
import ./meetings { Rounding, Track, has_passed, is_complete, tracks_of, warning_between }
import ./promises/near_misses {
  has_meeting_left, is_first_miss, is_miss_left, only_just_miss, tells_of_every_miss,
}
import ./promises/warnings { timed_entries }
import ./timetable { Slot }
import ./wind { Winds }

const near_seconds = 60

// The leaders of `arriving` reach the mark just after the last boat of `ahead` has rounded it.
pub data NearMiss { arriving: Rounding, ahead: Rounding }

pub fn NearMiss.second(self) -> Int { @arriving.from }

fn miss_left(a: Rounding, b: Rounding, now: Int) -> NearMiss? {
  (ahead, arriving) = if a.from <= b.from { (a, b) } else { (b, a) }
  is_near = a.mark == b.mark and 1 <= arriving.from - ahead.until <= near_seconds
  if is_near and not has_passed(arriving, ahead, now) { NearMiss { arriving, ahead } } else { none }
}

fn miss_between(earlier: Track, later: Track, now: Int) -> NearMiss? {
  claim every winds: Winds {
    if is_complete(earlier, winds) and is_complete(later, winds) {
      (result is not none) == only_just_miss(earlier.timed, later.timed, now, winds)
        and if result is some(it) { is_first_miss(it, earlier.timed, later.timed, now, winds) }
    }
  }

  if earlier.finish < later.timed.gun { return none }
  if will_meet(earlier, later, now) { return none }

  misses_left(earlier, later, now).min_by(miss => miss.second())
}

fn will_meet(earlier: Track, later: Track, now: Int) -> Bool {
  claim every winds: Winds {
    if is_complete(earlier, winds) and is_complete(later, winds) {
      result == has_meeting_left(earlier.timed, later.timed, now, winds)
    }
  }

  warning_between(earlier, later)?.left_at(now) is not none
}

fn misses_left(earlier: Track, later: Track, now: Int) -> List<NearMiss> {
  claim every winds: Winds, miss: NearMiss {
    if is_complete(earlier, winds) and is_complete(later, winds) {
      result.has(miss) == is_miss_left(miss, earlier.timed, later.timed, now, winds)
    }
  }

  earlier.roundings.flat_map(a => later.roundings.filter_map(b => miss_left(a, b, now)))
}

// Returns the near misses that get a sentence, soonest first.
pub fn find_near_misses(slots: [Slot], winds: Winds, now: Int) -> List<NearMiss> {
  claim tells_of_every_miss(result, timed_entries(slots), now, winds)

  tracks = tracks_of(slots, winds)
  spec entries = timed_entries(slots)
  var misses = List<NearMiss>()
  for at, later in tracks {
    invariant tells_of_every_miss(misses, entries[..at], now, winds)

    prove tracks[..at].map(track => track.timed) == entries[..at]
    found = tracks[..at].filter_map(earlier => miss_between(earlier, later, now))
    prove found.size == entries[..at].count(it => only_just_miss(it, entries[at], now, winds))
    prove every earlier in 0..at {
      if only_just_miss(entries[earlier], entries[at], now, winds) {
        any miss in found {
          is_first_miss(miss, entries[earlier], entries[at], now, winds)
        }
      }
    }

    prove every miss in found {
      any earlier in 0..at {
        is_first_miss(miss, entries[earlier], entries[at], now, winds)
      }
    }

    misses.append(found)
  }

  misses.sorted_by(miss => miss.second())
}
