// What it is for two fleets to only just miss, and to be told of it. Only claims use this file.
import ../meetings { Meeting, TimedEntry }
import ../near_misses { NearMiss }
import ../wind { Winds }
import ./warnings { is_arrival, is_past, is_rounding_of }

// Whether each two fleets that only just miss have their first miss listed, and there's no other.
pub spec fn tells_of_every_miss(
  misses: [NearMiss],
  entries: [TimedEntry],
  now: Int,
  winds: Winds,
) -> Bool {
  (every later in 0..entries.size, earlier in 0..later {
    if only_just_miss(entries[earlier], entries[later], now, winds) {
      any miss in misses {
        is_first_miss(miss, entries[earlier], entries[later], now, winds)
      }
    }
  })
    and (every miss in misses {
      any later in 0..entries.size, earlier in 0..later {
        is_first_miss(miss, entries[earlier], entries[later], now, winds)
      }
    })
    and misses.size == pairs_that_just_miss(entries, now, winds)
}

pub spec fn pairs_that_just_miss(entries: [TimedEntry], now: Int, winds: Winds) -> Int {
  last = entries.last() else return 0
  earlier = entries[..entries.size - 1]
  pairs_that_just_miss(earlier, now, winds)
    + earlier.count(it => only_just_miss(it, last, now, winds))
}

// Whether these two have a near miss left, and no meeting.
pub spec fn only_just_miss(a: TimedEntry, b: TimedEntry, now: Int, winds: Winds) -> Bool {
  opaque
  not has_meeting_left(a, b, now, winds)
    and any miss: NearMiss { is_miss_left(miss, a, b, now, winds) }
}

// Whether these two have no meeting left, and this is the first of the near misses that they have.
pub spec fn is_first_miss(
  miss: NearMiss,
  a: TimedEntry,
  b: TimedEntry,
  now: Int,
  winds: Winds,
) -> Bool {
  opaque
  not has_meeting_left(a, b, now, winds)
    and is_miss_left(miss, a, b, now, winds)
    and every other: NearMiss {
      if is_miss_left(other, a, b, now, winds) { miss.arriving.from <= other.arriving.from }
    }
}

pub spec fn has_meeting_left(a: TimedEntry, b: TimedEntry, now: Int, winds: Winds) -> Bool {
  any it: Meeting {
    (is_arrival(it, a, b, winds) or is_arrival(it, b, a, winds))
      and not is_past(it.arriving, it.amid, now)
  }
}

pub spec fn is_miss_left(
  miss: NearMiss,
  a: TimedEntry,
  b: TimedEntry,
  now: Int,
  winds: Winds,
) -> Bool {
  (is_just_behind(miss, a, b, winds) or is_just_behind(miss, b, a, winds))
    and not is_past(miss.arriving, miss.ahead, now)
}

// Whether the leaders of `arriving` reach that mark 1 to 60 seconds after the last boat of `ahead`.
spec fn is_just_behind(
  miss: NearMiss,
  arriving: TimedEntry,
  ahead: TimedEntry,
  winds: Winds,
) -> Bool {
  is_rounding_of(miss.arriving, arriving, winds)
    and is_rounding_of(miss.ahead, ahead, winds)
    and miss.arriving.mark == miss.ahead.mark
    and miss.ahead.until + 1 <= miss.arriving.from <= miss.ahead.until + 60
}
