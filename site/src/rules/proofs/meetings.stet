// Steps on the way to the claim of `find_warnings`.
part of meetings

// Whether the track has each of the fleet's roundings, all between its gun and its finish.
pub spec fn is_complete(track: Track, winds: Winds) -> Bool {
  opaque
  (every it in track.roundings {
    is_rounding_of(it, track.timed, winds)
      and track.timed.gun * 60 < it.from
      and it.until <= track.finish * 60
  })
    and (every it: Rounding {
      if is_rounding_of(it, track.timed, winds) { track.roundings.has(it) }
    })
    and every mark: Mark, second: Int {
      if is_at(track.timed, mark, second, winds) {
        any it in track.roundings { covers(it, mark, second) }
      }
    }
}

spec fn has_rounding(
  roundings: [Rounding],
  timed: TimedEntry,
  mark: Mark,
  lap: Int,
  winds: Winds,
) -> Bool {
  any it in roundings { it.mark == mark and is_on_lap(it, timed, lap, winds) }
}

// A fleet rounds a mark once on each lap.
proof fn rounding_is_listed(roundings: [Rounding], it: Rounding, timed: TimedEntry, winds: Winds) {
  require every each in roundings { is_rounding_of(each, timed, winds) }
  require every lap in 1..=timed.entry.laps { has_rounding(roundings, timed, it.mark, lap, winds) }

  claim if is_rounding_of(it, timed, winds) { roundings.has(it) }

  prove every other in roundings, lap in 1..=timed.entry.laps {
    if is_rounding_of(it, timed, winds)
        and other.mark == it.mark
        and is_on_lap(it, timed, lap, winds)
        and is_on_lap(other, timed, lap, winds) {
      is_rounding(timed, it.mark, lap, min(it.from, other.from), winds)
        and is_rounding(timed, it.mark, lap, max(it.until, other.until), winds)
        and other == it
    }
  }
}

spec fn lists_overlaps(meetings: [Meeting], ours: [Rounding], theirs: [Rounding]) -> Bool {
  (every a in ours, b in theirs {
    if meeting_of(a, b) is some(it) { meetings.has(it) }
  })
    and (every it in meetings {
      any a in ours, b in theirs { meeting_of(a, b) == it }
    })
    and is_in_order(meetings)
}

proof fn overlaps_are_meetings(meetings: [Meeting], a: Track, b: Track, winds: Winds) {
  require is_complete(a, winds),
    is_complete(b, winds),
    lists_overlaps(meetings, a.roundings, b.roundings)
  claim are_meetings_of(meetings, a.timed, b.timed, winds)
  claim meetings.is_empty() != meet(a.timed, b.timed, winds)

  if meetings.first() is some(first) {
    prove is_arrival(first, a.timed, b.timed, winds) or is_arrival(first, b.timed, a.timed, winds)
  }
}
