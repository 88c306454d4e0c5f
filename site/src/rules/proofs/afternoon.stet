// Steps on the way to the claim that `rewound` repeats no id.
part of afternoon

import ../outline { Gone }
import ../promises/soundness { uses_in_gone, uses_in_start }

spec fn uses_in_record(gone: [Gone], races: [Race], id: Int) -> Int {
  races.sum(race => uses_in_gone(gone, race.number, id))
}

proof fn each_gone_has_one_race(gone: [Gone], races: [Race], id: Int) {
  require every later in 0..races.size, earlier in 0..later {
    races[earlier].number != races[later].number
  }

  claim uses_in_record(gone, races, id) <= gone.sum(it => uses_in_start(it.start, id))

  if gone.size > 0 {
    each_gone_has_one_race(gone[..gone.size - 1], races, id)
    latest_has_one_race(gone, races, id)
  }
}

proof fn latest_has_one_race(gone: [Gone], races: [Race], id: Int) {
  require gone.size > 0
  require every later in 0..races.size, earlier in 0..later {
    races[earlier].number != races[later].number
  }

  spec latest = gone[gone.size - 1]
  claim uses_in_record(gone, races, id)
    == uses_in_record(gone[..gone.size - 1], races, id)
      + if races.any(race => race.number == latest.race) {
        uses_in_start(latest.start, id)
      } else {
        0
      }

  if races.size > 0 { latest_has_one_race(gone, races[..races.size - 1], id) }
}
