import ./outline { Gap, Laps, Outcome }

const medium = Winds(:medium)

fn start_of(fleet: Fleet, laps: Laps, gap: Gap = 0) -> Start {
  Start { id: 0, entries: [Entry { id: 0, fleet, laps }], gap }
}

fn scheduled_guns(gone: [Gone], starts: List<Start>, hold: ExtendedMinute) -> List<Int> {
  schedule(gone, [Race { number: 1, starts }], hold, medium, 10).map(slot => slot.gun)
}

test "starts go five minutes apart, plus any gap" {
  starts: List<Start> = [start_of(:skiffs, 2), start_of(:lasers, 2), start_of(:toppers, 2, gap: 10)]
  expect scheduled_guns([], starts, 780) == [780, 785, 800]
}

test "a fleet waits for its last boat, and then its rest" {
  // Two laps take the last Laser 33:20, so it's in by 13:34.
  (rest, gun) = each((5, 819), (10, 824), (15, 829), (20, 834), (30, 844))
  starts: List<Start> = [start_of(:lasers, 2), start_of(:skiffs, 1), start_of(:lasers, 1)]
  slots = schedule([], [Race { number: 1, starts }], 780, medium, rest)
  expect slots.map(slot => slot.gun) == [780, 785, gun]
  expect resting_fleet(slots, 1, medium, rest) is none
  expect resting_fleet(slots, 2, medium, rest) == :lasers
}

test "a hold delays the waiting starts and not the gone ones" {
  gone = [Gone { race: 1, gun: 780, start: start_of(:lasers, 2) }]
  expect scheduled_guns(gone, [start_of(:skiffs, 2), start_of(:lasers, 1)], 800) == [780, 800, 824]
}

test "a rest runs from a recorded end, early or late, and Still racing can only lengthen it" {
  // The last Laser is reckoned to be in by 13:34.
  (outcome, gun) = each(
    (Outcome.finished(800), 810),
    (Outcome.finished(822), 832),
    (Outcome.abandoned(780), 790),
    (Outcome.abandoned(822), 832),
    (Outcome.still_racing(800), 824),
    (Outcome.still_racing(822), 832),
  )
  var start = start_of(:lasers, 2)
  start.entries[0].outcome = outcome
  expect scheduled_guns([Gone { race: 1, gun: 780, start }], [start_of(:lasers, 1)], 780)
    == [780, gun]
}

expect scheduled_guns([], [], 780).is_empty()
