import ./samples { sketch, small_order }

fn amended(amendments: [Amendment]) -> Order {
  var order = small_order()
  for amendment in amendments { amend(edit order, amendment) }

  order
}

fn after(amendment: Amendment) -> Text { sketch(amended([amendment])) }

test "a fleet sails from one to four laps" {
  expect after(:add_lap(22)) == "1: S3 L2+T2 O1 | 2: L4 | 3:"
  expect after(:remove_lap(21)) == "1: S3 L1+T1 O1 | 2: L4 | 3:"
  expect after(:remove_lap(22)) fails Refusal.only_lap(:toppers)
  expect after(:add_lap(41)) fails Refusal.too_many_laps
}

test "a gap runs from nothing to half an hour" {
  expect amended([:widen_gap(40), :widen_gap(40), :narrow_gap(40)]).races[1].starts[0].gap == 5
  expect after(:narrow_gap(40)) fails Refusal.no_gap
  expect amended(List.filled(7, Amendment.widen_gap(40))) fails Refusal.gap_too_long
}

test "branches are added and removed" {
  expect after(:add_fleet(2, :skiffs)) == "1: S3 L2+T1 O1 | 2: L4 S2 | 3:"
  expect after(:add_race) == "1: S3 L2+T1 O1 | 2: L4 | 3: | 4: S2 F2 L2 T1 O1"
  expect after(:remove_fleet(21)) == "1: S3 T1 O1 | 2: L4 | 3:"
  expect after(:remove_fleet(31)) == "1: S3 L2+T1 | 2: L4 | 3:"
  expect after(:remove_start(20)) == "1: S3 O1 | 2: L4 | 3:"
  expect after(:remove_race(2)) == "1: S3 L2+T1 O1 | 3:"
}

test "what has gone can't be removed or lengthened" {
  amendment = each(
    Amendment.remove_start(10),
    Amendment.remove_fleet(11),
    Amendment.add_lap(11),
    Amendment.widen_gap(10),
  )
  expect after(amendment) fails Refusal.start_has_gone(780)
  expect after(:remove_race(1)) fails Refusal.race_has_begun(1)
}

test "a race takes no more fleets once a later one has begun" {
  var order = small_order()
  order.races.insert(0, Race { number: 9, starts: [] })
  expect amend(edit order, :add_fleet(9, :lasers)) fails Refusal.ahead_of_gone(780)
}
