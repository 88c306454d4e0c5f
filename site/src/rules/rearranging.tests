import ./samples { sketch, small_order }

fn after(move: Move) -> Text {
  var order = small_order()
  rearrange(edit order, move)
  sketch(order)
}

test "a race moves with its starts" {
  expect after(:race(2, :later)) == "1: S3 L2+T1 O1 | 3: | 2: L4"
  expect after(:race(3, :earlier)) == "1: S3 L2+T1 O1 | 3: | 2: L4"
}

test "a start passes its neighbor, or crosses into the next race" {
  expect after(:start(20, :later)) == "1: S3 O1 L2+T1 | 2: L4 | 3:"
  expect after(:start(30, :earlier)) == "1: S3 O1 L2+T1 | 2: L4 | 3:"
  expect after(:start(30, :later)) == "1: S3 L2+T1 | 2: O1 L4 | 3:"
  expect after(:start(40, :earlier)) == "1: S3 L2+T1 O1 L4 | 2: | 3:"
  expect after(:swap(20, 40)) == "1: S3 L4 O1 | 2: L2+T1 | 3:"
}

test "a fleet takes its laps to another start" {
  expect after(:fleet(21, :later)) == "1: S3 T1 O1+L2 | 2: L4 | 3:"
  expect after(:fleet(31, :earlier)) == "1: S3 L2+T1+O1 | 2: L4 | 3:"
  expect after(:join(22, 40)) == "1: S3 L2 O1 | 2: L4+T1 | 3:"
  expect after(:split(21)) == "1: S3 T1 L2 O1 | 2: L4 | 3:"
}

test "nothing moves a gone start, joins it, leaves it or goes ahead of it" {
  move = each(
    Move.start(10, :later),
    Move.swap(20, 10),
    Move.fleet(11, :later),
    Move.fleet(21, :earlier),
    Move.join(21, 10),
    Move.split(11),
  )
  expect after(move) fails Refusal.start_has_gone(780)
  expect after(:start(20, :earlier)) fails Refusal.ahead_of_gone(780)
  expect after(:race(1, :later)) fails Refusal.race_has_begun(1)
  expect after(:race(2, :earlier)) fails Refusal.race_has_begun(1)
}

test "a move with nowhere to go is refused" {
  expect after(:race(3, :later)) fails Refusal.already_last
  expect after(:fleet(41, :later)) fails Refusal.already_last
  expect after(:split(31)) fails Refusal.already_alone(:optimists)
  expect after(:join(31, 30)) fails Refusal.already_there
  expect after(:start(99, :later)) fails Refusal.missing
}

test "before the first gun, nothing goes earlier than the top of the order" {
  var order = Order { races: small_order().races }
  move = each(Move.race(1, :earlier), Move.start(20, :earlier), Move.fleet(21, :earlier))
  expect rearrange(edit order, move) fails Refusal.already_first
}

test "a race or a fleet that has been removed is said to be missing" {
  expect after(
    each(Move.race(9, :later), Move.fleet(99, :later), Move.join(21, 99))
  ) fails Refusal.missing
}
