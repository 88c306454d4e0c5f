// A small order for the rules' tests, and a short way to write one down.
import ./order { Order }
import ./outline { Entry, Gone, Race, Start }

// The tens of an id give its start, so that start 20 holds entries 21 and 22.
pub fn small_order() -> Order {
  skiffs = Start { id: 10, entries: [Entry { id: 11, fleet: :skiffs, laps: 3 }] }
  shared = Start {
    id: 20,
    entries: [
      Entry { id: 21, fleet: :lasers, laps: 2 },
      Entry { id: 22, fleet: :toppers, laps: 1 },
    ],
  }

  optimists = Start { id: 30, entries: [Entry { id: 31, fleet: :optimists, laps: 1 }] }
  lasers = Start { id: 40, entries: [Entry { id: 41, fleet: :lasers, laps: 4 }] }
  Order {
    gone: [Gone { race: 1, gun: 780, start: skiffs }],
    races: [
      Race { number: 1, starts: [shared, optimists] },
      Race { number: 2, starts: [lasers] },
      Race { number: 3, starts: [] },
    ],
  }
}

// Writes each fleet as its initial and its laps, as in "1: S3 L2+T1 | 2: L4".
pub fn sketch(order: Order) -> Text {
  order.races
    .map(race => "{race.number}:{order.starts_of(race).map(sketch_start).join("")}")
    .join(" | ")
}

fn sketch_start(start: Start) -> Text {
  " " + start.entries.map(entry => "{entry.fleet.label[..1]}{entry.laps}").join("+")
}

expect sketch(small_order()) == "1: S3 L2+T1 O1 | 2: L4 | 3:"
