// The club's usual running order, and the afternoon that a first visit opens on.
import ./amending { usual_laps }
import ./day { Day }
import ./fleets { Fleet }
import ./order { Order }
import ./outline { Entry, Race, Start }

pub const usual_first_gun = 13 * 60

pub fn usual_order() -> Order {
  Order {
    races: [
      race_of(1, [[:skiffs], [:fireballs], [:lasers, :toppers], [:optimists]]),
      race_of(2, [[:skiffs, :fireballs], [:lasers, :optimists], [:toppers]]),
      race_of(3, [[:skiffs, :lasers], [:fireballs]]),
    ],
  }
}

// The digits of an id are its race, its start and its place in that start.
fn race_of(number: Int, fleets_by_start: List<List<Fleet>>) -> Race {
  var race = Race { number, starts: [] }
  for at, fleets in fleets_by_start {
    id = number * 100 + (at + 1) * 10
    var start = Start { id, entries: [] }
    for place, fleet in fleets {
      start.entries.push(Entry { id: id + place + 1, fleet, laps: usual_laps(fleet) })
    }

    race.starts.push(start)
  }

  race
}

// The usual order, just after its first gun.
pub fn sample_day() -> Day {
  day = Day(usual_order(), usual_first_gun, :medium)
  day.after(:mark_gone(110, usual_first_gun), usual_first_gun) catch _ {
    panic("the first start is due")
  }
}

// The same races, with every start waiting again.
pub fn rewound(order: Order) -> Order {
  Order { races: order.races.map(race => Race { ..race, starts: order.starts_of(race) }) }
}
