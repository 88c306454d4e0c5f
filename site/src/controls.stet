// Which move buttons each branch has, and what they do.
import ./lines { Branch }
import ./menus { Menu }
import ./rules/advice { longer_wait }
import ./rules/day { Change, Day }
import ./rules/outline { Sailing }
import ./rules/recording { Ending, find_sailing }

pub table Button | label: Str {
  earlier        | "Earlier"
  later          | "Later"
  earlier_start  | "Start above"
  later_start    | "Start below"
  swap           | "Swap with…"
  shift          | "Shift to…"
  add_fleet      | "Add a fleet…"
  remove_lap     | "Drop a lap"
  add_lap        | "Add a lap"
  delay          | "Wait 5 more"
  hasten         | "Wait 5 less"
  add_race       | "Add a race"
  remove         | "Remove"
  finished       | "Finished"
  still_racing   | "Still racing"
  abandon        | "Abandon"
}

pub type Press = make(Change) | ask(Menu) | end(Sailing, Ending)
pub data Control { key button: Button, press: Press }

pub fn controls_for(branch: Branch, day: Day) -> List<Control> {
  match branch {
    :race(number) => race_controls(number)
    :start(id) => start_controls(id, day)
    :fleet(entry) | :lap(entry, _) => fleet_controls(entry, day)
  }
}

fn makes(button: Button, change: Change) -> Control { Control { button, press: :make(change) } }
fn asks(button: Button, menu: Menu) -> Control { Control { button, press: :ask(menu) } }

fn race_controls(number: Int) -> List<Control> {
  [
    makes(:earlier, :move(:race(number, :earlier))),
    makes(:later, :move(:race(number, :later))),
    asks(:add_fleet, :add_fleet(number)),
    makes(:add_race, :amend(:add_race)),
    makes(:remove, :amend(:remove_race(number))),
  ]
}

fn start_controls(id: Int, day: Day) -> List<Control> {
  is_next = day.next_slot()?.start.id == id
  [
    makes(:earlier, :move(:start(id, :earlier))),
    makes(:later, :move(:start(id, :later))),
    asks(:swap, :swap(id)),
    makes(:delay, longer_wait(id, day)),
    makes(:hasten, if is_next { :bring_forward } else { :amend(:narrow_gap(id)) }),
    makes(:remove, :amend(:remove_start(id))),
  ]
}

fn fleet_controls(id: Int, day: Day) -> List<Control> {
  if find_sailing(day.order.gone, id) is some(sailing) { return sailing_controls(sailing) }

  [
    makes(:earlier_start, :move(:fleet(id, :earlier))),
    makes(:later_start, :move(:fleet(id, :later))),
    asks(:shift, :shift(id)),
    makes(:remove_lap, :amend(:remove_lap(id))),
    makes(:add_lap, :amend(:add_lap(id))),
    makes(:remove, :amend(:remove_fleet(id))),
  ]
}

fn sailing_controls(sailing: Sailing) -> List<Control> {
  id = sailing.entry.id
  [
    makes(:earlier_start, :move(:fleet(id, :earlier))),
    makes(:later_start, :move(:fleet(id, :later))),
    Control { button: :finished, press: :end(sailing, :finished) },
    makes(:remove_lap, :shorten(id)),
    makes(:still_racing, :still_racing(id)),
    Control { button: :abandon, press: :end(sailing, :abandoned) },
  ]
}
