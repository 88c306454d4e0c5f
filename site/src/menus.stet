// The moves that need a second choice, such as which start to swap with.
import ./change_phrases { fleet_name, fleets_text, offer_text, start_name }
import ./rules/advice { suggestions }
import ./rules/clock { Instant, time_text }
import ./rules/day { Change, Day }
import ./rules/fleets { Fleet }
import ./rules/timetable { Slot, rest_lengths }

const most_suggestions = 4

pub type Menu = swap(start: Int) | shift(entry: Int) | add_fleet(race: Int) | suggestions | rest

pub data Choice { label: Text, change: Change }

pub fn Menu.title(self, slots: [Slot]) -> Text {
  match self {
    :swap(start) => "Swap {start_name(start, slots)} with"
    :shift(entry) => "Shift {fleet_name(entry, slots)} to"
    :add_fleet(race) => "Add a fleet to Race {race}"
    :suggestions => "Moves that would help"
    :rest => "Rest between races"
  }
}

pub fn Menu.choices(self, day: Day, instant: Instant) -> List<Choice> {
  waiting = day.slots().filter(slot => not slot.is_gone)
  match self {
    :swap(start) => swap_choices(start, waiting)
    :shift(entry) => shift_choices(entry, waiting)
    :add_fleet(race) =>
      Fleet.all.map(it => Choice { label: it.label, change: :amend(:add_fleet(race, it)) })
    :suggestions => suggested_choices(day, instant)
    :rest => rest_lengths.map(it => Choice { label: "{it} minutes", change: :set_rest(it) })
  }
}

fn slot_label(slot: Slot) -> Text {
  "{time_text(slot.gun)} · Race {slot.race} · {fleets_text(slot.start)}"
}

fn swap_choices(start: Int, waiting: [Slot]) -> List<Choice> {
  others = waiting.filter(slot => slot.start.id != start)
  others.map(slot => Choice { label: slot_label(slot), change: :move(:swap(start, slot.start.id)) })
}

fn shift_choices(entry: Int, waiting: [Slot]) -> List<Choice> {
  var choices: List<Choice> = [
    Choice { label: "A start of their own", change: :move(:split(entry)) },
  ]
  for slot in waiting {
    if slot.start.entries.any(it => it.id == entry) { continue }
    choices.push(Choice { label: slot_label(slot), change: :move(:join(entry, slot.start.id)) })
  }

  choices
}

fn suggested_choices(day: Day, instant: Instant) -> List<Choice> {
  var changes = suggestions(day, instant)
  changes.truncate(most_suggestions)
  changes.map(change => Choice { label: offer_text(change, day.slots()), change })
}
