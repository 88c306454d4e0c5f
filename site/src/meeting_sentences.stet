// The sentences that tell of meetings and near misses.
import ./rules/clock { time_text }
import ./rules/meetings { Meeting, Warning }
import ./rules/near_misses { NearMiss }

pub fn list_text(items: [Text]) -> Text {
  if items.size < 2 { return items.join("") }
  "{items[..items.size - 1].join(", ")} and {items[items.size - 1]}"
}

pub fn meeting_time(meeting: Meeting) -> Text { time_text(meeting.second() / 60) }

pub fn warning_text(warning: Warning) -> Text {
  (arriving, amid) = (warning.first.arriving, warning.first.amid)
  first = "The {arriving.fleet.label} are likely to reach the {arriving.mark.name} mark amid "
    + "the {amid.fleet.label} at {meeting_time(warning.first)}."
  if warning.later.is_empty() { return first }

  again = warning.later.map(it => "the {it.amid.mark.name} ({meeting_time(it)})")
  "{first} They meet again at {list_text(again)}."
}

pub fn near_miss_text(miss: NearMiss) -> Text {
  "The {miss.arriving.fleet.label} may reach the {miss.arriving.mark.name} mark just behind "
    + "the {miss.ahead.fleet.label} at {time_text(miss.second() / 60)}."
}

expect list_text(["Skiffs"]) == "Skiffs"
expect list_text(["Skiffs", "Lasers", "Toppers"]) == "Skiffs, Lasers and Toppers"
