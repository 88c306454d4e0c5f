// Why a change wasn't made, and how that's explained.
import ./clock { time_text }
import ./fleets { Fleet }

pub type Refusal =
  | missing
  | start_has_gone(gun: Int)
  | race_has_begun(number: Int)
  | ahead_of_gone(gun: Int)
  | already_first
  | already_last
  | already_there
  | already_alone(Fleet)
  | twice_in_race(fleet: Fleet, race: Int)

pub fn Refusal.reason(self) -> Text {
  match self {
    :missing => "That is no longer in the running order."
    :start_has_gone(gun) => "The {time_text(gun)} start has gone, so its time and fleets are fixed."
    :race_has_begun(number) => "Race {number} has begun, so it keeps its place."
    :ahead_of_gone(gun) => "Nothing can go ahead of the {time_text(gun)} start, which has gone."
    :already_first => "There is nothing earlier in the afternoon."
    :already_last => "There is nothing later in the afternoon."
    :already_there => "It is there already."
    :already_alone(fleet) => "The {fleet.label} already have a start of their own."
    :twice_in_race(fleet, race) => "The {fleet.label} would sail Race {race} twice."
  }
}
