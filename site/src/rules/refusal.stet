// Why a change wasn't made, and how that's explained.
import ./clock { time_text }
import ./fleets { Fleet }
import ./outline { longest_gap, most_laps }
import ./wind { Shift }

pub type Refusal =
  | missing
  | start_has_gone(gun: Int)
  | race_has_begun(number: Int)
  | ahead_of_gone(gun: Int)
  | already_first
  | already_last
  | already_there
  | already_alone(Fleet)
  | twice_in_race(fleet: Fleet, race: Int)
  | only_lap(Fleet)
  | too_many_laps
  | no_gap
  | gap_too_long
  | too_late_to_shorten(Fleet)
  | too_late_to_lengthen(Fleet)
  | nothing_waiting
  | needs_notice
  | resting(fleet: Fleet, until: Int)
  | not_next
  | altered
  | not_due(gun: Int)
  | past_midnight
  | afternoon_over
  | gun_since
  | needs_yes(Shift)
  | overtaken
  | has_finished(fleet: Fleet, at: Int)
  | was_abandoned(fleet: Fleet, at: Int)
  | started_again(fleet: Fleet, gun: Int)
  | sailing_altered(Fleet)
  | ends_too_soon(fleet: Fleet, gun: Int)
  | not_yet(minute: Int)
  | not_late(fleet: Fleet, expected: Int)

pub fn Refusal.reason(self) -> Text {
  match self {
    :missing => "That is no longer in the running order."
    :start_has_gone(gun) => "The {time_text(gun)} start has gone, so its time and fleets are fixed."
    :race_has_begun(number) => "Race {number} has begun, so it keeps its place."
    :ahead_of_gone(gun) => "Nothing can go ahead of the {time_text(gun)} start, which has gone."
    :already_first => "There is nothing earlier in the afternoon."
    :already_last => "There is nothing later in the afternoon."
    :already_there => "It is there already."
    :already_alone(fleet) => "The {fleet.label} already have a start of their own."
    :twice_in_race(fleet, race) => "The {fleet.label} would sail Race {race} twice."
    :only_lap(fleet) => "The {fleet.label} have only one lap, and a race needs at least that."
    :too_many_laps => "No fleet sails more than {most_laps} laps."
    :no_gap => "That start has no extra wait, so it already goes as soon as it can."
    :gap_too_long => "A start can wait at most {longest_gap} extra minutes."
    :too_late_to_shorten(fleet) => "The leading {fleet.label} have begun their last lap by now."
    :too_late_to_lengthen(fleet) =>
      "The leading {fleet.label} have finished by now, so they can't have their lap back."
    :nothing_waiting => "No start is waiting."
    :needs_notice => "The next start needs its five minutes of warning."
    :resting(fleet, until) => "The {fleet.label} won't have rested until {time_text(until)}."
    :not_next => "Another start is due to go first."
    :altered => "That start was altered while the question was open."
    :not_due(gun) => "That start isn't due until {time_text(gun)}."
    :past_midnight => "That would put a start after midnight."
    :afternoon_over => "This afternoon ended at midnight."
    :gun_since => "A start has gone since then."
    :needs_yes(shift) => "The {shift.wind.label} wind has blown since {time_text(shift.at)}."
    :overtaken => "Another tab altered the afternoon while the question was open."
    :has_finished(fleet, at) => "The {fleet.label} finished at {time_text(at)}."
    :was_abandoned(fleet, at) => "The {fleet.label}' race was abandoned at {time_text(at)}."
    :started_again(fleet, gun) => "The {fleet.label} have started again, at {time_text(gun)}."
    :sailing_altered(fleet) =>
      "Another tab altered the {fleet.label}' race while the question was open."
    :ends_too_soon(fleet, gun) => "The {fleet.label} only started at {time_text(gun)}."
    :not_yet(minute) => "It isn't {time_text(minute)} yet."
    :not_late(fleet, expected) => "The {fleet.label} aren't expected until {time_text(expected)}."
  }
}
