// The race officer's desk: what follows from the saved day, and the changes that she makes to it.
import ../change_phrases { report_text }
import ../lines { branches_within, lines_of }
import ../rules/advice { Preview, likely_end, outlook_of, preview }
import ../rules/afternoon { rewound, usual_order }
import ../rules/clock { Minute }
import ../rules/day { Change, Day }
import ../rules/logbook { Logbook, Timepiece, Undoable }
import ../rules/meetings { find_warnings, warnings_left }
import ../rules/near_misses { find_near_misses }
import ../rules/outline { Sailing }
import ../rules/recording { Ending, find_sailing }
import ../rules/timetable { Slot }
import ./device_clock
import ./report
import ./saving
import ./selection
import ./undo

pub live day = saving.logbook.day
pub live now = saving.logbook.now(device_clock.time)
pub live instant = saving.logbook.instant(device_clock.time)
pub live wind = @day.winds.at(@now)
pub live is_practice = saving.logbook.timepiece is :practice(_)
pub live is_over = saving.logbook.is_over(device_clock.time)

pub live slots = @day.slots()
pub live lines = lines_of(@day)
pub live carried = selection.branch.map(branch => branches_within(branch, @lines)) else []
live all_warnings = find_warnings(@slots, @day.winds)

pub live all_meetings =
  @all_warnings.flat_map(it => it.meetings()).filter(it => not it.is_cut_off(it.second()))

pub live warnings = warnings_left(@all_warnings, @now)
pub live near_misses = find_near_misses(@slots, @day.winds, @now)
pub live outlook = outlook_of(@day, @now)

pub fn foresee(change: Change) -> Preview {
  if saving.logbook.is_too_late_for(change, device_clock.time) { return :refused(:afternoon_over) }
  preview(@day, change, @instant)
}

// Whether she has chosen this already, in which case nothing is saved, and there's nothing to undo.
pub fn is_in_use(change: Change) -> Bool {
  match change {
    :set_rest(rest) => rest == @day.rest
    // If the clock was put back, a wind may be dated ahead, and any press replaces that.
    :set_wind(chosen) => chosen == @wind and @day.winds.shifts.all(shift => shift.at <= @now)
    else => false
  }
}

// Makes any change that needs no question. app.stet claims that a gun or an end is saved only after
// a yes. A button's change could be any at all, so that's proved only because this rules those out,
// and they have the two functions below.
pub fn make(change: Change) {
  require change is not :mark_gone(_, _) | :mark_ended(_, _, _)

  make_and_report(change)
}

pub fn mark_gone(asked: Slot, gun: Int) { make_and_report(:mark_gone(asked, gun)) }

pub fn mark_ended(asked: Sailing, ending: Ending, minute: Int) {
  make_and_report(:mark_ended(asked, ending, minute))
}

fn make_and_report(change: Change) {
  saving.read_again()
  if is_in_use(change) { return }

  before = copy @day
  saving.save(:change(change)) catch refusal {
    report.refused(refusal)
    return
  }

  report.done(report_text(change, before.slots()))
  if change is :mark_gone(_, _) {
    undo.forget()
  } else {
    undo.remember(Undoable { earlier: before, at: @now })
  }
}

// Returns the sailing to ask about. If no time would do for it, this says why, and returns none.
pub fn sailing_to_end(entry: Int, ending: Ending) -> Sailing? {
  saving.read_again()
  device_clock.read_again()
  sailing = find_sailing(@day.order.gone, entry) else {
    report.refused(:missing)
    return none
  }

  :refused(refusal) = foresee(likely_end(sailing, ending, @now)) else return sailing
  report.refused(refusal)
  none
}

pub fn advance_clock(minutes: u8) {
  saving.save(:advance(minutes)) catch refusal { report.refused(refusal) }
}

// A practice afternoon begins ten minutes before its first gun.
pub fn begin(first_gun: Minute, keeps_order: Bool, is_real: Bool) {
  saving.read_again()
  order = if keeps_order { rewound(@day.order) } else { usual_order() }
  today = device_clock.time.date
  timepiece = if is_real { Timepiece.real(today) } else { :practice(max(first_gun - 10, 0)) }

  saving.overwrite(Logbook(Day(order, first_gun, @wind, rest: @day.rest), timepiece))
  selection.select(none)
  undo.forget()
}
