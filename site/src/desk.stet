// The race officer's desk: the saved day, what follows from it, and the one way to change it.
import locale
import storage
import extra/undo
import ./lines { Branch, branches_within, lines_of }
import ./phrases { report_text, undo_text }
import ./rules/advice { Preview, likely_end, outlook_of, preview }
import ./rules/afternoon { rewound, sample_day, usual_first_gun, usual_order }
import ./rules/clock { Minute }
import ./rules/day { Change, Day }
import ./rules/logbook { DeviceTime, Logbook, Step, Timepiece, Undoable }
import ./rules/meetings { find_warnings, warnings_left }
import ./rules/near_misses { find_near_misses }
import ./rules/recording { Ending, find_sailing }
import ./rules/outline { Sailing }
import ./rules/promises/record
import ./rules/refusal { Refusal }
import ./rules/timetable { Slot }
import ./rules/wind { Shift, Wind }

pub type Notice = done(Text) | refused(Refusal)

const save_key = "race-day"

fn sample_logbook() -> Logbook { Logbook(sample_day(), :practice(usual_first_gun)) }

// Older builds saved in :local. What they left there is only read, and only until the next save.
live older_save = storage.slot(save_key, sample_logbook())
var opened_unsaved = Storage.get(:unsent, save_key) is none

// Only the area :unsent outlasts a browser that's killed. Word of another tab's save may come late,
// so whatever acts on the day reads it again first.
live saved = storage.slot(
  save_key,
  if @opened_unsaved { @older_save.value } else { sample_logbook() },
  area: :unsent,
  shows_notice: false,
  on.outside_change: forget_history(),
)

// A History swaps each step for the present value. The present is in the save, so here it's none.
var history = undo.History<Undoable?>.new()

pub var device = read_device()
pub var selected: Branch? = none
pub var notice: Notice? = none

pub live day = @saved.value.day
pub live now = @saved.value.now(@device)
pub live instant = @saved.value.instant(@device)
pub live wind = @day.winds.at(@now)
pub live is_practice = @saved.value.timepiece is :practice(_)
pub live is_over = @saved.value.is_over(@device)

// A change that couldn't be saved stays on the screen, and goes into the next save that works.
pub live is_unsaved = @saved.has_failed

pub live is_unreadable =
  @saved.is_unreadable or (@saved.found is none and @older_save.is_unreadable)

pub live slots = @day.slots()
pub live lines = lines_of(@day)
pub live carried = @selected.map(branch => branches_within(branch, @lines)) else []
live all_warnings = find_warnings(@slots, @day.winds)

pub live all_meetings =
  @all_warnings.flat_map(it => it.meetings()).filter(it => not it.is_cut_off(it.second()))

pub live warnings = warnings_left(@all_warnings, @now)
pub live near_misses = find_near_misses(@slots, @day.winds, @now)
pub live outlook = outlook_of(@day, @now)
pub live can_undo = @history.can_undo()

// This wakes as each second begins, so that a forecast is never behind the press that it foretells.
task follow_device_clock {
  loop {
    await sleep(Duration.from_ms(1000 - Clock.now().ms().floor_mod(1000)))
    time = read_device()
    if is_news(time, @device) { @device = time }
  }
}

// Only the minute and the soonest gun alter the page, and its forecasts are too slow to work out
// again every second.
fn is_news(time: DeviceTime, known: DeviceTime) -> Bool {
  (time.date, time.minute, time.second == 0) != (known.date, known.minute, known.second == 0)
}

fn read_device() -> DeviceTime {
  moment = Clock.now()
  seconds = (moment + (locale.utc_offset(moment) else 0s)).ms().floor_div(1000)
  minutes = seconds.floor_div(60)
  DeviceTime {
    date: minutes.floor_div(24 * 60),
    minute: minutes.floor_mod(24 * 60),
    second: seconds.floor_mod(60),
  }
}

pub fn select(branch: Branch?) {
  // Laps are all alike, so they're added and removed through their fleet.
  @selected = if branch is some(:lap(entry, _)) { Branch.fleet(entry) } else { branch }
  @notice = none
}

// Apart from `begin`, only this may write to storage, as app.stet claims.
fn save(step: Step) {
  time = read_device()
  @device = time
  @saved.change(it => it.enter(step, time))
}

pub fn make(change: Change) {
  require change is not :mark_gone(_, _) | :mark_ended(_, _, _)

  make_and_report(change)
}

pub fn mark_gone(asked: Slot, gun: Int) { make_and_report(:mark_gone(asked, gun)) }

pub fn mark_ended(asked: Sailing, ending: Ending, minute: Int) {
  make_and_report(:mark_ended(asked, ending, minute))
}

pub fn foresee(change: Change) -> Preview {
  if @saved.value.is_too_late_for(change, @device) { return :refused(:afternoon_over) }
  preview(@day, change, @instant)
}

// Returns the sailing to ask about. If no time would do for it, this says why, and returns none.
pub fn sailing_to_end(entry: Int, ending: Ending) -> Sailing? {
  @saved.read_again()
  @device = read_device()
  sailing = find_sailing(@day.order.gone, entry) else {
    @notice = :refused(:missing)
    return none
  }

  :refused(refusal) = foresee(likely_end(sailing, ending, @now)) else return sailing
  @notice = :refused(refusal)
  none
}

pub fn choose_wind(chosen: Wind) {
  @saved.read_again()
  has_shift_ahead = @day.winds.shifts.any(shift => shift.at > @now)
  if chosen != @wind or has_shift_ahead { make(:set_wind(chosen)) }
}

// Choosing the rest that's in use saves nothing, and leaves nothing to undo.
pub fn is_in_use(change: Change) -> Bool { change == :set_rest(@day.rest) }

fn make_and_report(change: Change) {
  @saved.read_again()
  if is_in_use(change) { return }

  before = copy @day
  save(:change(change)) catch refusal {
    @notice = :refused(refusal)
    return
  }

  @notice = :done(report_text(change, before.slots()))
  if change is :mark_gone(_, _) {
    @history.clear()
  } else {
    @history.record(Undoable { earlier: before, at: @now })
  }
}

pub fn advance_clock(minutes: u8) {
  save(:advance(minutes)) catch refusal { @notice = :refused(refusal) }
}

// A practice afternoon begins ten minutes before its first gun.
pub fn begin(first_gun: Minute, keeps_order: Bool, is_real: Bool) {
  @saved.read_again()
  order = if keeps_order { rewound(@day.order) } else { usual_order() }
  timepiece = if is_real { Timepiece.real(@device.date) } else { :practice(max(first_gun - 10, 0)) }

  @saved.set(Logbook(Day(order, first_gun, @wind, rest: @day.rest), timepiece))
  @selected = none
  forget_history()
}

// If Undo needs a yes, this changes nothing, and returns the wind to ask about.
pub fn undo_last(has_yes: Bool = false) -> Shift? {
  @saved.read_again()
  var taken: Undoable? = none
  @history.undo(edit taken)
  last = taken else {
    if has_yes { @notice = :refused(:overtaken) }
    return none
  }

  save(:undo(last, has_yes)) catch refusal {
    // A refusal leaves the history as it was, too.
    @history.redo(edit taken)
    if refusal is :needs_yes(shift) { return shift }
    @notice = :refused(refusal)
    return none
  }

  @notice = :done(undo_text(last.earlier, @day))
  none
}

fn forget_history() {
  @history.clear()
  @notice = none
}
