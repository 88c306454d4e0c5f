// The big move buttons. They stay put while the branch moves, so a finger can press one again.
import icons { Icon }
import widgets/dialog
import ./chooser { Chooser }
import ./controls { Button, Control, controls_for }
import ./desk/desk
import ./desk/report
import ./desk/selection
import ./desk/undo
import ./effect { Effect }
import ./end_question { ask_when_ended }
import ./lines { path_to }
import ./rules/advice { likely_end }
import ./rules/clock { time_text }
import ./rules/recording { Ending }

action undo_or_ask() {
  skip if running

  shift = undo.take_back() else return
  question = "Undo the {shift.wind.label} wind?"
  detail = "It has blown since {time_text(shift.at)}. Times will be reckoned as if it never had."
  if await dialog.confirm(question, detail: detail, accept: "Yes, undo", decline: "Keep it") {
    _ = undo.take_back(has_yes: true)
  }
}

action ask_to_mark_ended(entry: Int, ending: Ending) {
  skip if running

  sailing = desk.sailing_to_end(entry, ending) else return
  (agreed, minute) = await ask_when_ended(sailing, ending) else return
  desk.mark_ended(sailing, agreed, minute)
}

pub view Dock() {
  live path = if selection.branch is some(branch) { path_to(branch, desk.lines) } else { none }

  <section class="dock" aria-label="Move buttons">
    <div class="report">
      <p role="status" class.refused={report.latest is some(:refused(_))}>
        match report.latest {
          some(:done(text)) => "{text}"
          some(:refused(refusal)) => { <b>"Not changed. "</b> {refusal.reason()} }
          none => <b>{@path else "Keep the fleets apart at the marks."}</b>
        }
      </p>
      <button disabled={not undo.is_offered} on.click={undo_or_ask()}>
        <Icon name={icons.undo_2}/>"Undo"
      </button>
    </div>
    <div class="controls">
      if selection.branch is some(branch) and @path is not none {
        for control in controls_for(branch, desk.day) { <MoveButton control={control}/> }
      } else if desk.lines.is_empty() {
        <MoveButton control={Control { button: :add_race, press: :make(:amend(:add_race)) }}/>
      } else {
        <p class="prompt">
          <Icon name={icons.pointer}/>"Tap a race, a start or a fleet to move it."
        </p>
      }
    </div>
  </section>
}

// A move that would be refused can still be pressed, since that's how to learn why.
view MoveButton(control: Control) {
  var is_asking = false
  live outcome = match control.press {
    :make(change) => some(desk.foresee(change))
    :end(sailing, ending) => some(desk.foresee(likely_end(sailing, ending, desk.now)))
    :ask(_) => none
  }

  fn press() {
    match control.press {
      :make(change) => desk.make(change)
      :end(sailing, ending) => ask_to_mark_ended(sailing.entry.id, ending)
      :ask(_) => @is_asking = true
    }
  }

  <button
    class="move"
    class.blocked={@outcome is some(:refused(_))}
    data-button={control.button.name}
    on.click={press()}
  >
    <ButtonIcon button={control.button}/>
    <span>{control.button.label}</span>
    if @outcome is some(it) { <Effect preview={it}/> }
  </button>
  if @is_asking and control.press is :ask(menu) {
    <Chooser menu={menu} on.close={@is_asking = false}/>
  }
}

view ButtonIcon(button: Button) {
  icon = match button {
    :earlier | :earlier_start => icons.arrow_up
    :later | :later_start => icons.arrow_down
    :remove_lap => icons.minus
    :add_lap | :add_race => icons.plus
    :add_fleet => icons.sailboat
    :swap => icons.arrow_up_down
    :shift => icons.corner_down_right
    :delay => icons.clock_arrow_down
    :hasten => icons.clock_arrow_up
    :remove => icons.x
    :finished => icons.flag
    :still_racing => icons.hourglass
    :abandon => icons.flag_off
  }

  <Icon name={icon}/>
}
