// A menu of moves, each with what it would do, or why it can't be made.
import ./desk/desk
import ./effect { Effect }
import ./menus { Choice, Menu }
import ./panel { Panel }
import ./rules/advice { Preview, preview }
import ./rules/clock { time_text }

pub view Chooser(menu: Menu, on.close) {
  live choices = menu.choices(desk.day, desk.instant)
  live previews = @choices.map(choice => (choice, preview(desk.day, choice.change, desk.instant)))

  <Panel title={menu.title(desk.slots)} on.close={on.close()}>
    for (choice, outcome) in @previews.sorted_by(it => it.1 is :refused(_)) key choice.label {
      <ChoiceButton
        choice={choice}
        outcome={outcome}
        on.pick={
          desk.make(choice.change)
          on.close()
        }
      />
    }
    if @choices.is_empty() and menu == :suggestions {
      <p>"None of the usual single moves helps. Try a longer wait, or two moves together."</p>
    } else if @choices.is_empty() {
      <p>"No other start is waiting."</p>
    }
  </Panel>
}

view ChoiceButton(choice: Choice, outcome: Preview, on.pick) {
  <button
    class="choice"
    aria-current={desk.is_in_use(choice.change)}
    disabled={outcome is :refused(_)}
    on.click={on.pick()}
  >
    <span class="label">{choice.label}</span>
    match outcome {
      :refused(refusal) => <small>{refusal.reason()}</small>
      :allowed(outlook) => {
        if outlook.finish is some(finish) { <small>"Last boat in at {time_text(finish)}"</small> }
        <Effect preview={outcome}/>
      }
    }
  </button>
}
