// Gone's question. It's a dialog of its own, since `dialog.confirm` has no room to set a time.
import icons { Icon }
import widgets/dialog
import ./desk
import ./phrases { fleets_text }
import ./rules/clock { time_text }
import ./rules/timetable { Slot }

type State = asking(slot: Slot, gun: Int) | agreed(gun: Int) | declined

var state = State.declined

// Opens the question at this time, and returns the time that she says yes to, if she does.
pub fn ask_when_gone(slot: Slot, first_offer: Int) -> Int? {
  @state = :asking(slot, first_offer)
  await until @state is not :asking(_, _)
  if @state is :agreed(gun) { gun } else { none }
}

pub view GunQuestion() {
  :asking(slot, gun) = @state else return
  question = "{fleets_text(slot.start)} gone at {time_text(gun)}?"

  <dialog.AlertDialog
    class="confirm gun-question"
    aria-label={question}
    on.close={@state = :declined}
  >
    <h2>{question}</h2>
    if slot.gun < desk.now {
      <div class="gun-time" role="group" aria-label="The gun's time">
        <button
          aria-label="1 min earlier"
          disabled={gun <= slot.gun}
          on.click={@state = :asking(slot, gun - 1)}
        >
          <Icon name={icons.minus}/>"1 min"
        </button>
        <output>{time_text(gun)}</output>
        <button
          aria-label="1 min later"
          disabled={gun >= desk.now}
          on.click={@state = :asking(slot, gun + 1)}
        >
          <Icon name={icons.plus}/>"1 min"
        </button>
      </div>
    }
    <p>
      "The start's time and fleets will be fixed for the rest of the day. This can't be undone."
    </p>
    <footer>
      <button autofocus on.click={@state = :declined}>"Not yet"</button>
      <button class="primary" on.click={@state = :agreed(gun)}>"Yes, gone"</button>
    </footer>
  </dialog.AlertDialog>
}
