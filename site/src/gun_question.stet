// Gone's question. It's a dialog of its own, since `dialog.confirm` has no room to set a time.
import widgets/dialog
import ./desk/desk
import ./change_phrases { fleets_text }
import ./rules/clock { time_text }
import ./rules/timetable { Slot }
import ./time_setter { TimeSetter }

type State = asking(slot: Slot, gun: Int) | agreed(gun: Int) | declined

var state = State.declined

// Opens the question at this time, and returns the time that she says yes to, if she does.
pub fn ask_when_gone(slot: Slot, first_offer: Int) -> Int? {
  @state = :asking(slot, first_offer)
  await until @state is not :asking(_, _)
  if @state is :agreed(gun) { gun } else { none }
}

pub view GunQuestion() {
  :asking(slot, gun) = @state else return
  question = "{fleets_text(slot.start)} gone at {time_text(gun)}?"

  <dialog.AlertDialog
    class="confirm gun-question"
    aria-label={question}
    on.close={@state = :declined}
  >
    <h2>{question}</h2>
    if slot.gun < desk.now {
      <TimeSetter
        label="The gun's time"
        minute={gun}
        earliest={slot.gun}
        on.set={@state = :asking(slot, value)}
      />
    }
    <p>
      "The start's time and fleets will be fixed for the rest of the day. This can't be undone."
    </p>
    <footer>
      <button autofocus on.click={@state = :declined}>"Not yet"</button>
      <button class="primary" on.click={@state = :agreed(gun)}>"Yes, gone"</button>
    </footer>
  </dialog.AlertDialog>
}
