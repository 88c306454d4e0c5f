// Gone's question.
import ./change_phrases { fleets_text }
import ./desk/desk
import ./rules/clock { time_text }
import ./rules/timetable { Slot }
import ./time_question { QuestionDialog, time_question }
import ./time_setter { TimeSetter }

type Yes = gone

live question = time_question<Slot, Yes>()

// Opens the question at this time, and returns the time that she says yes to, if she does.
pub fn ask_when_gone(slot: Slot, first_offer: Int) -> Int? {
  (_, gun) = try await @question.ask(slot, first_offer)
  gun
}

pub view GunQuestion() {
  slot = @question.subject else return

  <QuestionDialog
    title="{fleets_text(slot.start)} gone at {time_text(@question.minute)}?"
    on.decline={@question.answer(none)}
  >
    if slot.gun < desk.now {
      <TimeSetter
        label="The gun's time"
        minute={@question.minute}
        earliest={slot.gun}
        on.set={@question.set_time(value)}
      />
    }
    <p>
      "The start's time and fleets will be fixed for the rest of the day. This can't be undone."
    </p>
    view yeses() {
      <button class="primary" on.click={@question.answer(:gone)}>"Yes, gone"</button>
    }
  </QuestionDialog>
}
