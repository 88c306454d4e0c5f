// The question that Finished and Abandon ask.
import ./desk/desk
import ./rules/clock { time_text }
import ./rules/outline { Sailing }
import ./rules/recording { Ending, earliest_end }
import ./time_question { QuestionDialog, time_question }
import ./time_setter { TimeSetter }

live question = time_question<(Sailing, Ending), Ending>()

// Returns the ending and the time that she says yes to, if she does.
pub fn ask_when_ended(sailing: Sailing, ending: Ending) -> (Ending, Int)? {
  await @question.ask((sailing, ending), sailing.entry.ended_at() else desk.now)
}

pub view EndQuestion() {
  (sailing, ending) = @question.subject else return

  <QuestionDialog
    class="end-question"
    title="{sailing.entry.fleet.label} {ending.name} at {time_text(@question.minute)}?"
    on.decline={@question.answer(none)}
  >
    // If the clock was put back behind a recorded finish, one press brings that back to now.
    <TimeSetter
      label="The time that it ended"
      minute={@question.minute}
      earliest={earliest_end(sailing, ending)}
      on.set={@question.set_time(min(value, desk.now))}
    />
    <p>
      if ending == :finished {
        "That's when their last boat crossed the line in Race {sailing.race}."
      } else {
        "A resail is a start of their own, at the end of Race {sailing.race}."
      }
    </p>
    view yeses() {
      <button class="primary" on.click={@question.answer(ending)}>
        if ending == :finished { "Yes, finished" } else { "Yes, abandon" }
      </button>
      if ending == :abandoned {
        <button class="primary" on.click={@question.answer(:resailed)}>"Abandon and resail"</button>
      }
    }
  </QuestionDialog>
}
