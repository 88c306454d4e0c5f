// The question that Finished and Abandon ask.
import widgets/dialog
import ./desk/desk
import ./rules/clock { time_text }
import ./rules/recording { Ending, earliest_end }
import ./rules/outline { Sailing }
import ./time_setter { TimeSetter }

type State = asking(Sailing, Ending, minute: Int) | agreed(Ending, minute: Int) | declined

var state = State.declined

// Returns the ending and the time that she says yes to, if she does.
pub fn ask_when_ended(sailing: Sailing, ending: Ending) -> (Ending, Int)? {
  @state = :asking(sailing, ending, sailing.entry.ended_at() else desk.now)
  await until @state is not :asking(_, _, _)
  if @state is :agreed(chosen, minute) { (chosen, minute) } else { none }
}

pub view EndQuestion() {
  :asking(sailing, ending, minute) = @state else return
  question = "{sailing.entry.fleet.label} {ending.name} at {time_text(minute)}?"

  <dialog.AlertDialog
    class="confirm end-question"
    aria-label={question}
    on.close={@state = :declined}
  >
    <h2>{question}</h2>
    // If the clock was put back behind a recorded finish, one press brings that back to now.
    <TimeSetter
      label="The time that it ended"
      minute={minute}
      earliest={earliest_end(sailing, ending)}
      on.set={@state = :asking(sailing, ending, min(value, desk.now))}
    />
    <p>
      if ending == :finished {
        "That's when their last boat crossed the line in Race {sailing.race}."
      } else {
        "A resail is a start of their own, at the end of Race {sailing.race}."
      }
    </p>
    <footer>
      <button autofocus on.click={@state = :declined}>"Not yet"</button>
      <button class="primary" on.click={@state = :agreed(ending, minute)}>
        if ending == :finished { "Yes, finished" } else { "Yes, abandon" }
      </button>
      if ending == :abandoned {
        <button class="primary" on.click={@state = :agreed(:resailed, minute)}>
          "Abandon and resail"
        </button>
      }
    </footer>
  </dialog.AlertDialog>
}
