// A question that's answered with a time, as Gone, Finished and Abandon ask. It's a dialog of its
// own, since `dialog.confirm` has no room for the buttons that set the time.
import widgets/dialog

// The state of one such question. `Subject` is what it's about, and `Yes` says which yes she gave.
pub helper time_question<Subject: Copy + Owned, Yes: Copy + Owned>() {
  // This is none unless the question is open.
  pub var subject: Subject? = none
  pub var minute = 0
  var yes: Yes? = none

  // Opens the question at this time, and returns her yes and the time that it showed, if she
  // agrees.
  pub fn ask(about: Subject, first_offer: Int) -> (Yes, Int)? {
    @subject = about
    @minute = first_offer
    await until @subject is none
    (try @yes, @minute)
  }

  pub fn set_time(wanted: Int) { @minute = wanted }

  // To decline is to answer with none.
  pub fn answer(given: Yes?) {
    @yes = given
    @subject = none
  }
}

// `yeses` has the buttons that agree, which go beside the one that declines.
pub view QuestionDialog(title: Str, on.decline, children: view(), yeses: view(), ...dialog) {
  <dialog.AlertDialog class="confirm" aria-label={title} on.close={on.decline()} ...>
    <h2>{title}</h2>
    children()
    <footer>
      <button autofocus on.click={on.decline()}>"Not yet"</button>
      yeses()
    </footer>
  </dialog.AlertDialog>
}
