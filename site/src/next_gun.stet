// The next start, to postpone or to mark as gone.
import icons { Icon }
import ./change_phrases { fleets_text }
import ./desk/desk
import ./gun_question { ask_when_gone }
import ./rules/clock { length_text, time_text }
import ./rules/timetable { Slot }

action ask_to_mark_gone(slot: Slot, gun: Int) {
  skip if running

  agreed = await ask_when_gone(slot, gun) else return
  desk.mark_gone(slot, agreed)
}

fn countdown_text(minutes: Int) -> Text {
  if minutes == 0 { return "due now" }
  if minutes > 0 { "in {length_text(minutes)}" } else { "{length_text(-minutes)} overdue" }
}

pub view NextGun() {
  live next = desk.day.next_slot()
  live is_overdue = @next is some(slot) and slot.gun < desk.now

  <section class="next-gun" class.overdue={@is_overdue} aria-label="Next start">
    if desk.is_over {
      <p><b>"This afternoon is over"</b><span>"Press New to begin today's."</span></p>
    } else if @next is some(slot) {
      <p>
        <span>"Next gun {countdown_text(slot.gun - desk.now)}"</span>
        <b>"{time_text(slot.gun)} {fleets_text(slot.start)}"</b>
      </p>
      <button on.click={desk.make(:postpone)}><span class="pennant"></span>"Postpone"</button>
      <button class="primary" on.click={ask_to_mark_gone(slot, slot.gun)}>
        <Icon name={icons.megaphone}/>
        if @is_overdue { "Went on time" } else { "Gone" }
      </button>
      if @is_overdue {
        <button on.click={ask_to_mark_gone(slot, desk.now)}>"Gone now"</button>
      }
    } else {
      <p><b>"No start is waiting"</b></p>
    }
  </section>
}
