import site
import widgets/dialog
import ./desk/desk
import ./desk/saving
import ./dock { Dock }
import ./end_question { EndQuestion, ask_when_ended }
import ./gun_question { GunQuestion, ask_when_gone }
import ./masthead { Masthead }
import ./new_afternoon
import ./next_gun { NextGun }
import ./running_order { RunningOrder }
import ./summary { Summary }
import ./unsaved { Unsaved }
import ./water/water { Water }

// The browser keeps a copy of the page, so that it opens out of signal.
const config = site.Config { offline: site.Offline { files: ["flag.svg"] } }

// Only New can lose a gone start. Any other handler has to go through `saving.save`, which calls a
// method of the saved Logbook, and every one of those keeps them.
claim never uses Storage.set except [saving.save, desk.begin]
claim never uses desk.begin except [new_afternoon.NewAfternoon]

// Gone can't be undone, so the page asks first, and records just the time that she said yes to.
claim before saving.save(step) {
  if step is :change(:mark_gone(slot, gun)) {
    any ask_when_gone(asked) returned agreed { asked == slot and agreed == gun }
  }
}

// Likewise, an end is recorded only for the sailing that she was asked about, and as she answered.
claim before saving.save(step) {
  if step is :change(:mark_ended(sailing, ending, minute)) {
    any ask_when_ended(asked) returned agreed {
      asked == sailing and agreed == some((ending, minute))
    }
  }
}

// The Logbook won't erase a wind by a late Undo unless it's told of a yes, so there has to be one.
claim before saving.save(step) { step is not :undo(_, true) or dialog.confirm returned true }

view Page() {
  <div class="app light">
    <div class="gun"><NextGun/></div>
    <main>
      <div class="top">
        <Masthead/>
        if saving.is_unreadable {
          <p class="alert warning" role="alert">
            "The saved afternoon couldn't be read, so this is the sample one."
          </p>
        }
      </div>
      <Summary/>
      <div class="order"><RunningOrder/></div>
      <div class="lookout"><Water/></div>
    </main>
    <div class="trouble"><Unsaved/></div>
    <div class="moves"><Dock/></div>
    <GunQuestion/>
    <div class="dock-questions">
      <EndQuestion/>
      <dialog.ConfirmDialog/>
    </div>
  </div>
}
