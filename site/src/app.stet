import widgets/dialog
import ./desk
import ./dock { Dock }
import ./masthead { Masthead }
import ./next_gun { NextGun }
import ./running_order { RunningOrder }
import ./summary { Summary }
import ./water/water { Water }

view Page() {
  <div class="app light">
    <main>
      <div class="top">
        <Masthead/>
        if desk.is_unreadable {
          <p class="alert warning" role="alert">
            "The saved afternoon couldn't be read, so this is the sample one."
          </p>
        }
      </div>
      <div class="gun"><NextGun/></div>
      <Summary/>
      <div class="order"><RunningOrder/></div>
      <div class="lookout"><Water/></div>
    </main>
    <div class="moves"><Dock/></div>
    <dialog.ConfirmDialog/>
  </div>
}
