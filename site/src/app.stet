import widgets/dialog
import ./dock { Dock }
import ./masthead { Masthead }
import ./next_gun { NextGun }
import ./running_order { RunningOrder }
import ./summary { Summary }
import ./desk

view Page() {
  <div class="app light">
    <Masthead/>
    if desk.is_unreadable {
      <p class="alert warning" role="alert">
        "The saved afternoon couldn't be read, so this is the sample one."
      </p>
    }
    <NextGun/>
    <Summary/>
    <main><RunningOrder/></main>
    <Dock/>
    <dialog.ConfirmDialog/>
  </div>
}
