import widgets/dialog
import ./dock { Dock }
import ./masthead { Masthead }
import ./next_gun { NextGun }
import ./running_order { RunningOrder }
import ./summary { Summary }

view Page() {
  <div class="app light">
    <Masthead/>
    <NextGun/>
    <Summary/>
    <main><RunningOrder/></main>
    <Dock/>
    <dialog.ConfirmDialog/>
  </div>
}
