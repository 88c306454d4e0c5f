import ./dock { Dock }
import ./running_order { RunningOrder }
import ./summary { Summary }

view Page() {
  <div class="app light">
    <header><h1>"Race Day Running Order"</h1></header>
    <Summary/>
    <main><RunningOrder/></main>
    <Dock/>
  </div>
}
