import ./dock { Dock }
import ./running_order { RunningOrder }

view Page() {
  <div class="app light">
    <header><h1>"Race Day Running Order"</h1></header>
    <main><RunningOrder/></main>
    <Dock/>
  </div>
}
