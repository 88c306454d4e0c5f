import icons { Icon }
import widgets/dialog
import ./unsaved { Unsaved }

// A dialog with a title, and a close button that's easy to hit. It can fill a phone's screen, so
// it repeats any word of a failed save.
pub view Panel(title: Str, children: view(), on.close) {
  <dialog.Dialog class="panel" aria-label={title} on.close={on.close()}>
    <header>
      <h2>{title}</h2>
      <button aria-label="Close" on.click={on.close()}><Icon name={icons.x}/></button>
    </header>
    <div class="contents">
      <Unsaved/>
      children()
    </div>
  </dialog.Dialog>
}
