// Says that the afternoon isn't saved, for as long as that's so.
import icons { Icon }
import ./desk

pub view Unsaved() {
  if desk.is_unsaved {
    <p class="unsaved" role="alert">
      <Icon name={icons.triangle_alert}/>
      <span><b>"This afternoon isn't saved. "</b>"A reload would lose your changes."</span>
    </p>
  }
}
