// Says that the afternoon isn't saved, for as long as that's so.
import icons { Icon }
import ./desk/saving

pub view Unsaved() {
  if saving.has_failed {
    <p class="unsaved" role="alert">
      <Icon name={icons.triangle_alert}/>
      <span><b>"This afternoon isn't saved. "</b>"A reload would lose your changes."</span>
    </p>
  }
}
