// Says what a change would do to the warnings, before it's made.
import ./desk/desk
import ./rules/advice { Preview }

pub view Effect(preview: Preview) {
  match preview {
    :refused(_) => <small class="effect">"not allowed"</small>
    :allowed(outlook) => {
      more = outlook.warnings - desk.outlook.warnings
      <small class="effect" class.better={more < 0} class.worse={more > 0}>
        {effect_text(more)}
      </small>
    }
  }
}

fn effect_text(more: Int) -> Text {
  sign = if more < 0 { "−" } else if more > 0 { "+" } else { "±" }
  "{sign}{more.abs().with_noun("warning", "warnings")}"
}
