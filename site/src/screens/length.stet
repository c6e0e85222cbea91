// A length with its sign, in the color of the way that it leans.
import ../rules/wording

pub view Length(cm: Int) {
  <b class={wording.lean_of(cm).name}>{wording.signed_cm(cm)}</b>
}
