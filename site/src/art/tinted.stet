// A kitchen with what the player imagined and what they lost tinted over it.
import ../rules/rect { Rect, Side }
import ../rules/room
import ../rules/score { Recall }
import ../rules/wording
import ./scene { Scene }

// The tints are hatched in opposite directions, so that they don't differ by color alone. A page
// draws this once.
pub view Hatching() {
  <svg class="hatching" aria-hidden="true">
    <pattern
      id="imagined-hatch"
      width="4"
      height="4"
      patternUnits="userSpaceOnUse"
      patternTransform="rotate(45)"
    >
      <rect class="imagined-ink" width="4" height="4" fill-opacity="0.3"/>
      <rect class="imagined-ink" width="0.7" height="4" fill-opacity="0.8"/>
    </pattern>
    <pattern
      id="lost-hatch"
      width="4"
      height="4"
      patternUnits="userSpaceOnUse"
      patternTransform="rotate(-45)"
    >
      <rect class="lost-ink" width="4" height="4" fill-opacity="0.3"/>
      <rect class="lost-ink" width="0.7" height="4" fill-opacity="0.8"/>
    </pattern>
  </svg>
}

// Leaves room round both rectangles for the edges' labels.
const margin = 30

pub view Tinted(recall: Recall, has_labels: Bool, ...svg) {
  live shown = recall.stop.shown
  live both = @shown.joined_with(recall.answer)
  live part = room.close_up(@both.grown(margin).shared_with(room.whole))
  live neither = room.whole.without(@shown).flat_map(piece => piece.without(recall.answer))

  <svg class="tinted" viewBox={scene.view_box(@part)} ...>
    <Scene things={recall.stop.things} decor={recall.stop.decor}/>
    <path class="neither" d={outlines(@neither)}/>
    <path class="imagined" fill="url(#imagined-hatch)" d={outlines(recall.imagined())}/>
    <path class="lost" fill="url(#lost-hatch)" d={outlines(recall.lost())}/>
    <path class="shown-shadow" d={scene.outline(@shown)}/>
    <path class="shown" d={scene.outline(@shown)}/>
    <path class="answer" d={scene.outline(recall.answer)}/>
    if has_labels {
      for side in Side.all {
        <EdgeLabel
          line={@both.line(side)}
          side={side}
          overshoot={recall.edge(side).overshoot}
          within={@part}
        />
      }
    }
  </svg>
}

fn outlines(pieces: [Rect]) -> Text { pieces.map(scene.outline).join("") }

// It sits just outside the middle of `line`, unless the picture ends there.
view EdgeLabel(line: Rect, side: Side, overshoot: Int, within: Rect) {
  live scale = F64(within.width()) / F64(room.width)
  live x = place(
    line.left + line.right,
    if side.is_upright() { side.outward() } else { 0 },
    30.0 * @scale,
    within.left,
    within.right,
  )
  live y = place(
    line.top + line.bottom,
    if side.is_upright() { 0 } else { side.outward() },
    14.0 * @scale,
    within.top,
    within.bottom,
  )

  <g
    class="edge-label {wording.lean_of(overshoot).name}"
    transform="translate({@x} {@y}) scale({@scale})"
  >
    <rect x="-25" y="-9" width="50" height="18" rx="9"/>
    <text y="4">{wording.signed_cm(overshoot)}</text>
  </g>
}

fn place(sum_of_ends: Int, direction: Int, gap: F64, low: Int, high: Int) -> F64 {
  (F64(sum_of_ends) / 2.0 + F64(direction) * gap).clamp(F64(low) + gap, F64(high) - gap)
}
