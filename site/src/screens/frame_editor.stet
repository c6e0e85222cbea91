// A frame whose four edges can be dragged, or moved with the arrow keys, over a picture of the
// room.
import ../art/scene
import ../rules/frame { Frame }
import ../rules/rect { Rect, Side }
import ../rules/room

pub data Move { side: Side, at: Int }

// The edge that a pointer holds, and where each of them was when it was picked up.
data Drag { side: Side, pointer: Int, edge_from: Int, pointer_from: F64 }

const long_step = 10

// The children are drawn in the room's centimeters.
pub view FrameEditor(frame: Frame, label: Str, children: view(), on.move: Move) {
  var drag: Drag? = none

  fn pick_up(side: Side, event: PointerEvent) {
    if event.button != 0 or @drag is not none { return }
    @drag = Drag {
      side,
      pointer: event.id,
      edge_from: frame.rect.edge(side),
      pointer_from: across(side, event),
    }
  }

  fn follow(event: PointerEvent) {
    held = @drag else return
    if event.id != held.pointer { return }
    moved = (across(held.side, event) - held.pointer_from) * F64(room.width) / event.width
    at = held.edge_from + moved.round().to_int_clamped(-room.width, room.width)
    on.move(Move { side: held.side, at })
  }

  fn is_holding(event: PointerEvent) -> Bool { @drag?.pointer == event.id }

  // A release that a context menu swallows is only heard as a lost capture.
  fn let_go(event: PointerEvent) {
    if is_holding(event) { @drag = none }
  }

  fn put_back() {
    held = @drag.take() else return
    on.move(Move { side: held.side, at: held.edge_from })
  }

  fn nudge(side: Side, event: KeyEvent) {
    direction = direction_of(event.key, side) else return
    if event.alt or event.ctrl or event.meta { return }
    event.prevent_default()
    step = if event.shift { long_step } else { 1 }
    on.move(Move { side, at: frame.rect.edge(side) + direction * step })
  }

  <div
    class="editor"
    on.pointermove={follow(event)}
    on.pointerup={let_go(event)}
    on.lostpointercapture={let_go(event)}
    on.pointercancel={if is_holding(event) { put_back() }}
    on.keydown.escape={put_back()}
  >
    <svg class="room" viewBox={scene.view_box(room.whole)} role="img" aria-label={label}>
      children()
      <path class="outside" d="{scene.outline(room.whole)}{scene.outline(frame.rect)}"/>
      <path class="frame-shadow" d={scene.outline(frame.rect)}/>
      <path class="frame" d={scene.outline(frame.rect)}/>
    </svg>
    for side in Side.all {
      <Handle
        frame={frame}
        side={side}
        class.held={@drag?.side == side}
        on.pointerdown={pick_up(side, event)}
        on.pointermove={}
        on.keydown={nudge(side, event)}
      />
    }
  </div>
}

// The pointer's place in the direction that this edge moves.
fn across(side: Side, event: PointerEvent) -> F64 {
  if side.is_upright() { event.client_x } else { event.client_y }
}

table direction_of(pressed: Str, side: Side) -> Int? {
  "ArrowLeft"  | :left or :right => -1
  "ArrowRight" | :left or :right => 1
  "ArrowUp"    | :top or :bottom => -1
  "ArrowDown"  | :top or :bottom => 1
  _            | _               => none
}

// The handles are HTML, so that they stay big enough for a finger however small the room is drawn.
view Handle(frame: Frame, side: Side, ...div) {
  live line = frame.rect.line(side)
  live ends = [frame.reach(side).0, frame.reach(side).1].map(at => slider_value(side, at))

  <div
    class="handle handle-{side.name}"
    role="slider"
    tabindex="0"
    aria-label="{side.title} edge"
    aria-orientation={if side.is_upright() { "horizontal" } else { "vertical" }}
    aria-valuemin={min(@ends[0], @ends[1])}
    aria-valuemax={max(@ends[0], @ends[1])}
    aria-valuenow={slider_value(side, frame.rect.edge(side))}
    style.left="{percent(@line.left, room.width)}%"
    style.top="{percent(@line.top, room.height)}%"
    style.width="{percent(@line.width(), room.width)}%"
    style.height="{percent(@line.height(), room.height)}%"
    ...
  ></div>
}

// A slider's value grows toward the right, or upward.
fn slider_value(side: Side, at: Int) -> Int {
  if side.is_upright() { at } else { room.height - at }
}

fn percent(part: Int, whole: Int) -> F64 { 100.0 * F64(part) / F64(whole) }
