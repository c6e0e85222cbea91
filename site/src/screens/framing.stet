// The second part of a ride: one whole kitchen, and the frame to fit to what was glimpsed.
import ../art/scene { Scene }
import ../rules/rect { Rect }
import ../rules/ride { floors }
import ../rules/stop { Stop }
import ../session
import ./frame_editor { FrameEditor }

// The doors take this long to part, in framing.css.
const arrival_time = 700ms

pub view Framing(stop: Stop, floor: Int) {
  // A double click mustn't answer for a kitchen that the player hasn't seen yet.
  var has_arrived = false

  task arrive {
    await sleep(arrival_time)
    @has_arrived = true
  }

  <main class="framing">
    <header>
      <p class="eyebrow">"Part two · Floor {floor} of {floors}"</p>
      <h1 tabindex="-1" autofocus>"What did you see of the {stop.decor.name} kitchen?"</h1>
    </header>
    <CloseUp stop={stop} part={session.current.frame.rect}/>
    <div class="stage">
      <FrameEditor
        frame={session.current.frame}
        label="The whole {stop.decor.name} kitchen"
        on.move={session.move_edge(value.side, value.at)}
      >
        <Scene things={stop.things} decor={stop.decor}/>
      </FrameEditor>
      if not @has_arrived { <div class="doors"></div> }
    </div>
    <footer>
      <p class="lead">
        "Drag each of the four edges to where the doorway cut the view."
        <small>"Or Tab to an edge and use the arrow keys, with Shift for long steps."</small>
      </p>
      <button
        class="primary call"
        aria-disabled={not @has_arrived}
        on.click={if @has_arrived { session.keep_frame() }}
      >
        "That’s what I saw"
      </button>
    </footer>
  </main>
}

// On a phone the room is small and a finger hides the edge, so this shows what's framed, enlarged.
// The inner <svg> crops it, where the outer one would fill its spare space with more of the room.
view CloseUp(stop: Stop, part: Rect) {
  <svg class="close-up" viewBox="0 0 {part.width()} {part.height()}" aria-hidden="true">
    <svg width={part.width()} height={part.height()} viewBox={scene.view_box(part)}>
      <Scene things={stop.things} decor={stop.decor}/>
    </svg>
  </svg>
}
