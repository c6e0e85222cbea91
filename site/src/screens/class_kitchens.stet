// A pool's four kitchens, with what the doors showed and everyone's frames.
import ../art/scene { Scene }
import ../rules/pool { Pool }
import ../rules/rect { Rect }
import ../rules/ride { Ride }
import ../rules/room
import ../rules/stop { Stop }
import ../saved_logbook
import ../seen

pub view ClassKitchens(pool: Pool) {
  // Showing the kitchens never writes the logbook.
  claim never uses Storage.set except [seen.add]

  // The ride is only here once it has been noted as seen.
  var shown: Ride? = none
  live warning_id: HtmlName = "kitchens-warning-{pool.ride}-{pool.doors.name}"

  fn show() {
    _ = saved_logbook.see(pool.ride)
    @shown = Ride(pool.ride)
  }

  if @shown is some(ride) {
    <div class="class-kitchens">
      <h3 tabindex="-1" autofocus>"The kitchens"</h3>
      <p class="keys">
        <span class="key key-shown">"What the doors showed"</span>
        <span class="key key-framed">"Each person’s frame"</span>
      </p>
      <div class="floors">
        for i, stop in ride.stops key i {
          <Framed floor={i + 1} stop={stop} frames={pool.people.map(one => one.frames[i])}/>
        }
      </div>
    </div>
  } else {
    <div class="ask">
      <button aria-describedby={@warning_id} on.click={show()}>"Show the kitchens"</button>
      <p id={@warning_id}>
        "This makes ride {pool.ride} seen in this browser, so a try at it that starts here afterward won’t be logged or handed in."
      </p>
    </div>
  }
}

// Leaves some of the room round the outermost frame.
const margin = 12

fn part_around(shown: Rect, frames: [Rect]) -> Rect {
  var all = shown
  for frame in frames { all = all.joined_with(frame) }
  room.close_up(all.grown(margin).shared_with(room.whole))
}

view Framed(floor: Int, stop: Stop, frames: List<Rect>) {
  live name = "Floor {floor}, the {stop.decor.name} kitchen"

  // In a large class each frame is faint, and they show where many agree.
  live ink = (25.0 / F64(frames.size)).clamp(0.06, 0.9)

  <figure>
    <svg
      viewBox={scene.view_box(part_around(stop.shown, frames))}
      role="img"
      aria-label="{@name}, with what the doors showed and everyone’s frames"
    >
      <Scene things={stop.things} decor={stop.decor}/>
      <path class="dimmed" d={scene.outline(room.whole)}/>
      <path
        class="dimmed"
        fill-rule="evenodd"
        d={scene.outline(room.whole) + scene.outline(stop.shown)}
      />
      <g stroke-opacity={@ink}>
        for i, frame in frames key i { <path class="framed" d={scene.outline(frame)}/> }
      </g>
      <path class="shown-shadow" d={scene.outline(stop.shown)}/>
      <path class="shown" d={scene.outline(stop.shown)}/>
    </svg>
    <figcaption>{@name}</figcaption>
  </figure>
}
