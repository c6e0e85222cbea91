// The first part of a ride: the lobby, and then a glimpse of each floor.
import random
import ../art/cabin { Cabin }
import ../art/scene { Scene }
import ../chime
import ../elevator
import ../link
import ../rules/decor { Decor }
import ../rules/door_time { DoorTime }
import ../rules/kitchen
import ../rules/rect { Rect }
import ../rules/ride { floors }
import ../rules/things { Thing }
import ../session
import ./class_page { ClassLink }
import ./hand_in { HandIn }

// In the lobby, the doors stand open on a kitchen that's never tested.
const sample_view = Rect.sized(122, 34, 372, 279)

fn sample_kitchen() -> List<Thing> {
  var rng = random.new(3)
  kitchen.furnish(edit rng)
}

pub view Glimpses() {
  live sample = sample_kitchen()
  live label = if elevator.showing is some(stop) {
    "The doors are open on the {stop.decor.name} kitchen"
  } else if elevator.is_in_lobby {
    "The doors are open on a sample kitchen"
  } else {
    "The doors are shut"
  }

  // The elevator moves on the page as the words around it change, and the player may have scrolled
  // away from it by the time that the doors open.
  task show_cabin {
    run while elevator.visit_next_floor.running
    restart on elevator.is_in_lobby, elevator.showing is none

    await next_draw()
    Window.scroll_into_view("cabin")
  }

  <main class="glimpses">
    <header>
      if elevator.is_in_lobby { <Welcome/> } else { <Progress/> }
    </header>
    <div class="shaft">
      <Cabin needle={elevator.needle} opening={elevator.opening} label={@label}>
        if elevator.showing is some(stop) {
          <Doorway things={stop.things} decor={stop.decor} part={stop.shown}/>
        } else if elevator.is_in_lobby {
          <Doorway things={@sample} decor={decor.lobby} part={sample_view}/>
        }
      </Cabin>
    </div>
    <Controls/>
  </main>
}

view Doorway(things: [Thing], decor: Decor, part: Rect) {
  <svg class="doorway" width="480" height="360" viewBox={scene.view_box(part)}>
    <Scene things={things} decor={decor}/>
  </svg>
}

view Welcome() {
  <p class="eyebrow">"A two-minute memory experiment"</p>
  <h1>"What the " <em>"Doors"</em> " Showed"</h1>
  <p class="lead">
    "This elevator stops at four kitchens, for a moment each. Notice where each view ends. Afterward you’ll stand in the whole room, and frame exactly what you saw."
  </p>
}

view Progress() {
  live glimpsed = session.current.glimpsed

  <p class="eyebrow">"Part one · The glimpses"</p>
  <h1 aria-live="polite">
    if elevator.visit_next_floor.running {
      "Floor {@glimpsed + 1} of {floors}"
    } else {
      "{@glimpsed} of {floors} seen"
    }
  </h1>
  <p class="lead">
    if @glimpsed < floors {
      "Take in the whole doorway. Remember where the view ends at the left, the right, the top and the bottom."
    } else {
      "Now visit the same kitchens again, with the whole room in sight. Nothing in them has moved."
    }
  </p>
}

view Controls() {
  live glimpsed = session.current.glimpsed
  live is_moving = elevator.visit_next_floor.running
  live is_warned = elevator.is_in_lobby and session.is_ride_seen
  live is_link_wrong = elevator.is_in_lobby and link.is_wrong

  fn go() {
    if @glimpsed == floors { return session.start_framing() }
    Window.scroll_into_view("cabin")
    elevator.visit_next_floor()
  }

  <div class="controls">
    if @is_link_wrong {
      <p id="link-warning" role="status">
        "This link names no ride, so these kitchens are picked at random. Please check the link."
      </p>
    }
    if @is_warned {
      <p id="seen-warning" role="status">
        "You’ve seen this ride before, so it won’t go in your logbook."
      </p>
    }
    // A disabled button would lose the focus, and Space couldn't call the next floor.
    <button
      autofocus
      class="primary call"
      aria-disabled={@is_moving}
      aria-describedby={
        if @is_link_wrong { "link-warning" } else if @is_warned { "seen-warning" } else { none }
      }
      on.click={go()}
    >
      if @is_moving {
        "Watch the doors"
      } else if elevator.is_in_lobby {
        "Start the ride"
      } else if @glimpsed == floors {
        "Revisit the kitchens"
      } else {
        "Up to floor {@glimpsed + 1}"
      }
    </button>
    <div class="settings">
      if elevator.is_in_lobby { <DoorTimeChooser/> }
      <label>
        <input type="checkbox" role="switch" checked={chime.is_on} on.change={chime.turn(checked)}/>
        "Bell"
      </label>
    </div>
    if @is_warned { <HandIn/> }
    if elevator.is_in_lobby { <ClassLink/> }
  </div>
}

view DoorTimeChooser() {
  <div class="setting">
    <span id="doors-label">"The doors stay open for"</span>
    <div class="segmented" role="group" aria-labelledby="doors-label">
      for doors in DoorTime.all {
        <button
          aria-pressed={doors == session.current.doors}
          on.click={session.choose_doors(doors)}
        >
          {doors.title}
        </button>
      }
    </div>
  </div>
}
