// The first part of a ride: the lobby, and then a glimpse of each floor.
import random
import ../art/cabin { Cabin }
import ../art/scene { Scene }
import ../chime
import ../elevator
import ../rules/decor { Decor }
import ../rules/kitchen
import ../rules/rect { Rect }
import ../rules/ride { floors }
import ../rules/things { Thing }
import ../session
import ./lobby_controls

// In the lobby, the doors stand open on a kitchen that's never tested.
const sample_view = Rect.sized(122, 34, 372, 279)

fn sample_kitchen() -> List<Thing> {
  var rng = random.new(3)
  kitchen.furnish(edit rng)
}

pub view Glimpses() {
  live sample = sample_kitchen()
  live label = if elevator.showing is some(stop) {
    "The doors are open on the {stop.decor.name} kitchen"
  } else if elevator.is_in_lobby {
    "The doors are open on a sample kitchen"
  } else {
    "The doors are shut"
  }

  // The scroll at the press, in `go`, isn't enough. The elevator moves on the page as the words
  // around it change, and the player may have scrolled away from it by the time that the doors
  // open.
  task show_cabin {
    run while elevator.visit_next_floor.running
    restart on elevator.is_in_lobby, elevator.showing is none

    await next_draw()
    Window.scroll_into_view("cabin")
  }

  <main class="glimpses">
    <header>
      if elevator.is_in_lobby { <Welcome/> } else { <Progress/> }
    </header>
    <div class="shaft">
      <Cabin needle={elevator.needle} opening={elevator.opening} label={@label}>
        if elevator.showing is some(stop) {
          <Doorway things={stop.things} decor={stop.decor} part={stop.shown}/>
        } else if elevator.is_in_lobby {
          <Doorway things={@sample} decor={decor.lobby} part={sample_view}/>
        }
      </Cabin>
    </div>
    <Controls/>
  </main>
}

view Doorway(things: [Thing], decor: Decor, part: Rect) {
  <svg class="doorway" width="480" height="360" viewBox={scene.view_box(part)}>
    <Scene things={things} decor={decor}/>
  </svg>
}

view Welcome() {
  <p class="eyebrow">"A two-minute memory experiment"</p>
  <h1>"What the " <em>"Doors"</em> " Showed"</h1>
  <p class="lead">
    "This elevator stops at four kitchens, for a moment each. Notice where each view ends. Afterward you’ll stand in the whole room, and frame exactly what you saw."
  </p>
}

view Progress() {
  live glimpsed = session.current.glimpsed

  <p class="eyebrow">"Part one · The glimpses"</p>
  <h1 aria-live="polite">
    if elevator.visit_next_floor.running {
      "Floor {@glimpsed + 1} of {floors}"
    } else {
      "{@glimpsed} of {floors} seen"
    }
  </h1>
  <p class="lead">
    if @glimpsed < floors {
      "Take in the whole doorway. Remember where the view ends at the left, the right, the top and the bottom."
    } else {
      "Now visit the same kitchens again, with the whole room in sight. Nothing in them has moved."
    }
  </p>
}

// The button and the bell are the same elements all the way up, with the lobby's parts set around
// them. If the lobby had a button and a bell of its own, leaving it would move the focus.
view Controls() {
  <div class="controls">
    <lobby_controls.Warnings/>
    <CallButton/>
    <div class="settings">
      if elevator.is_in_lobby { <lobby_controls.DoorTimeChooser/> }
      <label>
        <input type="checkbox" role="switch" checked={chime.is_on} on.change={chime.turn(checked)}/>
        "Bell"
      </label>
    </div>
    if elevator.is_in_lobby { <lobby_controls.ForAClass/> }
  </div>
}

view CallButton() {
  live glimpsed = session.current.glimpsed
  live is_moving = elevator.visit_next_floor.running

  fn go() {
    if @glimpsed == floors { return session.start_framing() }

    // A press while the elevator is moving changes nothing that `show_cabin` follows, and it too
    // should bring the doorway back into view.
    Window.scroll_into_view("cabin")
    elevator.visit_next_floor()
  }

  // A disabled button would lose the focus, and Space couldn't call the next floor.
  <button
    autofocus
    class="primary call"
    aria-disabled={@is_moving}
    aria-describedby={lobby_controls.warnings.first()?.id}
    on.click={go()}
  >
    if @is_moving {
      "Watch the doors"
    } else if @glimpsed == 0 {
      "Start the ride"
    } else if @glimpsed == floors {
      "Revisit the kitchens"
    } else {
      "Up to floor {@glimpsed + 1}"
    }
  </button>
}
