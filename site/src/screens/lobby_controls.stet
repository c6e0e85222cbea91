// What the lobby has around the button that calls the elevator, and the floors don't.
import ../elevator
import ../link
import ../rules/door_time { DoorTime }
import ../session
import ./class_page { ClassLink }
import ./hand_in { HandIn }

pub table Warning | id: Literal    | words: Str {
  wrong_link      | "link-warning" | "This link names no ride, so these kitchens are picked at random. Please check the link."
  seen            | "seen-warning" | "You’ve seen this ride before, so it won’t go in your logbook."
}

// There are none on the floors, where every ride has been seen.
pub live warnings: List<Warning> = if elevator.is_in_lobby {
  Warning.all.filter(warning => match warning {
    :wrong_link => link.is_wrong
    :seen => session.is_ride_seen
  })
} else {
  []
}

pub view Warnings() {
  for warning in @warnings { <p id={warning.id} role="status">{warning.words}</p> }
}

pub view DoorTimeChooser() {
  <div class="setting">
    <span id="doors-label">"The doors stay open for"</span>
    <div class="segmented" role="group" aria-labelledby="doors-label">
      for doors in DoorTime.all {
        <button
          aria-pressed={doors == session.current.doors}
          on.click={session.choose_doors(doors)}
        >
          {doors.title}
        </button>
      }
    </div>
  </div>
}

pub view ForAClass() {
  if session.is_ride_seen { <HandIn/> }
  <ClassLink/>
}
