import ./art/scene { Scene }
import ./rules/ride { Ride }
import ./rules/room

var trip = Ride(1 + Random.below(999_999))

view Page() {
  <main>
    for i, stop in @trip.stops key i {
      <svg
        viewBox={scene.view_box(room.whole)}
        role="img"
        aria-label="The {stop.decor.name} kitchen"
      >
        <Scene things={stop.things} decor={stop.decor}/>
      </svg>
    }
  </main>
}
