import ./screens/framing { Framing }
import ./screens/glimpses { Glimpses }
import ./screens/results { Reveal }
import ./session

view Page() {
  live floor = session.current.answers.size + 1

  <div class="dark building">
    if session.current.being_framed() is some(stop) {
      <Framing key={@floor} stop={stop} floor={@floor}/>
    } else if session.current.phase == :finished {
      <Reveal/>
    } else {
      <Glimpses/>
    }
  </div>
}
