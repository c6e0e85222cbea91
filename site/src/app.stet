import ./screens/framing { Framing }
import ./screens/glimpses { Glimpses }
import ./session

view Page() {
  live floor = session.current.answers.size + 1

  <div class="dark building">
    if session.current.being_framed() is some(stop) {
      <Framing key={@floor} stop={stop} floor={@floor}/>
    } else {
      <Glimpses/>
    }
  </div>
}
