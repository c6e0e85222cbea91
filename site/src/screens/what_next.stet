// Offers another ride, and a link to this one.
import ../copier { Copier }
import ../elevator
import ../link
import ../session

type Copying = not_tried | copied | refused

pub view WhatNext() {
  var copying = Copying.not_tried
  var address = link.address_of(session.current.ride.number, session.current.doors)

  fn ride_again() {
    Window.scroll("html", 0, 0)
    elevator.return_to_lobby()
  }

  <section class="what-next" aria-label="What next">
    <div class="buttons">
      <button class="primary call" on.click={ride_again()}>"Ride again, with new kitchens"</button>
      <button
        class="share"
        on.click={
          @copying = if await Copier.write(@address) is :written { :copied } else { :refused }
        }
      >
        "Copy this ride for a friend"
      </button>
    </div>
    <p class="note" role="status">
      match @copying {
        :not_tried => ""
        :copied => "Copied. The link has the same four kitchens, and none of your answers."
        :refused => "This browser wouldn’t copy the link. Here it is, to copy by hand."
      }
    </p>
    if @copying != :not_tried { <p class="address">{@address}</p> }
  </section>
}
