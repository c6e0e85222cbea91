// Reads and writes a link such as ?ride=1234&doors=4, which gives a friend the same ride.
import browser
import router
import ./rules/door_time { DoorTime }
import ./rules/ride { RideNumber }

pub fn ride_number() -> RideNumber? { RideNumber.of(try (try router.query("ride")).to_int()) }

pub fn doors() -> DoorTime { DoorTime.from_link(router.query("doors")) }

// Whether the link asks for a ride, and names none.
pub live is_wrong = router.query("ride") is not none and ride_number() is none

// Takes the ride out of the address, so that a reload doesn't go back to it.
pub fn forget_ride() {
  if router.query("ride") is not none { router.replace("/") }
}

pub fn address_of(number: RideNumber, time: DoorTime) -> Text {
  "{window.location.origin}{window.location.pathname}?ride={number}&doors={time.in_link}"
}
