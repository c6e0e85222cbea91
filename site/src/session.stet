// The game that's being played, and the logbook of those that were finished.
import router
import storage
import widgets/dialog
import ./rules/door_time { DoorTime }
import ./rules/game { Game }
import ./rules/logbook { Entry, Logbook }
import ./rules/rect { Side }
import ./rules/ride { Ride, RideNumber }
import ./rules/wording
import ./seen

pub var current =
  Game(Ride(linked_number() else random_number()), DoorTime.from_link(router.query("doors")))

live saved = storage.slot("logbook", Logbook {})
pub live entries = @saved.value.entries

pub live is_ride_seen = seen.has(@current.ride.number, @saved.value)

// Whether the ride that was just finished was kept out of the logbook.
pub var is_kept_out = false

// A link such as ?ride=1234 gives a friend the same kitchens.
fn linked_number() -> RideNumber? { RideNumber.of(try (try router.query("ride")).to_int()) }

pub live is_link_wrong = router.query("ride") is not none and linked_number() is none

fn random_number() -> RideNumber { 1 + Random.below(999_999) }

pub fn start_new_ride() {
  @current = Game(Ride(random_number()), @current.doors)

  // Otherwise a reload would go back to the ride that a link named.
  if router.query("ride") is not none { router.replace("/") }
}

pub fn choose_doors(choice: DoorTime) { @current.choose_doors(choice) }

// Call this as the doors begin to open.
pub fn start_glimpse() {
  if @current.attempt != :not_begun { return }
  is_first_sight = see(@current.ride.number)
  @current.begin(is_first_sight)
}

// Notes a ride as seen, and returns whether this is the first sight of it.
pub fn see(number: RideNumber) -> Bool {
  // A tab that was frozen hasn't heard what the others saved.
  @saved.read_again()
  seen.add(number, @saved.value)
}

pub fn finish_glimpse() { @current.finish_glimpse() }
pub fn start_framing() { @current.start_framing() }
pub fn move_edge(side: Side, at: Int) { @current.move_edge(side, at) }

pub fn keep_frame() {
  if @current.phase != :framing { return }
  @current.keep_frame()
  if @current.phase == :finished {
    played = @current
    @is_kept_out = not @saved.change(it => it.record(played))
  }
}

// `name` is what the entry's row is called now. Another tab may renumber the rows before the answer
// comes, so it's the entry that's kept hold of.
pub action ask_to_remove(entry: Entry, name: Text) {
  skip if running

  if await confirm_removal(entry, name) { remove_entry(entry) }
}

pub fn confirm_removal(entry: Entry, name: Str) -> Bool {
  await dialog.confirm(
    "Remove {name}, {wording.at_time(entry.doors)}?",
    detail: "This can’t be undone. Remove a ride because it was spoiled, and never for its result.",
    accept: "Remove it",
    decline: "Keep it",
    is_destructive: true,
  )
}

// The ride has to stay seen, and an old entry may be the only record of that. It's noted second,
// since the removal makes room for it.
pub fn remove_entry(entry: Entry) {
  if @saved.change(it => it.remove(entry)) { _ = seen.add(entry.ride, @saved.value) }
}

pub action ask_to_clear_logbook() {
  skip if running

  if await dialog.confirm(
    "Clear your logbook?",
    detail: "This can’t be undone.",
    accept: "Clear it",
    decline: "Keep it",
    is_destructive: true,
  ) {
    clear_logbook()
  }
}

pub fn clear_logbook() {
  @saved.set(Logbook {})
  seen.forget_all()
  @is_kept_out = false
}
