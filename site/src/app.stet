import router
import widgets/dialog
import ./chime { Speaker, WebAudio }
import ./copier { BrowserCopier, Copier }
import ./elevator
import ./saved_logbook
import ./screens/class_page { ClassPage }
import ./screens/framing { Framing }
import ./screens/glimpses { Glimpses }
import ./screens/logbook_questions
import ./screens/reveal { Reveal }
import ./seen
import ./session

with Copier = BrowserCopier {}
with Speaker = WebAudio {}

// The logbook is only cleared after a yes, and an entry is only removed after a yes to the question
// about that entry. Nothing else but keeping a frame writes to it. `seen.add` has a slot of its
// own.
claim before saved_logbook.clear() { dialog.confirm returned true }

claim before saved_logbook.remove(chosen) {
  dialog.confirm returned true and logbook_questions.confirm_removal(entry: chosen) returned true
}

claim never uses Storage.set except [
  saved_logbook.clear,
  saved_logbook.remove,
  session.keep_frame,
  seen.add,
]

// What was seen is only forgotten along with the logbook.
claim never uses seen.forget_all except [saved_logbook.clear]

// A ride isn't saved until it's finished.
task guard_ride {
  run while not elevator.is_in_lobby and session.current.phase != :finished

  await router.ask_before_leaving("Leave, and lose this ride?")
}

view Page() {
  live floor = session.current.answers.size + 1

  <div class="dark building">
    if router.query("class") is not none {
      <ClassPage/>
    } else if session.current.being_framed() is some(stop) {
      <Framing key={@floor} stop={stop} floor={@floor}/>
    } else if session.current.phase == :finished {
      <Reveal/>
    } else {
      <Glimpses/>
    }
  </div>
}
