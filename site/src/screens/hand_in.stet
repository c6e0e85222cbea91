// Copies a first try's result, for a class to pool.
import unicode
import ../copier { Copier }
import ../rules/offer
import ../rules/result_line { Result, Signed, longest_name }
import ../saved_logbook
import ../session

// It's kept from the lobby to the reveal, and is never saved.
var name = ""

pub view HandIn() {
  <section class="hand-in" aria-label="Hand in your result">
    match offer.for_game(session.current, saved_logbook.is_kept_out, saved_logbook.entries) {
      :this_try(own) => {
        <p class="offer">"In a class? Copy your result, and send it to your teacher."</p>
        <Signing result={own}/>
      }
      :logged_try(first) => {
        <p class="offer">
          "Only a first try is handed in, so this copies your first try’s result, at {first.doors.title}, from your logbook."
          " It’s the first try made in this browser. Anyone else should ride in a private window or another browser."
        </p>
        <Signing result={first}/>
      }
      :none_logged => <p class="offer">
        "There’s nothing to hand in. Only a first try counts, and your logbook has no first try at this ride."
      </p>
      :logged_too_early => <p class="offer">
        "There’s nothing to hand in. Your first try at this ride was logged before the logbook kept each edge."
      </p>
    }
  </section>
}

type Copying = not_tried | unnamed | name_too_long | copied(Text) | refused(Text)

view Signing(result: Result) {
  var copying = Copying.not_tried
  live is_name_wrong = @copying is :unnamed | :name_too_long

  action copy_result() {
    skip if running

    @copying = :not_tried
    signer = result_line.name_from(@name) else {
      @copying = if unicode.trim(@name).is_empty() { :unnamed } else { :name_too_long }
      Window.focus("signer")
      return
    }

    line = Signed { result, name: signer }.line()
    @copying = if await Copier.write(line) is :written { :copied(line) } else { :refused(line) }
  }

  <form on.submit={copy_result()}>
    <label>
      "Your name"
      <input
        id="signer"
        autocomplete="name"
        aria-invalid={@is_name_wrong}
        aria-describedby="hand-in-status"
        value={edit @name}
        on.input={@copying = :not_tried}
      />
    </label>
    <button>"Copy my result"</button>
  </form>
  <p id="hand-in-status" class="note" role="status">
    match @copying {
      :not_tried => ""
      :unnamed => "Please give your name first."
      :name_too_long => "Please give a name of at most {longest_name} characters."
      :copied(_) => "Copied. Send this line to your teacher."
      :refused(_) => "This browser wouldn’t copy your result. Here it is, to copy by hand."
    }
  </p>
  if @copying is :copied(line) | :refused(line) { <p class="result-line">{line}</p> }
}
