// Where a teacher pastes a class's results.
import unicode
import ../link
import ../rules/pool
import ../rules/roll { KnownRides, LeftOut, Reason, Roll, most_lines }
import ./class_pool { ClassPool }

// It opens a new tab, since leaving would lose a reveal.
pub view ClassLink() {
  <p class="note">"Teaching? " <a href="?class" target="_blank">"Pool a class’s results"</a></p>
}

pub view ClassPage() {
  var rides = KnownRides()
  var found: Roll? = Roll.empty()

  <title>"A class’s results · What the Doors Showed"</title>
  <main class="class-page">
    <header>
      <p class="eyebrow">"What the Doors Showed"</p>
      <h1>"Pool a class’s results"</h1>
    </header>
    <div class="setup">
      <HowTo/>
      <label>
        "The class’s lines"
        // Some browsers send text away to check its spelling.
        <textarea
          autocomplete="off"
          spellcheck="false"
          data-never-store=""
          on.input={@found = roll.read_box(value, edit @rides)}
        ></textarea>
        <small>
          "One result to a line. They aren’t saved or sent, so a reload empties the box."
        </small>
      </label>
    </div>
    <p class="lead tally" role="status">{tally(@found)}</p>
    if @found is some(class) {
      if not class.left_out.is_empty() { <LeftOutLines lines={class.left_out}/> }
      for one in pool.pools(class.people) key (one.ride, one.doors) { <ClassPool pool={one}/> }
    }
  </main>
}

view HowTo() {
  var example = link.address_of(1234, :usual)

  <section class="how-to">
    <h2>"How to run a class"</h2>
    <ol>
      <li>
        "Give everyone the same link, such as "
        <a href="?ride=1234&doors=2" target="_blank">{@example}</a>
        ". The ride is any number from 1 to 999999 that they haven’t seen, and the doors stay open for 1, 2 or 4 seconds."
      </li>
      <li>
        "Each person rides once, in their own browser. At the reveal they give a name that nobody else in the class has, press “Copy my result”, and send you the line."
      </li>
      <li>"Paste all the lines into the box. Show the kitchens only once everyone has ridden."</li>
    </ol>
  </section>
}

fn tally(found: Roll?) -> Text {
  class = found
    else return "The limit is {most_lines} different lines. The box has more, so nothing is pooled."
  if class.people.is_empty() and class.left_out.is_empty() { return "There are no lines yet." }
  pooled = "{class.people.size.with_noun("result is", "results are")} pooled"
  if class.left_out.is_empty() { return "{pooled}." }
  "{pooled}, and {class.left_out.size.with_noun("line is", "lines are")} left out."
}

fn why(reason: Reason) -> Text {
  match reason {
    :not_in_form => "isn’t in the form of a result"
    :impossible => "has a frame that no player could make on that ride"
    :clashing => "clashes with another line that has the same ride and name"
    :repeats(first_line) => "repeats line {first_line} under another name"
  }
}

// The box doesn't number its lines, so each is quoted. This is enough for any real one.
const longest_quote = 160

view LeftOutLines(lines: List<LeftOut>) {
  <ul class="left-out" aria-label="Lines that are left out" tabindex="0">
    for out in lines row_height 56 {
      <li>
        <span>"Line {out.number} {why(out.reason)}."</span>
        <code>{unicode.truncate(out.line, longest_quote)}</code>
      </li>
    }
  </ul>
}
