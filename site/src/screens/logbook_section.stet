// The logbook, which is shown whenever there's a ride in it.
import fields
import extra/data_table
import widgets/dialog
import ../rules/figures
import ../rules/logbook { Average, Entry }
import ../rules/ride { RideNumber }
import ../rules/wording
import ../saved_logbook
import ./length { Length }
import ./logbook_questions
import ./shows_of_hands { ShowsOfHands }

// `place` counts from the oldest entry, and changes as others are removed. The
// shares are in hundredths of a percent, so that the table sorts them as numbers.
data Row {
  place: Int,
  ride: RideNumber,
  doors: Text,
  imagined: Int,
  lost: Int,
  cutting: Int,
  clear: Int,
}

Row is fields.Fields

fn Row.name(self) -> Text { "Ride {@place}" }

const whole_share = 10_000

fn row_for(position: Int, entry: Entry) -> Row {
  ride = entry.figures.value
  (cutting, clear) = figures.means([ride])
  Row {
    place: position + 1,
    ride: entry.ride,
    doors: entry.doors?.title else "not recorded",
    imagined: whole_share * ride.imagined / ride.shown,
    lost: whole_share * ride.lost / ride.shown,
    cutting,
    clear,
  }
}

pub view LogbookSection() {
  <section class="logbook" tabindex="-1">
    if saved_logbook.is_kept_out {
      <p class="note">"You’d seen this ride before, so this try isn’t in your logbook."</p>
    }
    if not saved_logbook.entries.is_empty() {
      <Rides entries={saved_logbook.entries}/>
    } else {
      <p class="note">
        "Ride again to start a logbook. A lean shows more clearly over several rides."
      </p>
    }
    <dialog.ConfirmDialog/>
  </section>
}

view Rides(entries: List<Entry>) {
  live rows = List.filled_by(entries.size, i => row_for(i, entries[i]))
  live columns = [
    data_table.column("place", "Ride", width: 88),
    data_table.column("doors", "Doors", width: 160),
    data_table.column("imagined", "Imagined", width: 108, numeric: true),
    data_table.column("lost", "Lost", width: 96, numeric: true),
    data_table.column("cutting", "Cutting edges", width: 144, numeric: true),
    data_table.column("clear", "Clear edges", width: 136, numeric: true),
    data_table.actions_column("Remove", width: 100),
  ]
  live table =
    data_table.table(@rows, row => "{row.ride}", @columns, default_sort: "-place", is_paged: false)

  <div class="rides">
    <h2>"Your logbook"</h2>
    for i, average in logbook.averages(entries) key i {
      <Overall average={average}/>
      <ShowsOfHands shows={logbook.shows_at(entries, average.doors)} counted="rides"/>
    }
    <data_table.Table table={@table} label="Your rides" class="in-pane" style.max-height="30rem">
      view cell(row, field) {
        match field {
          "doors" => "{row.doors}"
          "imagined" => "{wording.percent(row.imagined, whole_share)}"
          "lost" => "{wording.percent(row.lost, whole_share)}"
          "cutting" => <Length cm={row.cutting}/>
          "clear" => <Length cm={row.clear}/>
          "actions" => <button
            class="small"
            aria-label="Remove {row.name()}"
            on.click={logbook_questions.ask_to_remove(entries[row.place - 1], row.name())}
          >
            "Remove"
          </button>
          else => "{row.name()}"
        }
      }
    </data_table.Table>
    <p class="note">
      "It’s kept only in this browser. "
      <button class="link" on.click={logbook_questions.ask_to_clear()}>"Clear the logbook"</button>
    </p>
  </div>
}

view Overall(average: Average) {
  <p class="lead overall">
    "Over {average.rides.with_noun("ride", "rides")} {wording.at_time(average.doors)}"
    ", your edges averaged "
    <Length cm={average.cutting}/>
    " where they cut through something, and "
    <Length cm={average.clear}/> " where they crossed bare wall."
  </p>
}
