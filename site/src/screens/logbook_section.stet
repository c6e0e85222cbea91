// The logbook, which is shown whenever there's a ride in it.
import fields
import extra/data_table
import widgets/dialog
import ../rules/logbook { Average, Entry }
import ../rules/ride { RideNumber }
import ../rules/wording
import ../saved_logbook
import ./figure_cells { Cells, FigureCell }
import ./length { Length }
import ./logbook_questions
import ./shows_of_hands { ShowsOfHands }

// `place` counts from the oldest entry, and changes as others are removed.
data Row { place: Int, ride: RideNumber, doors: Text, cells: Cells }
Row is fields.Fields

fn Row.name(self) -> Text { "Ride {@place}" }

// Each ride showed another area, so the shares are compared in hundredths of a percent.
const whole_share = 10_000

fn row_for(position: Int, entry: Entry) -> Row {
  Row {
    place: position + 1,
    ride: entry.ride,
    doors: entry.doors?.title else "not recorded",
    cells: Cells(entry.figures.value, whole_share),
  }
}

pub view LogbookSection() {
  <section class="logbook" tabindex="-1">
    if saved_logbook.is_kept_out {
      <p class="note">"You’d seen this ride before, so this try isn’t in your logbook."</p>
    }
    if not saved_logbook.entries.is_empty() {
      <Rides entries={saved_logbook.entries}/>
    } else {
      <p class="note">
        "Ride again to start a logbook. A lean shows more clearly over several rides."
      </p>
    }
    <dialog.ConfirmDialog/>
  </section>
}

view Rides(entries: List<Entry>) {
  live rows = List.filled_by(entries.size, i => row_for(i, entries[i]))

  // These widths total 832 pixels. If that changes, so must the 854 in logbook_section.css, and
  // the widths that test/remove_in_view.mjs tries.
  live columns = [
    data_table.column("place", "Ride", width: 88),
    data_table.column("doors", "Doors", width: 160),
    data_table.column("cells.imagined", "Imagined", width: 108, numeric: true),
    data_table.column("cells.lost", "Lost", width: 96, numeric: true),
    data_table.column("cells.cutting", "Cutting edges", width: 144, numeric: true),
    data_table.column("cells.clear", "Clear edges", width: 136, numeric: true),
    data_table.actions_column("Remove", width: 100),
  ]
  live table =
    data_table.table(@rows, row => "{row.ride}", @columns, default_sort: "-place", is_paged: false)

  <div class="rides">
    <h2>"Your logbook"</h2>
    for i, average in logbook.averages(entries) key i {
      <Overall average={average}/>
      <ShowsOfHands shows={logbook.shows_at(entries, average.doors)} counted="rides"/>
    }
    <data_table.Table table={@table} label="Your rides" class="in-pane" style.max-height="30rem">
      view cell(row, field) {
        match field {
          "place" => "{row.name()}"
          "doors" => "{row.doors}"
          "actions" => <button
            class="small"
            aria-label="Remove {row.name()}"
            on.click={logbook_questions.ask_to_remove(entries[row.place - 1], row.name())}
          >
            "Remove"
          </button>
          else => <FigureCell cells={row.cells} field={field}/>
        }
      }
    </data_table.Table>
    <p class="note">
      "It’s kept only in this browser. "
      <button class="link" on.click={logbook_questions.ask_to_clear()}>"Clear the logbook"</button>
    </p>
  </div>
}

view Overall(average: Average) {
  <p class="lead overall">
    "Over {average.rides.with_noun("ride", "rides")} {wording.at_time(average.doors)}"
    ", your edges averaged "
    <Length cm={average.cutting}/>
    " where they cut through something, and "
    <Length cm={average.clear}/> " where they crossed bare wall."
  </p>
}
