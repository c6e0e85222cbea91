// The figures of the people who took one ride at one time.
import fields
import extra/data_table
import ../rules/dots
import ../rules/figures
import ../rules/person { Person }
import ../rules/pool { Measure, Pool }
import ../rules/wording
import ./class_kitchens { ClassKitchens }
import ./dot_chart { DotChart }
import ./length { Length }
import ./shows_of_hands { ShowsOfHands }

pub view ClassPool(pool: Pool) {
  live title = "Ride {pool.ride} {wording.at_time(pool.doors)}"
  live reach = dots.reach(pool)

  <section class="pool" aria-label={@title}>
    <h2>"{@title}: {pool.people.size.with_noun("person", "people")}"</h2>
    <div class="middles">
      for measure in Measure.all {
        <DotChart pool={pool} measure={measure} reach={@reach}/>
      }
    </div>
    <p class="explained">
      "Each dot is one person’s average. The figure and the dotted line are the class’s middle, or median."
    </p>
    <ShowsOfHands shows={pool.shows()} counted="people"/>
    <People people={pool.people} label="The people on {@title}"/>
    <ClassKitchens pool={pool}/>
  </section>
}

// Everyone in a pool was shown the same area, so sorting by areas sorts by shares.
data Row { name: Text, shown: Int, imagined: Int, lost: Int, cutting: Int, clear: Int }
Row is fields.Fields

fn row_for(one: Person) -> Row {
  (cutting, clear) = figures.means([one.figures])
  Row {
    name: one.name,
    shown: one.figures.shown,
    imagined: one.figures.imagined,
    lost: one.figures.lost,
    cutting,
    clear,
  }
}

view People(people: List<Person>, label: Str) {
  live rows = people.map(row_for)
  live columns = [
    data_table.column("name", "Name", cell_class: "wrap"),
    data_table.column("imagined", "Imagined", numeric: true),
    data_table.column("lost", "Lost", numeric: true),
    data_table.column("cutting", "Cutting", numeric: true),
    data_table.column("clear", "Clear", numeric: true),
  ]
  live table =
    data_table.table(@rows, row => row.name, @columns, default_sort: "name", is_paged: false)

  <data_table.Table table={@table} label={label} cards={false} style.max-height="80dvh">
    view cell(row, field) {
      match field {
        "imagined" => "{wording.percent(row.imagined, row.shown)}"
        "lost" => "{wording.percent(row.lost, row.shown)}"
        "cutting" => <Length cm={row.cutting}/>
        "clear" => <Length cm={row.clear}/>
        else => "{row.name}"
      }
    }
  </data_table.Table>
}
