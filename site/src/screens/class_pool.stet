// The figures of the people who took one ride at one time.
import fields
import extra/data_table
import ../rules/dots
import ../rules/person { Person }
import ../rules/pool { Measure, Pool }
import ../rules/wording
import ./class_kitchens { ClassKitchens }
import ./dot_chart { DotChart }
import ./figure_cells { Cells, FigureCell }
import ./shows_of_hands { ShowsOfHands }

pub view ClassPool(pool: Pool) {
  live title = "Ride {pool.ride} {wording.at_time(pool.doors)}"
  live reach = dots.reach(pool)

  <section class="pool" aria-label={@title}>
    <h2>"{@title}: {pool.people.size.with_noun("person", "people")}"</h2>
    <div class="middles">
      for measure in Measure.all {
        <DotChart pool={pool} measure={measure} reach={@reach}/>
      }
    </div>
    <p class="explained">
      "Each dot is one person’s average. The figure and the dotted line are the class’s middle, or median."
    </p>
    <ShowsOfHands shows={pool.shows()} counted="people"/>
    <People people={pool.people} label="The people on {@title}"/>
    <ClassKitchens pool={pool}/>
  </section>
}

data Row { name: Text, cells: Cells }
Row is fields.Fields

// Everyone in a pool was shown the same area, so that can be the whole, and no share is rounded.
fn row_for(one: Person) -> Row {
  Row { name: one.name, cells: Cells(one.figures, one.figures.shown) }
}

view People(people: List<Person>, label: Str) {
  live rows = people.map(row_for)
  live columns = [
    data_table.column("name", "Name", cell_class: "wrap"),
    data_table.column("cells.imagined", "Imagined", numeric: true),
    data_table.column("cells.lost", "Lost", numeric: true),
    data_table.column("cells.cutting", "Cutting", numeric: true),
    data_table.column("cells.clear", "Clear", numeric: true),
  ]
  live table =
    data_table.table(@rows, row => row.name, @columns, default_sort: "name", is_paged: false)

  <data_table.Table table={@table} label={label} cards={false} style.max-height="80dvh">
    view cell(row, field) {
      if field == "name" { "{row.name}" } else { <FigureCell cells={row.cells} field={field}/> }
    }
  </data_table.Table>
}
