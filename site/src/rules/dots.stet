// Lays out a chart that has a dot for every person.
import ./pool { Measure, Pool }

// How far a pool's charts go on each side of zero, in a round number of centimeters. They share it,
// so that they can be compared.
pub fn reach(class: Pool) -> Int {
  farthest = Measure.all.flat_map(measure => {
    class.totals(measure).map(total => total.abs().ceil_div(measure.edges))
  })

  max(10, (farthest.max() else 0).ceil_div(10) * 10)
}

pub data Dot { x: F64, level: Int }

// Piles up dots that would otherwise overlap, each on the lowest level that has room for it.
pub fn piled(places: [F64], width: F64) -> List<Dot> {
  var in_order = places.map(x => x)
  in_order.sort_with((a, b) => a < b)

  // The last dot on each level.
  var ends = List<F64>(), dots = List<Dot>()
  for x in in_order {
    level = ends.find_where(end => x - end >= width) else ends.size
    if level == ends.size { ends.push(x) } else { ends[level] = x }
    dots.push(Dot { x, level })
  }

  dots
}
