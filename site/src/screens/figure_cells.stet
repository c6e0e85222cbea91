// The four cells in which a table's row gives a ride's figures.
import fields
import ../rules/figures { Figures }
import ../rules/wording
import ./length { Length }

// These are numbers, so that a table sorts them as numbers. `imagined` and `lost` are parts of
// `whole`, and the other two are averages in centimeters. A row keeps them in a field named
// `cells`.
pub data Cells { whole: Int, imagined: Int, lost: Int, cutting: Int, clear: Int }
pub Cells is fields.Fields

// A table's rows all need the same `whole`, or it wouldn't sort them by their shares.
pub fn Cells.new(ride: Figures, whole: Int) -> Cells {
  (cutting, clear) = figures.means([ride])
  Cells {
    whole,
    imagined: whole * ride.imagined / ride.shown,
    lost: whole * ride.lost / ride.shown,
    cutting,
    clear,
  }
}

pub view FigureCell(cells: Cells, field: Str) {
  match field {
    "cells.imagined" => "{wording.percent(cells.imagined, cells.whole)}"
    "cells.lost" => "{wording.percent(cells.lost, cells.whole)}"
    "cells.cutting" => <Length cm={cells.cutting}/>
    "cells.clear" => <Length cm={cells.clear}/>
    else => {}
  }
}
