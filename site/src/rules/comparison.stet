// Compares the edges that cut through something with those that crossed bare wall.
import ./rect { Side }
import ./score { Edge, Recall }
import ./view { EdgeKind }

// A ride's edges of one kind. Its figures are in whole centimeters.
pub data Group { edges: List<Edge> } where not edges.is_empty()

pub fn group(all: [Recall], kind: EdgeKind) -> Group {
  every_edge = all.flat_map(recall => Side.all.map(side => recall.edge(side)))
  Group { edges: every_edge.filter(edge => edge.kind == kind) }
}

pub fn Group.total(self) -> Int { @edges.sum(edge => edge.overshoot) }

// Here a wide edge and a tight one cancel out, which leaves the way that memory leans.
pub fn Group.mean_overshoot(self) -> Int { score.divide_rounded(@total(), @edges.size) }

// Here they don't, which leaves how exact it is.
pub fn Group.mean_miss(self) -> Int {
  score.divide_rounded(@edges.sum(edge => edge.overshoot.abs()), @edges.size)
}

// The length of the chart's longest possible bar, in a round number of centimeters.
pub fn chart_reach(edges: [Edge]) -> Int {
  claim result >= 20 and every edge in edges { -result <= edge.overshoot <= result }

  max(20, (edges.map(edge => edge.overshoot.abs()).max() else 0).ceil_div(10) * 10)
}

// Two means that are closer than this are called alike.
const least_difference = 3

pub fn finding(cutting: Int, clear: Int) -> Text {
  if cutting - clear >= least_difference {
    "Your edges lay {cutting - clear} cm farther out where the doorway cut through something than where it crossed bare wall."
  } else if clear - cutting >= least_difference {
    "Your edges lay {clear - cutting} cm farther out where the doorway crossed bare wall than where it cut through something."
  } else {
    "Your edges lay about as far out where the doorway cut through something as where it crossed bare wall."
  }
}
