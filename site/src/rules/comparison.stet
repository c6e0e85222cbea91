// Compares the edges that cut through something with those that crossed bare wall.
import ./rect { Side }
import ./score { Edge, Recall }
import ./view { EdgeKind }

// Some of a ride's edges. Its figures are in whole centimeters.
pub data Group { edges: List<Edge> } where not edges.is_empty()

pub fn all_edges(all: [Recall]) -> Group {
  Group { edges: all.flat_map(recall => Side.all.map(side => recall.edge(side))) }
}

pub fn group(all: [Recall], kind: EdgeKind) -> Group {
  Group { edges: all_edges(all).edges.filter(edge => edge.kind == kind) }
}

pub fn Group.total(self) -> Int { @edges.sum(edge => edge.overshoot) }

// Here a wide edge and a tight one cancel out, which leaves the way that memory leans.
pub fn Group.mean_overshoot(self) -> Int { score.divide_rounded(@total(), @edges.size) }

// Here they don't, which leaves how exact it is.
pub fn Group.mean_miss(self) -> Int {
  score.divide_rounded(@edges.sum(edge => edge.overshoot.abs()), @edges.size)
}

// The length of the chart's longest possible bar, in a round number of centimeters.
pub fn chart_reach(edges: [Edge]) -> Int {
  claim result >= 20 and every edge in edges { -result <= edge.overshoot <= result }

  max(20, (edges.map(edge => edge.overshoot.abs()).max() else 0).ceil_div(10) * 10)
}

// A mean that's closer to zero than this isn't called a lean.
const least_lean = 2

// This goes by the edges and not by the areas. A frame that's too wide gains more area at its
// corners than one that's as much too tight loses, so the areas would find a lean in anyone.
pub fn verdict(edges: Group) -> Text {
  mean = edges.mean_overshoot()
  if edges.edges.all(edge => edge.overshoot == 0) {
    "Every edge is exactly where the doors left it. That’s a remarkable memory."
  } else if mean >= least_lean {
    "Your edges were {mean} cm too wide on average, so your memory pushed them outward. People often remember more than they were shown. The mind seems to carry a scene on past its edges, and later takes its own work for something seen."
  } else if -mean >= least_lean {
    "Your edges were {-mean} cm too tight on average, so your memory drew them inward. People often do the opposite, but a busy view can shrink in memory to the things that caught the eye."
  } else {
    "Your wide edges and your tight ones about cancel out. People often remember more than they were shown, but on this ride you didn’t lean either way."
  }
}

// Two means that are closer than this are called alike.
const least_difference = 3

pub fn finding(cutting: Int, clear: Int) -> Text {
  if cutting - clear >= least_difference {
    "Your edges lay {cutting - clear} cm farther out where the doorway cut through something than where it crossed bare wall."
  } else if clear - cutting >= least_difference {
    "Your edges lay {clear - cutting} cm farther out where the doorway crossed bare wall than where it cut through something."
  } else {
    "Your edges lay about as far out where the doorway cut through something as where it crossed bare wall."
  }
}
