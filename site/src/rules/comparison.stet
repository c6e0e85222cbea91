// Compares the edges that cut through something with those that crossed bare wall.
import ./rect { Side }
import ./score { Edge, Recall }
import ./view { EdgeKind }

// Some of a ride's edges. Its figures are in whole centimeters.
pub data Group { edges: List<Edge> } where not edges.is_empty()

// One answer's errors, added up over the sides where the doorway's edge was of this kind.
pub spec fn error_of_kind(recall: Recall, kind: EdgeKind) -> Int {
  Side.all.sum(side => if recall.stop.pattern.kind_of(side) == kind {
    score.true_error(recall, side)
  } else {
    0
  })
}

spec fn total_of_kind(edges: [Edge], kind: EdgeKind) -> Int {
  edges.sum(edge => if edge.kind == kind { edge.overshoot } else { 0 })
}

fn edges_of(recall: Recall) -> List<Edge> {
  claim result.size == 4 and every i in 0..4 { result[i] == recall.edge(Side.all[i]) }
  claim every kind: EdgeKind { result.count(edge => edge.kind == kind) == 2 }
  claim every kind: EdgeKind { total_of_kind(result, kind) == error_of_kind(recall, kind) }

  [recall.edge(:left), recall.edge(:top), recall.edge(:right), recall.edge(:bottom)]
}

pub fn all_edges(all: [Recall]) -> Group {
  // Each answer's four edges are there once, in order.
  claim result.edges.size == 4 * all.size
  claim every i, edge in result.edges { edge == all[i / 4].edge(Side.all[i % 4]) }
  claim every kind: EdgeKind {
    result.edges.count(edge => edge.kind == kind) == 2 * all.size
  }

  claim every kind: EdgeKind {
    total_of_kind(result.edges, kind) == all.sum(recall => error_of_kind(recall, kind))
  }

  var edges = List<Edge>()
  for at, recall in all {
    invariant edges.size == 4 * at

    edges += edges_of(recall)
  }

  Group { edges }
}

// Each kitchen gives two edges of each kind, so a ride gives eight.
pub fn group(all: [Recall], kind: EdgeKind) -> Group {
  claim every edge: Edge {
    result.edges.has(edge) == (edge.kind == kind and all_edges(all).edges.has(edge))
  }

  claim result.edges.size == 2 * all.size
  claim result.edges.sum(edge => edge.overshoot) == all.sum(recall => error_of_kind(recall, kind))

  Group { edges: all_edges(all).edges.filter(edge => edge.kind == kind) }
}

pub fn Group.total(self) -> Int { @edges.sum(edge => edge.overshoot) }

// Here a wide edge and a tight one cancel out, which leaves the way that memory leans.
pub fn Group.mean_overshoot(self) -> Int {
  claim score.is_rounded(result, @edges.sum(edge => edge.overshoot), @edges.size)

  score.divide_rounded(@total(), @edges.size)
}

// Here they don't, which leaves how exact it is.
pub fn Group.mean_miss(self) -> Int {
  claim score.is_rounded(result, @edges.sum(edge => edge.overshoot.abs()), @edges.size)

  score.divide_rounded(@edges.sum(edge => edge.overshoot.abs()), @edges.size)
}

// The length of the chart's longest possible bar, in a round number of centimeters.
pub fn chart_reach(edges: [Edge]) -> Int {
  claim result >= 20 and every edge in edges { -result <= edge.overshoot <= result }

  max(20, (edges.map(edge => edge.overshoot.abs()).max() else 0).ceil_div(10) * 10)
}

// A mean that's closer to zero than this isn't called a lean.
const least_lean = 2

// This goes by the edges and not by the areas. A frame that's too wide gains more area at its
// corners than one that's as much too tight loses, so the areas would find a lean in anyone.
pub fn verdict(edges: Group) -> Text {
  mean = edges.mean_overshoot()
  if edges.edges.all(edge => edge.overshoot == 0) {
    "Every edge is exactly where the doors left it. That’s a remarkable memory."
  } else if mean >= least_lean {
    "Your edges were {mean} cm too wide on average, so your memory pushed them outward. People often remember more than they were shown. The mind seems to carry a scene on past its edges, and later takes its own work for something seen."
  } else if -mean >= least_lean {
    "Your edges were {-mean} cm too tight on average, so your memory drew them inward. People often do the opposite, but a busy view can shrink in memory to the things that caught the eye."
  } else if edges.edges.any(it => it.overshoot > 0) and edges.edges.any(it => it.overshoot < 0) {
    "Your wide edges and your tight ones about cancel out. People often remember more than they were shown, but on this ride you didn’t lean either way."
  } else {
    "Your edges were less than {least_lean} cm off on average, which is too little to call a lean. That’s a remarkable memory."
  }
}

// Two means that are closer than this are called alike.
const least_difference = 3

pub fn finding(cutting: Int, clear: Int) -> Text {
  if cutting - clear >= least_difference {
    "Your edges lay {cutting - clear} cm farther out where the doorway cut through something than where it crossed bare wall."
  } else if clear - cutting >= least_difference {
    "Your edges lay {clear - cutting} cm farther out where the doorway crossed bare wall than where it cut through something."
  } else {
    "Your edges lay about as far out where the doorway cut through something as where it crossed bare wall."
  }
}
