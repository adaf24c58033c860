type Node = Size where it < 6
data Arc { from: Node, to: Node, ms: u8 }

fn steps_from(arcs: [Arc], from: Size) -> List<Step> {
  arcs.filter(arc => arc.from == from).map(arc => Step { from, to: arc.to, ms: arc.ms })
}

// Improves the times from node 0 for as many rounds as there are nodes.
fn plain_times(arcs: [Arc]) -> Map<Size, Int> {
  var times = Map.of_pairs<Size, Int>([(0, 5)])
  for _ in 0..6 {
    for arc in arcs {
      ms = (times.get(arc.from) else continue) + arc.ms
      times[arc.to] = min(ms, times.get(arc.to) else ms)
    }
  }

  times
}

test "each node is visited once, nearest first, even with loops and free steps" (
  arcs: List<Arc>,
  spread: Spread,
) {
  var search = Search.new(proof_only([]), [Step { from: none, to: 0, ms: 5 }], spread)
  var times = Map<Size, Int>()
  while search.next() is some((node, ms)) {
    expect times.all((_, earlier) => earlier <= ms) and times.put(node, ms) is none
    expect search.path_to(node).sum(step => Int(step.ms)) == ms
    search.follow(steps_from(arcs, node))
  }

  expect times == plain_times(arcs)
}
