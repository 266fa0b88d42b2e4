// The terms and lemmas that the proofs of short.stet use.

part of short

// Each link's near end reaches all that its far end does.
spec fn keeps_reach(strip: [Line<u16>], graph: Graph) -> Bool {
  graph.size() <= strip.size and every from in 0..graph.size() {
    every to in 0..graph.size() {
      graph.link(from, to) is none or every k in 0..span {
        strip[to][k] == u16.unreachable() or strip[from][k] != u16.unreachable()
      }
    }
  }
}

// If some cost were too high, one that's too high would be a link away from one that isn't.
proof fn nothing_overflowed(strip: [Line<u16>], number: Int, graph: Graph, from: Int, k: Int) {
  spec to = number * span + k

  require graph.is_calm(),
    is_capped_strip(strip, number, graph),
    keeps_reach(strip, graph),
    graph.has(from),
    0 <= k < span
  decreases graph.steps(from, to)

  claim is_exactly(strip[from][k], graph.cost(from, to))

  staying_is_free(graph, graph.size(), from)
  if from != to and graph.cost(from, to) is not none {
    has_first_link(graph, from, to)
    nothing_overflowed(strip, number, graph, graph.next(from, to), k)
  }
}
