// Finds the largest groups of places that all reach each other. It looks at each link just once,
// however many groups there are.

part proofs/groups

import ./cell { Cell }
import ./proofs/graph { Graph, has_first_link, no_detour_helps, no_link_helps, staying_is_free }
import ./matrix { Matrix, exact_at }
import ./quads { Way, visit, visited_all }
import ./ways { Ways }

// Returns the slots of each group that no other is larger than.
pub fn largest<N: Number + Cell>(
  costs: Matrix<N>,
  ways: Ways<N>,
  graph: ProofOnly<Graph>,
) -> List<List<u32>> {
  proved require costs.is_exact(graph) and ways.are_in(graph) and ways.are_enough(graph)
  claim (result.size == 0) == (graph.size() == 0)
  claim every group in result { is_group(group, graph) and group.size == result[0].size }
  claim every slot: u32 {
    if graph.has(slot) { is_ranked(slot, result, result[0].size, graph) }
  }

  var is_taken = List.filled(costs.places, false), kept = List<List<u32>>(), most = 0
  for start in 0..costs.places {
    invariant are_whole(is_taken, graph) and every slot in 0..start { is_taken[slot] }
    invariant (kept.size == 0) == (most == 0)
      and every group in kept { is_group(group, graph) and group.size == most }
    invariant every slot: u32 {
      if graph.has(slot) and is_taken[slot] { most > 0 and is_ranked(slot, kept, most, graph) }
    }

    if is_taken[start] { continue }
    group = take_group(u32(start), edit is_taken, costs, ways, graph)
    if group.size > most { kept.clear() }
    most = max(most, group.size)
    if group.size == most { kept.push(group) }
  }

  kept
}

// Returns a start's group, and marks it as taken. A route between two members never leaves the
// group, so this works back from the start, through the slots that the start reaches.
fn take_group<N: Number + Cell>(
  start: u32,
  edit is_taken: [Bool],
  costs: Matrix<N>,
  ways: Ways<N>,
  graph: ProofOnly<Graph>,
) -> List<u32> {
  proved require costs.is_exact(graph) and ways.are_in(graph) and ways.are_enough(graph)
  proved require are_whole(is_taken, graph) and graph.has(start) and not is_taken[start]
  claim is_group(result, graph) and is_begun(result, start, is_taken, old is_taken, graph)
  claim are_whole(is_taken, graph)

  proof staying_is_free(graph, graph.size(), start)
  var group: List<u32> = [start], done = 0
  is_taken[start] = true
  while done < group.size {
    // Each member is found once, and the links into the first `done` of them have been followed.
    invariant 0 <= done <= group.size and is_begun(group, start, is_taken, old is_taken, graph)
    invariant every at in 0..done { is_searched(group[at], start, is_taken, ways, graph) }

    to = group[done]
    for at in 0..ways.into.count(to) {
      quad = ways.into.quad(to, at)
      for k in 0..4 {
        invariant done < group.size
          and group[done] == to
          and is_begun(group, start, is_taken, old is_taken, graph)
        invariant every earlier in 0..done {
          is_searched(group[earlier], start, is_taken, ways, graph)
        }

        invariant every way: Way<N> {
          if ways.into.holds_before(to, at, k, way) and graph.cost(start, way.slot) is not none {
            is_taken[way.slot]
          }
        }

        from = quad.slots[k]
        proof visit(ways.into, to, at, k)
        proof exact_at(costs, graph, start, from)
        if is_taken[from] or costs.cost(start, from) is none { continue }
        proof no_link_helps(graph, from, to, start)
        is_taken[from] = true
        group.push(from)
      }
    }

    proof visited_all(ways.into, to)
    done += 1
  }

  prove every slot: u32 {
    if are_together(graph, start, slot) { group.has(slot) }
  } by {
    is_found(group, start, is_taken, ways, graph, slot)
  }

  proof is_whole_group(group, graph)
  prove every a in group {
    every b in 0..graph.size() {
      if are_together(graph, a, b) { are_together(graph, start, b) }
    }
  } by {
    share_a_group(graph, start, a)
  }

  group
}
