// Finds the largest groups of places that all reach each other. It looks at each link just once,
// however many groups there are.

import ./cell { Cell }
import ./matrix { Matrix }
import ./ways { Ways }

// Returns the slots of each group that no other is larger than.
pub fn largest<N: Number + Cell>(costs: Matrix<N>, ways: Ways<N>) -> List<List<u32>> {
  var is_taken = List.filled(costs.places, false), kept = List<List<u32>>(), most = 0
  for start in 0..costs.places {
    if is_taken[start] { continue }
    group = take_group(u32(start), edit is_taken, costs, ways)
    if group.size > most { kept.clear() }
    most = max(most, group.size)
    if group.size == most { kept.push(group) }
  }

  kept
}

// Returns a start's group, and marks it as taken. A route between two members never leaves the
// group, so this works back from the start, through the slots that the start reaches.
fn take_group<N: Number + Cell>(
  start: u32,
  edit is_taken: [Bool],
  costs: Matrix<N>,
  ways: Ways<N>,
) -> List<u32> {
  var group: List<u32> = [start], done = 0
  is_taken[start] = true
  while done < group.size {
    to = group[done]
    for at in 0..ways.into.count(to) {
      quad = ways.into.group(to, at)
      for k in 0..4 {
        from = quad.slots[k]
        if is_taken[from] or costs.cost(start, from) is none { continue }
        is_taken[from] = true
        group.push(from)
      }
    }

    done += 1
  }

  group
}
