// Updates the costs after a link has been closed or made dearer.
//
// Only a pair with a cheapest route over that link can change. So only the starts that have such a
// route are recomputed, each by Dijkstra's search among just the destinations that it has one to.
// If those searches would take longer, the same starts' rows are worked out in tiles instead.

import ./floyd
import ./matrix { Matrix, is_below, is_sum, unreachable }
import ./network { Inlet, Link, Network }
import ./tile

// A destination whose cost may rise. `was` is its old cost from the place that the link leaves.
type Target { place: Int, was: Int, inlets: List<Inlet>, outlets: List<Outlet> }

// A link to another target, which is given by its position in the list of targets.
type Outlet { target: Size, cost: Int }

// A target that's waiting in the search. They're taken in order of how much their cost has risen,
// and not of cost. The rise never shrinks along a route, so negative links do no harm.
type Waiting { rise: Int, target: Size }

// `link` is as it was before the change, which the network already has.
pub fn update(edit costs: Matrix, network: Network, link: Link) {
  starts = affected_starts(costs, link)
  if starts.is_empty() { return }

  // A destination that costs no more from the link's own start costs no more from anywhere. So that
  // row is tried first, which rules out most of the destinations if routes often tie.
  before = costs.row(link.from)
  suspects = affected_destinations(costs, link)
  after = recomputed_row(before, link.from, suspects, network)
  risen = suspects.filter(place => after[place] != before[place])
  if risen.is_empty() { return }

  // A link that some route is sure to undercut is left out of the searches, as most are in a dense
  // network. The first test is the one that doesn't miss the cache.
  to_fork = costs.column(link.from)
  targets = targets_at(risen, network, before, (inlet, to) => {
    (from, cost) = (inlet.from, inlet.cost)
    if after[to] != unreachable and is_below(to_fork[from], after[to], cost) { return false }
    direct = costs.row(from)[to]
    direct == cost or is_sum(to_fork[from], before[to], direct)
  })

  links = targets.sum(target => target.inlets.size + target.outlets.size)
  if are_tiles_faster(costs.places, starts.size, links) {
    floyd.solve_rows(edit costs, network, starts) catch _ {
      panic("a dearer link made a negative loop")
    }
  } else {
    costs.edit_rows(starts, (start, edit row) => recompute(edit row, start, link.from, targets))
  }
}

// Compares tiles with searching this many links from each start. A search takes about as long over
// one link as the tiles do over 64 stopovers, and setting tiles up is worth some 256 more starts.
fn are_tiles_faster(places: Size, starts: Size, links: Int) -> Bool {
  F64(starts + 256) * F64(places.round_up(tile.span)).powi(2) < 64.0 * F64(starts) * F64(links)
}

// Returns the new row of `fork`, the place that the changed link leaves.
fn recomputed_row(before: [Int], fork: Int, suspects: [Int], network: Network) -> List<Int> {
  var row = copy before
  for place in suspects { row[place] = unreachable }

  // No cost falls, so a link isn't needed if another way in beats it even at the old costs.
  var best = copy before
  for place in suspects { best[place] = cheapest_entry(row, network.inlets[place]) }
  targets = targets_at(suspects, network, before, (inlet, to) => {
    before[inlet.from] != unreachable and before[inlet.from] + inlet.cost <= best[to]
  })

  row.copy_from(before)
  recompute(edit row, fork, fork, targets)
  row
}

// Returns the places that have a cheapest route over the link.
fn affected_starts(costs: Matrix, link: Link) -> List<Int> {
  if link.from == link.to or costs.cost(link.from, link.to) != link.cost { return [] }
  costs.starts_where(row => is_sum(row[link.from], link.cost, row[link.to]))
}

// Returns the places that a cheapest route from the link's own start reaches by that link.
fn affected_destinations(costs: Matrix, link: Link) -> List<Int> {
  var places = List<Int>()
  whole = costs.row(link.from)
  for place, rest in costs.row(link.to) {
    if is_sum(rest, link.cost, whole[place]) and place != link.from { places.push(place) }
  }

  places
}

// Gathers the links that lead to these places, apart from those that `is_needed` rejects.
fn targets_at(
  places: [Int],
  network: Network,
  before: [Int],
  is_needed: fn(Inlet, Int) -> Bool,
) -> List<Target> {
  var targets = places.map(place => Target { place, was: before[place], inlets: [], outlets: [] })
  var position = List.filled(before.size, -1)
  for target, place in places { position[place] = target }

  for target, place in places {
    for inlet in network.inlets[place] {
      if not is_needed(inlet, place) { continue }
      targets[target].inlets.push(inlet)
      source = position[inlet.from]
      if source >= 0 {
        targets[source].outlets.push(Outlet { target, cost: inlet.cost })
      }
    }
  }

  targets
}

// Recomputes the costs in one start's row that may have relied on the link that leaves `fork`.
fn recompute(edit row: [Int], start: Int, fork: Int, targets: [Target]) {
  to_fork = row[fork]
  var stale = List<Size>()
  for at, target in targets {
    if row[target.place] == to_fork + target.was and target.place != start {
      row[target.place] = unreachable
      stale.push(at)
    }
  }

  // The search begins with the best way into each from the places whose costs still stand.
  entries = stale.map(at => cheapest_entry(row, targets[at].inlets))
  var queue = Heap<Waiting>()
  for at, cost in entries {
    if cost != unreachable { offer(edit row, edit queue, targets, stale[at], cost) }
  }

  while queue.pop(is_sooner) is some(next) {
    target = targets[next.target]
    cost = row[target.place]
    if next.rise != cost - target.was { continue }  // A cheaper way was found while it waited.
    for outlet in target.outlets {
      offer(edit row, edit queue, targets, outlet.target, cost + outlet.cost)
    }
  }
}

fn cheapest_entry(row: [Int], inlets: [Inlet]) -> Int {
  var best = unreachable
  for inlet in inlets {
    if row[inlet.from] != unreachable { best = min(best, row[inlet.from] + inlet.cost) }
  }

  best
}

inline fn offer(
  edit row: [Int],
  edit queue: Heap<Waiting>,
  targets: [Target],
  at: Size,
  cost: Int,
) {
  target = targets[at]
  if cost < row[target.place] {
    row[target.place] = cost
    queue.push(Waiting { rise: cost - target.was, target: at }, is_sooner)
  }
}

fn is_sooner(a: Waiting, b: Waiting) -> Bool { a.rise < b.rise }
