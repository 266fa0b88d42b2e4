// Compares the costs before a plan with those after it. The two tables may have different layouts
// and widths of cell.

part proofs/trial

import parallel
import ./center { Reach, is_center, leads }
import ./network { Network }
import ./paths { Paths, cost_is_right }
import ./route { costs_in, unreachable }

// What a plan would do. The counts are of pairs of a start and a destination.
pub data Trial {
  // These two only count pairs that have a route both before and after.
  cheaper: Size,
  dearer: Size,
  lost: Size,
  gained: Size,
  // Of pairs that rise as much, it's the one with the lowest start, and then destination.
  worst_rise: Rise?,
  // The places that were in the most central place's group and no longer are, in order of number.
  stranded: List<Int>,
}

// A pair that gets dearer, with its two costs.
pub data Rise { from: Int, to: Int, before: Int, after: Int }

pub fn Rise.amount(self) -> Int { @after - @before }

// What becomes of one start's pairs.
type Tally { cheaper: Size, dearer: Size, lost: Size, gained: Size, worst_rise: Rise? }

pub fn compare(
  before: Paths,
  after: Paths,
  old_links: ProofOnly<Network>,
  new_links: ProofOnly<Network>,
) -> Trial {
  proved require before.is_sound(old_links) and after.is_sound(new_links)
  proved require old_links.place_count() == new_links.place_count()
  claim result.describes(before.right_costs(old_links), after.right_costs(new_links))

  spec (was, now) = (before.right_costs(old_links), after.right_costs(new_links))
  rows = parallel.filled_by(
    before.layout.slots.size,
    from => tally_of(from, before.plain_row(from, old_links), after.plain_row(from, new_links)),
  )

  worst_rise = worst_of(rows)
  proof counts_add_up(rows, was, now)

  Trial {
    cheaper: rows.sum(row => row.cheaper),
    dearer: rows.sum(row => row.dearer),
    lost: rows.sum(row => row.lost),
    gained: rows.sum(row => row.gained),
    worst_rise,
    stranded: stranded_places(before, after, old_links, new_links),
  }
}

fn worst_of(rows: [Tally]) -> Rise? {
  claim is_worst_of(result, rows)

  rows.filter_map(row => row.worst_rise).min_by(rise => (-rise.amount(), rise.from))
}

fn tally_of(from: Int, before: [Int], after: [Int]) -> Tally {
  require before.size == after.size
  claim result.describes(from, costs_in(before), costs_in(after), before.size)

  var tally = Tally { cheaper: 0, dearer: 0, lost: 0, gained: 0, worst_rise: none }, most = 0
  for to, was in before {
    invariant tally.describes(from, costs_in(before), costs_in(after), to)
    invariant most == if tally.worst_rise is some(rise) { rise.after - rise.before } else { 0 }

    now = after[to]
    if now == was { continue }
    if now == unreachable {
      tally.lost += 1
    } else if was == unreachable {
      tally.gained += 1
    } else {
      tally.cheaper += Int(now < was)
      tally.dearer += Int(now > was)
      if now - was > most {
        most = now - was
        tally.worst_rise = Rise { from, to, before: was, after: now }
      }
    }
  }

  tally
}

fn stranded_places(
  before: Paths,
  after: Paths,
  old_links: ProofOnly<Network>,
  new_links: ProofOnly<Network>,
) -> List<Int> {
  proved require before.is_sound(old_links) and after.is_sound(new_links)
  proved require old_links.place_count() == new_links.place_count()
  spec was = before.right_costs(old_links)
  spec now = after.right_costs(new_links)
  claim are_stranded(result, was, now)

  (was_in, is_in) = (central_group(before, old_links), central_group(after, new_links))
  var stranded = List<Int>()
  for place in 0..was_in.size {
    invariant stranded == range_list(0, place).filter(done => is_stranded(done, was, now))

    if was_in[place] and not is_in[place] { stranded.push(place) }
  }

  stranded
}

// Returns whether each place is in the most central place's group.
fn central_group(paths: Paths, network: ProofOnly<Network>) -> List<Bool> {
  spec rows = paths.right_costs(network)
  proved require paths.is_sound(network)
  claim result.size == rows.size
    and every place, is_in in result { is_in == is_central(place, rows) }

  best = paths.most_central(network) else return []
  prove every place in 0..rows.size {
    is_central(place, rows)
      == (paths.cost(best.place, place) is not none and paths.cost(place, best.place) is not none)
  } by {
    cost_is_right(paths, network, best.place, place)
    cost_is_right(paths, network, place, best.place)
  }

  List.filled_by(paths.layout.slots.size, place => {
    paths.cost(best.place, place) is not none and paths.cost(place, best.place) is not none
  })
}

// `before` and `after` have the costs from each place.
pub spec fn Trial.describes(self, before: [List<Int?>], after: [List<Int?>]) -> Bool {
  @cheaper == pairs_that(:cheaper, before, after)
    and @dearer == pairs_that(:dearer, before, after)
    and @lost == pairs_that(:lost, before, after)
    and @gained == pairs_that(:gained, before, after)
    and is_worst(@worst_rise, before, after)
    and are_stranded(@stranded, before, after)
}

spec type Fate = cheaper | dearer | lost | gained | same

// What becomes of one destination, given its start's costs.
spec fn fate_of(to: Int, before: [Int?], after: [Int?]) -> Fate {
  match (before.get(to) else none, after.get(to) else none) {
    (some(was), some(now)) if now < was => :cheaper
    (some(was), some(now)) if now > was => :dearer
    (some(_), none) => :lost
    (none, some(_)) => :gained
    else => :same
  }
}

spec fn pairs_that(fate: Fate, before: [List<Int?>], after: [List<Int?>]) -> Int {
  range_list(0, before.size)
    .sum(from => ends_that(fate, before[from], after.get(from) else [], before.size))
}

// Counts those below `end`.
spec fn ends_that(fate: Fate, before: [Int?], after: [Int?], end: Int) -> Int {
  range_list(0, end).count(to => fate_of(to, before, after) == fate)
}

spec fn is_worst(worst: Rise?, before: [List<Int?>], after: [List<Int?>]) -> Bool {
  (if worst is some(rise) {
    rise.is_real(before.get(rise.from) else [], after.get(rise.from) else [])
  })
    and every from, row in before {
      every to in 0..before.size { is_no_worse(from, to, row, after.get(from) else [], worst) }
    }
}

spec fn Rise.is_real(self, before: [Int?], after: [Int?]) -> Bool {
  fate_of(@to, before, after) is :dearer and before[@to] == @before and after[@to] == @after
}

// If this pair gets dearer, it rises less than the worst, or as much and doesn't come before it.
spec fn is_no_worse(from: Int, to: Int, before: [Int?], after: [Int?], worst: Rise?) -> Bool {
  if fate_of(to, before, after) is not :dearer { return true }
  rise = worst else return false
  amount = (after[to] else 0) - (before[to] else 0)
  amount < rise.after - rise.before
    or (amount == rise.after - rise.before and (rise.from, rise.to) <= (from, to))
}

spec fn are_stranded(places: [Int], before: [List<Int?>], after: [List<Int?>]) -> Bool {
  places == range_list(0, before.size).filter(place => is_stranded(place, before, after))
}

spec fn is_stranded(place: Int, before: [List<Int?>], after: [List<Int?>]) -> Bool {
  is_central(place, before) and not is_central(place, after)
}

// Whether a place is in the most central place's group.
spec fn is_central(place: Int, rows: [List<Int?>]) -> Bool {
  opaque

  any best: Reach {
    is_center(best, rows) and leads(rows, best.place, place) and leads(rows, place, best.place)
  }
}
