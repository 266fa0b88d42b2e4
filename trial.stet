// Compares the costs before a plan with those after it. The two tables may have different layouts
// and widths of cell.

import parallel
import ./center { Reach }
import ./network { Network }
import ./paths { Paths }
import ./route { unreachable }

// What a plan would do. The counts are of pairs of a start and a destination.
pub data Trial {
  // These two only count pairs that have a route both before and after.
  cheaper: Size,
  dearer: Size,
  lost: Size,
  gained: Size,
  // Of pairs that rise as much, it's the one with the lowest start, and then destination.
  worst_rise: Rise?,
  // The places that were in the most central place's group and no longer are, in order of number.
  stranded: List<Int>,
}

// A pair that gets dearer, with its two costs.
pub data Rise { from: Int, to: Int, before: Int, after: Int }

pub fn Rise.amount(self) -> Int { @after - @before }

// What becomes of one start's pairs.
type Tally { cheaper: Size, dearer: Size, lost: Size, gained: Size, worst_rise: Rise? }

pub fn compare(
  before: Paths,
  after: Paths,
  old_links: ProofOnly<Network>,
  new_links: ProofOnly<Network>,
) -> Trial {
  proved require before.is_sound(old_links) and after.is_sound(new_links)

  centers = (before.most_central(old_links), after.most_central(new_links))
  places = before.layout.slots.size
  rows = parallel.filled_by(
    places,
    from => tally_of(from, before.plain_row(from, old_links), after.plain_row(from, new_links)),
  )
  Trial {
    cheaper: rows.sum(row => row.cheaper),
    dearer: rows.sum(row => row.dearer),
    lost: rows.sum(row => row.lost),
    gained: rows.sum(row => row.gained),
    worst_rise: rows.filter_map(row => row.worst_rise).min_by(rise => (-rise.amount(), rise.from)),
    stranded: List
      .filled_by(places, place => place)
      .filter(place => is_with(before, centers.0, place) and not is_with(after, centers.1, place)),
  }
}

fn tally_of(from: Int, before: [Int], after: [Int]) -> Tally {
  require before.size == after.size

  var tally = Tally { cheaper: 0, dearer: 0, lost: 0, gained: 0, worst_rise: none }, most = 0
  for to, was in before {
    now = after[to]
    if now == was { continue }
    if now == unreachable {
      tally.lost += 1
    } else if was == unreachable {
      tally.gained += 1
    } else {
      tally.cheaper += Int(now < was)
      tally.dearer += Int(now > was)
      if now - was > most {
        most = now - was
        tally.worst_rise = Rise { from, to, before: was, after: now }
      }
    }
  }

  tally
}

// Whether a place is in the center's group.
fn is_with(paths: Paths, center: Reach?, place: Int) -> Bool {
  center is some(best)
    and paths.cost(best.place, place) is not none
    and paths.cost(place, best.place) is not none
}
