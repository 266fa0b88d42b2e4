// The plain models that the package is tested against. They call none of the package's code.

import ./center { Reach }
import ./network { Link }
import ./plan { Change }
import ./trial { Rise, Trial }

// Runs Bellman-Ford from one place. Returns none if a negative loop can be reached from there.
pub fn costs_from(places: Size, links: [Link], start: Int) -> List<Int?>? {
  var costs = List<Int?>.filled(places, none)
  costs[start] = 0
  for _ in 0..places {
    var has_changed = false
    for link in links {
      so_far = costs[link.from] else continue
      if costs[link.to] is some(known) and known <= so_far + link.cost { continue }
      costs[link.to] = so_far + link.cost
      has_changed = true
    }

    if not has_changed { return costs }
  }

  none
}

// Returns a row of costs for each start, or none if there's a negative loop.
pub fn all_costs(places: Size, links: [Link]) -> List<List<Int?>>? {
  var rows = List<List<Int?>>()
  for start in 0..places { rows.push(try costs_from(places, links, start)) }
  rows
}

// Returns the places that this one can both reach and be reached from.
pub fn group_of(rows: [List<Int?>], place: Int) -> List<Int> {
  List
    .filled_by(rows.size, other => other)
    .filter(other => rows[place][other] is not none and rows[other][place] is not none)
}

pub fn most_central(rows: [List<Int?>]) -> Reach? {
  reaches = List.filled_by(rows.size, place => {
    costs = rows[place].filter_map(cost => cost)
    Reach { place, count: costs.size, farthest: costs.max() else panic("a place reaches itself") }
  })

  reaches.min_by(it => (-group_of(rows, it.place).size, -it.count, it.farthest, it.place))
}

fn central_group(rows: [List<Int?>]) -> List<Int> {
  group_of(rows, most_central(rows)?.place else panic("there are places"))
}

// Returns what a trial should say of a plan that takes the costs from `before` to `after`.
pub fn trial_between(before: [List<Int?>], after: [List<Int?>]) -> Trial {
  var cheaper = 0, lost = 0, gained = 0, rises = List<Rise>()
  for from, row in before {
    for to, cost in row {
      match (cost, after[from][to]) {
        (some(was), some(now)) if now < was => cheaper += 1
        (some(was), some(now)) if now > was =>
          rises.push(Rise { from, to, before: was, after: now })
        (some(_), none) => lost += 1
        (none, some(_)) => gained += 1
        else => {}
      }
    }
  }

  worst_rise = rises.min_by(it => (it.before - it.after, it.from, it.to))
  kept = central_group(after)
  stranded = central_group(before).filter(place => not kept.has(place))
  Trial { cheaper, dearer: rises.size, lost, gained, worst_rise, stranded }
}

// Makes each change in turn, whether or not there's a negative loop.
pub fn links_after(links: [Link], plan: [Change]) -> List<Link> {
  var open = copy links
  for change in plan {
    match change {
      :set_link(link) => {
        open.retain(l => (l.from, l.to) != (link.from, link.to))
        open.push(link)
      }
      :close_link(from, to) => open.retain(l => (l.from, l.to) != (from, to))
      :close_place(place) => open.retain(l => l.from != place and l.to != place)
    }
  }

  open
}

// Returns a change for each link that's different in `after`, in order of start and then of end.
pub fn plan_between(places: Size, before: [Link], after: [Link]) -> List<Change> {
  var plan = List<Change>()
  now = direct_costs(places, after)
  for from, row in direct_costs(places, before) {
    for to, was in row {
      if now[from][to] == was { continue }
      plan.push(match now[from][to] {
        some(cost) => :set_link(Link { from, to, cost })
        none => :close_link(from, to)
      })
    }
  }

  plan
}

fn direct_costs(places: Size, links: [Link]) -> List<List<Int?>> {
  var rows = List.filled(places, List<Int?>.filled(places, none))
  for link in links {
    rows[link.from][link.to] = min(link.cost, rows[link.from][link.to] else link.cost)
  }

  rows
}

// Returns the links at their scaled costs, or none if any would be beyond `limit` in either sign.
pub fn scaled_links(links: [Link], percentage: Int, limit: Int) -> List<Link>? {
  var scaled = List<Link>()
  for link in links {
    hundredths = i128(link.cost.abs()) * percentage
    rounded = hundredths / 100 + if hundredths % 100 >= 50 { 1 } else { 0 }
    if rounded > limit { return none }
    scaled.push(Link { ..link, cost: link.cost.sign() * Int(rounded) })
  }

  scaled
}
