// A test, which test/waits.sh runs.
//
// It makes calls that once took far too long, in the very networks that showed it. Each has to give
// the right answer within its limit. An argument picks one of them, and without any it's all.

import random
import routes { Change, Link, Rise, Table, Trial }
import ./timing { Tries, call_within }

const tries = Tries { count: 5, hopeless_ratio: 5, are_printed: true }

type Case = hub | flat_fare | distances | depot | refunds | raises | undo

fn main() {
  var chosen = Env.args().filter_map(arg => Case.from_name(arg.text()))
  if chosen.is_empty() { chosen = Case.all.list() }

  for case in chosen {
    match case {
      :hub => close_hub()
      :flat_fare => close_with_flat_fare()
      :distances => close_in_distances()
      :depot => close_depot()
      :refunds => route_with_refunds()
      :raises => raise_rungs()
      :undo => undo_streets()
    }
  }
}

fn close_hub() {
  var town =
    table_of(1024, (from, to) => if from == 528 or to == 528 { 20 } else { 10 * (from - to).abs() })
  check(town.cost(0, 1023) == 40)
  call_within("trying a hub's closure", 3s, tries, edit town, (edit it) => {
    check(
      it.try_plan([:close_place(528)]) == Trial {
        cheaper: 0,
        dearer: 1_037_350,
        lost: 2046,
        gained: 0,
        worst_rise: Rise { from: 0, to: 1023, before: 40, after: 10_230 },
        stranded: [528],
      }
    )
  })

  undo = apply_within("closing a hub", 3s, edit town, [:close_place(528)])
  check(town.cost(0, 1023) == 10_230 and town.cost(527, 529) == 20 and town.route(0, 528) is none)
  _ = town.apply_plan(undo)
  check(undo.size == 2046 and town.cost(0, 1023) == 40)
}

fn close_with_flat_fare() {
  var town = table_of(2048, (_, _) => 100), other = copy town
  check(apply_within("a place, with a flat fare", 3s, edit town, [:close_place(1056)]).size == 4094)
  check(town.cost(0, 2047) == 100 and town.route(0, 1056) is none and town.route(1056, 0) is none)

  three = [5, 1056, 2047].map(place => Change.close_place(place))
  check(apply_within("three places, with a flat fare", 3s, edit other, three).size == 12_276)
  check(other.cost(0, 2046) == 100)
}

fn close_in_distances() {
  var town = table_of(64 * 64, (from, to) => 10 * blocks_between(from, to, 64))
  undo = apply_within("a place, in a table of distances", 10s, edit town, [:close_place(2080)])
  check(undo.size == 8190 and town.cost(0, 4095) == 1260 and town.cost(2079, 2081) == 20)
  check(town.route(0, 2080) is none)
}

fn close_depot() {
  spokes = links_of(4901, (from, to) => if from == 4900 or to == 4900 { 20 } else { none })
  var one_by_one = spokes.map(link => Change.close_link(link.from, link.to)), rng = random.new(1)
  (links, in_order) = (grid() + spokes, copy one_by_one)
  rng.shuffle(edit one_by_one)
  for plan in [[Change.close_place(4900)].list(), in_order, one_by_one] {
    var town = Table(4901, links)
    check(town.cost(0, 4899) == 40)
    check(apply_within("closing a depot", 2s, edit town, plan).size == 9800)
    check(town.cost(0, 4899) == 1380)
  }
}

// Each step forward costs the same, and going back refunds it, so every loop totals 0.
fn route_with_refunds() {
  for step in [1, 0] {
    var stairs =
      table_of(4096, (from, to) => if to <= from + 1 { (to - from) * step } else { none })
    call_within("a route of steps at {step}", 200ms, tries, edit stairs, (edit it) => {
      up = it.route(0, 4095) else panic("there's a way up")
      check(up.places() == List.filled_by(4096, place => place) and up.cost == 4095 * step)
    })

    check(stairs.route(4095, 0)?.links == [Link { from: 4095, to: 0, cost: -4095 * step }])
  }
}

fn raise_rungs() {
  ladder = table_of(4096, (from, to) => match to - from {
    1 => 1
    gap if gap > 1 => 2 * gap
    else => none
  })

  check(ladder.cost(0, 4095) == 4095)
  for count in [64, 65] {
    var table = copy ladder
    plan = List.filled_by(count, at => {
      Change.set_link(Link { from: 62 * at + 62, to: 62 * at + 63, cost: 2 })
    })

    _ = apply_within("raising {count} costs", 6s, edit table, plan)
    check(table.cost(0, 4095) == 4095 + count)
  }
}

fn undo_streets() {
  var town = Table(4900, [])
  undo = town.apply_plan(grid().map(link => Change.set_link(link)))
  check(undo.size == 19_320 and town.cost(0, 4899) == 1380)
  _ = apply_within("undoing a town's streets", 2s, edit town, undo)
  check(every from in 0..4900 {
    every to in 0..4900 { from == to or town.cost(from, to) is none }
  })
}

fn blocks_between(from: Int, to: Int, side: Int) -> Int {
  (from / side - to / side).abs() + (from % side - to % side).abs()
}

fn grid() -> List<Link> {
  links_of(70 * 70, (from, to) => if blocks_between(from, to, 70) == 1 { 10 } else { none })
}

fn links_of(places: Size, cost_of: fn(Int, Int) -> Int?) -> List<Link> {
  var links = List<Link>()
  for from in 0..places {
    for to in 0..places {
      if from != to and cost_of(from, to) is some(cost) { links.push(Link { from, to, cost }) }
    }
  }

  links
}

fn table_of(places: Size, cost_of: fn(Int, Int) -> Int?) -> Table {
  Table(places, links_of(places, cost_of))
}

// Returns the plan's undo.
fn apply_within(name: Str, limit: Duration, edit table: Table, plan: [Change]) -> List<Change> {
  var undo = List<Change>()
  call_within(name, limit, tries, edit table, (edit it) => { undo = it.apply_plan(plan) })
  undo
}

fn check(is_right: Bool) {
  if not is_right { panic("an answer is wrong") }
}
