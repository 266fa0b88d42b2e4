// Calls that once took far too long, in the very networks that showed it. Each has to give the
// right answer within its limit. An argument picks one of them, and without any it's all.

import routes { Link, Problem, Table }

type Case = refunds

fn main() {
  var chosen = Env.args().filter_map(arg => Case.from_name(arg.text()))
  if chosen.is_empty() { chosen = Case.all.list() }

  for case in chosen {
    match case {
      :refunds => route_with_refunds()
    }
  }
}

// Each step forward costs the same, and going back refunds it, so every loop totals 0.
fn route_with_refunds() {
  for step in [1, 0] {
    var stairs =
      table_of(4096, (from, to) => if to <= from + 1 { (to - from) * step } else { none })
    within("a route of steps at {step}", 200ms, edit stairs, (edit it) => {
      up = it.route(0, 4095) else panic("there's a way up")
      check(up.places() == List.filled_by(4096, place => place) and up.cost == 4095 * step)
    })

    check(stairs.route(4095, 0)?.links == [Link { from: 4095, to: 0, cost: -4095 * step }])
  }
}

fn table_of(places: Size, cost_of: fn(Int, Int) -> Int?) -> Table {
  var links = List<Link>()
  for from in 0..places {
    for to in 0..places {
      if from != to and cost_of(from, to) is some(cost) { links.push(Link { from, to, cost }) }
    }
  }

  Table(places, links)
}

// The machine may be busy, so a call that's too slow gets more tries, unless it's far too slow.
fn within(name: Str, limit: Duration, edit paths: Table, call: fn(edit Table) fails Problem) {
  for _ in 0..5 {
    var tried = copy paths
    start = Clock.monotonic()
    call(edit tried)
    time = Clock.monotonic() - start
    Console.print("{name.pad_end(40)} {time}, of {limit}")
    if time > limit * 5 { break }
    if time > limit { continue }

    paths = tried
    return
  }

  panic("a call is too slow")
}

fn check(is_right: Bool) {
  if not is_right { panic("an answer is wrong") }
}
