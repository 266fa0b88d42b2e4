// How the right costs follow a change to the graph, and what bounds them. It's only for the proofs.

import ./graph {
  Graph, at_most, has_first_link, joined, lesser, link_is_a_route, no_detour_helps, no_link_helps,
  settled_is_lowest, staying_is_free,
}

// The graph before and after a change to the link between two places.
pub spec data Edit { before: Graph, after: Graph, from: Int, to: Int }

pub spec fn Edit.was(self) -> Int? { @before.link(@from, @to) }

pub spec fn Edit.now(self) -> Int? { @after.link(@from, @to) }

// Nothing else changed, and there's no negative loop before it or by way of the new link.
pub spec fn Edit.is_valid(self) -> Bool {
  @before.differs_only_at(@after, @from, @to)
    and @before.has(@from)
    and @before.has(@to)
    and @before.is_calm()
    and at_most(0, joined(@now(), @before.cost(@to, @from)))
}

// The cost of going to the link, over it at this cost, and on, by the routes from before.
pub spec fn Edit.over(self, link: Int?, start: Int, end: Int) -> Int? {
  joined(@before.cost(start, @from), joined(link, @before.cost(@to, end)))
}

// Whether a cheapest route between these places took the link, as it was.
pub spec fn Edit.is_taken(self, start: Int, end: Int) -> Bool {
  @before.cost(start, end) is not none and @over(@was(), start, end) == @before.cost(start, end)
}

// A route that only took it as part of a loop didn't need it.
pub spec fn Edit.matters(self, start: Int, end: Int) -> Bool {
  @is_taken(start, end) and end != @from and @to != @from
}

// What a route would cost if the link were there at both its old and its new cost.
pub spec fn Edit.best(self, start: Int, end: Int) -> Int? {
  lesser(@before.cost(start, end), @over(@now(), start, end))
}

proof fn best_is_settled(edited: Edit, a: Int, b: Int, end: Int) {
  require edited.is_valid()
  claim at_most(edited.best(a, end), joined(edited.after.link(a, b), edited.best(b, end)))

  if a == edited.from and b == edited.to {
    staying_is_free(edited.before, edited.before.size(), a)
  } else {
    no_link_helps(edited.before, a, b, end)
    no_link_helps(edited.before, a, b, edited.from)
  }
}

proof fn best_is_lowest(edited: Edit, stops: Int, start: Int, end: Int) {
  require edited.is_valid(), 0 <= stops
  claim at_most(edited.best(start, end), edited.after.via(stops, start, end))
  claim if start == end { at_most(0, edited.after.via(stops, start, end)) }

  prove every a in 0..edited.after.size() {
    every b in 0..edited.after.size() {
      at_most(edited.best(a, end), joined(edited.after.link(a, b), edited.best(b, end)))
    }
  } by {
    best_is_settled(edited, a, b, end)
  }

  settled_is_lowest(edited.after, a => edited.best(a, end), stops, start, end)
  if edited.before.has(end) { staying_is_free(edited.before, edited.before.size(), end) }
}

pub proof fn edit_keeps_calm(edited: Edit) {
  require edited.is_valid()
  claim edited.after.is_calm()

  prove every stop in 0..edited.after.size() { at_most(0, edited.after.via(stop, stop, stop)) } by {
    best_is_lowest(edited, stop, stop, stop)
  }
}

// A route gets no dearer, unless the link does and the route relied on it.
proof fn keeps_route(edited: Edit, start: Int, end: Int) {
  require edited.is_valid(), edited.after.is_calm()
  require at_most(edited.now(), edited.was()) or not edited.matters(start, end)
  decreases edited.before.steps(start, end)
  claim at_most(edited.after.cost(start, end), edited.before.cost(start, end))

  if edited.before.cost(start, end) is not none {
    staying_is_free(edited.before, edited.before.size(), start)
    staying_is_free(edited.after, edited.after.size(), start)
    if start != end {
      next = edited.before.next(start, end)
      has_first_link(edited.before, start, end)
      no_link_helps(edited.before, start, next, edited.from)
      no_link_helps(edited.before, edited.from, edited.to, end)
      no_detour_helps(edited.before, start, edited.from, end)
      keeps_route(edited, next, end)
      no_link_helps(edited.after, start, next, end)
    }
  }
}

pub proof fn after_cheaper(edited: Edit, start: Int, end: Int) {
  require edited.is_valid(), at_most(edited.now(), edited.was())
  claim edited.after.cost(start, end) == edited.best(start, end)

  edit_keeps_calm(edited)
  best_is_lowest(edited, edited.after.size(), start, end)
  keeps_route(edited, start, end)
  keeps_route(edited, start, edited.from)
  no_link_helps(edited.after, edited.from, edited.to, end)
  no_detour_helps(edited.after, start, edited.from, end)
}

pub proof fn after_dearer(edited: Edit, start: Int, end: Int) {
  require edited.is_valid(), at_most(edited.was(), edited.now())
  claim at_most(edited.before.cost(start, end), edited.after.cost(start, end))
  claim edited.matters(start, end)
    or edited.after.cost(start, end) == edited.before.cost(start, end)

  edit_keeps_calm(edited)
  best_is_lowest(edited, edited.after.size(), start, end)
  no_link_helps(edited.before, edited.from, edited.to, end)
  no_detour_helps(edited.before, start, edited.from, end)
  if not edited.matters(start, end) { keeps_route(edited, start, end) }
}

// The graph before and after any number of links have closed or become dearer.
pub spec data Setback { before: Graph, after: Graph }

pub spec fn Setback.is_valid(self) -> Bool {
  @before.size() == @after.size() and @before.is_calm() and every from in 0..@before.size() {
    every to in 0..@before.size() { at_most(@before.link(from, to), @after.link(from, to)) }
  }
}

// Whether a cheapest route from this start took one of those links.
pub spec fn Setback.affects(self, start: Int) -> Bool {
  opaque

  claim if result { @before.has(start) }

  any from in 0..@before.size() {
    any to in 0..@before.size() { @is_taken(from, to, start) }
  }
}

// Whether this is one of them, and a cheapest route from the start to its far end took it.
spec fn Setback.is_taken(self, from: Int, to: Int, start: Int) -> Bool {
  @before.link(from, to) != @after.link(from, to)
    and @before.cost(start, to) is not none
    and joined(@before.cost(start, from), @before.link(from, to)) == @before.cost(start, to)
}

// Whether a cheapest route between these places took one of them.
pub spec fn Setback.touches(self, start: Int, end: Int) -> Bool {
  opaque

  any from in 0..@before.size() {
    any to in 0..@before.size() { @is_between(from, to, start, end) }
  }
}

spec fn Setback.is_between(self, from: Int, to: Int, start: Int, end: Int) -> Bool {
  rest = joined(@before.link(from, to), @before.cost(to, end))
  @before.link(from, to) != @after.link(from, to)
    and @before.cost(start, end) is not none
    and joined(@before.cost(start, from), rest) == @before.cost(start, end)
}

pub proof fn touching_affects(setback: Setback, start: Int, end: Int) {
  require setback.before.is_calm()
  claim if setback.touches(start, end) { setback.affects(start) }

  prove every from in 0..setback.before.size() {
    every to in 0..setback.before.size() {
      if setback.is_between(from, to, start, end) { setback.is_taken(from, to, start) }
    }
  } by {
    link_is_a_route(setback.before, setback.before.size(), from, to)
    no_detour_helps(setback.before, start, from, to)
    no_detour_helps(setback.before, start, to, end)
  }
}

// A cheapest route that begins with a changed link, or goes on by a route that took one, took one.
pub proof fn touches_from(setback: Setback, start: Int, next: Int, end: Int) {
  spec graph = setback.before

  require graph.is_calm()

  claim if graph.cost(start, end) is not none
      and joined(graph.link(start, next), graph.cost(next, end)) == graph.cost(start, end)
      and (graph.link(start, next) != setback.after.link(start, next)
        or setback.touches(next, end)) {
    setback.touches(start, end)
  }

  if graph.has(start) { staying_is_free(graph, graph.size(), start) }
  prove if graph.cost(start, end) is not none
      and joined(graph.link(start, next), graph.cost(next, end)) == graph.cost(start, end) {
    (graph.link(start, next) == setback.after.link(start, next)
        or setback.is_between(start, next, start, end))
      and every from in 0..graph.size() {
        every to in 0..graph.size() {
          if setback.is_between(from, to, next, end) { setback.is_between(from, to, start, end) }
        }
      }
  } by {
    prove every from in 0..graph.size() {
      every to in 0..graph.size() {
        if setback.is_between(from, to, next, end) { setback.is_between(from, to, start, end) }
      }
    } by {
      no_link_helps(graph, start, next, from)
      no_link_helps(graph, from, to, end)
      no_detour_helps(graph, start, from, end)
    }
  }
}

pub proof fn costs_no_less(setback: Setback, stops: Int, from: Int, to: Int) {
  require setback.is_valid(), 0 <= stops
  decreases stops
  claim at_most(setback.before.via(stops, from, to), setback.after.via(stops, from, to))

  if stops > 0 {
    costs_no_less(setback, stops - 1, from, to)
    costs_no_less(setback, stops - 1, from, stops - 1)
    costs_no_less(setback, stops - 1, stops - 1, to)
  }
}

pub proof fn setback_keeps_calm(setback: Setback) {
  require setback.is_valid()
  claim setback.after.is_calm()

  prove every stop in 0..setback.after.size() {
    at_most(0, setback.after.via(stop, stop, stop))
  } by {
    costs_no_less(setback, stop, stop, stop)
  }
}

pub spec fn Edit.setback(self) -> Setback { Setback { before: @before, after: @after } }

pub proof fn taking_affects(edited: Edit, start: Int) {
  require edited.is_valid(), edited.was() != edited.now()
  claim edited.setback().affects(start) == edited.is_taken(start, edited.to)

  staying_is_free(edited.before, edited.before.size(), edited.to)
}

// A change of heights has no effect on whom a setback affects.
pub proof fn affects_as_before(was: Setback, now: Setback, falls: [Int], start: Int) {
  require is_lowered(was.before, now.before, falls), is_lowered(was.after, now.after, falls)
  claim if was.affects(start) { now.affects(start) }

  prove every from in 0..falls.size {
    every to in 0..falls.size {
      if was.is_taken(from, to, start) { now.is_taken(from, to, start) }
    }
  } by {
    after_lowering(was.before, now.before, falls, falls.size, start, from)
    after_lowering(was.before, now.before, falls, falls.size, start, to)
  }
}

// Each place has fallen by some amount, so links into it count for more and those out of it less.
pub spec fn is_lowered(before: Graph, after: Graph, falls: [Int]) -> Bool {
  before.size() == after.size() == falls.size and every a in 0..falls.size {
    every b in 0..falls.size {
      after.link(a, b) == joined(before.link(a, b), falls[b] - falls[a])
    }
  }
}

pub proof fn after_lowering(
  before: Graph,
  after: Graph,
  falls: [Int],
  stops: Int,
  from: Int,
  to: Int,
) {
  require is_lowered(before, after, falls),
    0 <= stops <= falls.size,
    before.has(from),
    before.has(to)
  decreases stops
  claim after.via(stops, from, to) == joined(before.via(stops, from, to), falls[to] - falls[from])

  if stops > 0 {
    after_lowering(before, after, falls, stops - 1, from, to)
    after_lowering(before, after, falls, stops - 1, from, stops - 1)
    after_lowering(before, after, falls, stops - 1, stops - 1, to)
  }
}

pub proof fn lowering_keeps_calm(before: Graph, after: Graph, falls: [Int]) {
  require is_lowered(before, after, falls), before.is_calm()
  claim after.is_calm()

  prove every stop in 0..after.size() { at_most(0, after.via(stop, stop, stop)) } by {
    after_lowering(before, after, falls, stop, stop, stop)
  }
}
