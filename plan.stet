// A plan is a list of changes. This works out what they come to, once later ones have overridden
// earlier ones.

part proofs/plan

import ./network { Link, Network }

// Closing a place closes every link into or out of it.
pub type Change = set_link(Link) | close_link(Int, Int) | close_place(Int)

pub spec fn Change.is_within(self, places: Int) -> Bool {
  match self {
    :set_link(link) => 0 <= link.from < places and 0 <= link.to < places
    :close_link(from, to) => 0 <= from < places and 0 <= to < places
    :close_place(place) => 0 <= place < places
  }
}

// What the link between two places costs once each change has been made in turn, if it's open then.
pub spec fn cost_after(plan: [Change], network: Network, from: Int, to: Int) -> Int? {
  claim result is none or result == network.cost_of(from, to) or any change in plan {
    change is :set_link(link) and link.joins(from, to) and result == link.cost
  }

  last = plan.last() else return network.cost_of(from, to)
  match last {
    :set_link(link) if link.joins(from, to) => link.cost
    :close_link(start, end) if start == from and end == to => none
    :close_place(place) if place == from or place == to => none
    else => cost_after(plan[..plan.size - 1], network, from, to)
  }
}

// A link that ends up different. A cost of none means that it's closed. `at` is the position of the
// change that has the last word on it.
pub data Effect { from: Int, to: Int, was: Int?, now: Int?, at: Int }

pub fn Effect.reversed(self) -> Effect { Effect { ..self, was: @now, now: @was, at: -@at } }

// Returns the change that has this effect.
pub fn Effect.change(self) -> Change {
  cost = @now else return :close_link(@from, @to)
  :set_link(Link { from: @from, to: @to, cost })
}

// What the change at this position says that a link costs.
type Word { at: Int, cost: Int? }

// The last word on each link that a plan names, and where it last closes each place.
type LastWords { links: Map<(Int, Int), Word> = Map(), places: Map<Int, Int> = Map() }

// Returns the last word on a link, or none if the plan leaves it alone.
fn LastWords.on(self, from: Int, to: Int) -> Word? {
  var last = @links.get((from, to))
  for place in [from, to] {
    at = @places.get(place) else continue
    if last is some(word) and word.at > at { continue }
    last = Word { at, cost: none }
  }

  last
}

fn last_words(plan: [Change], network: ProofOnly<Network>) -> LastWords {
  proved require every change in plan { change.is_within(network.place_count()) }
  claim result.are_of(plan, network)

  var words = LastWords {}
  for at, change in plan {
    invariant words.are_of(plan[..at], network)

    match change {
      :set_link(link) => words.links[(link.from, link.to)] = Word { at, cost: link.cost }
      :close_link(from, to) => words.links[(from, to)] = Word { at, cost: none }
      :close_place(place) => words.places[place] = at
    }
  }

  words
}

// Returns the effects in the order that the network keeps its links, which is by end and then by
// start. With millions of links, any other order would miss the cache for each one.
pub fn effects_of(plan: [Change], network: Network) -> List<Effect> {
  proved require every change in plan { change.is_within(network.place_count()) }
  claim are_effects_of(result, plan, network) and are_in_order(result)

  words = last_words(plan, proof_only(network))
  pairs = touched_pairs(words, network)
  var effects = List<Effect>()
  for done, (from, to) in pairs {
    invariant every effect in effects {
      effect.is_of(plan, network) and any at in 0..done { pairs[at] == (effect.from, effect.to) }
    }

    invariant are_in_order(effects)
    invariant every at in 0..done { is_listed(pairs[at].0, pairs[at].1, effects, plan, network) }

    word = words.on(from, to) else panic("the plan touches this link")
    was = network.link_cost(from, to)
    if word.cost != was {
      effects.push(Effect { from, to, was, now: word.cost, at: word.at })
    }
  }

  prove every from: Int {
    every to: Int {
      pairs.has((from, to)) or cost_after(plan, network, from, to) == network.cost_of(from, to)
    }
  }

  effects
}

// Returns the ends of each link that's named, or that's open at a place that closes, by end.
fn touched_pairs(words: LastWords, network: Network) -> List<(Int, Int)> {
  claim every j in 0..result.size {
    every i in 0..j { (result[i].1, result[i].0) < (result[j].1, result[j].0) }
  }

  claim every pair in result { words.links.has(pair) or are_places(pair, network) }
  claim every pair, _ in words.links { result.has(pair) }
  claim every link: Link {
    if network.has(link) and (words.places.has(link.from) or words.places.has(link.to)) {
      result.has((link.from, link.to))
    }
  }

  var pairs = words.links.keys()
  if not words.places.is_empty() { pairs.append(pairs_at(words.places, network)) }
  pairs.sort_by(((from, to)) => (to, from))
  pairs.dedup()
  pairs
}

// Returns the ends of each open link into or out of these places.
fn pairs_at(places: Map<Int, Int>, network: Network) -> List<(Int, Int)> {
  claim every pair in result { are_places(pair, network) }
  claim every link: Link {
    if network.has(link) and (places.has(link.from) or places.has(link.to)) {
      result.has((link.from, link.to))
    }
  }

  is_wanted = List.filled_by(network.place_count(), place => places.has(place))
  var pairs = List<(Int, Int)>()
  for to, inlets in network.inlets {
    invariant every end in 0..to {
      every inlet in network.inlets[end] {
        if places.has(inlet.from) or places.has(end) { pairs.has((inlet.from, end)) }
      }
    }

    for inlet in inlets {
      invariant every pair in pairs { are_places(pair, network) }

      if is_wanted[inlet.from] or is_wanted[to] { pairs.push((inlet.from, to)) }
    }
  }

  pairs
}
