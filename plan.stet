// A plan is a list of changes. This works out what they come to, once later ones have overridden
// earlier ones.

import ./network { Link, Network }

// Closing a place closes every link into or out of it.
pub type Change = set_link(Link) | close_link(Int, Int) | close_place(Int)

// A link that ends up different. A cost of none means that it's closed. `at` is the position of the
// change that has the last word on it.
pub data Effect { from: Int, to: Int, was: Int?, now: Int?, at: Int }

pub fn Effect.reversed(self) -> Effect { Effect { ..self, was: @now, now: @was, at: -@at } }

// Returns the change that has this effect.
pub fn Effect.change(self) -> Change {
  cost = @now else return :close_link(@from, @to)
  :set_link(Link { from: @from, to: @to, cost })
}

// What the change at this position says that a link costs.
type Word { at: Int, cost: Int? }

// The last word on each link that a plan names, and where it last closes each place.
type LastWords { links: Map<(Int, Int), Word> = Map(), places: Map<Int, Int> = Map() }

// Returns the last word on a link, or none if the plan leaves it alone.
fn LastWords.on(self, from: Int, to: Int) -> Word? {
  var last = @links.get((from, to))
  for place in [from, to] {
    at = @places.get(place) else continue
    if last is some(word) and word.at > at { continue }
    last = Word { at, cost: none }
  }

  last
}

fn last_words(plan: [Change]) -> LastWords {
  var words = LastWords {}
  for at, change in plan {
    match change {
      :set_link(link) => words.links[(link.from, link.to)] = Word { at, cost: link.cost }
      :close_link(from, to) => words.links[(from, to)] = Word { at, cost: none }
      :close_place(place) => words.places[place] = at
    }
  }

  words
}

// Returns the effects in order of start and then of end. Each place must be in the network.
pub fn effects_of(plan: [Change], network: Network) -> List<Effect> {
  words = last_words(plan)
  var effects = List<Effect>()
  for (from, to) in touched_pairs(words, network) {
    word = words.on(from, to) else panic("the plan touches this link")
    was = network.link_cost(from, to)
    if word.cost != was {
      effects.push(Effect { from, to, was, now: word.cost, at: word.at })
    }
  }

  effects
}

// Returns the ends of each link that's named, or that's open at a place that closes, in order.
fn touched_pairs(words: LastWords, network: Network) -> List<(Int, Int)> {
  var pairs = words.links.keys()
  if not words.places.is_empty() {
    is_closed = List.filled_by(network.place_count(), place => words.places.has(place))
    for to, inlets in network.inlets {
      for inlet in inlets {
        if is_closed[inlet.from] or is_closed[to] { pairs.push((inlet.from, to)) }
      }
    }
  }

  pairs.sort()
  pairs.dedup()
  pairs
}
