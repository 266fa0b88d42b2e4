// The places and the one-way links between them.

// Places are numbered from 0.
pub data Link { from: Int, to: Int, cost: Int }

// A link, as the place that it leads to keeps it.
pub data Inlet { from: Int, cost: Int }

// Each place's inlets are in order of where they come from, with at most one from each place.
pub type Network { pub readonly inlets: List<List<Inlet>> }

// Of several links from one place to another, this keeps the cheapest.
pub fn Network.new(places: Size, links: [Link]) -> Network {
  var inlets = List.filled(places, List<Inlet>())
  for link in links {
    inlets[link.to].push(Inlet { from: link.from, cost: link.cost })
  }

  inlets.parallel_each((_, edit into_place) => {
    into_place.sort_by(inlet => (inlet.from, inlet.cost))
    into_place.dedup_by(inlet => inlet.from)
  })

  Network { inlets }
}

pub fn Network.place_count(self) -> Size { @inlets.size }

pub fn Network.link_cost(self, from: Int, to: Int) -> Int? {
  inlet = try @inlets[to].get(position(@inlets[to], from))
  if inlet.from == from { inlet.cost } else { none }
}

// Adds a link or changes its cost, and returns the cost that it had.
pub fn Network.put(edit self, link: Link) -> Int? {
  was = @link_cost(link.from, link.to)
  edit into_place = @inlets[link.to]
  at = position(into_place, link.from)
  inlet = Inlet { from: link.from, cost: link.cost }
  if was is none { into_place.insert(at, inlet) } else { into_place[at] = inlet }
  was
}

// Removes a link and returns its cost, or returns none if there isn't one.
pub fn Network.remove(edit self, from: Int, to: Int) -> Int? {
  cost = try @link_cost(from, to)
  _ = @inlets[to].remove(position(@inlets[to], from))
  cost
}

// Returns the links into `to` that come from the places in `low..high`.
pub fn Network.inlets_between(self, to: Int, low: Int, high: Int) -> [Inlet] {
  @inlets[to][position(@inlets[to], low)..position(@inlets[to], high)]
}

// Returns the network of this place and the lower ones, without the links into this place.
pub fn Network.before_links_into(self, place: Int) -> Network {
  var inlets = List.filled_by(place, to => copy @inlets_between(to, 0, place + 1))
  inlets.push([])
  Network { inlets }
}

// Returns where the inlet from this place is, or else where it belongs.
fn position(inlets: [Inlet], from: Int) -> Size {
  inlets.partition_point(inlet => inlet.from < from)
}

// Returns bounds on the cost of any route or loop that enters no place twice.
pub fn Network.cost_bounds(self) -> (Int, Int) {
  var lowest = 0, highest = 0
  for into_place in @inlets {
    var cheapest = 0, dearest = 0
    for inlet in into_place {
      cheapest = min(cheapest, inlet.cost)
      dearest = max(dearest, inlet.cost)
    }

    lowest += cheapest
    highest += dearest
  }

  (lowest, highest)
}
