// The places and the one-way links between them.

// Places are numbered from 0.
pub data Link { from: Int, to: Int, cost: Int }

pub spec fn Link.joins(self, from: Int, to: Int) -> Bool { @from == from and @to == to }

// A link, as the place that it leads to keeps it.
pub data Inlet { from: Int, cost: Int }

pub type Network { pub readonly inlets: List<List<Inlet>> }
  claim every into_place in @inlets { is_in_order(into_place) }

// The inlets are in order of where they come from, with at most one from each place.
spec fn is_in_order(inlets: [Inlet]) -> Bool {
  every j in 0..inlets.size {
    every i in 0..j { inlets[i].from < inlets[j].from }
  }
}

pub spec fn Network.has(self, link: Link) -> Bool {
  0 <= link.to < @inlets.size and @inlets[link.to].has(Inlet { from: link.from, cost: link.cost })
}

// What `link_cost` returns, for any two numbers.
pub spec fn Network.cost_of(self, from: Int, to: Int) -> Int? {
  opaque

  claim every cost: Int {
    (result == cost)
      == (0 <= from <= Int.max_value()
        and 0 <= to <= Int.max_value()
        and @has(Link { from, to, cost }))
  }

  claim result is none
    or (0 <= from
      and 0 <= to < @inlets.size
      and any inlet in @inlets[to] { inlet.from == from and result == inlet.cost })
  claim if 0 <= to < @inlets.size and 0 <= from {
    every inlet in @inlets[to] {
      if inlet.from == from { result == inlet.cost }
    }
  }

  if not (0 <= from and 0 <= to < @inlets.size) { return none }
  @inlets[to].first_where(inlet => inlet.from == from)?.cost
}

pub spec fn Network.differs_only_at(self, other: Network, start: Int, end: Int) -> Bool {
  @place_count() == other.place_count()
    and 0 <= end < @place_count()
    and @inlets == other.inlets.with_item_at(end, @inlets[end])
    and every from in 0..@place_count() {
      every to in 0..@place_count() {
        (from == start and to == end) or @cost_of(from, to) == other.cost_of(from, to)
      }
    }
}

// It has no other links, and each of these is there unless a cheaper one joins the same places.
pub spec fn Network.is_made_of(self, links: [Link]) -> Bool {
  (every link: Link {
    if @has(link) { links.has(link) }
  })
    and every link in links {
      0 <= link.to < @inlets.size
        and any inlet in @inlets[link.to] { inlet.from == link.from and inlet.cost <= link.cost }
    }
}

// Of several links from one place to another, this keeps the cheapest.
pub fn Network.new(places: Size, links: [Link]) -> Network {
  claim result.place_count() == places and result.is_made_of(links)

  var inlets = with_room_for(places, links)
  for link in links {
    inlets[link.to].push(Inlet { from: link.from, cost: link.cost })
  }

  inlets.parallel_each((_, edit into_place) => {
    into_place.sort_by(inlet => (inlet.from, inlet.cost))
    into_place.dedup_by(inlet => inlet.from)
  })

  Network { inlets }
}

// Returns an empty list for each place, with just enough room for the links into it.
fn with_room_for(places: Size, links: [Link]) -> List<List<Inlet>> {
  claim result.size == places and every into_place in result { into_place.is_empty() }

  var counts = List.filled(places, 0)
  for link in links { counts[link.to] += 1 }
  counts.map(count => {
    var into_place = List<Inlet>()
    into_place.reserve_exact(count)
    into_place
  })
}

pub fn Network.place_count(self) -> Size { @inlets.size }

pub fn Network.link_count(self) -> Int { @inlets.sum(inlets => inlets.size) }

// Returns every link, in order of end and then of start.
pub fn Network.links(self) -> List<Link> {
  claim every link: Link { result.has(link) == @has(link) }

  var links = List<Link>()
  for to, inlets in @inlets {
    for inlet in inlets { links.push(Link { from: inlet.from, to, cost: inlet.cost }) }
  }

  links
}

pub fn Network.link_cost(self, from: Int, to: Int) -> Int? {
  claim every cost: Int { (result == cost) == @has(Link { from, to, cost }) }

  inlet = try @inlets[to].get(position(@inlets[to], from))
  if inlet.from == from { inlet.cost } else { none }
}

// Adds a link or changes its cost, and returns the cost that it had.
pub fn Network.put(edit self, link: Link) -> Int? {
  claim result == (old self).link_cost(link.from, link.to)
  claim every other: Link {
    @has(other)
      == if other.joins(link.from, link.to) { other == link } else { (old self).has(other) }
  }

  claim @differs_only_at(old self, link.from, link.to)
    and (link.from < 0 or @cost_of(link.from, link.to) == link.cost)

  was = @link_cost(link.from, link.to)
  edit into_place = @inlets[link.to]
  at = position(into_place, link.from)
  inlet = Inlet { from: link.from, cost: link.cost }
  if was is none { into_place.insert(at, inlet) } else { into_place[at] = inlet }
  was
}

// Removes a link and returns its cost, or returns none if there isn't one.
pub fn Network.remove(edit self, from: Int, to: Int) -> Int? {
  claim result == (old self).link_cost(from, to)
  claim every other: Link {
    @has(other) == ((old self).has(other) and not other.joins(from, to))
  }

  claim @differs_only_at(old self, from, to) and @cost_of(from, to) is none
  claim if result is none { identical(self, old self) }

  cost = try @link_cost(from, to)
  _ = @inlets[to].remove(position(@inlets[to], from))
  cost
}

// Removes the links between these pairs of places, and returns those that were open. It goes from
// the last, so that if they're in the order that they're kept, few others have to move up.
pub fn Network.remove_all(edit self, pairs: [(Int, Int)]) -> List<Link> {
  claim @is_without(result, old self)
  claim every link: Link {
    @has(link) == ((old self).has(link) and not pairs.has((link.from, link.to)))
  }

  var closed = List<Link>()
  closed.reserve(pairs.size)
  for (from, to) in reverse pairs {
    if @remove(from, to) is some(cost) { closed.push(Link { from, to, cost }) }
  }

  closed
}

// It's another network, with just these of its links closed.
pub spec fn Network.is_without(self, closed: [Link], other: Network) -> Bool {
  @place_count() == other.place_count()
    and (every link in closed { other.has(link) })
    and every link: Link { @has(link) == (other.has(link) and not closed.has(link)) }
}

// Returns the links into `to` that come from the places in `low..high`.
pub fn Network.inlets_between(self, to: Int, low: Int, high: Int) -> [Inlet] {
  @inlets[to][position(@inlets[to], low)..position(@inlets[to], high)]
}

// Returns the network of this place and the lower ones, without the links into this place.
pub fn Network.before_links_into(self, place: Int) -> Network {
  claim result.place_count() == place + 1
  claim every link: Link {
    if result.has(link) { @has(link) and link.from <= place }
  }

  var inlets = List.filled_by(place, to => copy @inlets_between(to, 0, place + 1))
  inlets.push([])
  Network { inlets }
}

// Returns where the inlet from this place is, or else where it belongs.
fn position(inlets: [Inlet], from: Int) -> Size {
  claim result <= inlets.size
  claim if is_in_order(inlets) {
    every at, inlet in inlets { (at < result) == (inlet.from < from) }
  }

  inlets.partition_point(inlet => inlet.from < from)
}

// Returns bounds on the cost of any route or loop that enters no place twice.
pub fn Network.cost_bounds(self) -> Bounds {
  claim result.is_of(self)

  var bounds = Bounds { lowest: 0, highest: 0 }
  for to in 0..@inlets.size {
    invariant bounds.lowest == -@inlets[..to].sum(inlets => depth_of(inlets))

    bounds.add(@bounds_into(to), 1)
  }

  bounds
}

// Returns one place's share of those bounds.
pub fn Network.bounds_into(self, to: Int) -> Bounds {
  claim result.is_share_of(self, to)

  var lowest = 0, highest = 0
  for inlet in @inlets[to] {
    lowest = min(lowest, inlet.cost)
    highest = max(highest, inlet.cost)
  }

  Bounds { lowest, highest }
}

pub data Bounds { lowest: Int, highest: Int }

pub spec fn Bounds.is_of(self, network: Network) -> Bool {
  @lowest == -network.inlets.sum(inlets => depth_of(inlets))
    and @highest == network.inlets.sum(inlets => height_of(inlets))
}

pub spec fn Bounds.is_share_of(self, network: Network, to: Int) -> Bool {
  0 <= to < network.inlets.size
    and @lowest == -depth_of(network.inlets[to])
    and @highest == height_of(network.inlets[to])
}

// How far the cheapest of these links is below 0.
pub spec fn depth_of(inlets: [Inlet]) -> Int {
  claim result >= 0 and every inlet in inlets { -inlet.cost <= result }

  last = inlets.last() else return 0
  max(depth_of(inlets[..inlets.size - 1]), -last.cost)
}

// How far the dearest is above it.
pub spec fn height_of(inlets: [Inlet]) -> Int {
  claim result >= 0 and every inlet in inlets { inlet.cost <= result }

  last = inlets.last() else return 0
  max(height_of(inlets[..inlets.size - 1]), last.cost)
}

pub fn Bounds.add(edit self, share: Bounds, times: Int) {
  @lowest += times * share.lowest
  @highest += times * share.highest
}
