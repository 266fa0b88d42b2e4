// The places that one of Dijkstra's searches has yet to take. Unlike a `Heap`, it has each just
// once, however often its key falls. In a dense network that can be once for every link.

const absent = Int.max_value()

// The second half of `keys` is by place, and each key before that is the lesser of two later ones.
pub type Queue { keys: List<Int> } where keys.size >= 2 and keys.size % 2 == 0
  claim every at in 1..@keys.size / 2 { is_settled(@keys, at) }

spec fn is_settled(keys: [Int], at: Int) -> Bool {
  0 < at and 2 * at + 1 < keys.size and keys[at] == min(keys[2 * at], keys[2 * at + 1])
}

pub spec fn Queue.has(self, place: Int) -> Bool {
  0 <= place < @keys.size / 2 and @keys[@keys.size / 2 + place] != absent
}

pub fn Queue.new(places: Size) -> Queue {
  claim every place: Int { not result.has(place) }

  Queue { keys: List.filled(2 * max(places, 1), absent) }
}

// Adds a place, or lowers its key. A key that's no lower than the one that it has is ignored.
pub inline fn Queue.offer(edit self, place: Int, key: Int) {
  require 0 <= place < @keys.size / 2, key < absent
  claim every other: Int { @has(other) == (other == place or (old self).has(other)) }

  leaf = @keys.size / 2 + place
  var at = leaf
  while at > 0 and key < @keys[at] {
    decreases at
    invariant at == leaf or (at < @keys.size / 2 and @keys[leaf] == key)

    invariant every other in 1..@keys.size / 2 {
      if other == at {
        min(@keys[at], key) == min(@keys[2 * at], @keys[2 * at + 1])
      } else {
        is_settled(@keys, other)
      }
    }

    @keys[at] = key
    at /= 2
  }
}

// Removes and returns a place with the least key.
pub fn Queue.pop(edit self) -> Int? {
  claim if result is some(place) { (old self).has(place) }
  claim every other: Int { @has(other) == ((old self).has(other) and result != other) }

  if @keys[1] == absent { return none }

  places = @keys.size / 2
  var at = 1
  while at < places {
    invariant 1 <= at < @keys.size and @keys[at] != absent

    at = 2 * at + Int(@keys[2 * at] != @keys[at])
  }

  leaf = at
  @keys[leaf] = absent
  while at > 1 {
    decreases at

    invariant every other in 1..places { other == at / 2 or is_settled(@keys, other) }

    at /= 2
    @keys[at] = min(@keys[2 * at], @keys[2 * at + 1])
  }

  leaf - places
}
