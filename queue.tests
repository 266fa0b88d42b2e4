type Count = Int where 1 <= it <= 9
type Step = offer(u8, i8) | pop

test "a queue gives each place once, at the least key that it was offered" (
  places: Count,
  steps: List<Step>,
) {
  var queue = Queue(places), keys = Map<Int, Int>()
  for step in steps {
    match step {
      :offer(number, key) => {
        place = Int(number) % places
        queue.offer(place, key)
        keys[place] = min(key, keys.get(place) else key)
      }
      :pop => {
        least = keys.values().min()
        expect queue.pop().map(place => keys.swap_remove(place) else panic("not queued")) == least
      }
    }
  }
}

test "a queue for no places is empty" {
  var queue = Queue(0)
  expect queue.pop() is none
}
