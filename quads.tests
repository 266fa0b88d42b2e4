test "a place keeps any number of links, in order, as they're added and removed" {
  count = each(0..=9)
  ways = List.filled_by(count, at => Way { slot: u32(at + 2), cost: u16(at) })
  var quads = Quads.of([SlotQuads.new<u16>(0, []), SlotQuads.new(1, ways)])
  expect quads.at(1) == ways and quads.at(0).is_empty()

  quads.put(1, quads.at(1).filter(way => way.cost % 2 == 0))
  expect quads.at(1) == ways.filter(way => way.cost % 2 == 0)
}
