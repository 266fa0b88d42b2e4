import ./samples { Hills, link }

test "every place gets one slot" (seed: u32, count: u8, links_per_place: u8) {
  var hills = Hills(seed, count, 1)
  layout = Layout.for_speed(Network(count, hills.links(Int(count) * (links_per_place % 8))))
  expect layout.places.sorted() == Layout.by_number(count).places
  for slot, place in layout.places { expect layout.slots[place] == slot }
}

test "a hub is tried last" {
  spokes =
    List.filled_by(7, at => at + 1).flat_map(end => [link(0, end, 1), link(end, 0, 1)].list())
  expect Layout.for_speed(Network(8, spokes)).slots[0] >= 6
}

test "places with cheap links between them are together" {
  links = [link(0, 2, 1), link(1, 3, 1), link(0, 1, 50)]
  expect by_neighborhood(5, links) == [0, 2, 1, 3, 4]
}
