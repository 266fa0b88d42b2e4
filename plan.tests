import ./plain
import ./samples { SmallChange, SmallLink, few, link, small_links, small_plan }

test "a later change overrides an earlier one, and what ends up the same has no effect" {
  network = Network(3, [link(0, 1, 4), link(1, 1, 2), link(1, 2, 5), link(2, 0, 6)])
  plan: List<Change> = [
    :set_link(link(2, 1, 9)),
    :close_place(1),
    :set_link(link(1, 2, 5)),
    :close_link(0, 2),
    :set_link(link(1, 0, 7)),
  ]

  expect effects_of(plan, network) == [
    Effect { from: 1, to: 0, was: none, now: 7, at: 4 },
    Effect { from: 0, to: 1, was: 4, now: none, at: 1 },
    Effect { from: 1, to: 1, was: 2, now: none, at: 1 },
  ]
}

test "the effects are what's different after making each change in turn" (
  small: List<SmallLink>,
  changes: List<SmallChange>,
) {
  (links, plan) = (small_links(small), small_plan(changes))
  after = plain.links_after(links, plan)
  by_end = effects_of(plan, Network(few, links))
  expect by_end.map(effect => (effect.to, effect.from)).is_sorted()

  effects = by_end.sorted_by(effect => effect.from)
  expect effects.map(effect => effect.change()) == plain.plan_between(few, links, after)
  expect effects.map(effect => effect.reversed().change()) == plain.plan_between(few, after, links)
}
