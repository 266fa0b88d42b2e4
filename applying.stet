// Carries out a plan, for the calls in routes.stet.

part of routes

// On a street map, a build takes about as long as this many changes to busy links. A longer plan
// isn't worth trying one link at a time.
const max_one_at_a_time = 64

// Whether a plan rebuilds straight away. A closure never does, however large it is.
fn calls_for_rebuild(plan: [Change], effects: [Effect]) -> Bool {
  min(plan.size, effects.size) > max_one_at_a_time and effects.any(effect => effect.now is not none)
}

fn is_closure(plan: [Change]) -> Bool { plan.all(change => change is not :set_link(_)) }

// Less work than this is instant, however small the table is.
const min_allowance = 500_000

// Returns how much work a plan may spend on changing links one at a time. What follows is a build,
// or for a closure as much as a plain search from every place, so a closure's share of that is
// small.
fn Table.allowance_for(self, plan: [Change], effects: [Effect]) -> Int {
  // There's nothing to gain by doing one link all at once.
  if effects.size == 1 { return Int.max_value() }

  build = @paths.build_work(@network)
  if not is_closure(plan) { return max(min_allowance, 2 * build) }
  max(min_allowance, min(3 * build, work.of_plain_searches(@network) / 4))
}

// Returns a new table of the links as these effects leave them.
fn Table.rebuilt(self, effects: [Effect], goal: ProofOnly<Goal>) -> Table fails Problem {
  proved require goal.is_reached_by(effects, @network)
  claim if succeeds { goal.is_reached(result.network) }
  claim if fails problem { goal.is_refused_by(problem) }

  var network = copy @network
  for done, effect in effects {
    invariant goal.is_reached_by(effects[done..], network) and are_all_valid(network)

    _ = match effect.now {
      some(cost) => network.put(Link { from: effect.from, to: effect.to, cost })
      none => network.remove(effect.from, effect.to)
    }
  }

  if loops.look_for(network) is some(found) { fail :negative_loop(found) }
  Table.of(network)
}

// Returns the plan that takes back these effects, which the table has just had.
fn Table.undo_of(
  self,
  effects: [Effect],
  before: ProofOnly<Table>,
  goal: ProofOnly<Goal>,
) -> List<Change> {
  proved require @follows(before, goal.plan)
  proved require are_effects_of(effects, goal.plan, before.network) and plan.are_in_order(effects)
  claim lists_differences(result, self, before)
  claim @accepts(result) and before.follows(self, result)

  by_start = effects.sorted_by(effect => (effect.from, effect.to))
  undo = by_start.map(effect => effect.reversed().change())
  proof undo_is_right(undo, by_start, self, before, goal.plan)
  undo
}

// Returns a copy of the table that has had these effects.
fn Table.updated(self, plan: [Change], effects: [Effect], goal: ProofOnly<Goal>) -> Table
    fails Problem {
  proved require goal.is_reached_by(effects, @network) and are_effects_of(effects, plan, @network)
  claim if succeeds { goal.is_reached(result.network) }
  claim if fails problem { goal.is_refused_by(problem) }

  var after = copy self, allowance = @allowance_for(plan, effects)
  after.make_all(effects, is_closure(plan), edit allowance, goal)
  after
}

// Changes the links one at a time while the allowance lasts, and then the rest at once. If they'd
// end with a negative loop, it stops partway.
fn Table.make_all(
  edit self,
  effects: [Effect],
  is_closure: Bool,
  edit allowance: Int,
  goal: ProofOnly<Goal>,
) fails Problem {
  proved require goal.is_reached_by(effects, @network)
  proved require if is_closure {
    every effect in effects { effect.now is none }
  }

  claim if is_closure { succeeds }
  claim if is_closure { floyd.solve never called }
  claim if succeeds { goal.is_reached(@network) }
  claim if fails problem { goal.is_refused_by(problem) }
  claim goal.is_approached(@network, old @network)

  if @make_each(effects, edit allowance, goal) { return }
  if is_closure { @close_all(effects, goal) } else { self = @rebuilt(effects, goal) }
}

// Changes the links one at a time, and takes that work out of the allowance. It stops partway with
// false if the next change would take more than is left, or fails if they'd end with a negative
// loop.
fn Table.make_each(edit self, effects: [Effect], edit allowance: Int, goal: ProofOnly<Goal>) -> Bool
    fails Problem {
  proved require goal.is_reached_by(effects, @network)
  claim never uses floyd.solve
  claim if every effect in effects { effect.now is none } { succeeds }
  claim if succeeds and result { goal.is_reached(@network) }
  claim if fails problem { goal.is_refused_by(problem) }
  claim goal.is_approached(@network, old @network)

  if effects.is_empty() { return true }
  if effects.size * work.per_change > allowance { return false }

  // The plan's own order is kept, since opening a detour and then closing a road is far less work
  // than the reverse. A place's dearest links close first, so that no route moves onto them.
  in_order = effects.sorted_by(effect => (effect.at, -(effect.was else 0)))

  // A link that would close a negative loop waits, since a later change may break that loop.
  var waiting = List<Link>()
  at_first = allowance
  for done, effect in in_order {
    invariant goal.is_approached(@network, old @network) and goal.are_cheaper(waiting, @network)
    invariant goal.only_lacks(in_order[done..], waiting, @network)
    invariant waiting.is_empty() or any other in effects { other.now is not none }

    // After a quarter of the allowance, a plan stops if it's spending twice as fast as it could
    // afford.
    is_hopeless = (at_first - allowance - at_first / 4) / 2 > at_first / in_order.size * done
    if is_hopeless or not @can_afford(effect, allowance) { return false }

    spent = @paths.meter.spent
    if effect.now is some(cost) {
      link = Link { from: effect.from, to: effect.to, cost }
      @set_link(link) catch :negative_loop(found) {
        proof is_cheaper_if_refused(self, link, found)
        waiting.push(link)
        allowance -= work.of_loop(@network)
      }
    } else {
      _ = @close_link(effect.from, effect.to)
    }

    allowance -= @paths.meter.spent - spent
  }

  // From here on links only get cheaper, so a negative loop is there to stay.
  for done, link in waiting {
    invariant goal.is_approached(@network, old @network) and goal.are_cheaper(waiting, @network)
    invariant goal.only_lacks([], waiting[done..], @network)

    if allowance <= 0 { return false }
    spent = @paths.meter.spent
    @set_link(link) catch :negative_loop(found) {
      fail :negative_loop(loops.repriced(found, waiting))
    }

    allowance -= @paths.meter.spent - spent
  }

  true
}

// A link that closes or gets dearer can take many builds' time, even if it wouldn't have before the
// plan's earlier changes. So its work is foreseen, where a cheaper link's is only counted.
fn Table.can_afford(self, effect: Effect, allowance: Int) -> Bool {
  if allowance <= 0 { return false }
  was = effect.was else return true
  if effect.now is some(now) and now < was { return true }

  link = Link { from: effect.from, to: effect.to, cost: was }
  not @paths.foresees_more(allowance, @network, link)
}

// Closes the links all at once. Any that are closed already are passed over.
fn Table.close_all(edit self, effects: [Effect], goal: ProofOnly<Goal>) {
  proved require goal.is_reached_by(effects, @network)
  proved require every effect in effects { effect.now is none }
  claim never uses floyd.solve
  claim goal.is_reached(@network)

  spec before = @network
  closed = @network.remove_all(effects.map(effect => (effect.from, effect.to)))
  @paths.close_all(@network, closed, proof_only(before))
}
