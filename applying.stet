// Carries out a plan, for the calls in routes.stet.

part of routes

// What a plan comes to, and how that's to be done.
type Prepared { effects: List<Effect>, method: Method, goal: ProofOnly<Goal> }

// Refuses a plan for its first change that's out of range, or else prepares it for this table.
fn Table.prepare(self, plan: [Change]) -> Prepared fails Problem {
  claim succeeds == every change in plan { fault_of(change, @place_count()) is none }
  claim if fails problem { is_first_fault(problem, plan, @place_count()) }
  claim if succeeds { result.goal.plan == plan and result.is_for(@network) }
  claim if succeeds and every change in plan { change is not :set_link(_) } { result.is_closure() }

  check_plan(@place_count(), plan)
  effects = effects_of(plan, @network)
  goal: ProofOnly<Goal> = proof_only(Goal { network: @network, plan })
  Prepared { method: method.choose(plan, effects, @paths, @network), effects, goal }
}

// Changes all of the links, or none if they'd end with a negative loop.
fn Table.apply(edit self, prepared: Prepared) fails Problem {
  spec before = old self

  proved require prepared.is_for(@network)
  claim if succeeds { prepared.goal.is_reached(@network) }
  claim if fails problem {
    prepared.goal.is_refused_by(problem) and @has_same_links(before)
  }

  claim if prepared.is_closure() { floyd.solve never called }

  (effects, goal) = (prepared.effects, prepared.goal)
  :one_at_a_time(whole_allowance, fallback) = prepared.method else {
    self = @rebuilt(effects, goal)
    return
  }

  var allowance = copy whole_allowance
  @make_all(effects, edit allowance, fallback, goal) catch problem {
    made = effects.filter(effect => @network.link_cost(effect.from, effect.to) != effect.was)
    reversals = made.map(effect => effect.reversed())
    way_back: ProofOnly<Goal> = proof_only(Goal { network: before.network, plan: [] })
    @make_all(reversals, edit allowance, :rebuild, way_back) catch _ {
      panic("the links from before have no negative loop")
    }

    fail problem
  }
}

// Returns the table that `apply` would leave, by the same method. A refused one is just dropped, so
// nothing has to be changed back.
fn Table.applied(self, prepared: Prepared) -> Table fails Problem {
  proved require prepared.is_for(@network)
  claim if succeeds { prepared.goal.is_reached(result.network) }
  claim if fails problem { prepared.goal.is_refused_by(problem) }
  claim if prepared.is_closure() { floyd.solve never called }

  (effects, goal) = (prepared.effects, prepared.goal)
  :one_at_a_time(whole_allowance, fallback) = prepared.method else return @rebuilt(effects, goal)

  var after = copy self, allowance = copy whole_allowance
  after.make_all(effects, edit allowance, fallback, goal)
  after
}

// Changes the links one at a time while the allowance lasts, and then the rest at once. If they'd
// end with a negative loop, it stops partway.
fn Table.make_all(
  edit self,
  effects: [Effect],
  edit allowance: Allowance,
  fallback: Fallback,
  goal: ProofOnly<Goal>,
) fails Problem {
  proved require goal.is_reached_by(effects, @network)
  proved require if fallback is :close_rest {
    every effect in effects { effect.now is none }
  }

  claim if fallback is :close_rest { succeeds }
  claim if fallback is :close_rest { floyd.solve never called }
  claim if succeeds { goal.is_reached(@network) }
  claim if fails problem { goal.is_refused_by(problem) }
  claim goal.is_approached(@network, old @network)

  if @make_each(effects, edit allowance, goal) { return }
  match fallback {
    :close_rest => @close_all(effects, goal)
    :rebuild => self = @rebuilt(effects, goal)
  }
}

// Changes the links one at a time, and takes that work out of the allowance. It stops partway with
// false if the next change would take more than is left, or fails if they'd end with a negative
// loop.
fn Table.make_each(
  edit self,
  effects: [Effect],
  edit allowance: Allowance,
  goal: ProofOnly<Goal>,
) -> Bool fails Problem {
  proved require goal.is_reached_by(effects, @network)
  claim never uses floyd.solve
  claim if every effect in effects { effect.now is none } { succeeds }
  claim if succeeds and result { goal.is_reached(@network) }
  claim if fails problem { goal.is_refused_by(problem) }
  claim goal.is_approached(@network, old @network)

  if effects.is_empty() { return true }
  if not allowance.begin(effects.size) { return false }

  // The plan's own order is kept, since opening a detour and then closing a road is far less work
  // than the reverse. A place's dearest links close first, so that no route moves onto them.
  in_order = effects.sorted_by(effect => (effect.at, -(effect.was else 0)))

  // A link that would close a negative loop waits, since a later change may break that loop.
  var waiting = List<Link>()
  for done, effect in in_order {
    invariant goal.is_approached(@network, old @network) and goal.are_cheaper(waiting, @network)
    invariant goal.only_lacks(in_order[done..], waiting, @network)
    invariant waiting.is_empty() or any other in effects { other.now is not none }

    if not allowance.covers(effect, done, @paths, @network) { return false }

    spent = @paths.meter.spent
    if effect.now is some(cost) {
      link = Link { from: effect.from, to: effect.to, cost }
      @set_link(link) catch :negative_loop(found) {
        proof is_cheaper_if_refused(self, link, found)
        waiting.push(link)
        allowance.spend(work.of_loop(@network))
      }
    } else {
      _ = @close_link(effect.from, effect.to)
    }

    allowance.spend(@paths.meter.spent - spent)
  }

  // From here on links only get cheaper, so a negative loop is there to stay.
  for done, link in waiting {
    invariant goal.is_approached(@network, old @network) and goal.are_cheaper(waiting, @network)
    invariant goal.only_lacks([], waiting[done..], @network)

    if allowance.is_spent() { return false }
    spent = @paths.meter.spent
    @set_link(link) catch :negative_loop(found) {
      fail :negative_loop(loops.repriced(found, waiting))
    }

    allowance.spend(@paths.meter.spent - spent)
  }

  true
}

// Closes the links all at once. Any that are closed already are passed over.
fn Table.close_all(edit self, effects: [Effect], goal: ProofOnly<Goal>) {
  proved require goal.is_reached_by(effects, @network)
  proved require every effect in effects { effect.now is none }
  claim never uses floyd.solve
  claim goal.is_reached(@network)

  spec before = @network
  closed = @network.remove_all(effects.map(effect => (effect.from, effect.to)))
  @paths.close_all(@network, closed, proof_only(before))
}

// Returns a new table of the links as these effects leave them.
fn Table.rebuilt(self, effects: [Effect], goal: ProofOnly<Goal>) -> Table fails Problem {
  proved require goal.is_reached_by(effects, @network)
  claim if succeeds { goal.is_reached(result.network) }
  claim if fails problem { goal.is_refused_by(problem) }

  var network = copy @network
  for done, effect in effects {
    invariant goal.is_reached_by(effects[done..], network) and are_all_valid(network)

    _ = match effect.now {
      some(cost) => network.put(Link { from: effect.from, to: effect.to, cost })
      none => network.remove(effect.from, effect.to)
    }
  }

  if loops.look_for(network) is some(found) { fail :negative_loop(found) }
  Table.of(network)
}

// Returns the plan that takes back these effects, which the table has just had.
fn Table.undo_of(
  self,
  effects: [Effect],
  before: ProofOnly<Table>,
  goal: ProofOnly<Goal>,
) -> List<Change> {
  proved require @follows(before, goal.plan)
  proved require are_effects_of(effects, goal.plan, before.network) and plan.are_in_order(effects)
  claim lists_differences(result, self, before)
  claim @accepts(result) and before.follows(self, result)

  by_start = effects.sorted_by(effect => (effect.from, effect.to))
  undo = by_start.map(effect => effect.reversed().change())
  proof undo_is_right(undo, by_start, self, before, goal.plan)
  undo
}
