// The terms that the proofs of plan.stet use.

part of plan

pub spec fn Effect.joins(self, from: Int, to: Int) -> Bool { @from == from and @to == to }

spec fn are_places(pair: (Int, Int), network: Network) -> Bool {
  0 <= pair.0 < network.place_count() and 0 <= pair.1 < network.place_count()
}

pub spec fn Effect.is_of(self, plan: [Change], network: Network) -> Bool {
  are_places((@from, @to), network)
    and @was == network.cost_of(@from, @to)
    and @now == cost_after(plan, network, @from, @to)
    and @now != @was
}

// They're in order of end and then of start, with at most one for each link.
pub spec fn are_in_order(effects: [Effect]) -> Bool {
  every j in 0..effects.size {
    every i in 0..j {
      (effects[i].to, effects[i].from) < (effects[j].to, effects[j].from)
    }
  }
}

// This link has an effect, unless the plan leaves it as it was.
spec fn is_listed(from: Int, to: Int, effects: [Effect], plan: [Change], network: Network) -> Bool {
  cost_after(plan, network, from, to) == network.cost_of(from, to)
    or any effect in effects { effect.joins(from, to) }
}

// These are all the links that a plan leaves different.
pub spec fn are_effects_of(effects: [Effect], plan: [Change], network: Network) -> Bool {
  (every effect in effects { effect.is_of(plan, network) }) and every from: Int {
    every to: Int { is_listed(from, to, effects, plan, network) }
  }
}

// The last word on each link is what the plan leaves it at.
spec fn LastWords.are_of(self, plan: [Change], network: Network) -> Bool {
  (every pair, word in @links { word.at < plan.size and are_places(pair, network) })
    and (every _, at in @places { at < plan.size })
    and every from: Int {
      every to: Int {
        cost_after(plan, network, from, to)
          == if @on(from, to) is some(word) { word.cost } else { network.cost_of(from, to) }
      }
    }
}
