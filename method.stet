// Chooses between changing a plan's links one at a time and changing them all at once.
//
// One at a time is far quicker for most plans, and far slower for a few. So a plan gets an
// allowance of work (work.stet), and only goes one at a time while that lasts. The costs come out
// the same either way.

import ./network { Link, Network }
import ./paths { Paths }
import ./plan { Change, Effect }
import ./work

// On a street map, a build takes about as long as this many changes to busy links. A longer plan
// isn't worth trying one link at a time.
pub const max_one_at_a_time = 64

// Less work than this is instant, however small the table is.
const min_allowance = 500_000

pub type Method = rebuild | one_at_a_time(Allowance, Fallback)

// How the links that are left get changed at once, if the allowance runs out.
pub type Fallback = rebuild | close_rest

pub fn choose(plan: [Change], effects: [Effect], paths: Paths, network: Network) -> Method {
  claim (result is :one_at_a_time(_, :close_rest))
    == every change in plan { change is not :set_link(_) }

  // A closure never rebuilds, and any other plan has to keep to a few builds' time, which closing
  // the rest might not. Callers are promised both for the changes that they wrote, so this goes by
  // those.
  is_closure = plan.all(change => change is not :set_link(_))
  if not is_closure and is_too_long(plan, effects) { return :rebuild }

  fallback: Fallback = if is_closure { :close_rest } else { :rebuild }
  :one_at_a_time(Allowance(work_allowed(fallback, effects, paths, network)), fallback)
}

// This is only a guess at speed, so it goes by what really changes. If a plan's settings all come
// to nothing, it's left with links to close, and any number of those may be quick one at a time.
fn is_too_long(plan: [Change], effects: [Effect]) -> Bool {
  min(plan.size, effects.size) > max_one_at_a_time and effects.any(effect => effect.now is not none)
}

// What follows the allowance is a build, or for a closure as much as a plain search from every
// place, so a closure's share of that is small.
fn work_allowed(fallback: Fallback, effects: [Effect], paths: Paths, network: Network) -> Int {
  // There's nothing to gain by doing one link all at once.
  if effects.size == 1 { return Int.max_value() }

  build = paths.build_work(network)
  max(min_allowance, match fallback {
    :rebuild => 2 * build
    :close_rest => min(3 * build, work.of_plain_searches(network) / 4)
  })
}

// The work that a plan may still spend on going one link at a time. It had `at_first` when it began
// on its `links`.
pub type Allowance { left: Int, at_first: Int, links: Size }

pub fn Allowance.new(left: Int) -> Allowance { Allowance { left, at_first: left, links: 0 } }

// Begins on this many links, and returns whether there's enough left for the least that they take.
// A refused plan begins again to change its links back, with whatever it has left.
pub fn Allowance.begin(edit self, links: Size) -> Bool {
  (@at_first, @links) = (@left, links)
  links * work.per_change <= @left
}

pub fn Allowance.spend(edit self, amount: Int) { @left -= amount }

pub fn Allowance.is_spent(self) -> Bool { @left <= 0 }

// Whether to go on to this effect, after `done` others.
pub fn Allowance.covers(self, effect: Effect, done: Size, paths: Paths, network: Network) -> Bool {
  if @is_hopeless(done) or @is_spent() { return false }

  // A link that closes or gets dearer can take many builds' time, even if it wouldn't have before
  // the plan's earlier changes. So its work is foreseen, where a cheaper link's is only counted.
  was = effect.was else return true
  if effect.now is some(now) and now < was { return true }
  not paths.foresees_more(@left, network, Link { from: effect.from, to: effect.to, cost: was })
}

// After a quarter of the allowance, a plan stops if it's spending twice as fast as it could afford.
fn Allowance.is_hopeless(self, done: Size) -> Bool {
  beyond_a_quarter = @at_first - @left - @at_first / 4
  beyond_a_quarter / 2 > @at_first / @links * done
}
