// Finds what a pinned timeout would still have to cover, and couldn't, once it was lowered. A
// timeout that's fixed in the map counts as pinned.
import ./network { Need, Network }
import ./plan { Plan }
import ./waits { Amount, Step, too_long }

// What the tightest values come down to as pins are lowered. `all_lowered` has every pin as low as
// it can go. In `outer_lowered`, each goes only as low as the pins beneath it allow as they are.
pub type Lowering { tightest: List<Amount>, outer_lowered: List<Amount>, all_lowered: List<Amount> }

pub fn Lowering.of(network: Network, tightest: [Amount]) -> Lowering {
  var outer_lowered = copy tightest, all_lowered = copy tightest
  for at, setting in network.plan.settings {
    if setting.kind != :timeout { continue }
    outer = least_timeout(network, if setting.is_pinned { tightest } else { outer_lowered[..] }, at)
    outer_lowered[at] = min(tightest[at], outer)
    all_lowered[at] = min(tightest[at], least_timeout(network, all_lowered, at))
  }

  Lowering { tightest, outer_lowered, all_lowered }
}

fn least_timeout(network: Network, values: [Amount], timeout: Size) -> Amount {
  times = network.needs_of(timeout).map(need => network.time_for(values, need))
  network.plan.settings[timeout].round_up(times.max() else panic("a timeout has a helper"))
}

// A timeout's need, and how much has to come off it.
pub data Obstacle { need: Need, excess: Amount }

// What's in the way beneath each pinned timeout.
pub type Obstacles = Map<Size, List<Obstacle>>

// Finds those that keep the work of `top` above `limit`.
pub fn Lowering.obstacles(self, network: Network, top: Size, limit: Amount) -> Obstacles {
  at_first = allowances(network.plan, @outer_lowered, top, limit)
  at_best = allowances(network.plan, @all_lowered, top, limit)
  var found = Map<Size, List<Obstacle>>()
  for timeout, allowed in at_first {
    if allowed == too_long or not network.plan.settings[timeout].is_pinned { continue }
    for need in network.needs_of(timeout) {
      time = network.time_for(@tightest, need)
      least = network.time_for(@all_lowered, need)

      // A need with no pin of its own to lower isn't blamed for time that other pins take up.
      if time > allowed and (least < time or least > at_best[timeout]) {
        found.get_or_insert(timeout, []).push(Obstacle { need, excess: time - allowed })
      }
    }
  }

  found
}

// The most that each timeout could be for `top` to meet `limit`, with the steps before and after it
// at `values`. It's `too_long` for one whose value isn't in the way.
fn allowances(plan: Plan, values: [Amount], top: Size, limit: Amount) -> List<Amount> {
  var allowed = List<Amount>.filled(values.size, too_long)
  allow(edit allowed, values, plan.operations[top], limit)

  // A timeout is listed after all that's beneath it, so this goes from callers down to helpers.
  for at, setting in reverse plan.settings {
    if allowed[at] == too_long { continue }
    if setting.round_down(allowed[at]) > 0 { allowed[at] = setting.round_down(allowed[at]) }
    for helper in setting.helpers {
      allow(edit allowed, values, plan.operations[helper], allowed[at])
    }
  }

  allowed
}

fn allow(edit allowed: List<Amount>, values: [Amount], step: Step, limit: Amount) {
  if step.worst_wait(values) <= limit { return }
  match step {
    :own_work(_) => {}
    :call(call) => {
      retries = values[call.retries]
      per_attempt = Int(max(limit - call.pauses.total(retries), 0) / (i128(retries) + 1))
      allowed[call.timeout] = min(allowed[call.timeout], per_attempt)
    }
    :sequence(steps) => {
      excess = steps.sum(inner => i128(inner.worst_wait(values))) - limit
      for inner in steps {
        allow(edit allowed, values, inner, Int(max(inner.worst_wait(values) - excess, 0)))
      }
    }
    :parallel(steps) => for branch in steps { allow(edit allowed, values, branch, limit) }
  }
}
