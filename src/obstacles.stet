// Finds what's in the way when even the tightest settings break a limit. For any timeout that's a
// list of Obstacles, but there are two rules for it. One that's fixed in the map counts as pinned.
//
// An unpinned timeout is already as short as its needs allow, so its rule goes by the excess: how
// much has to come off its caller's work. All of that is asked of the one timeout, even if the call
// makes several attempts or its parallel branch is over by less. So this rule may blame too much.
//
// A pinned timeout may be far longer than its needs, so the excess says little about them. Its rule
// goes by an allowance: the most that each attempt could take once the pins were lowered. That does
// allow for retries, pauses and the call's own branch.
import ./covering { cover }
import ./network { Need, Network }
import ./plan { Plan }
import ./waits { Amount, Step, too_long }

// A timeout's need, how long that takes at the tightest, and how much has to come off it.
pub data Obstacle { need: Need, time: Amount, excess: Amount }

// `values` are the least that are allowed, so a limit that they break is broken by any others too.
// The other lists are what they come down to as pins are lowered.
pub type Tightest {
  pub readonly network: read Network,
  pub readonly values: List<Amount>,
  outer_lowered: List<Amount>,  // Each pin is as low as those beneath it allow as they are.
  all_lowered: List<Amount>,    // Every pin is as low as it can go.
}

pub fn Tightest.of(network: Network) -> Tightest {
  values = cover(network.plan, network.plan.held_retries())
  var outer_lowered = copy values, all_lowered = copy values
  for at, setting in network.plan.settings {
    if setting.kind != :timeout { continue }
    outer =
      least_timeout(network, if setting.is_pinned { values[..] } else { outer_lowered[..] }, at)
    outer_lowered[at] = min(values[at], outer)
    all_lowered[at] = min(values[at], least_timeout(network, all_lowered, at))
  }

  Tightest { network, values, outer_lowered, all_lowered }
}

fn least_timeout(network: Network, values: [Amount], timeout: Size) -> Amount {
  times = network.needs_of(timeout).map(need => network.time_for(values, need))
  network.plan.settings[timeout].round_up(times.max() else panic("a timeout has a helper"))
}

pub fn Tightest.wait_of(self, step: Step) -> Amount { step.worst_wait(@values) }

pub fn Tightest.time_for(self, need: Need) -> Amount { @network.time_for(@values, need) }

// The need that gives an unpinned timeout its value, when `excess` has to come off that.
pub fn Tightest.greatest_obstacle(self, timeout: Size, excess: Amount) -> Obstacle {
  @unpinned_obstacle(timeout, excess, @network.greatest_need(@values, timeout))
}

// All the needs that keep `excess` from coming off an unpinned timeout.
pub fn Tightest.unpinned_obstacles(self, timeout: Size, excess: Amount) -> List<Obstacle> {
  target = @target_for(timeout, excess)
  @network.needs_of(timeout)
    .filter(need => @time_for(need) > target)
    .map(need => @unpinned_obstacle(timeout, excess, need))
}

fn Tightest.unpinned_obstacle(self, timeout: Size, excess: Amount, need: Need) -> Obstacle {
  time = @time_for(need)
  second = @second_to_reach(timeout, excess) else return Obstacle { need, time, excess }
  Obstacle { need, time, excess: time - second }
}

// What an unpinned timeout has to get down to, for `excess` to come off it.
pub fn Tightest.target_for(self, timeout: Size, excess: Amount) -> Amount {
  @second_to_reach(timeout, excess) else max(@values[timeout] - excess, 0)
}

// The target of a timeout in whole seconds. It's none for any other timeout, or if only a fraction
// of a second would do.
fn Tightest.second_to_reach(self, timeout: Size, excess: Amount) -> Amount? {
  setting = @network.plan.settings[timeout]
  second = setting.round_down(max(@values[timeout] - excess, 0))
  if setting.in_whole_seconds and second > 0 { second } else { none }
}

// For each pinned timeout, the needs that would still keep the work of `top` above `limit` once
// that timeout was lowered.
pub fn Tightest.pinned_obstacles(self, top: Size, limit: Amount) -> Map<Size, List<Obstacle>> {
  at_first = allowances(@network.plan, @outer_lowered, top, limit)
  at_best = allowances(@network.plan, @all_lowered, top, limit)
  var found = Map<Size, List<Obstacle>>()
  for timeout, allowed in at_first {
    if allowed == too_long or not @network.plan.settings[timeout].is_pinned { continue }
    for need in @network.needs_of(timeout) {
      time = @time_for(need)
      least = @network.time_for(@all_lowered, need)

      // A need with no pin of its own to lower isn't blamed for time that other pins take up.
      if time > allowed and (least < time or least > at_best[timeout]) {
        found.get_or_insert(timeout, []).push(Obstacle { need, time, excess: time - allowed })
      }
    }
  }

  found
}

// The most that each timeout could be for `top` to meet `limit`, with the steps before and after it
// at `values`. It's `too_long` for one whose value isn't in the way.
fn allowances(plan: Plan, values: [Amount], top: Size, limit: Amount) -> List<Amount> {
  var allowed = List<Amount>.filled(values.size, too_long)
  allow(edit allowed, values, plan.operations[top], limit)

  // A timeout is listed after all that's beneath it, so this goes from callers down to helpers.
  for at, setting in reverse plan.settings {
    if allowed[at] == too_long { continue }
    if setting.round_down(allowed[at]) > 0 { allowed[at] = setting.round_down(allowed[at]) }
    for helper in setting.helpers {
      allow(edit allowed, values, plan.operations[helper], allowed[at])
    }
  }

  allowed
}

fn allow(edit allowed: List<Amount>, values: [Amount], step: Step, limit: Amount) {
  if step.worst_wait(values) <= limit { return }
  match step {
    :own_work(_) => {}
    :call(call) => {
      retries = values[call.retries]
      per_attempt = Int(max(limit - call.pauses.total(retries), 0) / (i128(retries) + 1))
      allowed[call.timeout] = min(allowed[call.timeout], per_attempt)
    }
    :sequence(steps) => {
      excess = steps.sum(inner => i128(inner.worst_wait(values))) - limit
      for inner in steps {
        allow(edit allowed, values, inner, Int(max(inner.worst_wait(values) - excess, 0)))
      }
    }
    :parallel(steps) => for branch in steps { allow(edit allowed, values, branch, limit) }
  }
}
