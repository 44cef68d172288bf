// Raises timeouts just enough to cover the work beneath them. Since less never waits longer, this
// finds values that fit whenever there are any.
import ./plan { Plan, Setting, fits, is_in_order, is_linked, is_up_to_date, setting_fits }
import ./waits {
  Amount, Pauses, Step, exact_call_wait, exact_pauses, exact_wait, largest, too_long,
}

// The first `count` values of `low` are no greater than those of `high`.
pub spec fn is_at_most(low: [Amount], high: [Amount], count: Int) -> Bool {
  count <= low.size and count <= high.size and every at in 0..count { low[at] <= high[at] }
}

// Returns the least values that are no lower than `wishes`, cover their helpers and reach their
// floors, except that a pinned value stays as it is. A timeout in whole seconds gets no part of a
// second that it only wishes for, so that time is left for the others.
pub fn cover(plan: Plan, wishes: [Amount]) -> List<Amount> {
  require wishes.size == plan.settings.size
  claim result.size == wishes.size
  claim every at in 0..result.size { is_raised(plan, wishes, result, at) }

  var values = copy wishes, known = plan.no_known_waits()
  for at, setting in plan.settings {
    // A setting depends only on earlier ones, so those that are done stay done.
    invariant every done in 0..at { is_raised(plan, wishes, values, done) }

    // A known wait stays right, since it's a helper's whose settings are all done.
    invariant is_up_to_date(plan, known, values)
    invariant every operation, wait in known {
      wait is none or any done in 0..at { plan.settings[done].helpers.has(operation) }
    }

    spec before = values
    values[at] = if setting.is_pinned {
      setting.current
    } else {
      max(
        setting.round_down(wishes[at]),
        setting.round_up(plan.least_value(values, at, edit known)),
      )
    }

    prove every done in 0..at + 1 {
      every helper in plan.settings[done].helpers {
        exact_wait(plan.operations[helper], values) == exact_wait(plan.operations[helper], before)
      }
    } by {
      helpers_never_wait_longer(plan, before, values, done)
      helpers_never_wait_longer(plan, values, before, done)
    }
  }

  values
}

pub spec fn is_raised(plan: Plan, wishes: [Amount], values: [Amount], at: Int) -> Bool {
  if not (0 <= at < plan.settings.size == wishes.size and wishes.size == values.size) {
    return false
  }

  setting = plan.settings[at]
  if setting.is_pinned { return values[at] == setting.current }
  least = max(setting.round_down(wishes[at]), setting.floor)
  values[at] >= least
    and (setting.can_take(values[at]) or values[at] == too_long)
    and (every helper in setting.helpers {
      values[at] >= min(exact_wait(plan.operations[helper], values), too_long)
    })
    and (values[at] <= setting.exact_round_up(least) or any helper in setting.helpers {
      values[at] <= setting.exact_round_up(exact_wait(plan.operations[helper], values))
    })
}

// If any values that are no lower than `wishes` fit, then so do the raised ones.
pub proof fn raised_values_fit(plan: Plan, wishes: [Amount], values: [Amount], other: [Amount]) {
  require values.size == wishes.size == plan.settings.size
  require every at in 0..values.size { is_raised(plan, wishes, values, at) }
  require fits(plan, other) and is_at_most(wishes, other, other.size)
  claim fits(plan, values)

  raised_values_are_least(plan, wishes, values, other, values.size)
  prove every entry in plan.entries {
    exact_wait(plan.operations[entry.operation], values) <= entry.deadline
  } by {
    never_waits_longer(plan.operations[entry.operation], plan.settings, values, other, values.size)
  }

  prove every at in 0..values.size { setting_fits(plan, values, at) } by {
    helpers_never_wait_longer(plan, values, other, at)
  }
}

proof fn raised_values_are_least(
  plan: Plan,
  wishes: [Amount],
  values: [Amount],
  other: [Amount],
  count: Int,
) {
  require 0 <= count <= values.size and values.size == wishes.size == plan.settings.size
  require every at in 0..values.size { is_raised(plan, wishes, values, at) }
  require fits(plan, other) and is_at_most(wishes, other, other.size)
  claim is_at_most(values, other, count)

  if count > 0 {
    raised_values_are_least(plan, wishes, values, other, count - 1)
    helpers_never_wait_longer(plan, values, other, count - 1)
  }
}

proof fn helpers_never_wait_longer(plan: Plan, low: [Amount], high: [Amount], at: Int) {
  require 0 <= at < plan.settings.size and is_at_most(low, high, at)
  claim every helper in plan.settings[at].helpers {
    exact_wait(plan.operations[helper], low) <= exact_wait(plan.operations[helper], high)
  } by {
    never_waits_longer(plan.operations[helper], plan.settings, low, high, at)
  }
}

proof fn never_waits_longer(
  step: Step,
  settings: [Setting],
  low: [Amount],
  high: [Amount],
  count: Int,
) {
  require is_linked(step, settings, count) and is_at_most(low, high, count)
  claim exact_wait(step, low) <= exact_wait(step, high)

  match step {
    :own_work(_) => {}
    :call(call) =>
      fewer_pauses(call.pauses, call.pauses.first, low[call.retries], high[call.retries])
    :sequence(steps) | :parallel(steps) => {
      prove every inner in steps { exact_wait(inner, low) <= exact_wait(inner, high) } by {
        never_waits_longer(inner, settings, low, high, count)
      }
    }
  }
}

proof fn fewer_pauses(pauses: Pauses, next: Int, few: Int, many: Int) {
  require next >= 0 and few <= many
  claim exact_pauses(pauses, next, few) <= exact_pauses(pauses, next, many)
}
