// Chooses the values. It starts from the least that's allowed, and gives back as much as fits:
// first the retries, and then the timeouts' spare time.
import ./covering { cover, is_at_most, raised_values_fit }
import ./plan { Plan, fits }
import ./waits { Amount, too_long }

// Returns values that fit and keep the minimums, or none if there aren't any.
pub fn fit(plan: Plan) -> List<Amount>? {
  claim if result is some(values) { fits(plan, values) and adds_no_retries(plan, values) }
  claim if result is some(values) { keeps_minimums(plan, values) }

  // It gives up only if nothing that keeps the minimums could fit.
  claim every other: List<Amount> {
    if fits(plan, other) and keeps_minimums(plan, other) { result is not none }
  }

  // No retry is cut if some choice of timeouts would fit with all of them.
  claim every other: List<Amount> {
    if fits(plan, other) and keeps_retries(plan, other) {
      result is some(values) and keeps_retries(plan, values)
    }
  }

  // Settings that already fit don't change.
  claim if fits(plan, plan.current_values()) { result == plan.current_values() }

  current = plan.current_values()
  if plan.accepts(current) { return current }

  held = plan.held_retries()
  if not can_grant(plan, held) { return none }

  all_retries: List<Amount> =
    plan.settings.map(setting => if setting.kind == :retries { setting.current } else { 0 })
  kept_retries = restore_retries(plan, held, all_retries)
  restore_spare_time(plan, kept_retries)
}

// Every call gets a first retry before any gets a second. So one whose minimum holds some retries
// gets no more until the others have caught up with it, or can go no further.
fn restore_retries(plan: Plan, held: [Amount], goal: [Amount]) -> List<Amount> {
  require held.size == goal.size == plan.settings.size
  proved require can_grant(plan, held) and is_at_most(held, goal, goal.size)
  claim is_between(held, result, goal) and can_grant(plan, result)
  claim every other: List<Amount> {
    if fits(plan, other) and is_at_most(goal, other, other.size) { result == goal }
  }

  var wishes = copy held, shares = retry_shares(plan, held)
  for count in Set.of(held).keys().sorted() {
    invariant is_between(held, wishes, goal) and can_grant(plan, wishes)

    caught_up: List<Amount> = List.filled_by(goal.size, at => max(wishes[at], min(goal[at], count)))
    wishes = widen(plan, wishes, caught_up, shares)
    shares.retain(share => wishes[share.at] >= count)
  }

  widen(plan, wishes, goal, shares)
}

// Keeps the wishes' retries, and raises their timeouts toward what they were, as far as fits.
fn restore_spare_time(plan: Plan, wishes: [Amount]) -> List<Amount> {
  proved require wishes.size == plan.settings.size and can_grant(plan, wishes)
  claim fits(plan, result)
  claim every at, setting in plan.settings {
    if setting.kind == :retries {
      result[at] == if setting.is_pinned { setting.current } else { wishes[at] }
    }
  }

  goal: List<Amount> = List.filled_by(wishes.size, at => {
    setting = plan.settings[at]
    if setting.kind == :timeout { max(wishes[at], setting.current) } else { wishes[at] }
  })

  cover(plan, widen(plan, wishes, goal, timeout_shares(plan, cover(plan, wishes))))
}

pub spec fn adds_no_retries(plan: Plan, values: [Amount]) -> Bool {
  values.size == plan.settings.size and every at, setting in plan.settings {
    if setting.kind == :retries { values[at] <= setting.current }
  }
}

pub spec fn keeps_retries(plan: Plan, values: [Amount]) -> Bool {
  values.size == plan.settings.size and every at, setting in plan.settings {
    if setting.kind == :retries { values[at] == setting.current }
  }
}

// No count is cut to less than its minimum.
pub spec fn keeps_minimums(plan: Plan, values: [Amount]) -> Bool {
  values.size == plan.settings.size and every at, setting in plan.settings {
    values[at] >= setting.min_retries or values[at] >= setting.current
  }
}

// Whether any values fit that are no lower than these.
fn can_grant(plan: Plan, wishes: [Amount]) -> Bool {
  require wishes.size == plan.settings.size
  claim result == fits(plan, cover(plan, wishes))
  claim every other: List<Amount> {
    if fits(plan, other) and is_at_most(wishes, other, other.size) { result }
  }

  values = cover(plan, wishes)
  prove every other: List<Amount> {
    if fits(plan, other) and is_at_most(wishes, other, other.size) { fits(plan, values) }
  } by {
    raised_values_fit(plan, wishes, values, other)
  }

  plan.accepts(values)
}

// A setting that may grow, and how fast it grows beside the others. Those that are earlier in a
// list of shares are first to get what can't be shared evenly.
data Share { at: Size, weight: Amount }

// Cheap retries go first, so more are kept. A call is ranked by what its first retry adds to the
// total wait, even if that one is held, so that its minimum doesn't change its own cost.
fn retry_shares(plan: Plan, held: [Amount]) -> List<Share> {
  tightest = total_wait(plan, held)
  var costs = List<(i128, Size)>(), wishes = copy held
  for at, setting in plan.settings {
    if setting.kind != :retries or setting.is_pinned or setting.current == 0 { continue }
    wishes[at] = 0
    with_none = if held[at] == 0 { tightest } else { total_wait(plan, wishes) }
    wishes[at] = 1
    costs.push((total_wait(plan, wishes) - with_none, at))
    wishes[at] = held[at]
  }

  costs.sorted().map(((_, at)) => Share { at, weight: 1 })
}

// The sum of the entries' worst waits, at the least values that grant the wishes.
fn total_wait(plan: Plan, wishes: [Amount]) -> i128 {
  values = cover(plan, wishes)
  plan.entries.sum(entry => i128(plan.worst_wait(entry, values)))
}

// Each timeout grows in proportion to the least that it can be, so the most generous are trimmed
// first.
fn timeout_shares(plan: Plan, least: [Amount]) -> List<Share> {
  var shares = List<Share>()
  for at, setting in plan.settings {
    if setting.kind == :timeout and not setting.is_pinned {
      shares.push(Share { at, weight: max(least[at], 1) })
    }
  }

  shares
}

// Raises the wishes together toward the goal. When some can go no further, the rest carry on.
fn widen(plan: Plan, start: [Amount], goal: [Amount], shares: [Share]) -> List<Amount> {
  require start.size == goal.size == plan.settings.size
  proved require can_grant(plan, start) and is_at_most(start, goal, goal.size)
  claim is_between(start, result, goal) and can_grant(plan, result)
  claim if can_grant(plan, goal) { result == goal }

  if can_grant(plan, goal) { return copy goal }
  var wishes = copy start, growing = shares.filter(share => start[share.at] < goal[share.at])
  while not growing.is_empty() {
    wishes = advance_together(plan, wishes, goal, growing)
    growing = advance_by_one(plan, edit wishes, goal, growing)
    growing.retain(share => wishes[share.at] < goal[share.at])
  }

  wishes
}

spec fn is_between(low: [Amount], values: [Amount], high: [Amount]) -> Bool {
  low.size == values.size == high.size
    and every at in 0..values.size { low[at] <= values[at] <= high[at] }
}

// Finds the longest stride that fits, by bisection.
fn advance_together(plan: Plan, wishes: [Amount], goal: [Amount], shares: [Share]) -> List<Amount> {
  require wishes.size == goal.size == plan.settings.size
  proved require can_grant(plan, wishes) and is_between(wishes, wishes, goal)
  claim is_between(wishes, result, goal) and can_grant(plan, result)

  var best = copy wishes, low: Amount = 0, high: Amount = too_long
  while low < high {
    stride = high - (high - low) / 2
    proposed = advanced(wishes, goal, shares, stride)
    if can_grant(plan, proposed) {
      best = proposed
      low = stride
    } else {
      high = stride - 1
    }
  }

  best
}

// The heaviest share grows by `stride`, and the others in proportion, but none passes its goal.
fn advanced(wishes: [Amount], goal: [Amount], shares: [Share], stride: Amount) -> List<Amount> {
  proved require is_between(wishes, wishes, goal)
  claim is_between(wishes, result, goal)

  heaviest = shares.map(share => share.weight).max() else return copy wishes
  var raised = copy wishes
  for Share { at, weight } in shares {
    growth = Int(i128(stride) * weight / heaviest)
    raised[at] = wishes[at] + min(growth, goal[at] - wishes[at])
  }

  raised
}

// Adds 1 to each share in turn if that fits, and returns those that weren't refused. It tries many
// at once, and halves the group after a refusal, since most of them usually fit.
fn advance_by_one(
  plan: Plan,
  edit wishes: List<Amount>,
  goal: [Amount],
  shares: [Share],
) -> List<Share> {
  require wishes.size == goal.size == plan.settings.size
  proved require can_grant(plan, wishes) and is_between(wishes, wishes, goal)
  claim is_between(old wishes, wishes, goal) and can_grant(plan, wishes)

  proposed = advanced(wishes, goal, shares.map(share => Share { ..share, weight: 1 }), 1)
  if can_grant(plan, proposed) {
    wishes = proposed
    return copy shares
  }

  if shares.size <= 1 { return [] }
  half = shares.size / 2
  first = advance_by_one(plan, edit wishes, goal, shares[..half])
  first + advance_by_one(plan, edit wishes, goal, shares[half..])
}
