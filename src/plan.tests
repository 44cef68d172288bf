import ./waits { Call }

// Checkout works for 20 ms and calls payment, which works for 10 ms and calls the bank.
const operations: List<Step> = [
  :sequence([]),
  :sequence([:own_work(10), :call(Call { helper: 0, timeout: 1, retries: 0 })]),
  :sequence([:own_work(20), :call(Call { helper: 1, timeout: 3, retries: 2 })]),
]

const settings: List<Setting> = [
  Setting { kind: :retries, current: 1 },
  Setting { kind: :timeout, current: 200, floor: 100, helpers: [0] },
  Setting { kind: :retries, current: 1, is_pinned: true },
  Setting { kind: :timeout, current: 410, floor: 150, helpers: [1] },
]

const checkout = Entry { operation: 2, deadline: 840 }

test "values fit only if they keep every rule, to the millisecond" {
  plan = Plan.of(settings, operations, [checkout]) else panic("the plan is in order")
  expect plan.accepts(plan.current_values())
  expect plan.accepts([0, 100, 1, 150])
  expect not plan.accepts([1, 200, 1, 411])  // past the deadline
  expect not plan.accepts([1, 200, 1, 409])  // gives up on payment too early
  expect not plan.accepts([1, 99, 1, 410])   // below the bank's floor
  expect not plan.accepts([1, 200, 0, 410])  // changes a pinned value
}

test "a plan is refused if it's out of order or a timeout leaves out a helper" {
  expect Plan.of(settings, operations, [checkout, Entry { operation: 3, deadline: 840 }]) is none

  var unlisted = copy settings
  unlisted[3].helpers.clear()
  expect Plan.of(unlisted, operations, [checkout]) is none

  var circular = copy settings
  circular[1].helpers.push(1)
  expect Plan.of(circular, operations, [checkout]) is none
}
