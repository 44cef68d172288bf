import ./samples { call, plan_of, retries, timeout }

fn chain(outer: Setting) -> Plan {
  plan_of(
    [retries(2), timeout(500, 100, 0), retries(0), outer],
    [:sequence([:own_work(10), call(0, 0)]), call(1, 1)],
    1000,
  )
}

test "timeouts rise to their floors, and then to the work beneath them" {
  plan = chain(timeout(50, 150, 1))
  expect cover(plan, [0, 0, 0, 0]) == [0, 100, 0, 150]
  expect cover(plan, [2, 0, 0, 0]) == [2, 100, 0, 310]
  expect cover(plan, [2, 200, 0, 900]) == [2, 200, 0, 900]
}

test "a pinned timeout stays, even if it's too short" {
  expect cover(chain(timeout(50, 150, 1, is_pinned: true)), [2, 0, 0, 0]) == [2, 100, 0, 50]
}
