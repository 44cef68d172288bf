import ./plan { Entry, Setting }
import ./samples { call, plan_of, retries, timeout }
import ./waits { Call, Pauses, Step }

fn two_in_a_row(settings: [Setting], deadline: Amount) -> List<Amount>? {
  fit(plan_of(settings, [:sequence([call(0, 0), call(0, 1)])], deadline))
}

test "spare time goes before any retry does" {
  settings = [retries(1), timeout(5000, 100, 0), retries(1), timeout(5000, 300, 0)]
  expect two_in_a_row(settings, 20_000) == [1, 5000, 1, 5000]
  expect two_in_a_row(settings, 1600) == [1, 200, 1, 600]
  expect two_in_a_row(settings, 800) == [1, 100, 1, 300]
  expect two_in_a_row(settings, 400) == [0, 100, 0, 300]
  expect two_in_a_row(settings, 399) is none
}

test "the most generous timeout is trimmed first" {
  settings = [retries(0), timeout(60_000, 100, 0), retries(0), timeout(300, 200, 0)]
  expect two_in_a_row(settings, 1000) == [0, 700, 0, 300]
}

test "each call keeps a first retry before any keeps a second, and cheap ones go first" {
  settings = [retries(3), timeout(300, 300, 0), retries(3), timeout(100, 100, 0)]
  expect two_in_a_row(settings, 800) == [1, 300, 1, 100]
  expect two_in_a_row(settings, 1100) == [1, 300, 3, 100]
  expect two_in_a_row(settings, 700) == [0, 300, 3, 100]
}

test "a minimum is kept before any cheaper retry, or else nothing fits" {
  settings = [retries(3, min_retries: 1), timeout(300, 300, 0), retries(3), timeout(100, 100, 0)]
  expect two_in_a_row(settings, 700) == [1, 300, 0, 100]
  expect two_in_a_row(settings, 699) is none
}

test "a minimum above the count keeps every retry, and adds none" {
  held = retries(1, is_pinned: each(false, true), min_retries: each(2, too_long))
  settings = [held, timeout(300, 300, 0), retries(3), timeout(100, 100, 0)]
  expect two_in_a_row(settings, 9000) == [1, 300, 3, 100]
  expect two_in_a_row(settings, 700) == [1, 300, 0, 100]
  expect two_in_a_row(settings, 699) is none
}

test "the retries that a minimum holds count as the call's first and second" {
  settings = [retries(3), timeout(300, 300, 0), retries(4, min_retries: 2), timeout(100, 100, 0)]
  expect two_in_a_row(settings, 900) == [1, 300, 2, 100]
  expect two_in_a_row(settings, 1200) == [2, 300, 2, 100]
  expect two_in_a_row(settings, 1500) == [2, 300, 4, 100]
  expect two_in_a_row(settings, 1100) == [1, 300, 4, 100]  // The other's second can't fit.
}

test "a minimum doesn't move its call in the order, even where pauses grow" {
  // Only one gets a second retry. The first call's retries cost 200 ms and then 400 ms.
  (other, expected) = each((199, [1, 2]), (201, [2, 1]))
  growing = Call { helper: 0, retries: 0, timeout: 1, pauses: Pauses { first: 100, growth: 300 } }
  plan = plan_of(
    [
      retries(2, min_retries: each(0, 1)),
      timeout(100, 100, 0),
      retries(2),
      timeout(other, other, 0),
    ],
    [:sequence([:call(growing), call(0, 1)])],
    700 + 2 * other,
  )
  expect fit(plan) == [expected[0], 100, expected[1], other]
}

test "a retry costs the retries that are held beneath it too" {
  // Only one more retry fits. That of the middle call costs 200 ms, and not 100 ms.
  inner = [retries(1, min_retries: 1), timeout(100, 100, 0)]
  outer = [retries(1), timeout(200, 1, 1), retries(1), timeout(150, 150, 0)]
  plan = plan_of(inner[..] + outer, [call(0, 0), :sequence([call(1, 1), call(0, 2)])], 550)
  expect fit(plan) == [1, 100, 0, 200, 1, 150]
}

test "a parallel branch that isn't in the way is left alone" {
  settings = [retries(1), timeout(450, 10, 0), retries(0), timeout(9000, 500, 0)]
  expect fit(plan_of(settings, [:parallel([call(0, 0), call(0, 1)])], 1000)) == [1, 450, 0, 1000]
}

test "a caller is raised to cover its helper, unless it's pinned" {
  callers = [call(0, 0), call(1, 1)]
  expect fit(
    plan_of([retries(1), timeout(400, 100, 0), retries(0), timeout(300, 100, 1)], callers, 5000)
  ) == [1, 400, 0, 800]
  expect fit(
    plan_of(
      [retries(1), timeout(400, 100, 0), retries(0), timeout(300, 100, 1, is_pinned: true)],
      callers,
      5000,
    )
  ) == [1, 150, 0, 300]
}

test "a retry costs what it adds to all the entries' waits, however long those are" {
  // Only one retry fits. The first adds 100 ms to two entries, and the second adds to just one.
  (second, expected) = each((199, [0, 1]), (201, [1, 0]))
  own_time = each(0, too_long - 300)
  both = Entry { operation: 1, deadline: 100 + 2 * second }
  first_only = Entry { operation: 2, deadline: too_long - 1 }
  plan = Plan.of(
    [retries(1), timeout(100, 100, 0), retries(1), timeout(second, second, 0)],
    [
      :own_work(0),
      :sequence([call(0, 0), call(0, 1)]),
      :sequence([:own_work(own_time), call(0, 0)]),
    ],
    each([both, first_only], [first_only, both]),
  ) else panic("the plan is in order")

  expect fit(plan) == [expected[0], 100, expected[1], second]
}

test "the largest values are cut down" {
  settings = [
    retries(too_long),
    timeout(too_long, 1, 0),
    retries(too_long),
    timeout(too_long, 1, 0),
  ]
  expect two_in_a_row(settings, 2_000_000_000) == [999_999_999, 1, 999_999_999, 1]
}

test "the others catch up with a huge minimum at once" {
  held = retries(too_long, min_retries: 1_500_000_000)
  settings = [held, timeout(1, 1, 0), retries(too_long), timeout(1, 1, 0)]
  expect two_in_a_row(settings, 2_000_000_002) == [1_500_000_000, 1, 500_000_000, 1]
  expect two_in_a_row(settings, 4_000_000_002) == [2_000_000_000, 1, 2_000_000_000, 1]
}

data InRow { timeout: Short, retries: Several, min_retries: Several }
type Several = Int where 0 <= it <= 6

test "retries are kept as if they were handed out one at a time" (
  calls: [InRow; 4],
  spare: Deadline,
) {
  var counts: List<Int> = calls.map(drawn => min(drawn.retries, drawn.min_retries))
  var left: Int = spare
  positions = [0, 1, 2, 3]
  deadline = spare + positions.sum(at => calls[at].timeout * (counts[at] + 1))
  for nth in 1..=6 {
    for at in positions.sorted_by(at => calls[at].timeout) {
      if counts[at] == nth - 1 and nth <= calls[at].retries and calls[at].timeout <= left {
        counts[at] = nth
        left -= calls[at].timeout
      }
    }
  }

  var settings = List<Setting>()
  for drawn in calls {
    settings.push(retries(drawn.retries, min_retries: drawn.min_retries))
    settings.push(timeout(drawn.timeout, drawn.timeout, 0))
  }

  plan = plan_of(settings, [:sequence(positions.map(at => call(0, at)))], deadline)
  expect fit(plan).map(values => positions.map(at => Int(values[2 * at]))) == counts
}

fn whole_seconds(current: Amount, floor: Amount) -> Setting {
  Setting { ..timeout(current, floor, 0), in_whole_seconds: true }
}

test "whole seconds are trimmed in their turn, and what they can't use is shared out" {
  mixed = [retries(0), whole_seconds(5000, 300), retries(0), timeout(5000, 1000, 0)]
  expect two_in_a_row(mixed, 3100) == [0, 1000, 0, 2100]
  expect two_in_a_row(mixed, 4100) == [0, 2000, 0, 2100]

  both = [retries(0), whole_seconds(5000, 300), retries(0), whole_seconds(5000, 300)]
  expect two_in_a_row(both, 3999) == [0, 2000, 0, 1000]
  expect two_in_a_row(both, 1999) is none
}

test "a floor above the last whole second can't be covered" {
  last = too_long / 1000 * 1000
  for (floor, is_covered) in [(last - 1, true), (last + 1, false)] {
    plan = plan_of([retries(0), whole_seconds(1000, floor)], [call(0, 0)], too_long - 1)
    expect fit(plan).map(values => values[1]) == if is_covered { last } else { none }
  }
}

// A generated system has three layers of two calls. Each call goes to some layer beneath it.
type Few = Int where 0 <= it <= 3
type Short = Int where 1 <= it <= 40
type Deadline = Int where 1 <= it <= 600

data DrawnCall { timeout: Short, floor: Short, retries: Few, pause: Few, pins: Pins, skips: Few }
type Pins = Int where 0 <= it <= 11
data Layer { own: Few, is_parallel: Bool, calls: [DrawnCall; 2] }

fn helper_of(layer: Int, drawn: DrawnCall) -> Size { layer - drawn.skips % (layer + 1) }

fn drawn_plan(layers: [Layer], deadline: Deadline) -> Plan {
  var settings = List<Setting>(), callers = List<Step>()
  for level, layer in layers {
    var steps = List<Step>()
    for drawn in layer.calls {
      helper = helper_of(level, drawn)
      pauses = Pauses { first: drawn.pause, growth: 200 }
      steps.push(:call(Call { helper, retries: settings.size, timeout: settings.size + 1, pauses }))
      settings.push(retries(drawn.retries, is_pinned: drawn.pins == 10))
      settings.push(
        timeout(
          drawn.timeout * (level + 1),
          drawn.floor / 4 + 1,
          helper,
          is_pinned: drawn.pins == 11,
        )
      )
    }

    callers.push(:sequence([
      :own_work(layer.own),
      if layer.is_parallel { :parallel(steps) } else { :sequence(steps) },
    ]))
  }

  plan_of(settings, callers, deadline)
}

// The model, which plays out every attempt. With `tighten`, it ignores the given timeouts that
// aren't pinned and uses the shortest that would do.
fn model_fits(layers: [Layer], deadline: Int, values: [Amount], tighten: Bool) -> Bool {
  var work: List<Int> = [0]
  for level, layer in layers {
    var waits = List<Int>()
    for index, drawn in layer.calls {
      needed = max(drawn.floor / 4 + 1, work[helper_of(level, drawn)])
      retry_count = values[4 * level + 2 * index]
      given = values[4 * level + 2 * index + 1]
      limit = if tighten and drawn.pins != 11 { needed } else { given }
      if limit < needed { return false }
      if drawn.pins == 10 and retry_count != drawn.retries { return false }
      if drawn.pins == 11 and limit != drawn.timeout * (level + 1) { return false }

      var wait: Int = limit
      for retry in 0..retry_count { wait += drawn.pause * 2.pow(retry) + limit }
      waits.push(wait)
    }

    work.push(layer.own + if layer.is_parallel { max(waits[0], waits[1]) } else { waits.sum() })
  }

  work[layers.size] <= deadline
}

test "the answer fits the model, and no change could be any smaller" (
  layers: [Layer; 3],
  deadline: Deadline,
) {
  plan = drawn_plan(layers, deadline)
  values = fit(plan) else {
    fewest: List<Amount> =
      plan.settings.map(setting => if setting.is_pinned { setting.current } else { 0 })
    expect not model_fits(layers, deadline, fewest, tighten: true)
    return
  }

  expect model_fits(layers, deadline, values, tighten: false)
  for at, setting in plan.settings {
    if values[at] == setting.current { continue }
    var nearer = copy values
    nearer[at] += (setting.current - values[at]).sign()
    expect not model_fits(layers, deadline, nearer, tighten: setting.kind == :retries)
  }
}
