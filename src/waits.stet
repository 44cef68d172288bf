// The worst wait of a piece of work, given a value for each timeout and retry count.
//
// Nested retries and growing pauses can multiply past any Int. So the spec functions here are
// exact, and the code is proved to agree with them up to `too_long`, which no limit allows.

pub const too_long = Int.max_value()

// Milliseconds, or a count of retries.
pub type Amount = Int where 0 <= it <= too_long

// What each pause is, as a percentage of the one before it.
pub type Growth = Int where it >= 100

// The pauses between a call's attempts.
pub data Pauses { first: Amount = 0, growth: Growth = 100, longest: Amount = too_long }

// `helper` is the position of an operation, and the other two are positions in the list of values.
pub data Call { helper: Size, timeout: Size, retries: Size, pauses: Pauses = Pauses {} }

pub type Step = own_work(Amount) | call(Call) | sequence(List<Step>) | parallel(List<Step>)

// The total of `count` pauses, of which the first would be `next` if there were no longest.
pub spec fn exact_pauses(pauses: Pauses, next: Int, count: Int) -> Int {
  claim if next >= 0 { result >= 0 }

  if count <= 0 { return 0 }
  pause = min(next, pauses.longest)
  pause + exact_pauses(pauses, (pause * pauses.growth + 99) / 100, count - 1)
}

// In the worst case every attempt runs until its timeout.
pub spec fn exact_call_wait(timeout: Int, retries: Int, pauses: Pauses) -> Int {
  timeout * (retries + 1) + exact_pauses(pauses, pauses.first, retries)
}

pub spec fn largest(waits: [Int]) -> Int {
  claim result >= 0 and every wait in waits { wait <= result }
  claim result == 0 or any wait in waits { wait == result }

  last = waits.last() else return 0
  max(largest(waits[..waits.size - 1]), last)
}

pub spec fn exact_wait(step: Step, values: [Amount]) -> Int {
  claim result >= 0

  match step {
    :own_work(time) => time
    :call(call) =>
      exact_call_wait(values.get(call.timeout) else 0, values.get(call.retries) else 0, call.pauses)
    :sequence(steps) => steps.sum(inner => exact_wait(inner, values))
    :parallel(steps) => largest(steps.map(inner => exact_wait(inner, values)))
  }
}

fn capped(exact: i128) -> Amount {
  require exact >= 0

  if exact < too_long { Int(exact) } else { too_long }
}

// A retry count may be in the billions, so this stops stepping once the pauses stop growing.
pub fn Pauses.total(self, retries: Amount) -> Amount {
  claim result == min(exact_pauses(self, @first, retries), too_long)

  var total: Amount = 0, pause: Amount = min(@first, @longest), left: Amount = retries
  while left > 0 {
    invariant pause <= @longest
    invariant min(total + exact_pauses(self, pause, left), too_long)
      == min(exact_pauses(self, @first, retries), too_long)

    next = min(capped((i128(pause) * @growth + 99) / 100), @longest)
    if next == pause {
      proof steady_pauses(self, pause, left)
      return capped(total + i128(pause) * left)
    }

    total = capped(i128(total) + pause)
    pause = next
    left -= 1
  }

  total
}

proof fn steady_pauses(pauses: Pauses, pause: Int, count: Int) {
  require count >= 0
    and pause >= 0
    and pause == min((pause * pauses.growth + 99) / 100, pauses.longest)
  claim exact_pauses(pauses, pause, count) == pause * count
}

pub fn Step.worst_wait(self, values: [Amount]) -> Amount {
  claim result == min(exact_wait(self, values), too_long)

  match self {
    :own_work(time) => time
    :call(call) => {
      retries = values[call.retries]
      capped(i128(values[call.timeout]) * (i128(retries) + 1) + call.pauses.total(retries))
    }
    :sequence(steps) => {
      var total: Amount = 0
      for at, step in steps {
        invariant total == min(steps[..at].sum(inner => exact_wait(inner, values)), too_long)

        total = capped(i128(total) + step.worst_wait(values))
      }

      total
    }
    :parallel(steps) => {
      var slowest: Amount = 0
      for at, step in steps {
        invariant slowest
          == min(largest(steps[..at].map(inner => exact_wait(inner, values))), too_long)

        slowest = max(slowest, step.worst_wait(values))
      }

      slowest
    }
  }
}
