// What has to be fitted, and what it means for a list of values to fit.
import ./waits { Amount, Step, exact_wait, too_long }

pub type Kind = timeout | retries

// One number that may be fitted. Several calls can share it.
pub data Setting {
  kind: Kind,
  current: Amount,
  floor: Amount = 0,
  is_pinned: Bool = false,
  in_whole_seconds: Bool = false,
  helpers: List<Size> = [],  // The operations whose work this timeout has to cover.
  min_retries: Amount = 0,   // The largest minimum of the calls that have this count.
}
  where (if kind == :retries { floor == 0 and helpers.is_empty() and not in_whole_seconds })
    and (if kind == :timeout { min_retries == 0 })
    and if in_whole_seconds { current % 1000 == 0 }

pub fn Setting.can_take(self, value: Amount) -> Bool { not @in_whole_seconds or value % 1000 == 0 }

// The last value that the setting can take, up to `time`.
pub fn Setting.round_down(self, time: Amount) -> Amount {
  if @in_whole_seconds { time - time % 1000 } else { time }
}

pub spec fn Setting.exact_round_up(self, time: Int) -> Int {
  if @in_whole_seconds { (time + 999) / 1000 * 1000 } else { time }
}

// The first value that the setting can take, from `time` on, or else `too_long`.
pub fn Setting.round_up(self, time: Amount) -> Amount {
  claim result == min(@exact_round_up(time), too_long)

  if @can_take(time) { time } else { @round_down(time).checked_add(1000) else too_long }
}

// The position of an operation, and how long its work may take.
pub data Entry { operation: Size, deadline: Amount }

// `operations` holds each operation's own work and calls. A timeout is listed after every setting
// that its helpers use, so one pass over the settings works upward from the deepest calls.
pub type Plan {
  pub readonly settings: List<Setting>,
  pub readonly operations: List<Step>,
  pub readonly entries: List<Entry>,
}
  claim every entry in @entries {
    entry.operation < @operations.size and entry.deadline < too_long
  }
  claim every step in @operations { is_linked(step, @settings, @settings.size) }
  claim every at in 0..@settings.size { is_in_order(@settings, @operations, at) }

// Each call in the step uses only the first `count` settings, and its timeout lists its helper.
pub spec fn is_linked(step: Step, settings: [Setting], count: Int) -> Bool {
  match step {
    :own_work(_) => true
    :call(call) => call.timeout < count <= settings.size
      and call.retries < count
      and settings[call.timeout].helpers.has(call.helper)
    :sequence(steps) | :parallel(steps) => every inner in steps {
      is_linked(inner, settings, count)
    }
  }
}

pub spec fn is_in_order(settings: [Setting], operations: [Step], at: Int) -> Bool {
  0 <= at < settings.size and every helper in settings[at].helpers {
    helper < operations.size and is_linked(operations[helper], settings, at)
  }
}

fn check_links(step: Step, settings: [Setting], count: Size) -> Bool {
  claim result == is_linked(step, settings, count)

  match step {
    :own_work(_) => true
    :call(call) => call.timeout < count <= settings.size
      and call.retries < count
      and settings[call.timeout].helpers.has(call.helper)
    :sequence(steps) | :parallel(steps) => {
      for inner in steps {
        if not check_links(inner, settings, count) { return false }
      }

      true
    }
  }
}

// Returns none if the parts don't meet Plan's claims.
pub fn Plan.of(
  take settings: List<Setting>,
  take operations: List<Step>,
  take entries: List<Entry>,
) -> Plan? {
  claim if result is some(plan) {
    plan.settings == settings and plan.operations == operations and plan.entries == entries
  }

  claim (result is not none)
    == ((every entry in entries {
      entry.operation < operations.size and entry.deadline < too_long
    })
      and (every step in operations { is_linked(step, settings, settings.size) })
      and every at in 0..settings.size { is_in_order(settings, operations, at) })

  for entry in entries {
    if entry.operation >= operations.size or entry.deadline == too_long { return none }
  }

  for step in operations {
    if not check_links(step, settings, settings.size) { return none }
  }

  for at, setting in settings {
    for helper in setting.helpers {
      if not check_links(try operations.get(helper), settings, at) { return none }
    }
  }

  Plan { settings, operations, entries }
}

pub fn Plan.current_values(self) -> List<Amount> {
  claim result.size == @settings.size
  claim every at, setting in @settings { result[at] == setting.current }

  @settings.map(setting => setting.current)
}

// The retries that the minimums hold, and 0 for each timeout. Retries are never added, so a minimum
// holds no more than there are.
pub fn Plan.held_retries(self) -> List<Amount> {
  @settings.map(setting => min(setting.min_retries, setting.current))
}

pub spec fn setting_fits(plan: Plan, values: [Amount], at: Int) -> Bool {
  0 <= at < plan.settings.size
    and at < values.size
    and plan.settings[at].floor <= values[at] < too_long
    and plan.settings[at].can_take(values[at])
    and (if plan.settings[at].is_pinned { values[at] == plan.settings[at].current })
    and every helper in plan.settings[at].helpers {
      exact_wait(plan.operations[helper], values) <= values[at]
    }
}

// The spec's rules for a finished set of values.
pub spec fn fits(plan: Plan, values: [Amount]) -> Bool {
  values.size == plan.settings.size
    and (every at in 0..values.size { setting_fits(plan, values, at) })
    and every entry in plan.entries {
      exact_wait(plan.operations[entry.operation], values) <= entry.deadline
    }
}

pub fn Plan.worst_wait(self, entry: Entry, values: [Amount]) -> Amount {
  @operations[entry.operation].worst_wait(values)
}

// The worst wait of each operation, once it's been worked out. Many timeouts may have to cover one.
pub type KnownWaits = List<Amount?>

pub fn Plan.no_known_waits(self) -> KnownWaits { List<Amount?>.filled(@operations.size, none) }

pub spec fn is_up_to_date(plan: Plan, known: KnownWaits, values: [Amount]) -> Bool {
  known.size == plan.operations.size and every at, wait in known {
    wait is none or wait == min(exact_wait(plan.operations[at], values), too_long)
  }
}

// The least that a setting can be before it's rounded, given the values of those beneath it.
pub fn Plan.least_value(self, values: [Amount], at: Size, edit known: KnownWaits) -> Amount {
  require at < @settings.size
  proved require is_up_to_date(self, known, values)
  claim is_up_to_date(self, known, values)
  claim every operation, wait in known {
    wait == (old known)[operation] or @settings[at].helpers.has(operation)
  }

  claim result >= @settings[at].floor
  claim every helper in @settings[at].helpers {
    result >= min(exact_wait(@operations[helper], values), too_long)
  }

  claim result == @settings[at].floor
    or any helper in @settings[at].helpers { result <= exact_wait(@operations[helper], values) }

  var least = @settings[at].floor
  for helper in @settings[at].helpers {
    wait = known[helper] else @operations[helper].worst_wait(values)
    known[helper] = wait
    least = max(least, wait)
  }

  least
}

fn Plan.accepts_setting(self, values: [Amount], at: Size, edit known: KnownWaits) -> Bool {
  require at < @settings.size and values.size == @settings.size
  proved require is_up_to_date(self, known, values)
  claim result == setting_fits(self, values, at) and is_up_to_date(self, known, values)

  setting = @settings[at]
  if setting.is_pinned and values[at] != setting.current { return false }
  setting.can_take(values[at]) and @least_value(values, at, edit known) <= values[at] < too_long
}

pub fn Plan.accepts(self, values: [Amount]) -> Bool {
  require values.size == @settings.size
  claim result == fits(self, values)

  for entry in @entries {
    if @worst_wait(entry, values) > entry.deadline { return false }
  }

  var known = @no_known_waits()
  for at in 0..values.size {
    if not @accepts_setting(values, at, edit known) { return false }
  }

  true
}
