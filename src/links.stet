// What it means for a plan's parts to be true to the map: each call is there as the map has it, and
// nothing is asked of a setting that no call asks.
import ./call_map { MappedCall, Operation, Source, Work }
import ./floors { Floors, floor_for }
import ./places { Number, Role, is_read }
import ./plan { Setting }
import ./rules { makes, names_place, pauses_for, position_of }
import ./settings_file { Files }
import ./waits { Amount, Call, Step }

// The inputs, and the settings that were found in them.
pub spec data Links {
  operations: List<Operation>,
  files: Files,
  floors: Floors,
  settings: List<Setting>,
  numbers: List<Number?>,
}

// Whether a setting with this value and number is the one that `source` means.
pub spec fn stands_for(
  current: Amount,
  number: Number?,
  caller: Operation,
  source: Source,
  role: Role,
) -> Bool {
  match number {
    some(found) => names_place(caller, source, found.place) and found.role == role
    none => source is :fixed(written) and current == written - Int(role == :attempts)
  }
}

pub spec fn Links.is_at(self, at: Size, caller: Operation, source: Source, role: Role) -> Bool {
  at < @settings.size == @numbers.size
    and stands_for(@settings[at].current, @numbers[at], caller, source, role)
}

pub spec fn Links.mirrors_call(self, caller: Operation, mapped: MappedCall, call: Call) -> Bool {
  position_of(@operations, mapped.helper) == call.helper
    and @is_at(call.timeout, caller, mapped.timeout, :timeout)
    and @is_at(call.retries, caller, mapped.retries, mapped.count_role())
    and mapped.min_retries <= @settings[call.retries].min_retries
    and call.pauses == pauses_for(@operations, @files, caller, mapped)
    and call.pauses.longest > 0
    and floor_for(@floors, mapped.helper) is some(floor)
    and floor <= @settings[call.timeout].floor
}

// The step has the work's calls, in the same arrangement.
pub spec fn Links.mirrors(self, caller: Operation, work: Work, step: Step) -> Bool {
  match (work, step) {
    (:call(mapped), :call(call)) => @mirrors_call(caller, mapped, call)
    (:sequence(works), :sequence(steps)) | (:parallel(works), :parallel(steps)) => works.size
        == steps.size
      and every at, inner in works { @mirrors(caller, inner, steps[at]) }
    else => false
  }
}

pub spec fn Links.mirrors_all(self, caller: Operation, works: [Work], steps: [Step]) -> Bool {
  works.size == steps.size and every at, work in works { @mirrors(caller, work, steps[at]) }
}

pub spec fn Links.mirrors_operation(self, operation: Operation, step: Step) -> Bool {
  step is :sequence([:own_work(time), :sequence(steps)])
    and time == operation.own_time
    and @mirrors_all(operation, operation.steps, steps)
}

// The setting has its file's value and the map's pin. A number that's fixed in the map is pinned.
pub spec fn has_its_value(
  operations: [Operation],
  files: Files,
  setting: Setting,
  number: Number?,
) -> Bool {
  found = number else return setting.is_pinned and not setting.in_whole_seconds
  is_read(operations, files, found)
    and setting.current == found.amount
    and setting.is_pinned == found.is_pinned
    and setting.in_whole_seconds == found.in_whole_seconds
    and (setting.kind == :timeout) == (found.role == :timeout)
}

pub spec fn is_used(operations: [Operation], current: Amount, number: Number?) -> Bool {
  any caller in operations {
    any call: MappedCall {
      makes(caller, call)
        and (stands_for(current, number, caller, call.timeout, :timeout)
          or stands_for(current, number, caller, call.retries, call.count_role()))
    }
  }
}

// Some call to this helper has the setting as its timeout.
pub spec fn waits_for(
  operations: [Operation],
  current: Amount,
  number: Number?,
  helper: Size,
) -> Bool {
  any caller in operations {
    any call: MappedCall {
      makes(caller, call)
        and stands_for(current, number, caller, call.timeout, :timeout)
        and position_of(operations, call.helper) == helper
    }
  }
}

// Some call with this minimum has the setting as its count of retries.
pub spec fn asks_for(
  operations: [Operation],
  current: Amount,
  number: Number?,
  minimum: Amount,
) -> Bool {
  any caller in operations {
    any call: MappedCall {
      makes(caller, call)
        and stands_for(current, number, caller, call.retries, call.count_role())
        and call.min_retries == minimum
    }
  }
}

// All that the setting says comes from some call in the map.
pub spec fn is_called_for(
  operations: [Operation],
  files: Files,
  floors: Floors,
  setting: Setting,
  number: Number?,
) -> Bool {
  has_its_value(operations, files, setting, number)
    and is_used(operations, setting.current, number)
    and (every helper in setting.helpers { waits_for(operations, setting.current, number, helper) })
    and (setting.floor == 0 or any helper in setting.helpers {
      helper < operations.size and floor_for(floors, operations[helper].name) == setting.floor
    })
    and (setting.min_retries == 0
      or asks_for(operations, setting.current, number, setting.min_retries))
}

pub spec fn Links.adds_nothing(self) -> Bool {
  @settings.size == @numbers.size and every at, setting in @settings {
    is_called_for(@operations, @files, @floors, setting, @numbers[at])
  }
}

pub spec fn Links.has_inputs_of(self, other: Links) -> Bool {
  @operations == other.operations
    and identical(@files, other.files)
    and identical(@floors, other.floors)
}

// The earlier setting at `was` is now at `at`, and its floor and its minimum are no lower.
pub spec fn Links.keeps(self, earlier: Links, was: Int, at: Int) -> Bool {
  0 <= was < earlier.settings.size == earlier.numbers.size
    and 0 <= at < @settings.size == @numbers.size
    and @numbers[at] == earlier.numbers[was]
    and @settings[at].current == earlier.settings[was].current
    and @settings[at].floor >= earlier.settings[was].floor
    and @settings[at].min_retries >= earlier.settings[was].min_retries
}

pub spec fn Links.extends(self, earlier: Links) -> Bool {
  @has_inputs_of(earlier) and every at in 0..earlier.settings.size { @keeps(earlier, at, at) }
}

pub proof fn mirrors_after_more(
  earlier: Links,
  later: Links,
  caller: Operation,
  works: [Work],
  steps: [Step],
) {
  require later.extends(earlier) and earlier.mirrors_all(caller, works, steps)
  claim later.mirrors_all(caller, works, steps)

  prove every at, work in works { later.mirrors(caller, work, steps[at]) } by {
    step_mirrors_after_more(earlier, later, caller, work, steps[at])
  }
}

proof fn step_mirrors_after_more(
  earlier: Links,
  later: Links,
  caller: Operation,
  work: Work,
  step: Step,
) {
  require later.extends(earlier) and earlier.mirrors(caller, work, step)
  claim later.mirrors(caller, work, step)

  if (work, step) is (:sequence(works), :sequence(steps)) | (:parallel(works), :parallel(steps)) {
    prove every at, inner in works { later.mirrors(caller, inner, steps[at]) } by {
      step_mirrors_after_more(earlier, later, caller, inner, steps[at])
    }
  }
}

// `after` is `before`, with each setting at its new position.
pub spec fn is_renumbered(before: Step, after: Step, positions: [Size]) -> Bool {
  match (before, after) {
    (:own_work(time), :own_work(same)) => time == same
    (:call(was), :call(now)) => now.helper == was.helper
      and now.pauses == was.pauses
      and positions.get(was.timeout) == now.timeout
      and positions.get(was.retries) == now.retries
    (:sequence(steps), :sequence(moved)) | (:parallel(steps), :parallel(moved)) => steps.size
        == moved.size
      and every at, inner in steps { is_renumbered(inner, moved[at], positions) }
    else => false
  }
}

spec fn Links.reorders(self, earlier: Links, positions: [Size]) -> Bool {
  @has_inputs_of(earlier) and every was in 0..earlier.settings.size {
    was < positions.size and @keeps(earlier, was, positions[was])
  }
}

pub proof fn mirrors_after_renumbering(
  earlier: Links,
  later: Links,
  positions: [Size],
  operation: Operation,
  before: Step,
  after: Step,
) {
  require later.reorders(earlier, positions) and is_renumbered(before, after, positions)
  require earlier.mirrors_operation(operation, before)
  claim later.mirrors_operation(operation, after)

  if (before, after) is (:sequence([_, calls]), :sequence([_, moved])) {
    step_mirrors_after_renumbering(
      earlier,
      later,
      positions,
      operation,
      :sequence(operation.steps),
      calls,
      moved,
    )
  }
}

proof fn step_mirrors_after_renumbering(
  earlier: Links,
  later: Links,
  positions: [Size],
  caller: Operation,
  work: Work,
  before: Step,
  after: Step,
) {
  require later.reorders(earlier, positions) and is_renumbered(before, after, positions)
  require earlier.mirrors(caller, work, before)
  claim later.mirrors(caller, work, after)

  if work is :sequence(works) | :parallel(works)
      and before is :sequence(steps) | :parallel(steps)
      and after is :sequence(moved) | :parallel(moved) {
    prove every at, inner in works { later.mirrors(caller, inner, moved[at]) } by {
      step_mirrors_after_renumbering(earlier, later, positions, caller, inner, steps[at], moved[at])
    }
  }
}
