// Turns the map's calls into a plan's steps, and collects their settings in the order that the
// calls mention them.
import ./call_map { MappedCall, MappedEntry, Operation, Source, Work }
import ./floors { Floors, find_floor, floor_for }
import ./links { Links, mirrors_after_more }
import ./naming { Name }
import ./places { Number, Place, Places, Role, amount_of }
import ./plan { Entry, Setting }
import ./problem { problem }
import ./rules { amount_for, has_call, is_work_of, makes, names_place, pauses_by, position_of }
import ./settings_file { Files }
import ./waits { Amount, Call, Pauses, Step }

pub type Linker {
  floors: read Floors,
  pub readonly places: Places,
  positions: Map<Name, Size>,
  pub readonly settings: List<Setting> = [],
  pub readonly numbers: List<Number?> = [],
  setting_at: Map<Place, Size> = Map(),
}

pub spec fn Linker.links(self) -> Links {
  Links {
    operations: @places.operations,
    files: @places.files,
    floors: @floors,
    settings: @settings,
    numbers: @numbers,
  }
}

pub spec fn Linker.is_sound(self) -> Bool {
  @links().adds_nothing()
    and (every name, at in @positions { position_of(@places.operations, name) == at })
    and (every place, at in @setting_at { at < @numbers.size and @numbers[at]?.place == place })
    and every number in @numbers {
      if number is some(found) { @places.roles.get(found.place) == found.role }
    }
}

// Nothing that was known earlier has been lost.
pub spec fn Linker.builds_on(self, earlier: Linker) -> Bool {
  @is_sound()
    and @links().extends(earlier.links())
    and every place, role in earlier.places.roles { @places.roles.get(place) == role }
}

// The work's pauses have been read as pauses, so none of them can be a setting too.
pub spec fn Linker.knows_pauses(self, caller: Operation, work: Work) -> Bool {
  every call: MappedCall {
    every place: Place {
      if has_call(work, call) and pauses_by(caller, call, place) {
        @places.roles.get(place) == :pause
      }
    }
  }
}

// `files` has every file that the operations name.
pub fn Linker.new(operations: [Operation], files: Files, floors: Floors) -> Linker {
  claim if succeeds {
    result.is_sound()
      and identical(result.links(), Links { operations, files, floors, settings: [], numbers: [] })
  }

  var positions = Map<Name, Size>()
  for at, operation in operations {
    invariant every name, found in positions { position_of(operations[..at], name) == found }

    positions[operation.name] = at
  }

  Linker { floors, places: Places(operations, files), positions }
}

// `subject` describes the call or the entry that gives the name.
fn Linker.position_of(self, name: Name, subject: Str) -> Size {
  @positions.get(name) else fail problem(@describe_unknown(name, subject))
}

fn Linker.describe_unknown(self, name: Name, subject: Str) -> Text {
  if not @positions.any((known, _) => known.service == name.service) {
    "the map's services don't include {name.service}"
  } else if name.operation is none {
    "{subject} has to name one of {name.service}'s operations"
  } else {
    "{subject} names {name}, but {name.service} has no such operation"
  }
}

pub fn Linker.link_entries(self, entries: [MappedEntry]) -> List<Entry> {
  proved require @is_sound()
  claim if succeeds {
    result.size == entries.size and every at, entry in entries {
      position_of(@places.operations, entry.name) == result[at].operation
        and entry.deadline == result[at].deadline
    }
  }

  var linked = List<Entry>()
  for MappedEntry { name, deadline } in entries {
    linked.push(Entry { operation: @position_of(name, "an entry"), deadline })
  }

  linked
}

pub fn Linker.link_operations(edit self, operations: [Operation]) -> List<Step> {
  proved require @is_sound() and operations == @places.operations
  claim if succeeds { @builds_on(old self) and result.size == operations.size }
  claim if succeeds {
    every at, operation in operations { @links().mirrors_operation(operation, result[at]) }
  }

  claim if succeeds {
    every operation in operations {
      every work in operation.steps { @knows_pauses(operation, work) }
    }
  }

  var linked = List<Step>()
  for at, operation in operations {
    invariant @builds_on(old self) and linked.size == at
    invariant every done in operations[..at] {
      every work in done.steps { @knows_pauses(done, work) }
    }

    // Settings are only added, and floors and minimums only rise, so what's linked stays linked.
    invariant every done in 0..at { @links().mirrors_operation(operations[done], linked[done]) }

    spec before = @links()
    steps = @link_all(operation, operation.steps)
    prove every done in 0..at { @links().mirrors_operation(operations[done], linked[done]) } by {
      if linked[done] is :sequence([_, :sequence(inner)]) {
        mirrors_after_more(before, @links(), operations[done], operations[done].steps, inner)
      }
    }

    linked.push(:sequence([:own_work(operation.own_time), :sequence(steps)]))
  }

  linked
}

fn Linker.link_all(edit self, caller: Operation, works: [Work]) -> List<Step> {
  proved require @is_sound()
    and every work in works { is_work_of(@places.operations, caller, work) }
  claim if succeeds {
    @builds_on(old self) and @links().mirrors_all(caller, works, result)
  }

  claim if succeeds {
    every work in works { @knows_pauses(caller, work) }
  }

  var steps = List<Step>()
  for at, work in works {
    invariant @builds_on(old self) and @links().mirrors_all(caller, works[..at], steps)
    invariant every done in works[..at] { @knows_pauses(caller, done) }

    spec before = @links()
    step = @link(caller, work)
    proof mirrors_after_more(before, @links(), caller, works[..at], steps)
    steps.push(step)
  }

  steps
}

fn Linker.link(edit self, caller: Operation, work: Work) -> Step {
  proved require @is_sound() and is_work_of(@places.operations, caller, work)
  claim if succeeds {
    @builds_on(old self) and @links().mirrors(caller, work, result)
  }

  claim if succeeds { @knows_pauses(caller, work) }

  match work {
    :call(call) => :call(@link_call(caller, call))
    :sequence(inner) => :sequence(@link_all(caller, inner))
    :parallel(inner) => :parallel(@link_all(caller, inner))
  }
}

fn Linker.link_call(edit self, caller: Operation, call: MappedCall) -> Call {
  proved require @is_sound() and @places.operations.has(caller) and makes(caller, call)
  claim if succeeds {
    @builds_on(old self) and @links().mirrors_call(caller, call, result)
  }

  claim if succeeds {
    every place: Place {
      if pauses_by(caller, call, place) { @places.roles.get(place) == :pause }
    }
  }

  helper = @position_of(call.helper, "a call by {caller.name}")
  floor = find_floor(@floors, call.helper)
    else fail problem("there are no response times for {call.helper}, which {caller.name} calls")

  timeout = @setting(caller, call.timeout, :timeout)
  @add_helper(timeout, helper, floor)
  retries = @setting(caller, call.retries, call.count_role())
  @add_minimum(retries, call.min_retries)
  first = @pause(caller, call.pause)
  longest = @pause(caller, call.max_pause)
  refuse_zero_limit(caller, call, longest)
  Call { helper, timeout, retries, pauses: Pauses { first, growth: call.growth, longest } }
}

fn Linker.add_helper(edit self, timeout: Size, helper: Size, floor: Amount) {
  proved require @is_sound() and timeout < @settings.size
  proved require links.waits_for(
    @places.operations,
    @settings[timeout].current,
    @numbers[timeout],
    helper,
  )
  proved require helper < @places.operations.size
    and floor_for(@floors, @places.operations[helper].name) == floor
  claim @builds_on(old self) and @settings[timeout].floor >= floor

  edit setting = @settings[timeout]
  setting.floor = max(setting.floor, floor)
  _ = setting.helpers.push_unique(helper)
}

fn Linker.add_minimum(edit self, retries: Size, minimum: Amount) {
  proved require @is_sound() and retries < @settings.size
  proved require links.asks_for(
    @places.operations,
    @settings[retries].current,
    @numbers[retries],
    minimum,
  )
  claim @builds_on(old self) and @settings[retries].min_retries >= minimum

  edit setting = @settings[retries]
  setting.min_retries = max(setting.min_retries, minimum)
}

// Calls that name the same key in the same file share one setting.
fn Linker.setting(edit self, caller: Operation, source: Source, role: Role) -> Size {
  proved require @is_sound() and @places.operations.has(caller)
  proved require any call: MappedCall {
    makes(caller, call)
      and ((source == call.timeout and role == :timeout)
        or (source == call.retries and role == call.count_role()))
  }

  claim if succeeds {
    @builds_on(old self) and @links().is_at(result, caller, source, role)
  }

  kind: plan.Kind = if role == :timeout { :timeout } else { :retries }
  match source {
    :fixed(written) => {
      current = amount_of(written, role) catch e {
        fail problem("the map gives {caller.name} {role.noun} of {written}, {e.message}")
      }

      @add(Setting { kind, current, is_pinned: true }, none)
    }
    :key(key) => {
      number = @places.read(caller, key, role)
      if @setting_at.get(number.place) is some(at) { return at }
      @add(
        Setting {
          kind,
          current: number.amount,
          is_pinned: number.is_pinned,
          in_whole_seconds: number.in_whole_seconds,
        },
        number,
      )
    }
  }
}

fn Linker.add(edit self, take setting: Setting, take number: Number?) -> Size {
  proved require @is_sound()
    and links.is_called_for(@places.operations, @places.files, @floors, setting, number)
  proved require if number is some(found) { @places.roles.get(found.place) == found.role }
  claim @builds_on(old self)
    and result < @settings.size
    and @settings[result] == old setting
    and @numbers[result] == old number

  if number is some(found) { @setting_at[found.place] = @settings.size }
  @settings.push(setting)
  @numbers.push(number)
  @settings.size - 1
}

fn Linker.pause(edit self, caller: Operation, source: Source) -> Amount {
  proved require @is_sound()
  claim if succeeds {
    @builds_on(old self)
      and result == amount_for(@places.operations, @places.files, caller, source, :pause)
  }

  claim if succeeds {
    every place: Place {
      if names_place(caller, source, place) { @places.roles.get(place) == :pause }
    }
  }

  match source {
    :fixed(amount) => amount
    :key(key) => @places.read(caller, key, :pause).amount
  }
}

fn refuse_zero_limit(caller: Operation, call: MappedCall, longest_pause: Amount) {
  if longest_pause > 0 { return }
  origin = match (caller.file, call.max_pause) {
    (some(file), :key(key)) => "{file}: {key}"
    else => "the map"
  }

  fail problem(
    "{origin} gives {caller.name}'s call to {call.helper} a max_pause of 0, which could mean "
      + "no pause or no limit, so leave it out of the map if there's no limit"
  )
}
