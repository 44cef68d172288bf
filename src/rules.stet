// The spec's rules, in terms of the map, the settings files and the floors alone. Nothing here
// knows of a Plan, so a slip in building one can't hide in them.
import ./call_map { CallMap, MappedCall, Operation, Source, Work }
import ./floors { Floors, floor_for }
import ./naming { Name }
import ./places { Place, Role, amount_at, is_in_whole_seconds, is_pinned, text_at }
import ./settings_file { Edit, Files }
import ./waits { Amount, Pauses, exact_call_wait, largest, too_long }

pub spec fn has_call(work: Work, call: MappedCall) -> Bool {
  match work {
    :call(made) => made == call
    :sequence(steps) | :parallel(steps) => any inner in steps { has_call(inner, call) }
  }
}

pub spec fn makes(caller: Operation, call: MappedCall) -> Bool {
  any work in caller.steps { has_call(work, call) }
}

// The work is part of what one of the operations does.
pub spec fn is_work_of(operations: [Operation], caller: Operation, work: Work) -> Bool {
  operations.has(caller) and every call: MappedCall {
    if has_call(work, call) { makes(caller, call) }
  }
}

pub spec fn position_of(operations: [Operation], name: Name) -> Int? {
  operations.find_last_where(operation => operation.name == name)
}

pub spec fn names_place(caller: Operation, source: Source, place: Place) -> Bool {
  caller.file == place.file and source is :key(key) and key == place.key
}

pub spec fn pauses_by(caller: Operation, call: MappedCall, place: Place) -> Bool {
  names_place(caller, call.pause, place) or names_place(caller, call.max_pause, place)
}

pub spec fn is_pause(operations: [Operation], place: Place) -> Bool {
  any caller in operations {
    any call: MappedCall { makes(caller, call) and pauses_by(caller, call, place) }
  }
}

// One of a call's numbers. One that can't be read counts as too long, so that it can't help a fit.
pub spec fn amount_for(
  operations: [Operation],
  files: Files,
  caller: Operation,
  source: Source,
  role: Role,
) -> Amount {
  match source {
    :fixed(written) => Amount.of(written - Int(role == :attempts)) else too_long
    :key(key) => {
      file = caller.file else return too_long
      amount_at(operations, files, Place { file, key }, role) else too_long
    }
  }
}

pub spec fn pauses_for(
  operations: [Operation],
  files: Files,
  caller: Operation,
  call: MappedCall,
) -> Pauses {
  Pauses {
    first: amount_for(operations, files, caller, call.pause, :pause),
    growth: call.growth,
    longest: amount_for(operations, files, caller, call.max_pause, :pause),
  }
}

// Clients differ on whether a max_pause of 0 means no pause or no limit. Any other means the same
// to them all.
pub spec fn has_clear_pauses(operations: [Operation], files: Files) -> Bool {
  every caller in operations {
    every call: MappedCall {
      if makes(caller, call) { pauses_for(operations, files, caller, call).longest > 0 }
    }
  }
}

pub spec fn timeout_for(
  operations: [Operation],
  files: Files,
  caller: Operation,
  call: MappedCall,
) -> Amount {
  amount_for(operations, files, caller, call.timeout, :timeout)
}

pub spec fn retries_for(
  operations: [Operation],
  files: Files,
  caller: Operation,
  call: MappedCall,
) -> Amount {
  amount_for(operations, files, caller, call.retries, call.count_role())
}

pub spec fn work_wait(operations: [Operation], files: Files, caller: Operation, work: Work) -> Int {
  match work {
    :call(call) => exact_call_wait(
      timeout_for(operations, files, caller, call),
      retries_for(operations, files, caller, call),
      pauses_for(operations, files, caller, call),
    )
    :sequence(steps) => steps.sum(inner => work_wait(operations, files, caller, inner))
    :parallel(steps) => largest(steps.map(inner => work_wait(operations, files, caller, inner)))
  }
}

pub spec fn operation_wait(operations: [Operation], files: Files, operation: Operation) -> Int {
  operation.own_time + work_wait(operations, files, operation, :sequence(operation.steps))
}

// The operation with this name has finished all its work within the limit.
pub spec fn is_done_within(operations: [Operation], files: Files, name: Name, limit: Int) -> Bool {
  position_of(operations, name) is some(at)
    and operation_wait(operations, files, operations[at]) <= limit
}

pub spec fn call_fits(
  operations: [Operation],
  files: Files,
  floors: Floors,
  caller: Operation,
  call: MappedCall,
) -> Bool {
  timeout = timeout_for(operations, files, caller, call)
  floor_for(floors, call.helper) is some(floor)
    and floor <= timeout < too_long
    and retries_for(operations, files, caller, call) < too_long
    and is_done_within(operations, files, call.helper, timeout)
}

// Every entry meets its deadline, and every timeout covers its helper's work and its floor.
pub spec fn files_fit(map: CallMap, files: Files, floors: Floors) -> Bool {
  (every entry in map.entries {
    is_done_within(map.operations, files, entry.name, entry.deadline)
  })
    and every caller in map.operations {
      every call: MappedCall {
        if makes(caller, call) { call_fits(map.operations, files, floors, caller, call) }
      }
    }
}

// It's some call's timeout or count of retries, and is neither pinned nor a pause.
pub spec fn may_change(operations: [Operation], place: Place) -> Bool {
  not is_pinned(operations, place)
    and not is_pause(operations, place)
    and any caller in operations {
      any call: MappedCall {
        makes(caller, call)
          and (names_place(caller, call.timeout, place) or names_place(caller, call.retries, place))
      }
    }
}

pub spec fn keeps_the_rest(operations: [Operation], before: Files, after: Files) -> Bool {
  every place: Place {
    may_change(operations, place) or text_at(after, place) == text_at(before, place)
  }
}

// Each timeout that's written in whole seconds `before` is a whole number of seconds `after`.
pub spec fn keeps_seconds_whole(operations: [Operation], before: Files, after: Files) -> Bool {
  every caller in operations {
    every call: MappedCall {
      if makes(caller, call) and takes_whole_seconds(operations, before, caller, call) {
        timeout_for(operations, after, caller, call) % 1000 == 0
      }
    }
  }
}

pub spec fn takes_whole_seconds(
  operations: [Operation],
  files: Files,
  caller: Operation,
  call: MappedCall,
) -> Bool {
  caller.file is some(file)
    and call.timeout is :key(key)
    and is_in_whole_seconds(operations, files, Place { file, key })
}

// The text is that file's, byte for byte, but for values that may change and that nothing follows.
pub spec fn is_safe_edit(operations: [Operation], files: Files, path: Text, text: Text) -> Bool {
  files.get(path) is some(file) and any edits: List<Edit> {
    file.becomes(text, edits) and every made in edits {
      may_change(operations, Place { file: path, key: made.key })
        and file.follower_of(made.key) is none
    }
  }
}

// No call has more retries in `fewer` than it has in `more`.
pub spec fn has_no_more_retries(operations: [Operation], fewer: Files, more: Files) -> Bool {
  every caller in operations {
    every call: MappedCall {
      if makes(caller, call) {
        retries_for(operations, fewer, caller, call) <= retries_for(operations, more, caller, call)
      }
    }
  }
}

pub spec fn has_same_retries(operations: [Operation], before: Files, after: Files) -> Bool {
  has_no_more_retries(operations, before, after) and has_no_more_retries(operations, after, before)
}

// Each call has its minimum of retries `after`, or else has lost none that it had `before`.
pub spec fn loses_no_needed_retry(operations: [Operation], before: Files, after: Files) -> Bool {
  every caller in operations {
    every call: MappedCall {
      if makes(caller, call) and retries_for(operations, after, caller, call) < call.min_retries {
        retries_for(operations, after, caller, call)
          >= retries_for(operations, before, caller, call)
      }
    }
  }
}
