// The spec's rules, in terms of the map, the settings files and the floors alone. Nothing here
// knows of a Plan, so a slip in building one can't hide in them.
import ./call_map { CallMap, MappedCall, Service, Source, Work }
import ./places { Place, Role, amount_at, is_in_whole_seconds, is_pinned, text_at }
import ./settings_file { Edit, Files }
import ./waits { Amount, Pauses, exact_call_wait, largest, too_long }

pub spec fn has_call(work: Work, call: MappedCall) -> Bool {
  match work {
    :call(made) => made == call
    :sequence(steps) | :parallel(steps) => any inner in steps { has_call(inner, call) }
  }
}

pub spec fn makes(caller: Service, call: MappedCall) -> Bool {
  any work in caller.steps { has_call(work, call) }
}

// The work is part of what one of the services does.
pub spec fn is_work_of(services: [Service], caller: Service, work: Work) -> Bool {
  services.has(caller) and every call: MappedCall {
    if has_call(work, call) { makes(caller, call) }
  }
}

pub spec fn position_of(services: [Service], name: Text) -> Int? {
  services.find_last_where(service => service.name == name)
}

pub spec fn names_place(caller: Service, source: Source, place: Place) -> Bool {
  caller.file == place.file and source is :key(key) and key == place.key
}

pub spec fn pauses_by(caller: Service, call: MappedCall, place: Place) -> Bool {
  names_place(caller, call.pause, place) or names_place(caller, call.max_pause, place)
}

pub spec fn is_pause(services: [Service], place: Place) -> Bool {
  any caller in services {
    any call: MappedCall { makes(caller, call) and pauses_by(caller, call, place) }
  }
}

// One of a call's numbers. One that can't be read counts as too long, so that it can't help a fit.
pub spec fn amount_for(
  services: [Service],
  files: Files,
  caller: Service,
  source: Source,
  role: Role,
) -> Amount {
  match source {
    :fixed(written) => Amount.of(written - Int(role == :attempts)) else too_long
    :key(key) => {
      file = caller.file else return too_long
      amount_at(services, files, Place { file, key }, role) else too_long
    }
  }
}

pub spec fn pauses_for(
  services: [Service],
  files: Files,
  caller: Service,
  call: MappedCall,
) -> Pauses {
  Pauses {
    first: amount_for(services, files, caller, call.pause, :pause),
    growth: call.growth,
    longest: amount_for(services, files, caller, call.max_pause, :pause),
  }
}

// Clients differ on whether a max_pause of 0 means no pause or no limit. Any other means the same
// to them all.
pub spec fn has_clear_pauses(services: [Service], files: Files) -> Bool {
  every caller in services {
    every call: MappedCall {
      if makes(caller, call) { pauses_for(services, files, caller, call).longest > 0 }
    }
  }
}

pub spec fn timeout_for(
  services: [Service],
  files: Files,
  caller: Service,
  call: MappedCall,
) -> Amount {
  amount_for(services, files, caller, call.timeout, :timeout)
}

pub spec fn retries_for(
  services: [Service],
  files: Files,
  caller: Service,
  call: MappedCall,
) -> Amount {
  amount_for(services, files, caller, call.retries, call.count_role())
}

pub spec fn work_wait(services: [Service], files: Files, caller: Service, work: Work) -> Int {
  match work {
    :call(call) => exact_call_wait(
      timeout_for(services, files, caller, call),
      retries_for(services, files, caller, call),
      pauses_for(services, files, caller, call),
    )
    :sequence(steps) => steps.sum(inner => work_wait(services, files, caller, inner))
    :parallel(steps) => largest(steps.map(inner => work_wait(services, files, caller, inner)))
  }
}

pub spec fn service_wait(services: [Service], files: Files, service: Service) -> Int {
  service.own_time + work_wait(services, files, service, :sequence(service.steps))
}

// The service with this name has finished all its work within the limit.
pub spec fn is_done_within(services: [Service], files: Files, name: Text, limit: Int) -> Bool {
  position_of(services, name) is some(at) and service_wait(services, files, services[at]) <= limit
}

pub spec fn call_fits(
  services: [Service],
  files: Files,
  floors: Map<Text, Amount>,
  caller: Service,
  call: MappedCall,
) -> Bool {
  timeout = timeout_for(services, files, caller, call)
  floors.get(call.helper) is some(floor)
    and floor <= timeout < too_long
    and retries_for(services, files, caller, call) < too_long
    and is_done_within(services, files, call.helper, timeout)
}

// Every entry meets its deadline, and every timeout covers its helper's work and its floor.
pub spec fn files_fit(map: CallMap, files: Files, floors: Map<Text, Amount>) -> Bool {
  (every entry in map.entries {
    is_done_within(map.services, files, entry.name, entry.deadline)
  })
    and every caller in map.services {
      every call: MappedCall {
        if makes(caller, call) { call_fits(map.services, files, floors, caller, call) }
      }
    }
}

// It's some call's timeout or count of retries, and is neither pinned nor a pause.
pub spec fn may_change(services: [Service], place: Place) -> Bool {
  not is_pinned(services, place) and not is_pause(services, place) and any caller in services {
    any call: MappedCall {
      makes(caller, call)
        and (names_place(caller, call.timeout, place) or names_place(caller, call.retries, place))
    }
  }
}

pub spec fn keeps_the_rest(services: [Service], before: Files, after: Files) -> Bool {
  every place: Place {
    may_change(services, place) or text_at(after, place) == text_at(before, place)
  }
}

// Each timeout that's written in whole seconds `before` is a whole number of seconds `after`.
pub spec fn keeps_seconds_whole(services: [Service], before: Files, after: Files) -> Bool {
  every caller in services {
    every call: MappedCall {
      if makes(caller, call) and takes_whole_seconds(services, before, caller, call) {
        timeout_for(services, after, caller, call) % 1000 == 0
      }
    }
  }
}

pub spec fn takes_whole_seconds(
  services: [Service],
  files: Files,
  caller: Service,
  call: MappedCall,
) -> Bool {
  caller.file is some(file)
    and call.timeout is :key(key)
    and is_in_whole_seconds(services, files, Place { file, key })
}

// The text is that file's, byte for byte, but for values that may change and that nothing follows.
pub spec fn is_safe_edit(services: [Service], files: Files, path: Text, text: Text) -> Bool {
  files.get(path) is some(file) and any edits: List<Edit> {
    file.becomes(text, edits) and every made in edits {
      may_change(services, Place { file: path, key: made.key })
        and file.follower_of(made.key) is none
    }
  }
}

// No call has more retries in `fewer` than it has in `more`.
pub spec fn has_no_more_retries(services: [Service], fewer: Files, more: Files) -> Bool {
  every caller in services {
    every call: MappedCall {
      if makes(caller, call) {
        retries_for(services, fewer, caller, call) <= retries_for(services, more, caller, call)
      }
    }
  }
}

pub spec fn has_same_retries(services: [Service], before: Files, after: Files) -> Bool {
  has_no_more_retries(services, before, after) and has_no_more_retries(services, after, before)
}
