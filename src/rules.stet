// The spec's rules, in terms of the map, the settings files and the floors alone. Nothing here
// knows of a Plan, so a slip in building one can't hide in them.
import ./call_map { MappedCall, Service, Source, Work }
import ./places { Place, Role, amount_at }
import ./settings_file { Files }
import ./waits { Amount, Pauses, too_long }

pub spec fn has_call(work: Work, call: MappedCall) -> Bool {
  match work {
    :call(made) => made == call
    :sequence(steps) | :parallel(steps) => any inner in steps { has_call(inner, call) }
  }
}

pub spec fn makes(caller: Service, call: MappedCall) -> Bool {
  any work in caller.steps { has_call(work, call) }
}

pub spec fn position_of(services: [Service], name: Text) -> Int? {
  services.find_last_where(service => service.name == name)
}

pub spec fn names_place(caller: Service, source: Source, place: Place) -> Bool {
  caller.file == place.file and source is :key(key) and key == place.key
}

pub spec fn pauses_by(caller: Service, call: MappedCall, place: Place) -> Bool {
  names_place(caller, call.pause, place) or names_place(caller, call.max_pause, place)
}

pub spec fn is_pause(services: [Service], place: Place) -> Bool {
  any caller in services {
    any call: MappedCall { makes(caller, call) and pauses_by(caller, call, place) }
  }
}

// One of a call's numbers. One that can't be read counts as too long, so that it can't help a fit.
pub spec fn amount_for(
  services: [Service],
  files: Files,
  caller: Service,
  source: Source,
  role: Role,
) -> Amount {
  match source {
    :fixed(written) => Amount.of(written - Int(role == :attempts)) else too_long
    :key(key) => {
      file = caller.file else return too_long
      amount_at(services, files, Place { file, key }, role) else too_long
    }
  }
}

pub spec fn pauses_for(
  services: [Service],
  files: Files,
  caller: Service,
  call: MappedCall,
) -> Pauses {
  Pauses {
    first: amount_for(services, files, caller, call.pause, :pause),
    growth: call.growth,
    longest: amount_for(services, files, caller, call.max_pause, :pause),
  }
}
