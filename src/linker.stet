// Turns the map's calls into a plan's steps, and collects their settings in the order that the
// calls mention them.
import ./call_map { MappedCall, Service, Source, Work }
import ./links { Links, mirrors_after_more }
import ./places { Number, Place, Places, Role, amount_of }
import ./plan { Setting }
import ./problem { problem }
import ./rules { amount_for, has_call, is_work_of, makes, names_place, pauses_by, position_of }
import ./settings_file { Files }
import ./waits { Amount, Call, Pauses, Step }

pub type Linker {
  floors: read Map<Text, Amount>,
  pub readonly places: Places,
  positions: Map<Text, Size>,
  pub readonly settings: List<Setting> = [],
  pub readonly numbers: List<Number?> = [],
  setting_at: Map<Place, Size> = Map(),
}

pub spec fn Linker.links(self) -> Links {
  Links {
    services: @places.services,
    files: @places.files,
    floors: @floors,
    settings: @settings,
    numbers: @numbers,
  }
}

pub spec fn Linker.is_sound(self) -> Bool {
  @links().adds_nothing()
    and (every name, at in @positions { position_of(@places.services, name) == at })
    and (every place, at in @setting_at { at < @numbers.size and @numbers[at]?.place == place })
    and every number in @numbers {
      if number is some(found) { @places.roles.get(found.place) == found.role }
    }
}

// Nothing that was known earlier has been lost.
pub spec fn Linker.follows(self, earlier: Linker) -> Bool {
  @is_sound()
    and @links().extends(earlier.links())
    and every place, role in earlier.places.roles { @places.roles.get(place) == role }
}

// The work's pauses have been read as pauses, so none of them can be a setting too.
pub spec fn Linker.knows_pauses(self, caller: Service, work: Work) -> Bool {
  every call: MappedCall {
    every place: Place {
      if has_call(work, call) and pauses_by(caller, call, place) {
        @places.roles.get(place) == :pause
      }
    }
  }
}

// `files` has every file that the services name.
pub fn Linker.new(services: [Service], files: Files, floors: Map<Text, Amount>) -> Linker {
  claim if succeeds {
    result.is_sound()
      and identical(result.links(), Links { services, files, floors, settings: [], numbers: [] })
  }

  var positions = Map<Text, Size>()
  for at, service in services {
    invariant every name, found in positions { position_of(services[..at], name) == found }

    positions[service.name] = at
  }

  Linker { floors, places: Places(services, files), positions }
}

pub fn Linker.position_of(self, name: Str) -> Size {
  @positions.get(name) else fail problem("the map's services don't include {name}")
}

pub fn Linker.link_services(edit self, services: [Service]) -> List<Step> {
  proved require @is_sound() and services == @places.services
  claim if succeeds { @follows(old self) and result.size == services.size }
  claim if succeeds {
    every at, service in services { @links().mirrors_service(service, result[at]) }
  }

  claim if succeeds {
    every service in services {
      every work in service.steps { @knows_pauses(service, work) }
    }
  }

  var linked = List<Step>()
  for at, service in services {
    invariant @follows(old self) and linked.size == at
    invariant every done in services[..at] {
      every work in done.steps { @knows_pauses(done, work) }
    }

    // Settings are only added and floors only rise, so a service that's linked stays linked.
    invariant every done in 0..at { @links().mirrors_service(services[done], linked[done]) }

    spec before = @links()
    steps = @link_all(service, service.steps)
    prove every done in 0..at { @links().mirrors_service(services[done], linked[done]) } by {
      if linked[done] is :sequence([_, :sequence(inner)]) {
        mirrors_after_more(before, @links(), services[done], services[done].steps, inner)
      }
    }

    linked.push(:sequence([:own_work(service.own_time), :sequence(steps)]))
  }

  linked
}

fn Linker.link_all(edit self, caller: Service, works: [Work]) -> List<Step> {
  proved require @is_sound() and every work in works { is_work_of(@places.services, caller, work) }
  claim if succeeds {
    @follows(old self) and @links().mirrors_all(caller, works, result)
  }

  claim if succeeds {
    every work in works { @knows_pauses(caller, work) }
  }

  var steps = List<Step>()
  for at, work in works {
    invariant @follows(old self) and @links().mirrors_all(caller, works[..at], steps)
    invariant every done in works[..at] { @knows_pauses(caller, done) }

    spec before = @links()
    step = @link(caller, work)
    proof mirrors_after_more(before, @links(), caller, works[..at], steps)
    steps.push(step)
  }

  steps
}

fn Linker.link(edit self, caller: Service, work: Work) -> Step {
  proved require @is_sound() and is_work_of(@places.services, caller, work)
  claim if succeeds {
    @follows(old self) and @links().mirrors(caller, work, result)
  }

  claim if succeeds { @knows_pauses(caller, work) }

  match work {
    :call(call) => :call(@link_call(caller, call))
    :sequence(inner) => :sequence(@link_all(caller, inner))
    :parallel(inner) => :parallel(@link_all(caller, inner))
  }
}

fn Linker.link_call(edit self, caller: Service, call: MappedCall) -> Call {
  proved require @is_sound() and @places.services.has(caller) and makes(caller, call)
  claim if succeeds {
    @follows(old self) and @links().mirrors_call(caller, call, result)
  }

  claim if succeeds {
    every place: Place {
      if pauses_by(caller, call, place) { @places.roles.get(place) == :pause }
    }
  }

  helper = @position_of(call.helper)
  floor = @floors.get(call.helper)
    else fail problem("there are no response times for {call.helper}, which {caller.name} calls")

  timeout = @setting(caller, call.timeout, :timeout)
  @add_helper(timeout, helper, floor)
  retries = @setting(caller, call.retries, call.count_role())
  first = @pause(caller, call.pause)
  longest = @pause(caller, call.max_pause)
  refuse_zero_limit(caller, call, longest)
  Call { helper, timeout, retries, pauses: Pauses { first, growth: call.growth, longest } }
}

fn Linker.add_helper(edit self, timeout: Size, helper: Size, floor: Amount) {
  proved require @is_sound() and timeout < @settings.size
  proved require links.waits_for(
    @places.services,
    @settings[timeout].current,
    @numbers[timeout],
    helper,
  )
  proved require helper < @places.services.size
    and @floors.get(@places.services[helper].name) == floor
  claim @follows(old self) and @settings[timeout].floor >= floor

  edit setting = @settings[timeout]
  setting.floor = max(setting.floor, floor)
  _ = setting.helpers.push_unique(helper)
}

// Calls that name the same key in the same file share one setting.
fn Linker.setting(edit self, caller: Service, source: Source, role: Role) -> Size {
  proved require @is_sound() and @places.services.has(caller)
  proved require any call: MappedCall {
    makes(caller, call)
      and ((source == call.timeout and role == :timeout)
        or (source == call.retries and role == call.count_role()))
  }

  claim if succeeds {
    @follows(old self) and @links().is_at(result, caller, source, role)
  }

  kind: plan.Kind = if role == :timeout { :timeout } else { :retries }
  match source {
    :fixed(written) => {
      current = amount_of(written, role) catch e {
        fail problem("the map gives {caller.name} {role.noun} of {written}, {e.message}")
      }

      @add(Setting { kind, current, is_pinned: true }, none)
    }
    :key(key) => {
      number = @places.read(caller, key, role)
      if @setting_at.get(number.place) is some(at) { return at }
      @add(
        Setting {
          kind,
          current: number.amount,
          is_pinned: number.is_pinned,
          in_whole_seconds: number.in_whole_seconds,
        },
        number,
      )
    }
  }
}

fn Linker.add(edit self, take setting: Setting, take number: Number?) -> Size {
  proved require @is_sound()
    and links.is_called_for(@places.services, @places.files, @floors, setting, number)
  proved require if number is some(found) { @places.roles.get(found.place) == found.role }
  claim @follows(old self)
    and result < @settings.size
    and @settings[result] == old setting
    and @numbers[result] == old number

  if number is some(found) { @setting_at[found.place] = @settings.size }
  @settings.push(setting)
  @numbers.push(number)
  @settings.size - 1
}

fn Linker.pause(edit self, caller: Service, source: Source) -> Amount {
  proved require @is_sound()
  claim if succeeds {
    @follows(old self)
      and result == amount_for(@places.services, @places.files, caller, source, :pause)
  }

  claim if succeeds {
    every place: Place {
      if names_place(caller, source, place) { @places.roles.get(place) == :pause }
    }
  }

  match source {
    :fixed(amount) => amount
    :key(key) => @places.read(caller, key, :pause).amount
  }
}

fn refuse_zero_limit(caller: Service, call: MappedCall, longest_pause: Amount) {
  if longest_pause > 0 { return }
  origin = match (caller.file, call.max_pause) {
    (some(file), :key(key)) => "{file}: {key}"
    else => "the map"
  }

  fail problem(
    "{origin} gives {caller.name}'s call to {call.helper} a max_pause of 0, which could mean "
      + "no pause or no limit, so leave it out of the map if there's no limit"
  )
}
