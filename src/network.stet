// Joins the map, the settings files and the floors into a plan, and keeps the names that it drops.
import graph { Graph }
import ./call_map { CallMap, MappedCall, Service, Source, Work }
import ./places { Number, Place, Places, Role, amount_of }
import ./plan { Plan, Setting }
import ./problem { problem }
import ./settings_file { SettingsFile }
import ./waits { Amount, Call, Pauses, Step }

// `names` has each of the plan's services. `numbers` has where each of its settings is written, or
// none for one that's fixed in the map.
pub data Network {
  plan: Plan,
  names: List<Text>,
  numbers: List<Number?>,
  floors: Map<Text, Amount>,
}

// `files` has every file that the map names.
pub fn Network.of(
  map: CallMap,
  files: Map<Text, SettingsFile>,
  floors: Map<Text, Amount>,
) -> Network {
  names: List<Text> = map.services.map(service => service.name)
  var linker = Linker { floors, places: Places(map.services, files), positions: Map() }
  for at, name in names { linker.positions[name] = at }

  entry = linker.position_of(map.entry)
  steps = map.services.map(service => Step.sequence([
    :own_work(service.own_time),
    :sequence(linker.link_all(service, service.steps)),
  ]))
  linker.places.refuse_unused_keys()

  refuse_circles(steps, names)
  order = deepest_first(steps, linker.settings, linker.numbers)
  var new_positions = List<Size>.filled(order.size, 0)
  for at, was in order { new_positions[was] = at }

  plan = Plan.of(
    order.map(was => linker.settings[was]),
    steps.map(step => renumbered(step, new_positions)),
    entry,
    map.deadline,
  ) else panic("the settings were put in order")

  Network { plan, names, floors, numbers: order.map(was => linker.numbers[was]) }
}

pub fn Network.floor_of(self, helper: Size) -> Amount {
  @floors.get(@names[helper]) else panic("every helper was measured")
}

// What keeps a timeout from being any shorter. It may be shared by calls to several helpers.
pub type Need = floor_of(Size) | work_of(Size)

pub fn Network.greatest_need(self, values: [Amount], timeout: Size) -> Need {
  Setting { helpers, floor, .. } = @plan.settings[timeout]
  least = @plan.least_value(values, timeout)
  need = if least == floor {
    helpers.first_where(helper => @floor_of(helper) == least).map(helper => Need.floor_of(helper))
  } else {
    helpers
      .first_where(helper => @plan.services[helper].worst_wait(values) == least)
      .map(helper => Need.work_of(helper))
  }

  need else panic("the least value comes from some helper")
}

pub fn Network.describe_need(self, need: Need) -> Text {
  match need {
    :floor_of(helper) => "the measured floor of {@names[helper]}"
    :work_of(helper) => "the work of {@names[helper]}"
  }
}

// Collects the settings in the order that the calls mention them.
type Linker {
  floors: read Map<Text, Amount>,
  places: Places,
  positions: Map<Text, Size>,
  settings: List<Setting> = [],
  numbers: List<Number?> = [],
  setting_at: Map<Place, Size> = Map(),
}

fn Linker.position_of(self, name: Str) -> Size {
  @positions.get(name) else fail problem("the map's services don't include {name}")
}

fn Linker.link_all(edit self, caller: Service, steps: [Work]) -> List<Step> {
  steps.map(work => match work {
    :call(call) => Step.call(@link_call(caller, call))
    :sequence(inner) => Step.sequence(@link_all(caller, inner))
    :parallel(inner) => Step.parallel(@link_all(caller, inner))
  })
}

fn Linker.link_call(edit self, caller: Service, call: MappedCall) -> Call {
  helper = @position_of(call.helper)
  floor = @floors.get(call.helper)
    else fail problem("there are no response times for {call.helper}, which {caller.name} calls")

  timeout = @setting(caller, call.timeout, :timeout)
  edit setting = @settings[timeout]
  setting.floor = max(setting.floor, floor)
  _ = setting.helpers.push_unique(helper)

  Call {
    helper,
    timeout,
    retries: @setting(
      caller,
      call.retries,
      if call.counts_first_attempt { :attempts } else { :retries },
    ),
    pauses: Pauses {
      first: @pause(caller, call.pause),
      growth: call.growth,
      longest: @pause(caller, call.max_pause),
    },
  }
}

// Calls that name the same key in the same file share one setting.
fn Linker.setting(edit self, caller: Service, source: Source, role: Role) -> Size {
  kind: plan.Kind = if role == :timeout { :timeout } else { :retries }
  match source {
    :fixed(written) => {
      current = amount_of(written, role) catch e {
        fail problem("the map gives {caller.name} {role.noun} of {written}, {e.message}")
      }

      @add(Setting { kind, current, is_pinned: true }, none)
    }
    :key(key) => {
      number = @places.read(caller, key, role)
      if @setting_at.get(number.place) is some(at) { return at }
      @setting_at[number.place] = @settings.size
      @add(Setting { kind, current: number.amount, is_pinned: number.is_pinned }, number)
    }
  }
}

fn Linker.add(edit self, take setting: Setting, take number: Number?) -> Size {
  @settings.push(setting)
  @numbers.push(number)
  @settings.size - 1
}

fn Linker.pause(edit self, caller: Service, source: Source) -> Amount {
  match source {
    :fixed(amount) => amount
    :key(key) => @places.read(caller, key, :pause).amount
  }
}

pub fn calls_in(step: Step) -> List<Call> {
  match step {
    :own_work(_) => []
    :call(call) => [call]
    :sequence(steps) | :parallel(steps) => steps.flat_map(inner => calls_in(inner))
  }
}

fn refuse_circles(services: [Step], names: [Text]) {
  calls = Graph.of(services, (edges, step) => for call in calls_in(step) { edges.add(call.helper) })
  _ = calls.reverse_toposort() catch graph.Cycle { nodes } {
    circle = nodes.map(node => names[node]).join(" > ")
    fail problem("the map's calls go round in a circle: {circle} > {names[nodes[0]]}")
  }
}

// Lists the settings so that each timeout comes after all that its helpers use.
fn deepest_first(services: [Step], settings: [Setting], numbers: [Number?]) -> List<Size> {
  // The graph's nodes are the settings, and then the services.
  var needs: List<List<Int>> =
    settings.map(setting => setting.helpers.map(helper => settings.size + helper))
  for step in services {
    calls = calls_in(step)
    needs.push(calls.map(call => Int(call.retries)) + calls.map(call => Int(call.timeout)))
  }

  order = Graph.of_lists(needs).reverse_toposort() catch graph.Cycle { nodes } {
    keys = nodes.filter_map(node => (try numbers.get(node))?.place.describe())
    fail problem(
      "a timeout can't cover itself, but a call shares one with a call beneath it, "
        + "through {keys.join(" and ")}"
    )
  }

  order.filter(node => node < settings.size).map(node => Size(node))
}

fn renumbered(step: Step, positions: [Size]) -> Step {
  match step {
    :own_work(_) => step
    :call(call) =>
      :call(Call { ..call, timeout: positions[call.timeout], retries: positions[call.retries] })
    :sequence(steps) => :sequence(steps.map(inner => renumbered(inner, positions)))
    :parallel(steps) => :parallel(steps.map(inner => renumbered(inner, positions)))
  }
}
