// Joins the map, the settings files and the floors into a plan, and keeps the names that it drops.
import graph { Graph }
import ./call_map { CallMap }
import ./linker { Linker }
import ./places { Number }
import ./plan { Plan, Setting }
import ./problem { problem }
import ./settings_file { SettingsFile }
import ./waits { Amount, Call, Step }

// `names` has each of the plan's services. `numbers` has where each of its settings is written, or
// none for one that's fixed in the map.
pub data Network {
  plan: Plan,
  names: List<Text>,
  numbers: List<Number?>,
  floors: Map<Text, Amount>,
}

// `files` has every file that the map names.
pub fn Network.of(
  map: CallMap,
  files: Map<Text, SettingsFile>,
  floors: Map<Text, Amount>,
) -> Network {
  names: List<Text> = map.services.map(service => service.name)
  var linker = Linker(map.services, files, floors)
  entry = linker.position_of(map.entry)
  steps = linker.link_services(map.services)
  linker.places.refuse_unused_keys()

  refuse_circles(steps, names)
  order = deepest_first(steps, linker.settings, linker.numbers)
  var new_positions = List<Size>.filled(order.size, 0)
  for at, was in order { new_positions[was] = at }

  plan = Plan.of(
    order.map(was => linker.settings[was]),
    steps.map(step => renumbered(step, new_positions)),
    entry,
    map.deadline,
  ) else panic("the settings were put in order")

  Network { plan, names, floors, numbers: order.map(was => linker.numbers[was]) }
}

pub fn Network.floor_of(self, helper: Size) -> Amount {
  @floors.get(@names[helper]) else panic("every helper was measured")
}

// What keeps a timeout from being any shorter. It may be shared by calls to several helpers.
pub type Need = floor_of(Size) | work_of(Size)

pub fn Network.greatest_need(self, values: [Amount], timeout: Size) -> Need {
  Setting { helpers, floor, .. } = @plan.settings[timeout]
  least = @plan.least_value(values, timeout)
  need = if least == floor {
    helpers.first_where(helper => @floor_of(helper) == least).map(helper => Need.floor_of(helper))
  } else {
    helpers
      .first_where(helper => @plan.services[helper].worst_wait(values) == least)
      .map(helper => Need.work_of(helper))
  }

  need else panic("the least value comes from some helper")
}

pub fn Network.describe_need(self, need: Need) -> Text {
  match need {
    :floor_of(helper) => "the measured floor of {@names[helper]}"
    :work_of(helper) => "the work of {@names[helper]}"
  }
}

pub fn calls_in(step: Step) -> List<Call> {
  match step {
    :own_work(_) => []
    :call(call) => [call]
    :sequence(steps) | :parallel(steps) => steps.flat_map(inner => calls_in(inner))
  }
}

fn refuse_circles(services: [Step], names: [Text]) {
  calls = Graph.of(services, (edges, step) => for call in calls_in(step) { edges.add(call.helper) })
  _ = calls.reverse_toposort() catch graph.Cycle { nodes } {
    circle = nodes.map(node => names[node]).join(" > ")
    fail problem("the map's calls go round in a circle: {circle} > {names[nodes[0]]}")
  }
}

// Lists the settings so that each timeout comes after all that its helpers use.
fn deepest_first(services: [Step], settings: [Setting], numbers: [Number?]) -> List<Size> {
  // The graph's nodes are the settings, and then the services.
  var needs: List<List<Int>> =
    settings.map(setting => setting.helpers.map(helper => settings.size + helper))
  for step in services {
    calls = calls_in(step)
    needs.push(calls.map(call => Int(call.retries)) + calls.map(call => Int(call.timeout)))
  }

  order = Graph.of_lists(needs).reverse_toposort() catch graph.Cycle { nodes } {
    keys = nodes.filter_map(node => (try numbers.get(node))?.place.describe())
    fail problem(
      "a timeout can't cover itself, but a call shares one with a call beneath it, "
        + "through {keys.join(" and ")}"
    )
  }

  order.filter(node => node < settings.size).map(node => Size(node))
}

fn renumbered(step: Step, positions: [Size]) -> Step {
  match step {
    :own_work(_) => step
    :call(call) =>
      :call(Call { ..call, timeout: positions[call.timeout], retries: positions[call.retries] })
    :sequence(steps) => :sequence(steps.map(inner => renumbered(inner, positions)))
    :parallel(steps) => :parallel(steps.map(inner => renumbered(inner, positions)))
  }
}
