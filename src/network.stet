// Joins the map, the settings files and the floors into a plan, and keeps the names that it drops.
import graph { Graph }
import ./call_map { CallMap }
import ./floors { Floors, find_floor }
import ./linker { Linker }
import ./links { Links, is_renumbered, mirrors_after_renumbering }
import ./naming { Name }
import ./places { Number }
import ./plan { Plan, Setting }
import ./problem { problem }
import ./rules { is_pause, position_of }
import ./settings_file { Files }
import ./waits { Amount, Call, Step }

// `names` has each of the plan's operations. `numbers` has where each of its settings is written,
// or none for one that's fixed in the map.
pub data Network { plan: Plan, names: List<Name>, numbers: List<Number?>, floors: Floors }

pub spec fn Network.links(self, map: CallMap, files: Files) -> Links {
  Links {
    operations: map.operations,
    files,
    floors: @floors,
    settings: @plan.settings,
    numbers: @numbers,
  }
}

// The plan has the map's entries, deadlines and calls, with the files' values, the map's pins and
// minimums, and the helpers' floors. It asks for nothing more, and none of its settings is a pause.
pub spec fn Network.is_true_to(self, map: CallMap, files: Files) -> Bool {
  @plan.entries.size == map.entries.size
    and (every at, entry in map.entries {
      position_of(map.operations, entry.name) == @plan.entries[at].operation
        and entry.deadline == @plan.entries[at].deadline
    })
    and @plan.operations.size == map.operations.size
    and (every at, operation in map.operations {
      @links(map, files).mirrors_operation(operation, @plan.operations[at])
    })
    and @links(map, files).adds_nothing()
    and every number in @numbers {
      if number is some(found) { not is_pause(map.operations, found.place) }
    }
}

// `files` has every file that the map names.
pub fn Network.of(map: CallMap, files: Files, floors: Floors) -> Network {
  claim if succeeds {
    result.is_true_to(map, files) and identical(result.floors, floors)
  }

  names: List<Name> = map.operations.map(operation => operation.name)
  var linker = Linker(map.operations, files, floors)
  entries = linker.link_entries(map.entries)
  steps = linker.link_operations(map.operations)
  linker.places.refuse_unused_keys()

  refuse_circles(steps, names)
  order = deepest_first(steps, linker.settings, linker.numbers)
  new_positions = positions_in(order)
  plan = Plan.of(
    order.map(was => linker.settings[was]),
    steps.map(step => renumbered(step, new_positions)),
    entries,
  ) else panic("the settings were put in order")

  network = Network { plan, names, floors, numbers: order.map(was => linker.numbers[was]) }
  spec sorted = network.links(map, files)

  // No setting was lost in the ordering, so each call still has its own.
  prove every was in 0..linker.settings.size {
    sorted.keeps(linker.links(), was, new_positions[was])
  }

  prove every at, operation in map.operations {
    sorted.mirrors_operation(operation, network.plan.operations[at])
  } by {
    mirrors_after_renumbering(
      linker.links(),
      sorted,
      new_positions,
      operation,
      steps[at],
      network.plan.operations[at],
    )
  }

  network
}

pub fn Network.floor_of(self, helper: Size) -> Amount {
  find_floor(@floors, @names[helper]) else panic("every helper was measured")
}

// What keeps a timeout from being any shorter. It may be shared by calls to several helpers.
pub type Need = floor_of(Size) | work_of(Size)

// Floors come first, so that one is named if it ties with some work.
pub fn Network.needs_of(self, timeout: Size) -> List<Need> {
  helpers = @plan.settings[timeout].helpers
  helpers.map(helper => Need.floor_of(helper)) + helpers.map(helper => Need.work_of(helper))
}

pub fn Network.time_for(self, values: [Amount], need: Need) -> Amount {
  match need {
    :floor_of(helper) => @floor_of(helper)
    :work_of(helper) => @plan.operations[helper].worst_wait(values)
  }
}

pub fn Network.greatest_need(self, values: [Amount], timeout: Size) -> Need {
  var known = @plan.no_known_waits()
  least = @plan.least_value(values, timeout, edit known)
  @needs_of(timeout).first_where(need => @time_for(values, need) == least)
    else panic("the least value comes from some helper")
}

pub fn Network.describe_need(self, need: Need) -> Text {
  match need {
    :floor_of(helper) => "the measured floor of {@names[helper]}"
    :work_of(helper) => "the work of {@names[helper]}"
  }
}

pub fn calls_in(step: Step) -> List<Call> {
  match step {
    :own_work(_) => []
    :call(call) => [call]
    :sequence(steps) | :parallel(steps) => steps.flat_map(inner => calls_in(inner))
  }
}

fn refuse_circles(operations: [Step], names: [Name]) {
  calls =
    Graph.of(operations, (edges, step) => for call in calls_in(step) { edges.add(call.helper) })
  _ = calls.reverse_toposort() catch graph.Cycle { nodes } {
    circle = nodes.map(node => "{names[node]}").join(" > ")
    fail problem("the map's calls go round in a circle: {circle} > {names[nodes[0]]}")
  }
}

// Lists the settings so that each timeout comes after all that its helpers use.
fn deepest_first(operations: [Step], settings: [Setting], numbers: [Number?]) -> List<Size> {
  claim if succeeds {
    every at in 0..settings.size { result.has(at) }
  }

  // The graph's nodes are the settings, and then the operations.
  var needs: List<List<Int>> =
    settings.map(setting => setting.helpers.map(helper => settings.size + helper))
  for step in operations {
    calls = calls_in(step)
    needs.push(calls.map(call => Int(call.retries)) + calls.map(call => Int(call.timeout)))
  }

  order = Graph.of_lists(needs).reverse_toposort() catch graph.Cycle { nodes } {
    keys = nodes.filter_map(node => (try numbers.get(node))?.place.describe())
    fail problem(
      "a timeout can't cover itself, but a call shares one with a call beneath it, "
        + "through {keys.join(" and ")}"
    )
  }

  order.filter(node => node < settings.size).map(node => Size(node))
}

fn positions_in(order: [Size]) -> List<Size> {
  claim every was in order { was < result.size and order.get(result[was]) == was }

  var positions = List<Size>.filled(order.size, 0)
  for at, was in order { positions[was] = at }

  positions
}

fn renumbered(step: Step, positions: [Size]) -> Step {
  claim is_renumbered(step, result, positions)

  match step {
    :own_work(_) => step
    :call(call) =>
      :call(Call { ..call, timeout: positions[call.timeout], retries: positions[call.retries] })
    :sequence(steps) => :sequence(steps.map(inner => renumbered(inner, positions)))
    :parallel(steps) => :parallel(steps.map(inner => renumbered(inner, positions)))
  }
}
