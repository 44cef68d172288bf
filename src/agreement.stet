// Proves that a plan's rules and the files' rules agree, if the plan is true to the map. So what's
// proved of the fitted values holds of any files that have those values.
import ./call_map { CallMap, MappedCall, Operation, Work }
import ./changes { Change, is_changed, is_followed, is_rewritten }
import ./fitting { adds_no_retries, keeps_minimums, keeps_retries }
import ./links { Links }
import ./network { Network }
import ./places { Place, amount_at }
import ./plan { fits, is_linked, setting_fits }
import ./rules {
  call_fits, files_fit, has_call, has_clear_pauses, has_no_more_retries, has_same_retries,
  is_safe_edit, is_work_of, keeps_seconds_whole, keeps_the_rest, loses_no_needed_retry, makes,
  may_change, pauses_for, retries_for, operation_wait, takes_whole_seconds, timeout_for, work_wait,
}
import ./settings_file { Files }
import ./waits { Amount, Call, Step, exact_wait, too_long }

pub spec fn value_in(links: Links, other: Files, at: Int) -> Amount {
  some(some(number)) = links.numbers.get(at) else return links.settings.get(at)?.current else 0
  amount_at(links.operations, other, number.place, number.role) else too_long
}

// The other files have these values for the settings, and differ in nothing that mustn't change.
pub spec fn holds(links: Links, other: Files, values: [Amount]) -> Bool {
  keeps_the_rest(links.operations, links.files, other)
    and values.size == links.settings.size
    and every at, value in values { value == value_in(links, other, at) }
}

pub proof fn fits_agree(
  network: Network,
  map: CallMap,
  files: Files,
  other: Files,
  values: [Amount],
) {
  require network.is_true_to(map, files) and holds(network.links(map, files), other, values)
  claim fits(network.plan, values)
    == (files_fit(map, other, network.floors) and keeps_seconds_whole(map.operations, files, other))

  links = network.links(map, files)
  prove every at, operation in map.operations {
    exact_wait(network.plan.operations[at], values)
      == operation_wait(map.operations, other, operation)
  } by {
    operation_waits_agree(links, other, values, operation, network.plan.operations[at])
  }

  if fits(network.plan, values) {
    prove every caller in map.operations {
      every call: MappedCall {
        if makes(caller, call) {
          call_fits(map.operations, other, network.floors, caller, call)
        }
      }
    } by {
      plan_has_call(network, map, files, caller, call)
    }

    prove every caller in map.operations {
      every call: MappedCall {
        if makes(caller, call) and takes_whole_seconds(map.operations, files, caller, call) {
          timeout_for(map.operations, other, caller, call) % 1000 == 0
        }
      }
    } by {
      plan_has_call(network, map, files, caller, call)
    }
  }

  if files_fit(map, other, network.floors) and keeps_seconds_whole(map.operations, files, other) {
    prove every at in 0..values.size { setting_fits(network.plan, values, at) }
  }
}

pub proof fn retries_agree(
  network: Network,
  map: CallMap,
  files: Files,
  other: Files,
  values: [Amount],
) {
  require network.is_true_to(map, files) and holds(network.links(map, files), other, values)
  claim if adds_no_retries(network.plan, values) {
    has_no_more_retries(map.operations, other, files)
  }

  claim keeps_retries(network.plan, values) == has_same_retries(map.operations, files, other)
  claim keeps_minimums(network.plan, values) == loses_no_needed_retry(map.operations, files, other)

  plan_has_every_call(network, map, files)
}

pub proof fn pauses_are_clear(network: Network, map: CallMap, files: Files) {
  require network.is_true_to(map, files)
  claim has_clear_pauses(map.operations, files)

  plan_has_every_call(network, map, files)
}

// If any allowed edit of the files fits, then so do some values, and the fitting has to match them.
pub proof fn fitting_files_have_values(network: Network, map: CallMap, files: Files) {
  require network.is_true_to(map, files)
  claim every values: List<Amount> {
    if files_fit(map, files, network.floors)
        and values == network.plan.settings.map(setting => setting.current) {
      fits(network.plan, values)
    }
  } by {
    fits_agree(network, map, files, files, values)
  }

  claim every other: Files {
    if keeps_the_rest(map.operations, files, other)
        and keeps_seconds_whole(map.operations, files, other)
        and files_fit(map, other, network.floors) {
      any values: List<Amount> {
        fits(network.plan, values)
          and keeps_retries(network.plan, values) == has_same_retries(map.operations, files, other)
          and keeps_minimums(network.plan, values)
            == loses_no_needed_retry(map.operations, files, other)
      }
    }
  } by {
    held = range_list(0, network.plan.settings.size)
      .map(at => value_in(network.links(map, files), other, at))

    // The values that the other files hold are the ones that fit.
    fits_agree(network, map, files, other, held)
    retries_agree(network, map, files, other, held)
  }
}

pub proof fn changed_place_may_change(
  network: Network,
  map: CallMap,
  files: Files,
  values: [Amount],
  place: Place,
) {
  require network.is_true_to(map, files) and fits(network.plan, values)
  require is_changed(network, values, place)
  claim may_change(map.operations, place)
}

pub proof fn rewriting_is_safe(
  map: CallMap,
  files: Files,
  path: Text,
  text: Text,
  changes: [Change],
) {
  require is_rewritten(files, path, text, changes)
  require every change in changes {
    may_change(map.operations, change.place) and not is_followed(files, change.place)
  }

  claim is_safe_edit(map.operations, files, path, text)
}

proof fn operation_waits_agree(
  links: Links,
  other: Files,
  values: [Amount],
  operation: Operation,
  step: Step,
) {
  require holds(links, other, values)
    and links.operations.has(operation)
    and links.mirrors_operation(operation, step)
  claim exact_wait(step, values) == operation_wait(links.operations, other, operation)

  if step is :sequence([_, calls]) {
    waits_agree(links, other, values, operation, :sequence(operation.steps), calls)
  }
}

proof fn waits_agree(
  links: Links,
  other: Files,
  values: [Amount],
  caller: Operation,
  work: Work,
  step: Step,
) {
  require holds(links, other, values)
    and is_work_of(links.operations, caller, work)
    and links.mirrors(caller, work, step)
  claim exact_wait(step, values) == work_wait(links.operations, other, caller, work)

  if work is :call(call) {
    prove pauses_for(links.operations, other, caller, call)
      == pauses_for(links.operations, links.files, caller, call)
  }

  if (work, step) is (:sequence(works), :sequence(steps)) | (:parallel(works), :parallel(steps)) {
    prove every at, inner in works {
      exact_wait(steps[at], values) == work_wait(links.operations, other, caller, inner)
    } by {
      waits_agree(links, other, values, caller, inner, steps[at])
    }
  }
}

// The plan has this call, and its timeout has to cover the helper.
spec fn is_planned(links: Links, caller: Operation, mapped: MappedCall) -> Bool {
  any call: Call {
    links.mirrors_call(caller, mapped, call)
      and links.settings[call.timeout].helpers.has(call.helper)
  }
}

proof fn plan_has_every_call(network: Network, map: CallMap, files: Files) {
  require network.is_true_to(map, files)
  claim every caller in map.operations {
    every call: MappedCall {
      if makes(caller, call) { is_planned(network.links(map, files), caller, call) }
    }
  } by {
    plan_has_call(network, map, files, caller, call)
  }
}

proof fn plan_has_call(
  network: Network,
  map: CallMap,
  files: Files,
  caller: Operation,
  call: MappedCall,
) {
  require network.is_true_to(map, files) and map.operations.has(caller) and makes(caller, call)
  claim is_planned(network.links(map, files), caller, call)

  if map.operations.find(caller) is some(at)
      and network.plan.operations[at] is :sequence([_, calls]) {
    step_has_call(network.links(map, files), caller, :sequence(caller.steps), calls, call)
  }
}

proof fn step_has_call(links: Links, caller: Operation, work: Work, step: Step, call: MappedCall) {
  require links.mirrors(caller, work, step)
    and has_call(work, call)
    and is_linked(step, links.settings, links.settings.size)
  claim is_planned(links, caller, call)

  if (work, step) is (:sequence(works), :sequence(steps)) | (:parallel(works), :parallel(steps))
      and works.find_where(inner => has_call(inner, call)) is some(at) {
    step_has_call(links, caller, works[at], steps[at], call)
  }
}
