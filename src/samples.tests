// Plans for the tests of several modules.
import ./plan { Plan, Setting }
import ./waits { Amount, Call, Step }

pub fn timeout(current: Amount, floor: Amount, helper: Size, is_pinned: Bool = false) -> Setting {
  Setting { kind: :timeout, current, floor, is_pinned, helpers: [helper] }
}

pub fn retries(current: Amount, is_pinned: Bool = false) -> Setting {
  Setting { kind: :retries, current, is_pinned }
}

// The call whose retries and timeout are the given pair of settings, counting from 0.
pub fn call(helper: Size, pair: Size) -> Step {
  :call(Call { helper, retries: 2 * pair, timeout: 2 * pair + 1 })
}

// Service 0 does nothing, and the last service is the entry.
pub fn plan_of(settings: [Setting], callers: [Step], deadline: Amount) -> Plan {
  var services: List<Step> = [:own_work(0)]
  services.extend(callers)
  Plan.of(settings, services, callers.size, deadline) else panic("the sample is in order")
}
