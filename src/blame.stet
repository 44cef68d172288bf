// Chooses what an explanation shows: the limits that are broken, and the chain of calls behind
// each. explaining.stet puts those into words.
import ./network { Need, calls_in }
import ./obstacles { Obstacle, Tightest }
import ./plan { Entry }
import ./waits { Amount, Call, Step, too_long }

// The entries that can't meet their deadlines, in the listed order.
pub fn late_entries(tightest: Tightest) -> List<Entry> {
  plan = tightest.network.plan
  plan.entries.filter(entry => plan.worst_wait(entry, tightest.values) > entry.deadline)
}

// How a call can fail to fit, whatever the deadlines. Only a pinned timeout can be below a need.
pub type Fault = uncountable | below_floor | below_work

pub fn faults_of(tightest: Tightest, call: Call) -> List<Fault> {
  timeout = tightest.values[call.timeout]
  if timeout == too_long or tightest.values[call.retries] == too_long { return [:uncountable] }

  var faults = List<Fault>()
  if timeout < tightest.time_for(:floor_of(call.helper)) { faults.push(:below_floor) }
  if timeout < tightest.time_for(:work_of(call.helper)) { faults.push(:below_work) }
  faults
}

// One row of a chain. It's a part of the nearest row above that has less depth.
pub data Row { wait: Amount, depth: Size, subject: Subject }

pub type Subject =
  | operation(Size)
  | own_work
  | parallel
  | sequence
  | pinned_call(Call)
  | unpinned_call(Call, greatest: Need)
  | further_need(Call, Need)

// Breaks down the work of an operation that exceeds `limit`, and of each helper that adds to it.
pub fn chain_beneath(tightest: Tightest, top: Size, limit: Amount) -> List<Row> {
  var excesses = Map<Size, Amount>()
  excesses[top] = tightest.time_for(:work_of(top)) - limit
  under_pins = tightest.pinned_obstacles(top, limit)

  // A later caller may need more off a helper that has already been broken down.
  loop {
    var chain = Chain { tightest, excesses, under_pins }
    chain.break_down(top)
    if chain.excesses == excesses { return chain.rows }
    excesses = chain.excesses
  }
}

// One pass down a chain.
data Chain {
  tightest: read Tightest,
  excesses: Map<Size, Amount>,             // How much has to come off each operation's work.
  under_pins: Map<Size, List<Obstacle>>,   // Those of each pinned timeout, until they have rows.
  shown_above: Map<Size, Amount> = Map(),  // An unpinned timeout's needs above this have rows.
  operations: Set<Size> = Set(),           // Those whose work has been blamed, in that order.
  rows: List<Row> = [],
}

fn Chain.break_down(edit self, top: Size) {
  operations = @tightest.network.plan.operations
  @operations.add(top)
  var done = 0
  while done < @operations.size {
    operation = @operations.key_at(done)
    @add_row(@tightest.wait_of(operations[operation]), 0, :operation(operation))
    @add_step(operations[operation], @excesses[operation], 1)
    done += 1
  }
}

// `excess` is that of the operation that the step is in.
fn Chain.add_step(edit self, step: Step, excess: Amount, depth: Size) {
  wait = @tightest.wait_of(step)
  match step {
    :own_work(_) => if wait > 0 { @add_row(wait, depth, :own_work) }
    :call(call) if @tightest.network.plan.settings[call.timeout].is_pinned => {
      @add_row(wait, depth, :pinned_call(call))
      @add_needs(call, @blame_under_pin(call.timeout), depth + 1)
    }
    :call(call) => {
      greatest = @tightest.greatest_obstacle(call.timeout, excess)
      @blame(greatest)
      @add_row(wait, depth, :unpinned_call(call, greatest.need))
      @add_needs(call, @blame_lesser(call.timeout, excess, greatest.need), depth + 1)
    }
    :sequence(steps) => for inner in steps { @add_step(inner, excess, depth) }
    :parallel(steps) => {
      @add_row(wait, depth, :parallel)

      // A branch isn't in the way if the limit could be met without touching it.
      for branch in steps.filter(branch => @tightest.wait_of(branch) > wait - excess) {
        if branch is :sequence(_) {
          @add_row(@tightest.wait_of(branch), depth + 1, :sequence)
          @add_step(branch, excess, depth + 2)
        } else {
          @add_step(branch, excess, depth + 1)
        }
      }
    }
  }
}

// Blames what would still be in the way once a pinned timeout was lowered. Returns the obstacles
// that have no row yet.
fn Chain.blame_under_pin(edit self, timeout: Size) -> List<Obstacle> {
  obstacles = @under_pins.swap_remove(timeout) else return []
  for obstacle in obstacles { @blame(obstacle) }
  obstacles
}

// Blames what would still hold an unpinned timeout too high if its greatest need were mended.
// Returns the obstacles that have no row yet.
fn Chain.blame_lesser(edit self, timeout: Size, excess: Amount, greatest: Need) -> List<Obstacle> {
  target = @tightest.target_for(timeout, excess)
  shown_above = @shown_above.get(timeout) else too_long
  if target >= shown_above { return [] }
  @shown_above[timeout] = target

  lesser = @tightest.unpinned_obstacles(timeout, excess).filter(found => found.need != greatest)
  for obstacle in lesser { @blame(obstacle) }
  lesser.filter(obstacle => obstacle.time <= shown_above)
}

// If the obstacle is a helper's work, that's broken down further on.
fn Chain.blame(edit self, obstacle: Obstacle) {
  :work_of(helper) = obstacle.need else return
  @excesses[helper] = max(obstacle.excess, @excesses.get(helper) else 0)
  @operations.add(helper)
}

fn Chain.add_needs(edit self, call: Call, obstacles: [Obstacle], depth: Size) {
  for Obstacle { need, time, .. } in obstacles { @add_row(time, depth, :further_need(call, need)) }
}

fn Chain.add_row(edit self, wait: Amount, depth: Size, subject: Subject) {
  @rows.push(Row { wait, depth, subject })
}
