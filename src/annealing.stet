// Moves and trades tasks at random, and mostly keeps the changes that help. On a long line this
// finds good balances far sooner than the exhaustive search, but it can never rule one out.
//
// A division costs 1 for each moved task, and a penalty for each station that misses the goal. A
// station's penalty grows for as long as it misses, until it's cheaper to burden another.
import random
import ./board { Cycle, Division }
import ./constraints { Constraints, Load, add_task, remove_task }
import ./search { Search }
import ./step_costs

// These were tuned on lines of 18 to 300 stations. Changing one can change a proposal, and so can
// changing the odds or the order of the random choices below.
const temperature = 0.15
const weight_growth = 1.2
const weight_decay = 0.99
const min_weight = 2.5
const max_weight = 10_000.0

data Lane { tasks: List<Size>, load: Load, shortfall: Int, weight: F64 = 8.0 }

// Seconds pile up over a long sequence, so the root keeps one station from outweighing the rest.
fn Lane.penalty(self, shortfall: Int, cycle: Cycle) -> F64 {
  @weight * (F64(shortfall) / F64(cycle)).sqrt()
}

// Its division never breaks a rule, though stations may miss the goal.
pub type Annealer {
  division: Division,
  moves: Int = 0,
  lanes: List<Lane>,
  // Each task's position in its lane's `tasks`.
  rows: List<Size>,
  // The stations that have a shortfall.
  missing: List<Size>,
  rng: random.Rng,
}

pub fn Annealer.new(constraints: Constraints, edit search: Search) -> Annealer {
  division = constraints.present_division()
  var lanes = List<Lane>(), rows = List<Size>(), missing = List<Size>()
  for station, load in constraints.loads(division.map(place => some(place))) {
    shortfall = search.shortfall(station, load)
    lanes.push(Lane { tasks: constraints.board.lane(station), load, shortfall })
    for row in 0..lanes[station].tasks.size { rows.push(row) }
    if shortfall > 0 { missing.push(station) }
  }

  // The seed is fixed, so that the same board always gets the same proposal.
  Annealer { division, lanes, rows, missing, rng: random.new(1) }
}

// Carries on until the search is out of steps.
pub fn Annealer.run(edit self, constraints: Constraints, edit search: Search) {
  var tries = 0
  while not search.is_out_of_steps() {
    @try_change(constraints, edit search)
    if @missing.is_empty() and search.would_improve(@moves) {
      search.record(constraints, @division)
    }

    tries += 1
    if tries >= @division.size {
      @adjust_weights()
      search.steps += step_costs.adjusting_weights(@lanes.size)
      tries = 0
    }
  }
}

fn Annealer.adjust_weights(edit self) {
  for edit lane in @lanes {
    factor = if lane.shortfall > 0 { weight_growth } else { weight_decay }
    lane.weight = (lane.weight * factor).clamp(min_weight, max_weight)
  }
}

// Half of the tries start at a station that misses the goal, since few do on a long line. A task
// that has moved is often sent home, which saves a move. Half of the tries also bring a task back
// in trade, since two full stations may have no room for a move alone.
fn Annealer.try_change(edit self, constraints: Constraints, edit search: Search) {
  search.steps += step_costs.choosing_a_change
  from = if @rng.below(2) == 0 and @rng.choice(@missing) is some(station) {
    station
  } else {
    @rng.below(@lanes.size)
  }

  at = @rng.choice(@lanes[from].tasks) else return
  (first, last) = @reach(constraints, edit search, at)
  home = constraints.board.tasks[at].station
  goes_home = from != home and first <= home <= last and @rng.below(3) == 0
  to = if goes_home { home } else { first + @rng.below(last - first + 1) }
  if to == from or not constraints.is_allowed[at][to] { return }

  moves_before = @moves
  var partner = if @rng.below(2) == 0 { copy @rng.choice(@lanes[to].tasks) } else { none }
  @put(constraints, edit search, at, to)
  if partner is some(other) {
    (earliest, latest) = @reach(constraints, edit search, other)
    if earliest <= from <= latest and constraints.is_allowed[other][from] {
      @put(constraints, edit search, other, from)
    } else {
      partner = none
    }
  }

  if @settle(edit search, from, to, @moves - moves_before) { return }
  if partner is some(other) { @put(constraints, edit search, other, to) }
  @put(constraints, edit search, at, from)
}

// Returns the first and last stations where the task would be in order with the others.
fn Annealer.reach(self, constraints: Constraints, edit search: Search, at: Size) -> (Size, Size) {
  search.steps += step_costs.finding_reach(
    constraints.prerequisites[at].size,
    constraints.dependents[at].size,
  )
  var first: Size = 0, last: Size = @lanes.size - 1
  for other in constraints.prerequisites[at] { first = max(first, @division[other]) }
  for other in constraints.dependents[at] { last = min(last, @division[other]) }
  (first, last)
}

// Leaves the two stations' shortfalls for `settle`.
fn Annealer.put(edit self, constraints: Constraints, edit search: Search, at: Size, to: Size) {
  task = constraints.board.tasks[at]
  from = @division[at]
  search.steps += step_costs.moving_a_task(task.seconds.size)
  @division[at] = to
  @moves += Int(to != task.station) - Int(from != task.station)

  row = @rows[at]
  _ = @lanes[from].tasks.swap_remove(row)
  if @lanes[from].tasks.get(row) is some(other) { @rows[other] = row }
  remove_task(edit @lanes[from].load, task)

  @rows[at] = @lanes[to].tasks.size
  @lanes[to].tasks.push(at)
  add_task(edit @lanes[to].load, task)
}

// Decides whether to keep a change to two stations, and if so brings their shortfalls up to date.
// One that costs a little more is sometimes kept, as a way out of a dead end.
fn Annealer.settle(edit self, edit search: Search, from: Size, to: Size, added_moves: Int) -> Bool {
  var allowance = -temperature * (1.0 - @rng.float()).ln() - F64(added_moves)
  for station in [to, from] {
    allowance += @lanes[station].penalty(@lanes[station].shortfall, search.cycle)
  }

  // Trials are slow, so this stops as soon as it can.
  if allowance < 0.0 { return false }
  for station in [to, from] {
    lane = @lanes[station]
    allowance -= lane.penalty(search.shortfall(station, lane.load), search.cycle)
    if allowance < 0.0 { return false }
  }

  search.steps += step_costs.updating_missing(@missing.size)
  @missing.retain(station => station != from and station != to)
  for station in [to, from] {
    edit lane = @lanes[station]
    lane.shortfall = search.shortfall(station, lane.load)
    if lane.shortfall > 0 { @missing.push(station) }
  }

  true
}
