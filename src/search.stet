// The state of a search at one speed: the loads that it has tried, the best balance that it has
// found, and the work that it has done, in the steps that step_costs.stet explains.
import ./balance_spec { keeps_up, total_space, work_by_car }
import ./board { Cycle, Division, Line }
import ./constraints { Constraints, Load }
import ./pace
import ./step_costs

// With `on_time`, every station passes and none ends behind.
pub type Goal = passing | on_time

pub data Balance { division: Division, moves: Size }

// How a worker with some load gets on with the sequence, whatever her space.
data Trial { latest_finish: Int, left_over: Int }

// Trials are forgotten when they take about this much memory. One that's run again counts for more
// steps than one that's remembered, so changing this or `trial_bytes` can change a proposal.
const max_trial_bytes = 32 << 20

// A rough size for an entry in the map, with an Int for each model in its key.
fn trial_bytes(models: Size) -> Int { 100 + 8 * models }

pub type Search {
  pub readonly line: Frozen<Line>,
  pub readonly cycle: Cycle,
  pub readonly goal: Goal,
  pub readonly best: Balance? = none,
  pub steps: Int = 0,
  pub step_limit: Int = 0,
  spaces: List<Int>,
  trials: Map<Load, Trial> = Map(),
}
  claim @spaces
    == range_list(0, @line.stations.size).map(station => balance_spec.space(@line, station, @cycle))
  claim every load, trial in @trials { is_trial_of(@line, load, @cycle, trial) }

spec fn is_trial_of(line: Line, load: [Int], cycle: Int, trial: Trial) -> Bool {
  trial.latest_finish == balance_spec.latest_finish(work_by_car(line, load), cycle)
}

// It's the same search, and hasn't lost its balance.
pub spec fn continues(before: Search, after: Search) -> Bool {
  after.line == before.line
    and after.cycle == before.cycle
    and after.goal == before.goal
    and (before.best is none or after.best is not none)
}

pub fn Search.new(take line: Frozen<Line>, cycle: Cycle, goal: Goal) -> Search {
  spaces = List.filled_by(line.stations.size, station => pace.space_at(line, station, cycle))
  Search { line, cycle, goal, spaces }
}

pub fn Search.is_out_of_steps(self) -> Bool { @steps >= @step_limit }

pub fn Search.would_improve(self, moves: Int) -> Bool {
  best = @best else return true
  moves < best.moves
}

// Keeps a division that's known to meet the goal, if it's the best so far.
pub fn Search.record(edit self, constraints: Constraints, take division: Division) {
  var moves: Size = 0
  for at, task in constraints.board.tasks {
    if division[at] != task.station { moves += 1 }
  }

  @steps += step_costs.counting_moves(division.size)
  if @would_improve(moves) { @best = Balance { division, moves } }
}

// Keeps a division that breaks no rule, if it meets the goal and is the best so far.
pub fn Search.consider(edit self, constraints: Constraints, division: Division) {
  for station, load in constraints.loads(division.map(place => some(place))) {
    if @shortfall(station, load) > 0 { return }
  }

  @record(constraints, division)
}

// Returns the seconds by which a station would miss the goal with this load, or 0 if it meets it.
pub fn Search.shortfall(edit self, station: Size, load: [Int]) -> Int {
  claim if @goal is :passing and keeps_up(@line, station, @cycle, load) { result == 0 }

  space = @spaces[station]

  // If every model fits in both the space and the cycle, nothing is ever carried over.
  easy = min(space, @cycle)
  @steps += step_costs.checking_for_a_light_load(load.size)
  if load.all(seconds => seconds <= easy) { return 0 }

  @trial(load).shortfall(space, @goal)
}

fn Trial.shortfall(self, space: Int, goal: Goal) -> Int {
  max(@latest_finish - space, if goal is :on_time { @left_over } else { 0 })
}

// Returns false if the workers would miss the goal even if they could share out every second of
// the line's whole load.
pub fn Search.has_time_in_all(self, total: [Int]) -> Bool {
  spec count = @line.stations.size
  claim if @goal is :passing {
    result
      == (balance_spec.latest_finish(work_by_car(@line, total), @cycle * count)
        <= total_space(@line, count, @cycle))
  }

  run_cars(@line, total, @cycle * @spaces.size).shortfall(@spaces.sum(), @goal) == 0
}

fn Search.trial(edit self, load: [Int]) -> Trial {
  claim is_trial_of(@line, load, @cycle, result)

  @steps += step_costs.looking_up_a_trial(load.size)
  if @trials.get(load) is some(known) { return known }

  @steps += step_costs.running_and_storing_a_trial(@line.sequence.size)
  if @trials.size * trial_bytes(load.size) > max_trial_bytes { @trials = Map() }
  trial = run_cars(@line, load, @cycle)
  @trials[copy load] = trial
  trial
}

// pace.stet runs the cars too. Keep the two apart, since that one checks this one's proposals.
fn run_cars(line: Line, load: [Int], cycle: Int) -> Trial {
  claim is_trial_of(line, load, cycle, result)

  spec works = work_by_car(line, load)
  var latest_finish = 0, left_over = 0
  for car, model in line.sequence {
    // Both are right for the cars so far.
    invariant latest_finish == balance_spec.latest_finish(works[..car], cycle)
    invariant left_over == pace.backlog(works[..car], cycle)

    finish = left_over + load[model]
    latest_finish = max(latest_finish, finish)
    left_over = max(finish - cycle, 0)
  }

  Trial { latest_finish, left_over }
}
