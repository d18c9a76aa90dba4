// Goes through every division, except those that it can rule out. So if it finishes, the search has
// the balance with the fewest moves, or there is none.
import ./balance_spec {
  a_balance_has_time_in_all, could_join, has_no_balance, is_balance, part_of_a_balance_has_room,
  part_of_a_balance_keeps_up, total_load,
}
import ./board { Board, Division, Task }
import ./constraints { Constraints, Load, add_task, are_loads, remove_task }
import ./search { Search, continues }
import ./step_costs

// The stations that a task may still go to. It's placed once there's just one.
data Range { first: Size, last: Size }

fn Range.has(self, station: Int) -> Bool { @first <= station <= @last }

fn Range.place(self) -> Size? {
  if @first == @last { @first } else { none }
}

spec fn places(ranges: [Range]) -> [Size?] { ranges.map(range => range.place()) }

spec fn is_within(ranges: [Range], division: Division) -> Bool {
  ranges.size == division.size and every at, range in ranges { range.has(division[at]) }
}

// Only such a search ever says that the board has no balance, so it's all that the claims here are
// about.
spec fn seeks_any_balance(board: Board, search: Search) -> Bool {
  search.goal is :passing and search.line == board.line
}

// The search mustn't rule this division out.
spec fn is_sought(board: Board, search: Search, ranges: [Range], division: Division) -> Bool {
  seeks_any_balance(board, search)
    and is_balance(board, search.cycle, division)
    and is_within(ranges, division)
}

spec fn is_dead_end(board: Board, search: Search, ranges: [Range]) -> Bool {
  every division: Division { not is_sought(board, search, ranges, division) }
}

spec fn loses_none(board: Board, search: Search, wide: [Range], narrow: [Range]) -> Bool {
  narrow.size == wide.size
    and (every at, range in narrow {
      wide[at].first <= range.first and range.last <= wide[at].last
    })
    and every division: Division {
      if is_sought(board, search, wide, division) { is_within(narrow, division) }
    }
}

// Returns false if it ran out of steps.
pub fn run(constraints: Constraints, edit search: Search) -> Bool {
  claim continues(old search, search)
  claim if result and search.best is none and seeks_any_balance(constraints.board, search) {
    has_no_balance(constraints.board, search.cycle)
  }

  board = constraints.board
  var total = List.filled(board.line.models.size, 0)
  for task in board.tasks { add_task(edit total, task) }

  prove total == total_load(board)
  if not search.has_time_in_all(total) {
    prove every division: Division {
      if is_balance(board, search.cycle, division) { not seeks_any_balance(board, search) }
    } by {
      a_balance_has_time_in_all(board, search.cycle, division)
    }

    return true
  }

  anywhere = Range { first: 0, last: board.line.stations.size - 1 }
  explore(constraints, edit search, List.filled(board.tasks.size, anywhere))
}

fn explore(constraints: Constraints, edit search: Search, take ranges: List<Range>) -> Bool {
  claim continues(old search, search)
  claim if result and search.best is none { is_dead_end(constraints.board, old search, old ranges) }

  if search.is_out_of_steps() { return false }

  board = constraints.board
  if not narrow(constraints, edit search, edit ranges) { return true }
  loads = placed_loads(constraints, edit search, ranges) else return true
  outlook = look_ahead(board.tasks, edit search, ranges, loads)

  // The largest task is the likeliest not to fit, so it's best to find that out first.
  next = outlook.undecided.max_by(at => board.tasks[at].seconds.sum(seconds => seconds)) else {
    division = List.filled_by(ranges.size, at => ranges[at].place() else board.tasks[at].station)
    search.record(constraints, division)
    return true
  }

  stations = nearest_first(constraints, next, ranges[next])
  for tried, station in stations {
    invariant every division: Division {
      if search.best is none and is_sought(board, old search, ranges, division) {
        stations[tried..].has(division[next])
      }
    }

    if not search.would_improve(outlook.fewest_moves) { return true }

    var chosen = copy ranges
    chosen[next] = Range { first: station, last: station }
    if not explore(constraints, edit search, chosen) { return false }
  }

  true
}

fn nearest_first(constraints: Constraints, at: Size, range: Range) -> List<Size> {
  require at < constraints.board.tasks.size, range.last < constraints.board.line.stations.size
  claim every station in range.first..range.last + 1 {
    if constraints.is_allowed[at][station] { result.has(station) }
  }

  var stations = List<Size>()
  for station in range.first..range.last + 1 {
    if constraints.is_allowed[at][station] { stations.push(station) }
  }

  stations.sorted_by(station => (station - constraints.board.tasks[at].station).abs())
}

// Returns none if the tasks that are placed are already too much for some station.
fn placed_loads(constraints: Constraints, edit search: Search, ranges: [Range]) -> List<Load>? {
  claim continues(old search, search)
  claim if result is some(loads) {
    are_loads(constraints.board, places(ranges), loads)
  } else {
    is_dead_end(constraints.board, old search, ranges)
  }

  loads = constraints.loads(ranges.map(range => range.place()))
  search.steps += step_costs.adding_up_loads(ranges.size, loads.size, search.line.models.size)
  for station, load in loads {
    if search.shortfall(station, load) > 0 {
      prove every division: Division {
        if is_sought(constraints.board, old search, ranges, division) { false }
      } by {
        part_of_a_balance_keeps_up(
          constraints.board,
          search.cycle,
          places(ranges),
          division,
          station,
        )
      }

      return none
    }
  }

  loads
}

// Trims the stations where a task can't be from each end of its range. Returns false if no balance
// is left.
fn narrow(constraints: Constraints, edit search: Search, edit ranges: List<Range>) -> Bool {
  spec board = constraints.board
  claim continues(old search, search)
  claim if result {
    loses_none(board, old search, old ranges, ranges)
  } else {
    is_dead_end(board, old search, old ranges)
  }

  var loads = placed_loads(constraints, edit search, ranges) else return false
  prove every division: Division {
    every at, range in old ranges {
      if is_sought(board, old search, old ranges, division) and range.place() is none {
        could_join(
          board.line,
          (old search).cycle,
          board.tasks[at],
          division[at],
          loads[division[at]],
        )
      }
    }
  } by {
    part_of_a_balance_has_room(board, search.cycle, places(ranges), division, at)
  }

  spec start_loads = loads
  for at in 0..ranges.size {
    invariant continues(old search, search) and loads == start_loads
    invariant loses_none(board, old search, old ranges, ranges)

    var first = ranges[at].first
    search.steps += step_costs.narrowing_by_order(constraints.prerequisites[at].size)
    for other in constraints.prerequisites[at] {
      invariant first >= ranges[at].first and every division: Division {
        if is_sought(board, old search, old ranges, division) { first <= division[at] }
      }

      first = max(first, ranges[other].first)
    }

    ranges[at].first =
      nearest_fit(constraints, edit search, edit loads, at, ranges[at], first, 1) else return false
  }

  for at in reverse 0..ranges.size {
    invariant continues(old search, search) and loads == start_loads
    invariant loses_none(board, old search, old ranges, ranges)

    var last = ranges[at].last
    for other in constraints.dependents[at] {
      invariant last <= ranges[at].last and every division: Division {
        if is_sought(board, old search, old ranges, division) { division[at] <= last }
      }

      last = min(last, ranges[other].last)
    }

    ranges[at].last =
      nearest_fit(constraints, edit search, edit loads, at, ranges[at], last, -1) else return false
  }

  true
}

// Goes along a task's range from a station, and returns the first where the task might fit.
fn nearest_fit(
  constraints: Constraints,
  edit search: Search,
  edit loads: List<Load>,
  at: Size,
  range: Range,
  from: Size,
  step: Int,
) -> Size? {
  require step == 1 or step == -1
  spec board = constraints.board
  claim continues(old search, search) and loads == old loads
  claim if result is some(found) { range.has(found) }
  claim every other in 0..loads.size {
    if seeks_any_balance(board, search)
        and range.has(from)
        and range.has(other)
        and (if step > 0 { from <= other } else { other <= from })
        and (range.place() is not none
          or could_join(board.line, search.cycle, board.tasks[at], other, loads[other])) {
      result is some(found) and if step > 0 { found <= other } else { other <= found }
    }
  }

  var station: Int = from
  while range.has(station) {
    invariant continues(old search, search) and loads == old loads

    // The task fits none of the stations that have been passed.
    invariant every other in 0..loads.size {
      if seeks_any_balance(board, old search)
          and (if step > 0 { from <= other < station } else { station < other <= from }) {
        range.place() is none
          and not could_join(board.line, search.cycle, board.tasks[at], other, loads[other])
      }
    }

    // A task that's placed is in its station's load already.
    if range.place() is not none
        or may_join(constraints, edit search, at, station, edit loads[station]) {
      return station
    }

    station += step
  }

  none
}

// Returns false if the task can't be added to the station's load, which is left as it was.
fn may_join(
  constraints: Constraints,
  edit search: Search,
  at: Size,
  station: Size,
  edit load: Load,
) -> Bool {
  spec board = constraints.board
  claim continues(old search, search) and load == old load
  claim if seeks_any_balance(board, search)
      and could_join(board.line, search.cycle, board.tasks[at], station, load) {
    result
  }

  search.steps += step_costs.trying_a_station
  if not constraints.is_allowed[at][station] { return false }

  // With no steps left for a trial, the safe answer is the one that rules nothing out.
  if search.is_out_of_steps() { return true }

  task = constraints.board.tasks[at]
  add_task(edit load, task)
  shortfall = search.shortfall(station, load)
  remove_task(edit load, task)
  shortfall == 0
}

data Outlook {
  // No balance within the ranges has fewer.
  fewest_moves: Int = 0,
  // The tasks that aren't placed, and have to move or are at a station that has too much work.
  undecided: List<Size> = [],
}

// Sees what would happen if every task that isn't placed stayed at its station, if it can.
fn look_ahead(
  tasks: [Task],
  edit search: Search,
  ranges: [Range],
  take loads: List<Load>,
) -> Outlook {
  var outlook = Outlook {}, staying = List.filled(loads.size, List<Size>())
  for at, task in tasks {
    if not ranges[at].has(task.station) {
      outlook.fewest_moves += 1
      if ranges[at].place() is none { outlook.undecided.push(at) }
    } else if ranges[at].place() is none {
      staying[task.station].push(at)
      add_task(edit loads[task.station], task)
    }
  }

  for station, load in loads {
    if search.shortfall(station, load) == 0 { continue }
    outlook.undecided.extend(staying[station])
    outlook.fewest_moves += fewest_to_leave(
      staying[station].map(at => tasks[at]),
      edit search,
      station,
      load,
    )
  }

  outlook
}

// Supposes that each task to leave is the longest on every model at once, so it never says too
// many.
fn fewest_to_leave(tasks: [Task], edit search: Search, station: Size, take load: Load) -> Int {
  search.steps += step_costs.sorting_times(tasks.size, load.size)
  longest_first = List.filled_by(
    load.size,
    model => tasks.map(task => task.seconds[model]).sorted_by(seconds => -seconds),
  )
  var count = 0
  while search.shortfall(station, load) > 0 {
    for model, times in longest_first { load[model] -= times[count] }
    count += 1
  }

  count
}
