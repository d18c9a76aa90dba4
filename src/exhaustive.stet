// Goes through every division, except those that it can rule out. So if it finishes, the search has
// the balance with the fewest moves, or there is none.
import ./board { Task }
import ./constraints { Constraints, Load, add_task, remove_task }
import ./search { Search }

// The stations that a task may still go to. It's placed once there's just one.
data Range { first: Size, last: Size }

fn Range.has(self, station: Int) -> Bool { @first <= station <= @last }

fn Range.place(self) -> Size? {
  if @first == @last { @first } else { none }
}

// Returns false if it ran out of steps.
pub fn run(constraints: Constraints, edit search: Search) -> Bool {
  board = constraints.board
  var total = List.filled(board.line.models.size, 0)
  for task in board.tasks { add_task(edit total, task) }
  if not search.has_time_in_all(total) { return true }

  anywhere = Range { first: 0, last: board.line.stations.size - 1 }
  explore(constraints, edit search, List.filled(board.tasks.size, anywhere))
}

fn explore(constraints: Constraints, edit search: Search, take ranges: List<Range>) -> Bool {
  if search.is_out_of_steps() { return false }

  board = constraints.board
  if not narrow(constraints, edit search, edit ranges) { return true }
  loads = placed_loads(constraints, edit search, ranges) else return true
  outlook = look_ahead(board.tasks, edit search, ranges, loads)

  // The largest task is the likeliest not to fit, so it's best to find that out first.
  next = outlook.undecided.max_by(at => board.tasks[at].seconds.sum(seconds => seconds)) else {
    division = List.filled_by(ranges.size, at => ranges[at].place() else board.tasks[at].station)
    search.record(constraints, division)
    return true
  }

  for station in nearest_first(constraints, next, ranges[next]) {
    if not search.would_improve(outlook.fewest_moves) { return true }

    var chosen = copy ranges
    chosen[next] = Range { first: station, last: station }
    if not explore(constraints, edit search, chosen) { return false }
  }

  true
}

fn nearest_first(constraints: Constraints, at: Size, range: Range) -> List<Size> {
  var stations = List<Size>()
  for station in range.first..range.last + 1 {
    if constraints.is_allowed[at][station] { stations.push(station) }
  }

  stations.sorted_by(station => (station - constraints.board.tasks[at].station).abs())
}

// Returns none if the tasks that are placed are already too much for some station.
fn placed_loads(constraints: Constraints, edit search: Search, ranges: [Range]) -> List<Load>? {
  loads = constraints.loads(ranges.map(range => range.place()))
  search.steps += (ranges.size + loads.size) * (15 + search.line.models.size)
  for station, load in loads {
    if search.shortfall(station, load) > 0 { return none }
  }

  loads
}

// Trims the stations where a task can't be from each end of its range. Returns false if no balance
// is left.
fn narrow(constraints: Constraints, edit search: Search, edit ranges: List<Range>) -> Bool {
  var loads = placed_loads(constraints, edit search, ranges) else return false
  for at in 0..ranges.size {
    range = ranges[at]
    var first: Int = range.first
    search.steps += 4 * constraints.prerequisites[at].size
    for other in constraints.prerequisites[at] { first = max(first, ranges[other].first) }
    while range.place() is none
        and range.has(first)
        and not may_join(constraints, edit search, at, first, edit loads[first]) {
      first += 1
    }

    if not range.has(first) { return false }
    ranges[at].first = first
  }

  for at in reverse 0..ranges.size {
    range = ranges[at]
    var last: Int = range.last
    for other in constraints.dependents[at] { last = min(last, ranges[other].last) }
    while range.place() is none
        and range.has(last)
        and not may_join(constraints, edit search, at, last, edit loads[last]) {
      last -= 1
    }

    if not range.has(last) { return false }
    ranges[at].last = last
  }

  true
}

// Returns false if the task can't be added to the station's load, which is left as it was.
fn may_join(
  constraints: Constraints,
  edit search: Search,
  at: Size,
  station: Size,
  edit load: Load,
) -> Bool {
  search.steps += 2
  if not constraints.is_allowed[at][station] { return false }
  if search.is_out_of_steps() { return true }

  task = constraints.board.tasks[at]
  add_task(edit load, task)
  shortfall = search.shortfall(station, load)
  remove_task(edit load, task)
  shortfall == 0
}

data Outlook {
  // No balance within the ranges has fewer.
  fewest_moves: Int = 0,
  // The tasks that aren't placed, and have to move or are at a station that has too much work.
  undecided: List<Size> = [],
}

// Sees what would happen if every task that isn't placed stayed at its station, if it can.
fn look_ahead(
  tasks: [Task],
  edit search: Search,
  ranges: [Range],
  take loads: List<Load>,
) -> Outlook {
  var outlook = Outlook {}, staying = List.filled(loads.size, List<Size>())
  for at, task in tasks {
    if not ranges[at].has(task.station) {
      outlook.fewest_moves += 1
      if ranges[at].place() is none { outlook.undecided.push(at) }
    } else if ranges[at].place() is none {
      staying[task.station].push(at)
      add_task(edit loads[task.station], task)
    }
  }

  for station, load in loads {
    if search.shortfall(station, load) == 0 { continue }
    outlook.undecided.extend(staying[station])
    outlook.fewest_moves += fewest_to_leave(
      staying[station].map(at => tasks[at]),
      edit search,
      station,
      load,
    )
  }

  outlook
}

// Supposes that each task to leave is the longest on every model at once, so it never says too
// many.
fn fewest_to_leave(tasks: [Task], edit search: Search, station: Size, take load: Load) -> Int {
  search.steps += load.size * (50 + 15 * tasks.size)
  longest_first = List.filled_by(
    load.size,
    model => tasks.map(task => task.seconds[model]).sorted_by(seconds => -seconds),
  )
  var count = 0
  while search.shortfall(station, load) > 0 {
    for model, times in longest_first { load[model] -= times[count] }
    count += 1
  }

  count
}
