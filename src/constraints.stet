// A board's rules for placing tasks, as tables that a search can look up quickly. Tasks are known
// by their positions on the board.
import ./balance_spec { load_at, may_be_at, work_at }
import ./board { Board, Division, Line, Task, positions_by_name }
import ./ties { Ties }

pub type Constraints {
  pub readonly board: Board,
  // For each task, the ones that it waits for, and the ones that wait for it.
  pub readonly prerequisites: List<List<Size>>,
  pub readonly dependents: List<List<Size>>,
  // For each task and station, whether its tools and its pin let it be there.
  pub readonly is_allowed: List<List<Bool>>,
}
  claim lists_only_needs(@board.tasks, @prerequisites, @dependents)
  claim @is_allowed.size == @board.tasks.size
    and every at, task in @board.tasks { lists_stations(@board.line, task, @is_allowed[at]) }

spec fn lists_only_needs(
  tasks: [Task],
  prerequisites: [List<Size>],
  dependents: [List<Size>],
) -> Bool {
  prerequisites.size == tasks.size and dependents.size == tasks.size and every at, task in tasks {
    (every other in prerequisites[at] {
      other < tasks.size and task.prerequisites.has(tasks[other].name)
    })
      and every other in dependents[at] {
        other < tasks.size and tasks[other].prerequisites.has(task.name)
      }
  }
}

spec fn lists_stations(line: Line, task: Task, is_allowed: [Bool]) -> Bool {
  is_allowed.size == line.stations.size
    and every station, allowed in is_allowed { allowed == may_be_at(line, task, station) }
}

pub fn Constraints.new(take board: Board) -> Constraints {
  positions = positions_by_name(board.tasks)
  var prerequisites = List.filled(board.tasks.size, List<Size>()), dependents = copy prerequisites
  for at, task in board.tasks {
    invariant lists_only_needs(board.tasks, prerequisites, dependents)

    for name in task.prerequisites {
      other = positions.get(name) else panic("every prerequisite is on the board")
      prerequisites[at].push(other)
      dependents[other].push(at)
    }
  }

  is_allowed = board.tasks.map(task => allowed_stations(board.line, task))
  Constraints { board, prerequisites, dependents, is_allowed }
}

fn allowed_stations(line: Frozen<Line>, task: Task) -> List<Bool> {
  claim lists_stations(line, task, result)

  ties = Ties.pin_and_tools(line, task)
  List.filled_by(line.stations.size, station => ties.allow(station))
}

pub fn Constraints.present_division(self) -> Division { @board.tasks.map(task => task.station) }

// The seconds of work on each model, for some tasks.
pub type Load = List<Int>

pub fn add_task(edit load: [Int], task: Task) {
  require load.size == task.seconds.size
  claim every model, seconds in task.seconds { load[model] == (old load)[model] + seconds }

  for model, seconds in task.seconds { load[model] += seconds }
}

pub fn remove_task(edit load: [Int], task: Task) {
  require load.size == task.seconds.size
  claim every model, seconds in task.seconds { load[model] == (old load)[model] - seconds }

  for model, seconds in task.seconds { load[model] -= seconds }
}

// Returns each station's load, from the tasks that have a station.
pub fn Constraints.loads(self, stations: [Size?]) -> List<Load> {
  claim are_loads(@board, stations, result)

  line = @board.line
  var loads = List.filled(line.stations.size, List.filled(line.models.size, 0))
  for at, task in @board.tasks {
    invariant every station, load in loads {
      load.size == line.models.size and every model, work in load {
        work == work_at(@board.tasks[..at], stations, station, model)
      }
    }

    if stations[at] is some(station) { add_task(edit loads[station], task) }
  }

  loads
}

pub spec fn are_loads(board: Board, stations: [Size?], loads: [Load]) -> Bool {
  loads.size == board.line.stations.size
    and every station, load in loads { load == load_at(board, stations, station) }
}
