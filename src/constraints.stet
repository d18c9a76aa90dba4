// A board's rules for placing tasks, as tables that a search can look up quickly. Tasks are known
// by their positions on the board.
import ./board { Board, Division, Line, Task }

pub type Constraints {
  pub readonly board: Board,
  // For each task, the ones that it waits for, and the ones that wait for it.
  pub readonly prerequisites: List<List<Size>>,
  pub readonly dependents: List<List<Size>>,
  // For each task and station, whether its tools and its pin let it be there.
  pub readonly is_allowed: List<List<Bool>>,
}

pub fn Constraints.new(take board: Board) -> Constraints {
  var positions = Map<Text, Size>()
  for at, task in board.tasks { positions[task.name] = at }

  var prerequisites = List.filled(board.tasks.size, List<Size>()), dependents = copy prerequisites
  for at, task in board.tasks {
    for name in task.prerequisites {
      other = positions.get(name) else panic("every prerequisite is on the board")
      prerequisites[at].push(other)
      dependents[other].push(at)
    }
  }

  is_allowed = board.tasks.map(task => allowed_stations(board.line, task))
  Constraints { board, prerequisites, dependents, is_allowed }
}

fn allowed_stations(line: Line, task: Task) -> List<Bool> {
  fixed_tools = task.tools.filter(tool => not line.hand_tools.has(tool))
  List.filled_by(line.stations.size, station => {
    (station == task.station or not task.is_pinned)
      and fixed_tools.all(tool => line.stations[station].fixed_tools.has(tool))
  })
}

pub fn Constraints.present_division(self) -> Division { @board.tasks.map(task => task.station) }

// The seconds of work on each model, for some tasks.
pub type Load = List<Int>

pub fn add_task(edit load: [Int], task: Task) {
  for model, seconds in task.seconds { load[model] += seconds }
}

pub fn remove_task(edit load: [Int], task: Task) {
  for model, seconds in task.seconds { load[model] -= seconds }
}

// Returns each station's load, from the tasks that have a station.
pub fn Constraints.loads(self, stations: [Size?]) -> List<Load> {
  line = @board.line
  var loads = List.filled(line.stations.size, List.filled(line.models.size, 0))
  for at, task in @board.tasks {
    if stations[at] is some(station) { add_task(edit loads[station], task) }
  }

  loads
}
