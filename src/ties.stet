// Decides where a task may go. Opening a plan, moves, handovers, "Can go to" and the search all ask
// here.
import ./board { Board, BrokenRule, Line, Name, Task, has_tools, is_by_station, may_move }

// What holds a task to some stations. It's looked up once, so that asking about every station is
// quick, even for a task with thousands of prerequisites.
pub type Ties {
  line: Frozen<Line>,
  task: Task,
  fixed_tools: List<Name>,
  prerequisites: List<Task> = [],
  dependents: List<Task> = [],
}
  claim @fixed_tools == @task.tools.filter(tool => not @line.hand_tools.has(tool))
  claim is_by_station(@prerequisites) and is_by_station(@dependents)

// Just the task's pin and its fixed tools, which hold wherever the other tasks go.
pub fn Ties.pin_and_tools(line: Frozen<Line>, task: Task) -> Ties {
  Ties { line, task, fixed_tools: line.fixed_tools_for(task) }
}

// Those and its order with the other tasks, for when it's the only one to move.
pub fn Ties.on_board(board: Board, at: Size) -> Ties {
  require at < board.tasks.size
  claim result.line == board.line
  claim every to in 0..board.line.stations.size { result.hold_at(to) == may_move(board, at, to) }

  task = board.tasks[at]
  Ties {
    ..Ties.pin_and_tools(board.line, task),
    prerequisites: board.prerequisites(task),
    dependents: board.dependents(task),
  }
}

// Unlike a BrokenRule, this copies no names. Each number is a position in one of the Ties' lists.
type Obstacle = pin | tool(Size) | prerequisite(Size) | dependent(Size)

// Returns the first thing that keeps the task from a station, wherever it went in that lane.
fn Ties.obstacle(self, station: Size) -> Obstacle? {
  require station < @line.stations.size
  claim (result is none) == @hold_at(station)

  if @task.is_pinned and station != @task.station { return :pin }
  if @missing_tool(station) is some(at) { return :tool(at) }

  // Both lists are in the line's order, so neither has to be read through.
  first_late = @prerequisites.partition_point(other => other.station <= station)
  if first_late < @prerequisites.size { return :prerequisite(first_late) }
  if @dependents.first() is some(other) and other.station < station { return :dependent(0) }
  none
}

fn Ties.missing_tool(self, station: Size) -> Size? {
  @fixed_tools.find_where(tool => not @line.stations[station].fixed_tools.has(tool))
}

pub fn Ties.allow(self, station: Size) -> Bool { @obstacle(station) is none }

pub fn Ties.has_tools_at(self, station: Size) -> Bool {
  require station < @line.stations.size
  claim result == has_tools(@line, @task, station)

  @missing_tool(station) is none
}

// Fails with the rule that the task would break at the station, if there is one.
pub fn Ties.check(self, station: Size) {
  require station < @line.stations.size
  claim succeeds == @hold_at(station)

  obstacle = @obstacle(station) else return
  fail match obstacle {
    :pin => BrokenRule.pinned(@task.name, @line.stations[@task.station].name)
    :tool(at) => :missing_tool(@task.name, @fixed_tools[at], @line.stations[station].name)
    :prerequisite(at) => :out_of_order(@task.name, @prerequisites[at].name)
    :dependent(at) => :out_of_order(@dependents[at].name, @task.name)
  }
}

spec fn Ties.hold_at(self, station: Int) -> Bool {
  (if @task.is_pinned { station == @task.station })
    and has_tools(@line, @task, station)
    and (every other in @prerequisites { other.station <= station })
    and every other in @dependents { station <= other.station }
}
