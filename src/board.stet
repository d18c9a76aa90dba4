// The board: a line's stations, and the tasks that are divided among them. This module knows
// nothing about files or the screen.
//
// The terms that its claims use are in board_spec.stet, and its lemmas are in board_proofs.stet.
part board_spec, board_proofs

import ./ties { Ties }

// Names go on the screen and on paper, where a control character would spoil the layout.
pub type Name = Text
  where not it.is_blank() and it.chars.all(char => not char.is_unsafe_to_print()),
    "can't be blank, or have a control character"

// No real line comes near these limits, which keep the arithmetic from overflowing.
pub type Meters = Decimal(2) where 0.01 <= it <= 10_000
pub type Seconds = Int where 0 <= it <= 86_400

// The line's speed, as the seconds from one car to the next.
pub type Cycle = Int where 1 <= it <= 86_400

pub data Station { name: Name, worker: Name?, length: Meters, fixed_tools: List<Name> }

// The facts about an assembly line that don't change when it's balanced.
pub data Line {
  name: Name,
  models: List<Name>,
  // These go wherever their task goes. Every other tool is fixed.
  hand_tools: List<Name>,
  stations: List<Station>,
  // From the nose of one car to the nose of the next.
  car_spacing: Meters,
  // The model of each car, as a position in `models`.
  sequence: List<Size>,
} where stations.size > 0 and sequence.size > 0 and sequence.all(model => model < models.size)

pub data TaskDetails {
  name: Name,
  station: Size,
  // One for each of the line's models.
  seconds: List<Seconds>,
  prerequisites: List<Name>,
  tools: List<Name>,
  is_pinned: Bool = false,
}

// Copies of a board share its tasks and its line, so that a long undo history takes little memory.
pub type Task = Frozen<TaskDetails>

// `tasks` is in the order that a car meets them: by station, and then in that station's working
// order. So a board keeps no trace of the moves that led to it, and looks the same once reloaded.
pub type Board { pub readonly line: Frozen<Line>, pub readonly tasks: List<Task>, pub cycle: Cycle }
  claim every task in @tasks { fits(task, @line) }
  claim is_by_station(@tasks)
  // Every prerequisite is on the board.
  claim every task in @tasks {
    every name in task.prerequisites { has_task(@tasks, name) }
  }
  // A task never comes before its prerequisites.
  claim is_in_order(@tasks)
  // A task is never at a station that lacks a fixed tool that it needs.
  claim every task in @tasks { has_tools(@line, task, task.station) }
  // Moving tasks never changes a model's total work.
  claim every method {
    @line == old @line and every model in 0..@line.models.size {
      total_work(@tasks, model) == total_work(old @tasks, model)
    }
  }
  // A pinned task never changes station.
  claim every method { keeps_pinned_stations(old @tasks, @tasks) }

pub type BrokenRule =
  | unknown_prerequisite(task: Name, prerequisite: Name)
  | out_of_order(task: Name, prerequisite: Name)
  | missing_tool(task: Name, tool: Name, station: Name)
  | pinned(task: Name, station: Name)

pub fn BrokenRule.message(self) -> Text {
  match self {
    :unknown_prerequisite(task, name) => "\"{task}\" comes after \"{name}\", which isn't a task"
    :out_of_order(task, prerequisite) => "\"{task}\" has to come after \"{prerequisite}\""
    :missing_tool(task, tool, station) => "\"{task}\" needs \"{tool}\", which \"{station}\" lacks"
    :pinned(task, station) => "\"{task}\" is pinned to \"{station}\""
  }
}

// Fails exactly if the tasks, as they're placed, break a rule.
pub fn Board.new(take line: Line, take tasks: List<Task>, cycle: Cycle) -> Board {
  require every task in tasks {
    task.station < line.stations.size and task.seconds.size == line.models.size
  }

  proved require is_by_station(tasks)
  claim succeeds == keeps_rules(line, tasks)
  claim if succeeds {
    result.line.value == line and result.tasks == tasks and result.cycle == cycle
  }

  shared_line = Frozen.of(line)
  positions = positions_by_name(tasks)
  for at in 0..tasks.size {
    Ties.pin_and_tools(shared_line, tasks[at]).check(tasks[at].station)
    check_prerequisites(tasks, positions, at)
  }

  Board { line: shared_line, tasks, cycle }
}

pub fn Line.fixed_tools_for(self, task: Task) -> List<Name> {
  task.tools.filter(tool => not @hand_tools.has(tool))
}

pub fn positions_by_name(tasks: [Task]) -> Map<Text, Size> {
  claim are_last_positions(tasks, result)

  var positions = Map<Text, Size>()
  for at, task in tasks { positions[task.name] = at }

  positions
}

fn check_prerequisites(tasks: [Task], positions: Map<Text, Size>, at: Size) {
  proved require are_last_positions(tasks, positions), at < tasks.size
  spec task = tasks[at]
  claim succeeds == every name in task.prerequisites {
    has_task(tasks, name) and every other in at..tasks.size { tasks[other].name != name }
  }

  var first_late: Size = tasks.size
  for name in tasks[at].prerequisites {
    other = positions.get(name) else fail BrokenRule.unknown_prerequisite(tasks[at].name, name)
    if other >= at { first_late = min(first_late, other) }
  }

  if tasks.get(first_late) is some(late) { fail BrokenRule.out_of_order(tasks[at].name, late.name) }
}

// This reads all of the task's prerequisites, and there may be thousands. So don't ask it of one
// task and every other, but use `Board.prerequisites`.
pub fn TaskDetails.needs(self, other: Task) -> Bool { @prerequisites.has(other.name) }

// Returns the tasks that this one waits for, in the line's order.
pub fn Board.prerequisites(self, task: Task) -> List<Task> {
  claim result == @tasks.filter(other => task.needs(other))

  names = Set.of(task.prerequisites)
  @tasks.filter(other => names.has(other.name))
}

pub fn Board.dependents(self, task: Task) -> List<Task> {
  @tasks.filter(other => other.needs(task))
}

// Returns the positions in `tasks` of a station's tasks, in working order.
pub fn Board.lane(self, station: Size) -> List<Size> {
  claim every at, task in @tasks { result.has(at) == (task.station == station) }
  claim every at in result { at < @tasks.size }
  claim result.map(at => @tasks[at]) == @tasks.filter(task => task.station == station)
  claim every row in 1..result.size { result[row - 1] < result[row] }

  var lane = List<Size>()
  for at, task in @tasks {
    if task.station == station { lane.push(at) }
  }

  lane
}

// Returns the other stations that a task can move to.
pub fn Board.open_stations(self, at: Size) -> List<Size> {
  require at < @tasks.size
  claim every to in 0..@line.stations.size {
    result.has(to) == (to != @tasks[at].station and may_move(self, at, to))
  }

  ties = Ties.on_board(self, at)
  var stations = List<Size>()
  for to in 0..@line.stations.size {
    invariant every other in 0..@line.stations.size {
      stations.has(other)
        == (other < to and other != @tasks[at].station and may_move(self, at, other))
    }

    if to != @tasks[at].station and ties.allow(to) { stations.push(to) }
  }

  stations
}

// Moves a task to another station, and returns its new position in `tasks`.
//
// A task that goes down the line is done first at its new station, since only tasks that wait for
// it can be there. One that goes up the line is done last, after any prerequisites that are there.
pub fn Board.move_task(edit self, at: Size, to: Size) -> Size {
  require at < @tasks.size, to < @line.stations.size, to != @tasks[at].station
  claim succeeds == may_move(old self, at, to)
  claim if fails { self == old self }
  claim if succeeds { is_moved(old @tasks, at, to, @tasks, result) }
  claim if succeeds {
    every other_at, other in @tasks {
      if other.station == to {
        if to > (old @tasks)[at].station { result <= other_at } else { other_at <= result }
      }
    }
  }

  Ties.on_board(self, at).check(to)
  task = @tasks.remove(at)
  next_station = if to > task.station { to } else { to + 1 }
  new_at = @tasks.find_where(other => other.station >= next_station) else @tasks.size
  @tasks.insert(new_at, moved_to(task, to))

  // Every task is still there, so every prerequisite is too.
  prove every other in old @tasks { has_task(@tasks, other.name) }
  new_at
}

// Gives all of a station's tasks to its neighbor. A car still meets the tasks in the same order, so
// each keeps its position in `tasks`, and no prerequisite can be in the way.
pub fn Board.hand_over(edit self, from: Size, to: Size) {
  require to < @line.stations.size, to == from + 1 or to == from - 1
  claim succeeds == may_hand_over(old self, from, to)
  claim if fails { self == old self }
  claim if succeeds {
    is_handed_over(old @tasks, from, to, @tasks) and @cycle == old @cycle
  }

  for task in @tasks {
    if task.station == from { Ties.pin_and_tools(@line, task).check(to) }
  }

  @tasks = @tasks.map(task => if task.station == from { moved_to(task, to) } else { task })
}

// Changes the order of two tasks that are done one straight after the other at a station.
pub fn Board.swap_tasks(edit self, first: Size, second: Size) {
  require first < second < @tasks.size, @tasks[first].station == @tasks[second].station
  require every between in first + 1..second { @tasks[between].station != @tasks[first].station }
  claim fails == (old @tasks)[second].prerequisites.has((old @tasks)[first].name)
  claim if fails { self == old self }
  claim if succeeds { is_swapped(old @tasks, first, second, @tasks) }

  if @tasks[second].needs(@tasks[first]) {
    fail BrokenRule.out_of_order(@tasks[second].name, @tasks[first].name)
  }

  @tasks.swap(first, second)
}

pub fn Board.toggle_pin(edit self, at: Size) {
  require at < @tasks.size
  claim is_pin_toggled(old @tasks, at, @tasks)

  @tasks[at].edit_value(task => task.is_pinned = not task.is_pinned)
}

// A station for each of a board's tasks, by its position in `tasks`.
pub type Division = List<Size>

// Returns the board with its tasks at these stations, where they keep the order that they had along
// the line. Fails if that breaks a rule, or moves a pinned task.
pub fn Board.divided(self, division: Division, cycle: Cycle) -> Board {
  require division.size == @tasks.size
  claim if succeeds { is_divided(self, division, result) and result.cycle == cycle }

  var placed = List<Task>()
  for at, task in @tasks {
    // `Board.new` checks the other rules, but can't tell that a pinned task has moved.
    if task.is_pinned { Ties.pin_and_tools(@line, task).check(division[at]) }
    placed.push(moved_to(task, division[at]))
  }

  prove placed == sent_to(@tasks, division)
  Board.new(@line.value, placed.sorted_by(task => task.station), cycle)
}

// A task that stays is shared, and not copied.
fn moved_to(task: Task, station: Size) -> Task {
  if station == task.station { task } else { Frozen.of(TaskDetails { ..task.value, station }) }
}
