// A plan is the JSON file that holds a board. People write these by hand, so a mistake in one is
// refused with a message that says where it is.
import json { Json }
import scan
import ./board {
  Board, Cycle, Line, Meters, Name, Seconds, Station, Task, TaskDetails, is_by_station,
}

type NonEmptySequence = List<Name> where it.size > 0, "can't be empty"
type NonEmptyStations = List<PlanStation> where it.size > 0, "can't be empty"

data Plan {
  line: Name,
  cycle_seconds: Cycle,
  car_spacing_m: Meters,
  models: List<Name>,
  sequence: NonEmptySequence,
  hand_tools: List<Name> = [],
  stations: NonEmptyStations,
}

data PlanStation {
  name: Name,
  worker: Name? = none,
  length_m: Meters,
  fixed_tools: List<Name> = [],
  tasks: List<PlanTask> = [],
}

data PlanTask {
  name: Name,
  seconds: Map<Text, Seconds>,
  after: List<Name> = [],
  tools: List<Name> = [],
  // This is optional so that a save leaves it out, unless it's true.
  pinned: Bool? = none,
}

Plan is Json { is_saved = true }

pub data InvalidPlan { reason: Text }

pub fn parse(contents: Str) -> Board {
  claim if succeeds { shares_no_worker(result.line.stations) }

  plan = json.decode_strict<Plan>(contents) catch e {
    fail InvalidPlan { reason: with_line_number(e, contents) }
  }

  to_board(plan)
}

spec fn shares_no_worker(stations: [Station]) -> Bool {
  every at, station in stations {
    every earlier in 0..at {
      station.worker is none or stations[earlier].worker != station.worker
    }
  }
}

// The plan and the board have the same line, and the same tasks in the same places.
spec fn describes(plan: Plan, board: Board) -> Bool {
  plan.cycle_seconds == board.cycle
    and describes_line(plan, board.line)
    and every at, station in plan.stations {
      describes_lane(station.tasks, board.tasks.filter(task => task.station == at), plan.models)
    }
}

spec fn describes_line(plan: Plan, line: Line) -> Bool {
  plan.line == line.name
    and plan.car_spacing_m == line.car_spacing
    and plan.models == line.models
    and plan.hand_tools == line.hand_tools
    and plan.sequence == line.sequence.map(model => line.models[model])
    and plan.stations.size == line.stations.size
    and every at, station in line.stations { describes_station(plan.stations[at], station) }
}

spec fn describes_station(written: PlanStation, station: Station) -> Bool {
  written.name == station.name
    and written.worker == station.worker
    and written.length_m == station.length
    and written.fixed_tools == station.fixed_tools
}

spec fn describes_lane(written: [PlanTask], lane: [Task], models: [Name]) -> Bool {
  written.size == lane.size
    and every row, task in lane { describes_task(written[row], task, models) }
}

spec fn describes_task(written: PlanTask, task: Task, models: [Name]) -> Bool {
  written.name == task.name
    and written.after == task.prerequisites
    and written.tools == task.tools
    and (written.pinned == true) == task.is_pinned
    and task.seconds.size == models.size
    and every at, model in models { written.seconds.get(model) == task.seconds[at] }
}

fn to_board(plan: Plan) -> Board {
  claim if succeeds { describes(plan, result) and are_distinct(result.line.models) }
  claim if succeeds { shares_no_worker(result.line.stations) }

  tasks = to_tasks(plan)
  require_unique("task", tasks.map(task => task.name))
  line = to_line(plan)
  require_own_workers(line.stations)
  Board.new(line, tasks, plan.cycle_seconds) catch broken {
    fail InvalidPlan { reason: broken.message() }
  }
}

// The library gives a line number in only some of its messages.
fn with_line_number(error: json.Error, contents: Str) -> Text {
  message = "{error}"
  offset = error.offset else return message
  prefix = "line {scan.position(contents, offset).line}: "
  if message.contains(prefix) { message } else { prefix + message }
}

fn require_unique(kind: Str, names: [Name]) {
  claim succeeds == are_distinct(names)

  var seen = Set<Text>()
  for name in names {
    if not seen.add(name) {
      fail InvalidPlan { reason: "two {kind}s are named \"{name}\"" }
    }
  }
}

fn require_own_workers(stations: [Station]) {
  claim succeeds == shares_no_worker(stations)

  for at, station in stations {
    worker = station.worker else continue
    if stations[..at].first_where(other => other.worker == worker) is some(first) {
      clash = "\"{worker}\" works at both \"{first.name}\" and \"{station.name}\""
      fail InvalidPlan { reason: "{clash}. Two people need different names" }
    }
  }
}

fn to_line(plan: Plan) -> Line {
  claim if succeeds { describes_line(plan, result) and are_distinct(result.models) }

  require_unique("model", plan.models)
  require_unique("station", plan.stations.map(station => station.name))
  for tool in plan.hand_tools {
    if plan.stations.any(station => station.fixed_tools.has(tool)) {
      fail InvalidPlan { reason: "\"{tool}\" is both a hand tool and a fixed tool" }
    }
  }

  var sequence = List<Size>()
  for at, name in plan.sequence {
    model = plan.models.find(name)
      else fail InvalidPlan { reason: "car {at + 1} is a \"{name}\", which isn't a model" }
    sequence.push(model)
  }

  Line {
    name: plan.line,
    models: plan.models,
    hand_tools: plan.hand_tools,
    stations: plan.stations.map(to_station),
    car_spacing: plan.car_spacing_m,
    sequence,
  }
}

fn to_station(station: PlanStation) -> Station {
  Station {
    name: station.name,
    worker: station.worker,
    length: station.length_m,
    fixed_tools: station.fixed_tools,
  }
}

fn to_tasks(plan: Plan) -> List<Task> {
  claim if succeeds {
    is_by_station(result) and every at, station in plan.stations {
      describes_lane(station.tasks, result.filter(task => task.station == at), plan.models)
    }
  }

  var tasks = List<Task>()
  for at, station in plan.stations {
    invariant every task in tasks { task.station < at }

    tasks.append(to_lane(station, at, plan.models))
  }

  tasks
}

fn to_lane(station: PlanStation, at: Size, models: [Name]) -> List<Task> {
  claim if succeeds {
    describes_lane(station.tasks, result, models) and every task in result { task.station == at }
  }

  station.tasks.map(task => to_task(task, at, models))
}

// A missing time isn't taken as 0, since a station could then pass because of an oversight.
fn to_task(task: PlanTask, station: Size, models: [Name]) -> Task {
  claim if succeeds {
    describes_task(task, result, models) and result.station == station
  }

  for name, _ in task.seconds {
    if not models.any(model => model == name) {
      fail InvalidPlan { reason: "\"{task.name}\" has a time for \"{name}\", which isn't a model" }
    }
  }

  var seconds = List<Seconds>()
  for model in models {
    time = task.seconds.get(model)
      else fail InvalidPlan { reason: "\"{task.name}\" has no time for \"{model}\"" }
    seconds.push(time)
  }

  Frozen.of(TaskDetails {
    name: task.name,
    station,
    seconds,
    prerequisites: task.after,
    tools: task.tools,
    is_pinned: task.pinned == true,
  })
}

// Returns the text that `parse` reads as this board.
pub fn format(board: Board) -> Text { json.pretty(json.encode(from_board(board))) + "\n" }

spec fn are_distinct(names: [Name]) -> Bool {
  every at, name in names { not names[..at].has(name) }
}

fn from_board(board: Board) -> Plan {
  // Times are written by their models' names, which is one reason that those have to differ.
  claim if are_distinct(board.line.models) { describes(result, board) }

  line = board.line
  Plan {
    line: line.name,
    cycle_seconds: board.cycle,
    car_spacing_m: line.car_spacing,
    models: line.models,
    sequence: line.sequence.map(model => line.models[model]),
    hand_tools: line.hand_tools,
    stations: List.filled_by(line.stations.size, station => from_station(board, station)),
  }
}

fn from_station(board: Board, at: Size) -> PlanStation {
  require at < board.line.stations.size
  claim describes_station(result, board.line.stations[at])
  claim if are_distinct(board.line.models) {
    describes_lane(result.tasks, board.tasks.filter(task => task.station == at), board.line.models)
  }

  station = board.line.stations[at]
  PlanStation {
    name: station.name,
    worker: station.worker,
    length_m: station.length,
    fixed_tools: station.fixed_tools,
    tasks: board.lane(at).map(task => from_task(board.tasks[task], board.line.models)),
  }
}

fn from_task(task: Task, models: [Name]) -> PlanTask {
  require task.seconds.size == models.size
  claim if are_distinct(models) { describes_task(result, task, models) }

  var seconds = Map<Text, Seconds>()
  for at, model in models { seconds[model] = task.seconds[at] }
  pinned = if task.is_pinned { true } else { none }
  PlanTask { name: task.name, seconds, after: task.prerequisites, tools: task.tools, pinned }
}
