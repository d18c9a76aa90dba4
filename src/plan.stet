// A plan is the JSON file that holds a board. People write these by hand, so a mistake in one is
// refused with a message that says where it is.
import json { Json }
import scan
import ./board { Board, Cycle, Line, Meters, Name, Seconds, Station, Task }

type NonEmptySequence = List<Name> where it.size > 0, "can't be empty"
type NonEmptyStations = List<PlanStation> where it.size > 0, "can't be empty"

data Plan {
  line: Name,
  cycle_seconds: Cycle,
  car_spacing_m: Meters,
  models: List<Name>,
  sequence: NonEmptySequence,
  hand_tools: List<Name> = [],
  stations: NonEmptyStations,
}

data PlanStation {
  name: Name,
  worker: Name? = none,
  length_m: Meters,
  fixed_tools: List<Name> = [],
  tasks: List<PlanTask> = [],
}

data PlanTask {
  name: Name,
  seconds: Map<Text, Seconds>,
  after: List<Name> = [],
  tools: List<Name> = [],
}

Plan is Json { is_saved = true }

pub data InvalidPlan { reason: Text }

pub fn parse(contents: Str) -> Board {
  plan = json.decode_strict<Plan>(contents) catch e {
    fail InvalidPlan { reason: with_line_number(e, contents) }
  }

  var tasks = List<Task>()
  for at, station in plan.stations {
    for task in station.tasks { tasks.push(to_task(task, at, plan.models)) }
  }

  require_unique("task", tasks.map(task => task.name))
  line = to_line(plan)
  Board.new(line, tasks, plan.cycle_seconds) catch broken {
    fail InvalidPlan { reason: broken.message() }
  }
}

// The library gives a line number in only some of its messages.
fn with_line_number(error: json.Error, contents: Str) -> Text {
  message = "{error}"
  offset = error.offset else return message
  prefix = "line {scan.position(contents, offset).line}: "
  if message.contains(prefix) { message } else { prefix + message }
}

fn require_unique(kind: Str, names: [Name]) {
  var seen = Set<Text>()
  for name in names {
    if not seen.add(name) {
      fail InvalidPlan { reason: "two {kind}s are named \"{name}\"" }
    }
  }
}

fn to_line(plan: Plan) -> Line {
  require_unique("model", plan.models)
  require_unique("station", plan.stations.map(station => station.name))
  for tool in plan.hand_tools {
    if plan.stations.any(station => station.fixed_tools.has(tool)) {
      fail InvalidPlan { reason: "\"{tool}\" is both a hand tool and a fixed tool" }
    }
  }

  var sequence = List<Size>()
  for at, name in plan.sequence {
    model = plan.models.find(name)
      else fail InvalidPlan { reason: "car {at + 1} is a \"{name}\", which isn't a model" }
    sequence.push(model)
  }

  Line {
    name: plan.line,
    models: plan.models,
    hand_tools: plan.hand_tools,
    stations: plan.stations.map(to_station),
    car_spacing: plan.car_spacing_m,
    sequence,
  }
}

fn to_station(station: PlanStation) -> Station {
  Station {
    name: station.name,
    worker: station.worker,
    length: station.length_m,
    fixed_tools: station.fixed_tools,
  }
}

// A missing time isn't taken as 0, since a station could then pass because of an oversight.
fn to_task(task: PlanTask, station: Size, models: [Name]) -> Task {
  for name, _ in task.seconds {
    if not models.any(model => model == name) {
      fail InvalidPlan { reason: "\"{task.name}\" has a time for \"{name}\", which isn't a model" }
    }
  }

  var seconds = List<Seconds>()
  for model in models {
    time = task.seconds.get(model)
      else fail InvalidPlan { reason: "\"{task.name}\" has no time for \"{model}\"" }
    seconds.push(time)
  }

  Task { name: task.name, station, seconds, prerequisites: task.after, tools: task.tools }
}

// Returns the text that `parse` reads as this board.
pub fn format(board: Board) -> Text {
  line = board.line
  plan = Plan {
    line: line.name,
    cycle_seconds: board.cycle,
    car_spacing_m: line.car_spacing,
    models: line.models,
    sequence: line.sequence.map(model => line.models[model]),
    hand_tools: line.hand_tools,
    stations: List.filled_by(line.stations.size, station => from_station(board, station)),
  }

  json.pretty(json.encode(plan)) + "\n"
}

fn from_station(board: Board, at: Size) -> PlanStation {
  station = board.line.stations[at]
  PlanStation {
    name: station.name,
    worker: station.worker,
    length_m: station.length,
    fixed_tools: station.fixed_tools,
    tasks: board.lane(at).map(task => from_task(board.tasks[task], board.line.models)),
  }
}

fn from_task(task: Task, models: [Name]) -> PlanTask {
  var seconds = Map<Text, Seconds>()
  for at, model in models { seconds[model] = task.seconds[at] }
  PlanTask { name: task.name, seconds, after: task.prerequisites, tools: task.tools }
}
