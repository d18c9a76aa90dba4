import ./fixtures { example, one_model_plan, small_plan, station_with }
import ./pace
import ./plain_line { PlainLine }

// Returns why the small plan is refused once some of its text is replaced.
fn mistake(text: Str, replacement: Str) -> Text {
  expect small_plan.contains(text)
  _ = parse(small_plan.replace(text, replacement)) catch e { return e.reason }
  "accepted"
}

test "stations are read in order" {
  stations = parse(small_plan).line.stations
  expect stations.map(station => station.name) == ["Wiring", "Glass", "Trim"]
  expect stations[1] == Station { name: "Glass", worker: "Raúl", length: 7.5, fixed_tools: [] }
}

test "a mistake in a station is named" {
  expect mistake("Glass", "Trim") == `two stations are named "Trim"`
  expect mistake(`"length_m": 6`, `"length_m": 0`)
    == `line 18: "stations[2].length_m": must be 0.01 to 10000`
  expect mistake("fixed_tools", "fixed_tool").contains("line 9: fixed_tool isn't allowed here")
  expect mistake("Raúl", `Ra\fl`).ends_with("can't be blank, or have a control character")
  expect mistake(`"Ana",`, `"Ana"`).contains("line 9")
}

// Returns why a plan is refused whose stations, S1, S2 and so on, have these workers.
fn staffing_mistake(workers: [Str?]) -> Text {
  stations = List.filled_by(workers.size, at => station_with("S{at + 1}", 55, workers[at]))
  _ = parse(one_model_plan(stations)) catch e { return e.reason }
  "accepted"
}

test "a worker's first two stations are named, and workers' names are matched exactly" {
  expect staffing_mistake(["Raúl", "Ana", none, "Ana", "Ana"])
    == `"Ana" works at both "S2" and "S4". Two people need different names`
  expect staffing_mistake([none, "Ana", "ana", none, "Ana ", "Aná", none]) == "accepted"
}

test "a task's times follow the order of the models" {
  expect parse(small_plan).tasks[1].value == TaskDetails {
    name: "Speaker",
    station: 0,
    seconds: [10, 40],
    prerequisites: ["Harness"],
    tools: ["Driver"],
  }
}

test "a pin is read and saved, and a task without one has no such field" {
  pinned = parse(small_plan.replace(`"Hinge",`, `"Hinge", "pinned": true,`))
  expect pinned.tasks.filter(task => task.is_pinned).map(task => task.name) == ["Hinge"]
  expect format(pinned).contains(`"pinned": true`) and format(pinned).count("pinned") == 1
  expect parse(format(pinned)) == pinned
  expect parse(small_plan.replace(`"Hinge",`, `"Hinge", "pinned": false,`)) == parse(small_plan)
  expect mistake(`"Hinge",`, `"Hinge", "pinned": "yes",`).contains("line 13")
}

test "a mistake in a task is named" {
  expect mistake("Badge", "Panel") == `two tasks are named "Panel"`
  expect mistake(`"Lux": 40, `, "") == `"Speaker" has no time for "Lux"`
  expect mistake(`"Lux": 40`, `"Luxe": 40`)
    == `"Speaker" has a time for "Luxe", which isn't a model`
  expect mistake(`"Lux": 40`, `"Lux": -1`).ends_with("must be 0 to 86400")
  expect mistake(`"Lux": 40`, `"Lux": 40, "Lux": 4`) != "accepted"
  expect mistake(`["Base", "Lux"]`, `["Base", "Lux", "Lux"]`) == `two models are named "Lux"`
}

test "a plan that breaks a rule is refused" {
  expect mistake(`["Harness"]`, `["Harnes"]`)
    == `"Speaker" comes after "Harnes", which isn't a task`
  expect mistake(`["Harness"]`, `["Window"]`) == `"Speaker" has to come after "Window"`
  expect mistake(`["Harness"]`, `["Speaker"]`) == `"Speaker" has to come after "Speaker"`
  expect mistake(`"after": ["Window"]`, `"after": ["Badge"]`) == `"Panel" has to come after "Badge"`
  expect mistake(`"tools": ["Driver"]`, `"tools": ["Press"]`)
    == `"Speaker" needs "Press", which "Wiring" lacks`
  expect mistake(`"hand_tools": ["Driver"]`, `"hand_tools": ["Driver", "Lift"]`)
    == `"Lift" is both a hand tool and a fixed tool`
}

test "the line needs a speed, and a sequence of known models" {
  expect parse(small_plan).line.sequence == [0, 1, 1, 1, 0]
  expect mistake(`"Lux", "Base"]`, `"Lux", "Van"]`) == `car 5 is a "Van", which isn't a model`
  expect mistake(`["Base", "Lux", "Lux", "Lux", "Base"]`, "[]").ends_with("can't be empty")
  expect mistake(`"cycle_seconds": 60`, `"cycle_seconds": 0`).ends_with("must be 1 to 86400")
}

test "a time or a length is never rounded" {
  expect mistake(`"Lux": 40`, `"Lux": 40.4`).contains("line 11")
  expect mistake(`"length_m": 6`, `"length_m": 5.996`).contains("line 18")
}

fn failing_stations(board: Board) -> List<Int> {
  paces = pace.at_every_station(board)
  List.filled_by(paces.size, station => station).filter(station => not paces[station].passes())
}

test "the example has overruns that two moves mend" {
  var board = parse(example)
  expect failing_stations(board) == [1, 3]
  for (name, to) in [("Sun visors", 3), ("Seat belts", 5)] {
    at = board.tasks.find_where(task => task.name == name) else panic("there's no such task")
    _ = board.move_task(at, to)
  }

  expect failing_stations(board).is_empty()
}

test "a board reads back as it was saved, after any moves" (moves: List<(u8, u8)>, cycle: Cycle) {
  var board = parse(example)
  board.cycle = cycle
  for (task, station) in moves {
    at = task % board.tasks.size
    to = station % board.line.stations.size
    if board.open_stations(at).has(to) { _ = board.move_task(at, to) }
  }

  expect parse(format(board)) == board
}

test "with one task put anywhere, a plan opens exactly if it breaks no rule" (
  seed: u32,
  choice: u8,
) {
  line = PlainLine.new(seed)
  from = line.stations.find_last_where(station => station.tasks.size > choice % 4) else return
  for to, station in line.stations {
    for row in 0..station.tasks.size + if to == from { 0 } else { 1 } {
      moved = line.moved((from, choice % 4), (to, row))
      if moved.keeps_rules() {
        board = parse(moved.json())
        expect parse(format(board)) == board
      } else {
        expect parse(moved.json()) fails InvalidPlan { .. }
      }
    }
  }
}
