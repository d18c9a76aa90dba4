import ./board { Board, Cycle }
import ./plan

pub const example: Str = embed "../examples/trim-line.json"

// A plan that's small enough to work out by hand. Wiring has 75 s of space, and 70 s of work on
// a Lux, so it keeps up with one of those but not with two in a row.
pub const small_plan = `
  {
    "line": "Doors",
    "cycle_seconds": 60,
    "car_spacing_m": 6,
    "models": ["Base", "Lux"],
    "sequence": ["Base", "Lux", "Lux", "Lux", "Base"],
    "hand_tools": ["Driver"],
    "stations": [
      {"name": "Wiring", "worker": "Ana", "length_m": 7.5, "fixed_tools": ["Lift"], "tasks": [
        {"name": "Harness", "seconds": {"Base": 25, "Lux": 25}},
        {"name": "Speaker", "seconds": {"Lux": 40, "Base": 10},
         "after": ["Harness"], "tools": ["Driver"]},
        {"name": "Hinge", "seconds": {"Base": 5, "Lux": 5}, "tools": ["Lift"]}
      ]},
      {"name": "Glass", "worker": "Raúl", "length_m": 7.5, "tasks": [
        {"name": "Window", "seconds": {"Base": 50, "Lux": 62}}
      ]},
      {"name": "Trim", "length_m": 6, "fixed_tools": ["Lift", "Press"], "tasks": [
        {"name": "Panel", "seconds": {"Base": 30, "Lux": 35}, "after": ["Window"]},
        {"name": "Badge", "seconds": {"Base": 0, "Lux": 10}, "tools": ["Press"]}
      ]}
    ]
  }
  `

pub fn small_board() -> Board {
  plan.parse(small_plan) catch e { panic("{e.reason}") }
}

pub fn at_cycle(board: Board, cycle: Cycle) -> Board {
  var changed = board
  changed.cycle = cycle
  changed
}

pub fn example_at(cycle: Int) -> Text {
  example.replace(`"cycle_seconds": 60`, "\"cycle_seconds\": {cycle}")
}

pub fn example_with_pins(names: [Str]) -> Text {
  var text: Text = example
  for name in names {
    text = text.replace("\"name\": \"{name}\",", "\"name\": \"{name}\", \"pinned\": true,")
  }

  text
}

// Returns a plan with a 60 s cycle and one model, for stations that come from `station_with`.
pub fn one_model_plan(stations: [Text], cars: Size = 1) -> Text {
  """
    \{"line": "Line", "cycle_seconds": 60, "car_spacing_m": 6, "models": ["Base"],
     "sequence": [{List.filled(cars, `"Base"`).join(", ")}], "stations": [{stations.join(", ")}]}
    """
}

// Returns a station of 7.5 m with one task.
pub fn station_with(name: Str, seconds: Int, worker: Str? = none) -> Text {
  worker_field = if worker is some(known) { "\"worker\": \"{known}\", " } else { "" }
  """
    \{"name": "{name}", {worker_field}"length_m": 7.5,
     "tasks": [\{"name": "Task at {name}", "seconds": \{"Base": {seconds}}}]}
    """
}

// Returns the names of each station's tasks, as in "Harness Speaker | Window".
pub fn layout(board: Board) -> Text {
  var lanes = List<Text>()
  for station in 0..board.line.stations.size {
    lanes.push(board.lane(station).map(at => board.tasks[at].name).join(" "))
  }

  lanes.join(" | ")
}

pub fn single_spaced(text: Str) -> Text { text.words().list().join(" ") }

pub const up = "\x1b[A"
pub const down = "\x1b[B"
pub const right = "\x1b[C"
pub const left = "\x1b[D"
pub const escape = "\x1b"
