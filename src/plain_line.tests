// A slow, obvious version of a line, for tests to compare with. It shares no code with the program.
import random

pub const models: List<Text> = ["Base", "Mid", "Lux"]

pub data PlainTask {
  name: Text,
  seconds: List<Int>,
  after: List<Text>,
  tools: List<Text>,
  pinned_to: Int? = none,
}

pub data PlainStation { length_cm: Int, fixed_tools: List<Text>, tasks: List<PlainTask> }

pub data PlainLine {
  cycle: Int,
  spacing_cm: Int,
  sequence: List<Int>,
  stations: List<PlainStation>,
}

pub data PlainCar { late_start: Int, work: Int, behind: Int, overrun: Int }

// Returns a line that breaks no rule. Its times are small, so that work often ends exactly on the
// cycle or at the edge of the space.
pub fn PlainLine.new(seed: u32) -> PlainLine {
  var rng = random.new(seed), stations = List<PlainStation>(), done = List<Text>()
  for _ in 0..1 + rng.below(5) {
    fixed_tools = a_few_of(["Lift", "Press"], edit rng)
    var tasks = List<PlainTask>()
    for _ in 0..rng.below(5) {
      task = PlainTask {
        name: "T{done.size}",
        seconds: [rng.below(3), rng.below(5), rng.below(9)],
        after: a_few_of(done, edit rng),
        tools: a_few_of(fixed_tools + ["Driver"], edit rng),
        pinned_to: if rng.below(8) == 0 { stations.size } else { none },
      }

      done.push(task.name)
      tasks.push(task)
    }

    stations.push(PlainStation { length_cm: 400 + 25 * rng.below(30), fixed_tools, tasks })
  }

  cars = 1 + rng.below(40)
  sequence = List.filled_by(cars, _ => rng.below(3))
  PlainLine { cycle: 4 + rng.below(6), spacing_cm: 500 + 50 * rng.below(4), sequence, stations }
}

// Returns a line of up to eight tasks at up to four stations.
pub fn PlainLine.short(seed: u32) -> PlainLine {
  var line = PlainLine.new(seed), room = 8
  line.stations.truncate(4)
  for edit station in line.stations {
    station.tasks.truncate(room)
    room -= station.tasks.size
  }

  line
}

fn a_few_of(names: [Text], edit rng: random.Rng) -> List<Text> {
  var chosen = copy names
  rng.shuffle(edit chosen)
  chosen.truncate(rng.below(3))
  chosen
}

pub fn meters(cm: Int) -> Text { "{cm / 100}.{(cm % 100).zero_pad(2)}" }

fn json_list(names: [Text]) -> Text { "[{names.map(name => "\"{name}\"").join(", ")}]" }

fn json_object(fields: [(Text, Text)]) -> Text {
  "\{{fields.map(((name, value)) => "\"{name}\": {value}").join(", ")}}"
}

fn PlainTask.json(self) -> Text {
  json_object([
    ("name", "\"{@name}\""),
    ("seconds", json_object([2, 0, 1].map(model => (models[model], "{@seconds[model]}")))),
    ("after", json_list(@after)),
    ("tools", json_list(@tools)),
    ("pinned", "{@pinned_to is not none}"),
  ])
}

// Returns the text of the line's plan, whose stations are named S1, S2 and so on.
pub fn PlainLine.json(self) -> Text {
  stations = List.filled_by(@stations.size, at => json_object([
    ("name", "\"S{at + 1}\""),
    ("length_m", meters(@stations[at].length_cm)),
    ("fixed_tools", json_list(@stations[at].fixed_tools)),
    ("tasks", "[{@stations[at].tasks.map(task => task.json()).join(", ")}]"),
  ]))

  json_object([
    ("line", `"Plain"`),
    ("cycle_seconds", "{@cycle}"),
    ("car_spacing_m", meters(@spacing_cm)),
    ("models", json_list(models)),
    ("sequence", json_list(@sequence.map(model => models[model]))),
    ("hand_tools", `["Driver"]`),
    ("stations", "[{stations.join(", ")}]"),
  ])
}

pub fn PlainLine.speed(self) -> Text {
  tenths = (360_000 / @cycle + 5) / 10
  "a car every {@cycle} s, {tenths / 10}.{tenths % 10} an hour"
}

pub fn PlainLine.space(self, station: Int) -> Int {
  var seconds = 0
  while (seconds + 1) * @spacing_cm <= @stations[station].length_cm * @cycle { seconds += 1 }
  seconds
}

// Follows a station's worker through the shift, by the clock on the wall.
pub fn PlainLine.cars(self, station: Int) -> List<PlainCar> {
  var cars = List<PlainCar>(), clock = 0
  for car, model in @sequence {
    enters = car * @cycle
    starts = max(clock, enters)
    clock = starts
    for task in @stations[station].tasks { clock += task.seconds[model] }
    cars.push(PlainCar {
      late_start: starts - enters,
      work: clock - starts,
      behind: max(clock - (enters + @cycle), 0),
      overrun: max(clock - (enters + @space(station)), 0),
    })
  }

  cars
}

// Lists some tasks in the line's order, as in "T0 (1), T3 (2)".
pub fn PlainLine.list(self, is_listed: fn(PlainTask) -> Bool) -> Text {
  var listed = List<Text>()
  for at, station in @stations {
    for task in station.tasks {
      if is_listed(task) { listed.push("{task.name} ({at + 1})") }
    }
  }

  listed.join(", ")
}

// Builds a car, and returns whether each task had its prerequisites and its tools.
pub fn PlainLine.keeps_rules(self) -> Bool {
  var done = List<Text>()
  for station in @stations {
    for task in station.tasks {
      if task.after.any(name => not done.has(name)) { return false }
      if task.tools.any(tool => tool != "Driver" and not station.fixed_tools.has(tool)) {
        return false
      }

      done.push(task.name)
    }
  }

  true
}

pub fn PlainLine.keeps_pins(self) -> Bool {
  for at, station in @stations {
    if station.tasks.any(task => task.pinned_to is some(pin) and pin != at) { return false }
  }

  true
}

// Returns the line with a task moved, whatever rule that breaks. A place is a station and a row.
pub fn PlainLine.moved(self, from: (Int, Int), to: (Int, Int)) -> PlainLine {
  var line = self
  task = line.stations[from.0].tasks.remove(from.1)
  line.stations[to.0].tasks.insert(to.1, task)
  line
}

// Returns every way to divide the tasks that breaks no rule, with each station's in their old
// order.
pub fn PlainLine.divisions(self) -> List<PlainLine> {
  var empty = self
  for edit station in empty.stations { station.tasks.clear() }

  var divisions: List<PlainLine> = [empty]
  for task in @stations.flat_map(station => station.tasks) {
    divisions = divisions.flat_map(line => List.filled_by(@stations.size, at => {
      var longer = copy line
      longer.stations[at].tasks.push(task)
      longer
    }))

    divisions.retain(line => line.keeps_rules() and line.keeps_pins())
  }

  divisions
}

pub fn PlainLine.passes(self) -> Bool {
  for station in 0..@stations.size {
    if @cars(station).any(car => car.overrun > 0) { return false }
  }

  true
}

// Whether any station ends behind, and how many tasks have changed station. Lower is better.
pub fn PlainLine.rank(self, before: PlainLine) -> (Bool, Int) {
  var ends_behind = false, moves = 0
  for at, station in @stations {
    if @cars(at)[@sequence.size - 1].behind > 0 { ends_behind = true }
    moves += station.tasks.count(task => not before.stations[at].tasks.has(task))
  }

  (ends_behind, moves)
}
