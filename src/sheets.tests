import ./fixtures { example, one_model_plan, single_spaced, small_board, station_with }
import ./plain_line { PlainCar, PlainLine, meters, models }
import ./plan

test "a sheet has the tasks in order, and the cars that put the worker behind" {
  expect one_station(small_board(), 0) == """
    Doors: work sheet for station 1, Wiring

    Worker:       Ana
    Line speed:   a car every 60 s, 60.0 an hour
    Space:        7.50 m, or 75 s
    Fixed tools:  Lift

        Task, in seconds  Base  Lux
    1.  Harness             25   25
    2.  Speaker             10   40
          Tools: Driver
          After: Harness (1)
    3.  Hinge                5    5
          Tools: Lift
        Total               40   70

    DOES NOT PASS: overruns on 2 cars of the 5 planned.
    Ends the sequence 10 s behind.

    Cars to watch, in seconds
    Car  Model  Late start  Work  Carried over  Overrun
      2  Lux             0    70            10        -
      3  Lux            10    70            20        5
      4  Lux            20    70            30       15
      5  Base           30    40            10        -

    """
}

test "each station has a page, even one with no tasks" {
  var board = small_board()
  _ = board.move_task(3, 2)
  pages = all_stations(board).split('\x0c').list()
  expect pages.size == 3
  expect pages[1].contains("station 2, Glass")
    and pages[1].ends_with("PASSES: keeps up on every car of the 5 planned.\n")
  expect pages[2].contains("1.  Window") and pages[2].contains("After: Window (3)")
}

// Returns the numbers of the cars that a sheet lists.
fn listed_cars(sheet: Str) -> List<Int> {
  rows = sheet.cut_text("Cars to watch").1 else return []
  rows.lines().filter_map(row => row.words().first()?.to_int())
}

test "a shift's sheets list the 20 worst cars, and count the rest" {
  (before, some(rest)) = example.cut_text(`"sequence": [`) else panic("it has no sequence")
  (cars, some(after)) = rest.cut(']') else panic("the sequence doesn't end")
  shift = plan.parse("{before}\"sequence\": [{List.filled(20, cars).join(",")}]{after}")
  for (station, verdict, left_out) in [
    (0, "\nPASSES: keeps up on every car of the 480 planned.", 220),
    (1, "DOES NOT PASS: overruns on 60 cars of the 480 planned.", 240),
    (3, "DOES NOT PASS: overruns on 80 cars of the 480 planned.", 260),
  ] {
    sheet = one_station(shift, station)
    expect listed_cars(sheet) == List.filled_by(20, row => 18 + 24 * row)
    expect sheet.contains(verdict) and sheet.ends_with("\nAnd {left_out} more cars to watch.\n")
  }
}

test "the 21st car to watch is the first to be left out" {
  stations = [station_with("S1", 61)]
  long = one_station(plan.parse(one_model_plan(stations, cars: 21)), 0)
  expect listed_cars(long) == List.filled_by(20, row => row + 2)
  expect long.contains("overruns on 6 cars") and long.ends_with("\nAnd 1 more car to watch.\n")

  whole = one_station(plan.parse(one_model_plan(stations, cars: 20)), 0)
  expect listed_cars(whole) == List.filled_by(20, row => row + 1) and not whole.contains("more")
}

fn expected_task_table(line: PlainLine, station: Int) -> List<Text> {
  tasks = line.stations[station].tasks
  var rows: List<Text> = ["Task, in seconds Base Mid Lux"]
  for step, task in tasks {
    rows.push("{step + 1}. {task.name} {task.seconds[0]} {task.seconds[1]} {task.seconds[2]}")
    if not task.tools.is_empty() { rows.push("Tools: {task.tools.join(", ")}") }
    if not task.after.is_empty() {
      rows.push("After: {line.list(other => task.after.has(other.name))}")
    }
  }

  totals = [0, 1, 2].map(model => "{tasks.sum(task => task.seconds[model])}")
  rows + ["Total {totals.join(" ")}"]
}

fn expected_outcome(line: PlainLine, station: Int) -> List<Text> {
  cars = line.cars(station)
  var rows: List<Text> = [
    match cars.count(car => car.overrun > 0) {
      0 => "PASSES: keeps up on every car of the {cars.size} planned."
      1 => "DOES NOT PASS: overruns on 1 car of the {cars.size} planned."
      count => "DOES NOT PASS: overruns on {count} cars of the {cars.size} planned."
    },
  ]

  behind = cars[cars.size - 1].behind
  if behind > 0 { rows.push("Ends the sequence {behind} s behind.") }

  var watched = List<Text>(), left_out = 0
  for at, car in cars {
    if car.late_start + car.behind + car.overrun == 0 { continue }
    if worse_cars(cars, at) >= 20 {
      left_out += 1
      continue
    }

    model = models[line.sequence[at]]
    overrun = if car.overrun == 0 { "-" } else { "{car.overrun}" }
    watched.push("{at + 1} {model} {car.late_start} {car.work} {car.behind} {overrun}")
  }

  if watched.is_empty() { return rows }
  if left_out == 1 { watched.push("And 1 more car to watch.") }
  if left_out > 1 { watched.push("And {left_out} more cars to watch.") }
  rows + ["Cars to watch, in seconds", "Car Model Late start Work Carried over Overrun"] + watched
}

// Counts the cars to watch that have a greater overrun, or else more carried over, or else come
// earlier.
fn worse_cars(cars: [PlainCar], at: Int) -> Int {
  var count = 0
  for other_at, other in cars {
    if other.late_start + other.behind + other.overrun == 0 { continue }
    is_worse = if other.overrun != cars[at].overrun {
      other.overrun > cars[at].overrun
    } else if other.behind != cars[at].behind {
      other.behind > cars[at].behind
    } else {
      other_at < at
    }

    if is_worse { count += 1 }
  }

  count
}

test "every line of every sheet agrees with a plain line" (seed: u32) {
  line = PlainLine.new(seed)
  text = all_stations(plan.parse(line.json()))
  pages = text.split('\x0c').list()
  expect pages.size == line.stations.size
  for at, station in line.stations {
    var heading: List<Text> = [
      "Plain: work sheet for station {at + 1}, S{at + 1}",
      "Line speed: {line.speed()}",
      "Space: {meters(station.length_cm)} m, or {line.space(at)} s",
    ]
    if not station.fixed_tools.is_empty() {
      heading.push("Fixed tools: {station.fixed_tools.join(", ")}")
    }

    expect pages[at].lines().map(single_spaced).filter(row => not row.is_empty())
      == heading + expected_task_table(line, at) + expected_outcome(line, at)
  }
}
