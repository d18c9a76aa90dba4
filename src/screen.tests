// Reads the numbers off the screen, and compares them with a plain line's.
import random
import extra/tui
import ./app { App }
import ./fixtures { down, right, single_spaced }
import ./plain_line { PlainLine, models }
import ./plan
import ./typing { Window, after_typing }

// Returns each row of the screen as the texts between its borders. Five lanes fit, but not 40 cars.
fn read_screen(app: App) -> List<List<Text>> {
  var window = Window.new(app, (132, 30))
  text = window.render().text()
  text.lines()
    .map(row => row.split_text("│").filter(part => not part.is_empty()).map(single_spaced))
}

fn overruns(line: PlainLine, station: Int) -> Int {
  line.cars(station).count(car => car.overrun > 0)
}

fn verdict(line: PlainLine) -> (Text, tui.Color) {
  var failing = 0, behind = 0
  for station in 0..line.stations.size {
    if overruns(line, station) > 0 { failing += 1 }
    if line.cars(station)[line.sequence.size - 1].behind > 0 { behind += 1 }
  }

  match (failing, behind) {
    (0, 0) => ("✓ Every station passes", :green)
    (0, 1) => ("✓ All pass, 1 ends behind", :yellow)
    (0, _) => ("✓ All pass, {behind} end behind", :yellow)
    else => ("✗ Overruns at {failing} of {line.stations.size}", :red)
  }
}

fn check_header(screen: [List<Text>], line: PlainLine) {
  expect screen[0] == ["Plain {line.speed()} {verdict(line).0}"]
}

fn check_lane(screen: [List<Text>], line: PlainLine, station: Int, car: Int) {
  bottom = screen.find_where(row => row[0].starts_with("╰")) else panic("the lanes don't end")
  rows = screen[2..bottom].map(row => row[station])
  cars = line.cars(station)
  expect rows[0] == match overruns(line, station) {
    0 if cars[cars.size - 1].behind > 0 => "✓ ends behind"
    0 => "✓ passes"
    1 => "✗ 1 overrun"
    count => "✗ {count} overruns"
  }

  expect rows.filter_map(row => row.cut('T').1.map(rest => "T{rest}"))
    == line.stations[station].tasks.map(task => "{task.name} {task.seconds[line.sequence[car]]}")

  gauge = rows[rows.size - 1]
  expect gauge.ends_with(" {cars[car].late_start + cars[car].work}/{line.space(station)} s")
  expect gauge.contains("▓") == (cars[car].overrun > 0)
}

fn check_chart(screen: [List<Text>], line: PlainLine, selected_car: Int) {
  title = "Car, of {line.sequence.size} "
  top = screen.find_where(row => row.any(part => part.starts_with(title)))
    else panic("there's no chart")
  shown = screen[top][0].trim_prefix(title)
    .words()
    .filter_map(word => word.to_int().map(number => number - 1))
  expect shown.has(selected_car) and shown == List.filled_by(shown.size, at => shown[0] + at)
  expect screen[top + 1] == ["Model {shown.map(car => models[line.sequence[car]]).join(" ")}"]

  for station in 0..line.stations.size {
    cars = line.cars(station)
    cells = shown.map(at => match (cars[at].behind, cars[at].overrun) {
      (0, 0) => "·"
      (behind, 0) => "{behind}"
      (behind, _) => "{behind}!"
    })

    mark = if overruns(line, station) == 0 { "✓" } else { "✗" }
    expect screen[top + 2 + station] == ["{mark} {station + 1} S{station + 1} {cells.join(" ")}"]
  }
}

fn check_explanation(screen: [List<Text>], line: PlainLine, station: Int, at: Int) {
  car = line.cars(station)[at]
  sum = "{car.late_start} s late + {car.work} s of work in {line.space(station)} s of space"
  outcome = if car.overrun == 0 { "Keeps up" } else { "Overruns by {car.overrun} s" }
  expect screen[screen.size - 2] == ["Car {at + 1}, {models[line.sequence[at]]}: {sum}. {outcome}."]
}

fn open_stations(line: PlainLine, station: Int, row: Int) -> Text {
  var open = List<Text>()
  for to, other in line.stations {
    if to == station { continue }
    for turn in 0..=other.tasks.size {
      moved = line.moved((station, row), (to, turn))
      if moved.keeps_rules() and moved.keeps_pins() { open.push_unique("{to + 1}") }
    }
  }

  reason = if line.stations[station].tasks[row].pinned_to is none {
    ""
  } else {
    ", since it's pinned"
  }

  if open.is_empty() { "no other station{reason}" } else { open.join(", ") }
}

fn check_task_details(screen: [List<Text>], line: PlainLine, station: Int, row: Int) {
  task = line.stations[station].tasks.get(row) else return
  times = "{task.name}: Base {task.seconds[0]} s, Mid {task.seconds[1]} s, Lux {task.seconds[2]} s"
  top = screen.find([times]) else panic("the task's times aren't shown")

  places = open_stations(line, station, row)
  expect screen[top + 1] == ["Can go to: {places}{field("Tools", task.tools.join(", "))}"]

  after = field("‹ After", line.list(other => task.after.has(other.name)))
  before = field("› Before", line.list(other => other.after.has(task.name)))
  expect screen[top + 2].join("") == single_spaced(after + before)
}

fn field(title: Str, value: Str) -> Text {
  if value.is_empty() { "" } else { " {title}: {value}" }
}

test "the numbers on the screen agree with a plain line" (seed: u32) {
  line = PlainLine.new(seed)
  var app = App.new(plan.parse(line.json())), rng = random.new(seed +% 1)
  station = rng.below(line.stations.size)
  row = rng.below(max(line.stations[station].tasks.size, 1))
  car = rng.below(line.sequence.size)
  for _ in 0..station { app.apply(:go(:right)) }
  for _ in 0..row { app.apply(:go(:down)) }
  for _ in 0..car { app.apply(:next_car) }

  screen = read_screen(app)
  check_header(screen, line)
  for at in 0..line.stations.size { check_lane(screen, line, at, car) }
  check_task_details(screen, line, station, row)
  check_chart(screen, line, car)
  check_explanation(screen, line, station, car)
}

test "an overrun is red wherever it's marked, and a pass never is" (seed: u32) {
  for row in after_typing("n", PlainLine.new(seed).json(), (132, 30)).runs {
    for run in row {
      is_overrun = ["✗", "▓", "Overruns"].any(mark => run.text.contains(mark))
        or run.text.trim().ends_with("!")
      if not run.text.is_blank() { expect (run.style.color == :red) == is_overrun }
      if run.text.contains("ends behind") { expect run.style.color == :yellow }
    }
  }
}

test "at any speed, the header has the whole verdict in its color, however long the line's name is" (
  seed: u32,
  name_size: u8,
  is_wide: Bool,
) {
  var line = PlainLine.new(seed)
  name = "L{(if is_wide { "線" } else { "x" }).repeat(name_size)}"
  for cycle in List.filled_by(24, at => at + 1) + [86_400] {
    line.cycle = cycle
    header = after_typing("", line.json().replace("Plain", name)).runs[0]
    colored = header.filter(run => run.style.color != :usual)
    expect colored.map(run => (copy run.text.trim(), run.style.color)) == [verdict(line)]
  }
}

fn without_spaces(text: Str) -> Text { text.words().list().join("") }

// Types the keys, and returns each row of the page that they open, scrolling to its end.
fn read_page(app: App, keys: Str, size: (Int, Int)) -> Text {
  var window = Window.new(app, size), page = "", previous = List<Text>()
  var screen = window.press(keys).text()
  loop {
    rows = screen.lines()[2..size.1 - 1].map(row => copy row.trim_suffix("┃").trim())
    if rows == previous { return page }

    page += if previous.is_empty() { rows.join("") } else { rows[rows.size - 1] }
    previous = rows
    screen = window.press(down).text()
  }
}

test "d cuts nothing from a task's details, however long the names or small the screen" (
  seed: u32,
) {
  line = PlainLine.new(seed)
  var rng = random.new(seed +% 1)
  station = rng.below(line.stations.size)
  row = rng.below(max(line.stations[station].tasks.size, 1))

  // Each task's name gets a prefix, which is many words, one long word or partly wide letters.
  joint = [" ", "x", "線"][rng.below(3)]
  prefix = List.filled_by(rng.below(80), number => "{number}{joint}").join("")
  app = App.new(plan.parse(line.json().replace("T", "{prefix}T")))
  keys = "{right.repeat(station)}{down.repeat(row)}d"
  page = without_spaces(read_page(app, keys, (30 + rng.below(70), 6 + rng.below(19))))

  task = line.stations[station].tasks.get(row) else {
    expect page == without_spaces("No task is selected.")
    return
  }

  var expected = prefix + task.name
  for (title, value) in [
    ("Times", "Base {task.seconds[0]} s, Mid {task.seconds[1]} s, Lux {task.seconds[2]} s"),
    ("Tools", task.tools.join(", ")),
    ("Can go to", open_stations(line, station, row)),
    ("After", line.list(other => task.after.has(other.name))),
    ("Before", line.list(other => other.after.has(task.name))),
  ] {
    expected += "{title}: {if value.is_empty() { "none" } else { value.replace("T", "{prefix}T") }}"
  }

  expect page == without_spaces(expected)
}
