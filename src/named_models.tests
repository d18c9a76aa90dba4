// Shows lines whose models have names of any length on a screen of 80 columns.
import random
import ./app { App }
import ./board { Board, Line, Name, Station, TaskDetails }
import ./typing { Window }

// Returns up to a dozen different names of up to 30 letters, which often begin alike.
fn draw_models(edit rng: random.Rng) -> List<Name> {
  var models = List<Name>()
  for _ in 0..1 + rng.below(12) {
    models.push_unique("{"x".repeat(rng.below(28))}M{rng.below(9)}z")
  }

  models
}

// Returns a line of one station, which builds one car of each model.
fn draw_app(seed: u32) -> App {
  var rng = random.new(seed)
  models = draw_models(edit rng)
  tasks = List.filled_by(1 + rng.below(10), at => Frozen.of(TaskDetails {
    name: "T{at}{"y".repeat(rng.below(28))}",
    station: 0,
    seconds: List.filled_by(models.size, _ => rng.below(120)),
    prerequisites: [],
    tools: [],
  }))

  line = Line {
    name: "Line",
    models,
    hand_tools: [],
    stations: [Station { name: "Only", worker: none, length: 7.5, fixed_tools: [] }],
    car_spacing: 6,
    sequence: List.filled_by(models.size, model => model),
  }

  App.new(Board.new(line, tasks, 60))
}

fn screen_rows(app: App, rows: Int) -> List<Text> {
  var window = Window.new(app, (80, rows))
  window.render().text().lines().map(row => copy row)
}

test "on a sheet, each time is in its task's row and under its model's name" (seed: u32) {
  var app = draw_app(seed)
  app.apply(:open(:sheet))
  rows = screen_rows(app, 200)
  tasks = app.board.tasks
  for model, name in app.board.line.models {
    top = rows.find_where(row => row.words().has(name)) else panic("a model has no heading")
    edge = ("{rows[top]} ".find_bytes(" {name} ") else panic("it's a word")) + 1 + name.size
    for step, task in tasks {
      row = rows[top + 1 + step]
      expect row.contains(task.name) and row.first_bytes(edge).ends_with(" {task.seconds[model]}")
    }

    totals = rows[top + 1 + tasks.size]
    expect totals.contains("Total")
      and totals.first_bytes(edge).ends_with(" {tasks.sum(task => task.seconds[model])}")
  }
}

test "a car's explanation has all its numbers, and as much of its model's name as fits" (
  seed: u32,
) {
  var app = draw_app(seed), late = 0
  for car, name in copy app.board.line.models {
    work = app.board.tasks.sum(task => task.seconds[car])
    outcome = if late + work > 75 { "Overruns by {late + work - 75} s" } else { "Keeps up" }
    row = screen_rows(app, 24)[22]
    (start, rest) = row.cut(':')
    expect rest == " {late} s late + {work} s of work in 75 s of space. {outcome}."

    whole = " Car {car + 1}, {name}"
    expect start == whole or (row.char_count() == 80 and whole.starts_with(start.trim_suffix("…")))

    late = max(late + work - 60, 0)
    app.apply(:next_car)
  }
}

// Returns the words that follow the title on one of the chart's rows.
fn chart_words(rows: [Text], title: Str) -> List<Text> {
  row = rows.first_where(row => row.starts_with("│{title}")) else panic("there's no such row")
  row.trim_prefix("│{title}").trim_suffix("│").words().map(word => copy word)
}

test "the chart names each car by the start of its model's name, and no two models alike" (
  seed: u32,
) {
  var app = draw_app(seed), labels = Set<Text>()
  models = copy app.board.line.models
  for car, name in models {
    rows = screen_rows(app, 24)
    at = chart_words(rows, "Car, of {models.size}").find("{car + 1}") else panic("it isn't shown")
    label = chart_words(rows, "Model")[at]
    expect name.starts_with(label.trim_suffix("…")) and labels.add(label)
    app.apply(:next_car)
  }
}
