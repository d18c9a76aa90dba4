// The work sheet that's posted at each station, as plain text.
import unicode
import ./board { Board, Line, Task, total_work }
import ./pace { Pace, Visit }
import ./wording

// What an 80-column screen has room for, beside its margins and its scroll bar.
const page_width = 76

// With more, one shift's sheet would be too long to post.
const max_listed_cars = 20

// Returns every station's sheet, with a form feed between them so that each starts a new page.
pub fn all_stations(board: Board) -> Text {
  List.filled_by(board.line.stations.size, station => one_station(board, station)).join("\x0c")
}

pub fn one_station(board: Board, station: Size) -> Text {
  found = pace.at_station(board, station)
  var sections: List<Text> = [
    heading(board, station, found),
    task_table(board, station, found),
    verdict(found),
  ]
  watched = cars_to_watch(found)
  if not watched.is_empty() { sections.push(watch_list(board.line, found.visits, watched)) }

  sections.join("\n")
}

fn heading(board: Board, at: Size, found: Pace) -> Text {
  station = board.line.stations[at]
  var text = "{board.line.name}: work sheet for station {at + 1}, {station.name}\n\n"
  if station.worker is some(worker) { text.add("Worker:       {worker}\n") }
  text.add("Line speed:   {wording.line_speed(board.cycle)}\n")
  text.add("Space:        {station.length} m, or {found.space} s\n")
  if not station.fixed_tools.is_empty() {
    text.add("Fixed tools:  {station.fixed_tools.join(", ")}\n")
  }

  text
}

fn listed_tasks(board: Board, station: Size) -> List<Task> {
  require station < board.line.stations.size
  claim result == board.tasks.filter(task => task.station == station)

  // The sheet's totals are the sums of the times above them.
  claim every model, total in pace.at_station(board, station).work_by_model {
    total == total_work(result, model)
  }

  board.lane(station).map(at => board.tasks[at])
}

fn task_table(board: Board, station: Size, found: Pace) -> Text {
  tasks = listed_tasks(board, station)
  var rows: List<List<Text>> = [
    ["", "Task, in seconds"] + board.line.models.map(model => "{model}"),
  ]
  for step, task in tasks {
    rows.push(["{step + 1}.", "{task.name}"] + task.seconds.map(time => "{time}"))
  }

  rows.push(["", "Total"] + found.work_by_model.map(time => "{time}"))

  tables = split_for_page(rows).map(format_rows)
  ([with_task_notes(tables[0], board, tasks)] + tables[1..]).join("\n")
}

// Divides a table's columns among as many tables as it takes to fit the page. Each repeats the
// first two columns, and has at least one other.
fn split_for_page(rows: [List<Text>]) -> List<List<List<Text>>> {
  widths = List.filled_by(
    rows[0].size,
    column => rows.map(row => unicode.display_width(row[column])).max() else panic("it has rows"),
  )

  var tables = List<List<List<Text>>>(), first = 2
  while first < widths.size {
    var end = first + 1
    while end < widths.size and table_width(widths[..2] + widths[first..=end]) <= page_width {
      end += 1
    }

    tables.push(rows.map(row => row[..2] + row[first..end]))
    first = end
  }

  tables
}

fn table_width(widths: [Int]) -> Int { widths.sum() + 2 * (widths.size - 1) }

// Tools and prerequisites go below their task, since columns for them would outgrow the page.
fn with_task_notes(table: Str, board: Board, tasks: [Task]) -> Text {
  indent = " ".repeat("{tasks.size}.".size + 4)
  var text = ""
  for row, line in table.lines() {
    text.add("{line}\n")
    task = tasks.get(row - 1) else continue
    if not task.tools.is_empty() { text.add("{indent}Tools: {task.tools.join(", ")}\n") }
    if not task.prerequisites.is_empty() {
      text.add("{indent}After: {wording.with_stations(board.prerequisites(task))}\n")
    }
  }

  text
}

fn verdict(found: Pace) -> Text {
  claim result.starts_with("PASSES") == found.passes()

  var text = if found.passes() {
    "PASSES: keeps up on every car of the {found.visits.size} planned.\n"
  } else {
    "DOES NOT PASS: overruns on {found.overrun_count().with_noun("car", "cars")} of the {found.visits.size} planned.\n"
  }

  if found.left_over() > 0 {
    text.add("Ends the sequence {found.left_over()} s behind.\n")
  }

  text
}

// Lists the worst of the cars to watch, and counts any others.
fn watch_list(line: Line, visits: [Visit], watched: [Size]) -> Text {
  listed = worst_cars(visits, watched)
  var text = "Cars to watch, in seconds\n{car_table(line, visits, listed)}"
  others = watched.size - listed.size
  if others > 0 {
    text.add("And {others.with_noun("more car", "more cars")} to watch.\n")
  }

  text
}

fn cars_to_watch(found: Pace) -> List<Size> {
  claim every car, visit in found.visits {
    result.has(car) == (visit.late_start != 0 or visit.carried != 0 or visit.overrun != 0)
  }

  claim every row in 1..result.size { result[row - 1] < result[row] }

  var cars = List<Size>()
  for car, visit in found.visits {
    if visit.late_start == 0 and visit.carried == 0 and visit.overrun == 0 { continue }
    cars.push(car)
  }

  cars
}

// Returns those of the cars that a sheet has room for.
fn worst_cars(visits: [Visit], cars: [Size]) -> List<Size> {
  require every car in cars { car < visits.size }
  claim result.size == min(cars.size, 20) and every car in result { cars.has(car) }
  claim every listed in result {
    every car in cars { result.has(car) or is_worse(visits, listed, car) }
  }

  claim result.is_sorted()
  claim if cars.all_distinct(car => car) { result.all_distinct(car => car) }

  ranked = cars.sorted_by(car => (-visits[car].overrun, -visits[car].carried, car))
  ranked.first_items(max_listed_cars).sorted()
}

spec fn is_worse(visits: [Visit], car: Size, other: Size) -> Bool {
  require car < visits.size, other < visits.size

  (visits[car].overrun, visits[car].carried, other)
    > (visits[other].overrun, visits[other].carried, car)
}

fn car_table(line: Line, visits: [Visit], cars: [Size]) -> Text {
  titles: List<Text> = ["Car", "Model", "Late start", "Work", "Carried over", "Overrun"]
  rows = cars.map(car => car_row(car, line.models[line.sequence[car]], visits[car]))
  format_rows([titles] + rows)
}

fn car_row(car: Size, model: Str, visit: Visit) -> List<Text> {
  claim result.size == 6 and result[0].to_int() == car + 1 and result[1] == model
  claim result[2].to_int() == visit.late_start
    and result[3].to_int() == visit.work
    and result[4].to_int() == visit.carried
  claim if visit.overrun > 0 { result[5].to_int() == visit.overrun } else { result[5] == "-" }

  overrun = if visit.overrun > 0 { "{visit.overrun}" } else { "-" }
  ["{car + 1}", "{model}", "{visit.late_start}", "{visit.work}", "{visit.carried}", overrun]
}

// The second column has names, and the others have numbers.
fn format_rows(rows: [List<Text>]) -> Text {
  unicode.format_table(rows, List.filled_by(rows[0].size, column => if column == 1 {
    unicode.Align.left
  } else {
    :right
  }))
}
