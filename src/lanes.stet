// The top of the screen: a lane of tasks for each station, and the details of the selected task.
import extra/term_ui as ui
import extra/tui { Style }
import ./app { App }
import ./details
import ./pace { Pace }
import ./scrolling

const min_lane_width = 26
const faint = Style { dim: true }

pub fn show(app: App, paces: [Pace]) {
  ui.with_size((columns, _) => {
    room = max(columns / min_lane_width, 1)
    (first, end) = scrolling.window(app.board.line.stations.size, app.station, room)
    ui.row(height: :fill, () => for station in first..end { lane(app, station, paces[station]) })
  })

  task_details(app)
}

fn lane(app: App, at: Size, pace: Pace) {
  station = app.board.line.stations[at]
  border = if at == app.station { Style { color: :cyan, bold: true } } else { faint }
  ui.panel("{at + 1} {station.name}", width: :fill, height: :fill, border_style: border, () => {
    ui.row(() => {
      ui.label(station.worker else "", width: :fill)
      (text, style) = verdict(pace)
      ui.label(text, style: style)
    })

    if not station.fixed_tools.is_empty() {
      ui.label("* {station.fixed_tools.join(", ")}", style: Style { color: :blue })
    }

    ui.with_size((_, rows) => task_list(app, at, rows))
    gauge(pace, app.car)
  })
}

fn verdict(pace: Pace) -> (Text, Style) {
  claim result.0.starts_with("✓") == every visit in pace.visits { visit.overrun == 0 }
  claim (result.0 == "✓ ends behind") == (pace.passes() and pace.left_over() > 0)

  if not pace.passes() {
    ("✗ {pace.overrun_count().with_noun("overrun", "overruns")}", Style { color: :red, bold: true })
  } else if pace.left_over() > 0 {
    ("✓ ends behind", Style { color: :yellow })
  } else {
    ("✓ passes", Style { color: :green })
  }
}

// Draws the worker's walk beside one car: her late start, her work, and any that's past her space.
fn gauge(pace: Pace, car: Size) {
  visit = pace.visits[car]
  ui.row(gap: 1, () => {
    ui.canvas(
      height: :fixed(1),
      (edit frame) => for column in 0..frame.columns {
        // Each cell shows its last second, so that even the smallest overrun can be seen.
        second = ((column + 1) * max(pace.space, visit.finish())).ceil_div(frame.columns)
        (cell, style) = if second > pace.space {
          ("▓", Style { color: :red })
        } else if second > visit.finish() {
          ("·", faint)
        } else if second > visit.late_start {
          ("█", Style { color: :green })
        } else {
          ("░", Style { color: :yellow })
        }

        frame.put(column, 0, cell, style)
      },
    )
    ui.label("{visit.finish()}/{pace.space} s")
  })
}

fn task_list(app: App, station: Size, rows: Size) {
  tasks = app.board.lane(station)
  is_selected = station == app.station
  if tasks.is_empty() {
    return ui.label("(no tasks)", style: Style { ..faint, reverse: is_selected })
  }

  // If they don't all fit, the last row counts the rest.
  room = if tasks.size > rows > 1 { rows - 1 } else { rows }
  (first, end) = scrolling.window(tasks.size, if is_selected { app.row } else { 0 }, room)
  selected = app.selected()
  for row in first..end { task_row(app, tasks[row], selected) }
  if room < rows {
    ui.label("  {first} above, {tasks.size - end} below", style: faint)
  }
}

fn task_row(app: App, at: Size, selected: Size?) {
  task = app.board.tasks[at]
  (mark, style) = match selected {
    some(other) if other == at and app.is_holding => ("↔", Style { color: :yellow, reverse: true })
    some(other) if other == at => (" ", Style { reverse: true })
    some(other) if app.board.tasks[other].needs(task) => ("‹", Style { color: :magenta })
    some(other) if task.needs(app.board.tasks[other]) => ("›", Style { color: :magenta })
    else => (" ", Style {})
  }

  is_fixed = not app.board.line.fixed_tools_for(task).is_empty()
  pin = if task.is_pinned { "◆ " } else { "" }
  ui.row(style: style, () => {
    ui.label("{mark}{if is_fixed { "*" } else { " " }}{pin}{task.name}", style: style, width: :fill)
    ui.label(" {task.seconds[app.board.line.sequence[app.car]]}", style: style)
  })
}

fn task_details(app: App) {
  ui.column(height: :fixed(3), () => {
    at = app.selected() else return
    task = details.of_task(app.board, at)
    fields([(task.name[..], task.times)])
    fields([("Can go to", task.open_stations), ("Tools", task.tools)])
    fields([("‹ After", task.after), ("› Before", task.before)])
  })
}

// Shows titles and their values on one row, and leaves out those that have no value.
fn fields(pairs: [(Str, Text)]) {
  var runs = List<tui.Run>()
  for (title, value) in pairs {
    if value.is_empty() { continue }
    runs.push(tui.Run { text: " {title}: ", style: Style { bold: true } })
    runs.push(tui.Run { text: "{value}  " })
  }

  ui.styled_text(runs, wraps: false)
}
