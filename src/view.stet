// What the screen shows, and what each key does.
import extra/term_ui as ui
import extra/tui { Style }
import ./app { Action, App }
import ./chart
import ./lanes
import ./pace { Pace }
import ./wording

const keys: List<(tui.Key, Action)> = [
  (:left, :go(:left)),
  (:right, :go(:right)),
  (:up, :go(:up)),
  (:down, :go(:down)),
  (:escape, :put_down),
  (:char(','), :previous_car),
  (:char('.'), :next_car),
  (:char('n'), :next_overrun),
  (:char('+'), :speed_up),
  (:char('-'), :slow_down),
  (:char('u'), :undo),
]

// This runs again after every key, so it changes the state only inside a handler.
pub fn show(edit app: App) {
  paces = pace.at_every_station(app.board)
  header(app, paces)
  ui.with_size((_, rows) => {
    lanes.show(app, paces)
    chart.show(app, paces, station_rows: max(rows / 3 - 1, 1))
  })

  footer(app)
  handle_keys(edit app)
}

fn header(app: App, paces: [Pace]) {
  failing = paces.count(each => not each.passes())
  ui.row(() => {
    ui.label(" {app.board.line.name}", style: Style { bold: true }, width: :fill)
    ui.label(" {wording.line_speed(app.board.cycle)}  ")
    if failing == 0 {
      ui.label(" ✓ Every station passes ", style: Style { color: :green, reverse: true })
    } else {
      ui.label(" ✗ Overruns at {failing} of {paces.size} ", style: Style {
        color: :red,
        reverse: true,
      })
    }
  })
}

fn footer(app: App) {
  if app.save_problem is some(problem) {
    ui.text(" Not saved: {problem}", style: Style { color: :red, reverse: true })
  }

  match app.notice {
    some(:refusal(text)) => ui.text(" {text}", style: Style { color: :red, bold: true })
    some(:info(text)) => ui.text(" {text}", style: Style { color: :green })
    none if app.is_holding => ui.label(
      " ←→ other station  ↑↓ earlier, later  Space put down",
      style: Style { color: :yellow },
    )
    none => ui.label(
      " Space pick up  , . car  n next overrun  + - speed  u undo  q quit",
      style: Style { dim: true },
    )
  }
}

fn handle_keys(edit app: App) {
  for (key, action) in keys {
    if ui.is_pressed(key) { app.apply(action) }
  }

  if ui.is_pressed(:char(' ')) or ui.is_pressed(:enter) {
    app.apply(if app.is_holding { :put_down } else { :pick_up })
  }

  if ui.is_pressed(:char('q')) { ui.quit() }
}
