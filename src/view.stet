// What the screen shows, and what each key does.
import extra/term_ui as ui
import extra/tui { Style }
import ./app { Action, App }
import ./lanes

const keys: List<(tui.Key, Action)> = [
  (:left, :go(:left)),
  (:right, :go(:right)),
  (:up, :go(:up)),
  (:down, :go(:down)),
  (:escape, :put_down),
]

// This runs again after every key, so it changes the state only inside a handler.
pub fn show(edit app: App) {
  ui.label(" {app.board.line.name}", style: Style { bold: true })
  lanes.show(app)
  footer(app)
  handle_keys(edit app)
}

fn footer(app: App) {
  match app.notice {
    some(:refusal(text)) => ui.text(" {text}", style: Style { color: :red, bold: true })
    some(:info(text)) => ui.text(" {text}", style: Style { color: :green })
    none if app.is_holding => ui.label(
      " ←→ other station  ↑↓ earlier, later  Space put down",
      style: Style { color: :yellow },
    )
    none => ui.label(" Space pick up  q quit", style: Style { dim: true })
  }
}

fn handle_keys(edit app: App) {
  for (key, action) in keys {
    if ui.is_pressed(key) { app.apply(action) }
  }

  if ui.is_pressed(:char(' ')) or ui.is_pressed(:enter) {
    app.apply(if app.is_holding { :put_down } else { :pick_up })
  }

  if ui.is_pressed(:char('q')) { ui.quit() }
}
