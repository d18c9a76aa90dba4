// What the screen shows, and what each key does.
import extra/term_ui as ui
import extra/tui { Style }
import ./app { Action, App }
import ./chart
import ./details
import ./help
import ./lanes
import ./pace { Pace }
import ./plan_file { Problem, SaveStatus }
import ./sheets
import ./wording

const board_keys: List<(tui.Key, Action)> = [
  (:left, :go(:left)),
  (:right, :go(:right)),
  (:up, :go(:up)),
  (:down, :go(:down)),
  (:escape, :put_down),
  (:char('k'), :toggle_pin),
  (:char('<'), :hand_over(-1)),
  (:char('>'), :hand_over(1)),
  (:char(','), :previous_car),
  (:char('.'), :next_car),
  (:char('n'), :next_overrun),
  (:char('+'), :speed_up),
  (:char('-'), :slow_down),
  (:char('u'), :undo),
  (:char('b'), :open(:searching(:balance))),
  (:char('f'), :open(:searching(:fastest))),
  (:char('d'), :open(:details)),
  (:char('w'), :open(:sheet)),
  (:char('?'), :open(:help)),
]

const details_keys: List<(tui.Key, Action)> = [
  (:escape, :open(:board)),
  (:char('d'), :open(:board)),
]

const sheet_keys: List<(tui.Key, Action)> = [
  (:left, :go(:left)),
  (:right, :go(:right)),
  (:escape, :open(:board)),
  (:char('w'), :open(:board)),
]

const help_keys: List<(tui.Key, Action)> = [(:escape, :open(:board)), (:char('?'), :open(:board))]

const searching_keys: List<(tui.Key, Action)> = [(:escape, :open(:board))]

const proposal_keys: List<(tui.Key, Action)> = [(:enter, :accept), (:escape, :open(:board))]

// This runs again after every key, so it changes the state only inside a handler.
pub fn show(edit app: App, saving: SaveStatus) {
  paces = pace.at_every_station(app.board)
  header(app, paces)
  match app.screen {
    :board => board_screen(edit app, saving, paces)
    :details => {
      text = app.selected().map(at => details.of_task(app.board, at).page())
      page("details", text else "No task is selected.")
      footer(app, saving, [("↑↓", "scroll"), ("Esc", "back")])
      handle_keys(edit app, details_keys)
    }
    :sheet => {
      page("sheet {app.station}", sheets.one_station(app.board, app.station))
      footer(app, saving, [
        ("←→", "other station"),
        ("↑↓", "scroll"),
        ("p", "write all sheets"),
        ("Esc", "back"),
      ])
      handle_keys(edit app, sheet_keys)
    }
    :help => {
      page("help", help.text)
      footer(app, saving, [("↑↓", "scroll"), ("Esc", "back")])
      handle_keys(edit app, help_keys)
    }
    :searching(question) => {
      searching(match question {
        :balance => "Searching for a balance at {app.board.cycle} s…"
        :fastest => "Searching for the fastest speed…"
      })

      footer(app, saving, [("Esc", "cancel")])
      handle_keys(edit app, searching_keys)
    }
    :proposal(shown) => {
      page("proposal", shown.page(verdict(pace.at_every_station(shown.after)).0))
      footer(app, saving, [("↑↓", "scroll"), ("Enter", "accept"), ("Esc", "discard")])
      handle_keys(edit app, proposal_keys)
    }
  }

  if ui.is_pressed(:char('q')) { ui.quit() }
}

fn board_screen(edit app: App, saving: SaveStatus, paces: [Pace]) {
  ui.with_size((_, rows) => {
    lanes.show(app, paces)
    chart.show(app, paces, station_rows: max(rows / 3 - 1, 1))
  })

  if app.is_holding {
    footer(app, saving, [
      ("←→", "other station"),
      ("↑↓", "earlier or later"),
      ("Space", "put down"),
    ])
  } else {
    footer(app, saving, [
      ("Space", "pick up"),
      (",.", "car"),
      ("+-", "speed"),
      ("b", "balance"),
      ("u", "undo"),
      ("d", "details"),
      ("w", "sheet"),
      ("n", "overrun"),
      ("f", "fastest"),
      ("k", "pin"),
      ("?", "help"),
      ("q", "quit"),
    ])
  }

  handle_keys(edit app, board_keys)
  if ui.is_pressed(:char(' ')) or ui.is_pressed(:enter) {
    app.apply(if app.is_holding { :put_down } else { :pick_up })
  }
}

fn page(name: Str, text: Str) {
  lines = text.lines()
  ui.column(height: :fill, padding: (1, 0), () => {
    ui.separator()
    ui.scroll_list(name, lines.size, at => ui.text(lines[at]))
  })
}

fn searching(title: Str) {
  ui.column(height: :fill, padding: (1, 0), () => {
    ui.separator()
    ui.spinner(title)
  })
}

fn header(app: App, paces: [Pace]) {
  (text, color) = verdict(paces)
  ui.row(() => {
    ui.label(" {app.board.line.name}", style: Style { bold: true }, width: :fill)
    ui.label(" {wording.line_speed(app.board.cycle)}  ")
    ui.label(" {text} ", style: Style { color, reverse: true })
  })
}

fn verdict(paces: [Pace]) -> (Text, tui.Color) {
  claim (result.1 == :green)
    == (paces.all(each => each.passes()) and not paces.any(each => each.left_over() > 0))
  claim (result.1 == :red) == paces.any(each => not each.passes())
  claim result.1 is :green | :yellow | :red

  failing = paces.count(each => not each.passes())
  if failing > 0 { return ("✗ Overruns at {failing} of {paces.size}", :red) }

  match paces.count(each => each.left_over() > 0) {
    0 => ("✓ Every station passes", :green)
    1 => ("✓ All pass, 1 ends behind", :yellow)
    behind => ("✓ All pass, {behind} end behind", :yellow)
  }
}

fn footer(app: App, saving: SaveStatus, hints: [(Str, Str)]) {
  if saving is :failed(Problem { message, is_conflict }) {
    advice = if is_conflict { " Press r to load it and keep a copy of your work." } else { "" }
    ui.text(" Not saved: {message}.{advice}", style: Style { color: :red, reverse: true })
  }

  match app.notice {
    some(:refusal(text)) => ui.text(" {text}", style: Style { color: :red, bold: true })
    some(:warning(text)) => ui.text(" {text}", style: Style { color: :yellow, bold: true })
    some(:info(text)) => ui.text(" {text}", style: Style { color: :green })
    none => key_hints(hints)
  }
}

// The hints close up if they're short of room, so the keys are bold to keep them apart. If that's
// not enough, some are left out from the right, but never the last two.
fn key_hints(hints: [(Str, Str)]) {
  ui.with_size(height: :fixed(1), (columns, _) => {
    var shown = copy hints
    while shown.size > 2 and hints_width(shown) > columns { _ = shown.remove(shown.size - 3) }

    gap = if hints_width(shown) + shown.size <= columns { " " } else { "" }
    var runs = List<tui.Run>()
    for (key, effect) in shown {
      runs.push(tui.Run { text: " {key}", style: Style { bold: true } })
      runs.push(tui.Run { text: " {effect}{gap}", style: Style { dim: true } })
    }

    ui.styled_text(runs, wraps: false)
  })
}

fn hints_width(hints: [(Str, Str)]) -> Int {
  hints.sum(((key, effect)) => tui.display_width(" {key} {effect}"))
}

fn handle_keys(edit app: App, keys: [(tui.Key, Action)]) {
  for (key, action) in keys {
    if ui.is_pressed(key) { app.apply(action) }
  }
}
