// What the screen shows, and what each key does.
import extra/term_ui as ui
import extra/tui { Style }
import ./board { Board }

pub fn show(board: Board) {
  ui.label(board.line.name, style: Style { bold: true })
  ui.row(
    height: :fill,
    () => for at, station in board.line.stations {
      ui.panel("{at + 1} {station.name}", width: :fill, () => {
        ui.label(station.worker else "")
        for task in board.lane(at) { ui.label(board.tasks[task].name) }
      })
    },
  )

  if ui.is_pressed(:char('q'), help: "quit") { ui.quit() }
  ui.key_help()
}
