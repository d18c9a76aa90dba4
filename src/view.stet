// What the screen shows, and what each key does.
import extra/term_ui as ui
import extra/tui { Style }
import ./board { Line }

pub fn show(line: Line) {
  ui.label(line.name, style: Style { bold: true })
  ui.row(
    height: :fill,
    () => for at, station in line.stations {
      ui.panel("{at + 1} {station.name}", width: :fill, () => ui.label(station.worker else ""))
    },
  )

  if ui.is_pressed(:char('q'), help: "quit") { ui.quit() }
  ui.key_help()
}
