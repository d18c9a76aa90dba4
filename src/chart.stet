// The bottom of the screen: how far behind each station is after each car of the sequence.
import extra/term_ui as ui
import extra/tui { Frame, Style }
import ./app { App }
import ./board { Name }
import ./pace { Pace, Visit }
import ./scrolling

const title_width = 18
const usual_model_width = 10
const heading_rows = 2

// Shows at most `station_rows` stations.
pub fn show(app: App, paces: [Pace], station_rows: Size) {
  (first, end) = scrolling.window(paces.size, app.station, station_rows)
  shown = if end - first < paces.size {
    ", at stations {first + 1} to {end} of {paces.size}"
  } else {
    ""
  }

  ui.panel(
    "Seconds behind after each car (! is an overrun){shown}",
    height: :fit,
    border_style: Style { dim: true },
    () => {
      ui.canvas(
        height: :fixed(heading_rows + end - first),
        (edit frame) => draw_grid(edit frame, app, paces, first, end),
      )
    },
  )
  explain(app, paces[app.station])
}

fn draw_grid(edit frame: Frame, app: App, paces: [Pace], first_station: Size, end_station: Size) {
  line = app.board.line
  labels = model_labels(line.models, frame.columns - title_width - 1)
  width = cell_width(app, paces, labels)
  room = max((frame.columns - title_width) / width, 1)
  (first_car, end_car) = scrolling.window(line.sequence.size, app.car, room)

  frame.put(0, 0, "Car, of {line.sequence.size}", Style { dim: true })
  frame.put(0, 1, "Model", Style { dim: true })
  for station in first_station..end_station {
    title = "{if paces[station].passes() { "✓" } else { "✗" }} {station + 1} {line.stations[station].name}"
    style = Style {
      color: if paces[station].passes() { :usual } else { :red },
      bold: station == app.station,
    }

    frame.put(0, heading_rows + station - first_station, tui.truncate(title, title_width), style)
  }

  for car in first_car..end_car {
    column = title_width + (car - first_car) * width
    heading = Style { bold: car == app.car, dim: car != app.car }
    frame.put(column, 0, cell("{car + 1} ", width), heading)
    frame.put(column, 1, cell("{labels[line.sequence[car]]} ", width), heading)
    for station in first_station..end_station {
      (text, style) = describe(paces[station].visits[car])
      is_selected = station == app.station and car == app.car
      frame.put(column, heading_rows + station - first_station, cell(text, width), Style {
        ..style,
        reverse: is_selected,
      })
    }
  }
}

// Shortens the models' names, but not so far that two look alike, if there's room.
fn model_labels(models: [Name], room: Int) -> List<Text> {
  var width: Size = usual_model_width
  loop {
    labels = models.map(model => tui.truncate(model, width))
    if Set.of(labels).size == labels.size or width >= room { return labels }
    width += 1
  }
}

// No number is ever cut short, and each cell ends in a column for its mark.
fn cell_width(app: App, paces: [Pace], labels: [Text]) -> Size {
  var largest = app.board.line.sequence.size
  for each in paces {
    for visit in each.visits { largest = max(largest, visit.carried) }
  }

  var width = "{largest}".size + 1
  for label in labels { width = max(width, tui.display_width(label)) }
  width + 1
}

fn cell(text: Str, width: Size) -> Text { " ".repeat(width - tui.display_width(text)) + text }

fn describe(visit: Visit) -> (Text, Style) {
  claim result.0.ends_with("!") == (visit.overrun > 0)
  claim if result.0 == "· " {
    visit.carried <= 0
  } else {
    result.0 == "{visit.carried} " or result.0 == "{visit.carried}!"
  }

  if visit.overrun > 0 {
    return ("{visit.carried}!", Style { color: :red, bold: true })
  }

  if visit.carried > 0 { return ("{visit.carried} ", Style { color: :yellow }) }
  ("· ", Style { color: :green })
}

fn explain(app: App, pace: Pace) {
  visit = pace.visits[app.car]
  model = app.board.line.models[app.board.line.sequence[app.car]]
  sum = "{visit.late_start} s late + {visit.work} s of work in {pace.space} s of space"
  outcome = if visit.overrun > 0 { "Overruns by {visit.overrun} s" } else { "Keeps up" }
  (before, after) = (" Car {app.car + 1}, ", ": {sum}. {outcome}.")

  // If the row is too long, the model's name gives way before any number does.
  ui.canvas(height: :fixed(1), (edit frame) => {
    name = tui.truncate(model, max(frame.columns - tui.display_width(before + after), 1))
    frame.put(0, 0, tui.truncate(before + name + after, frame.columns), describe(visit).1)
  })
}
