// Types the same keys into the program and into a plain version of it.
import random
import ./app { App }
import ./fixtures { down, left, right, up }
import ./plain_line { PlainLine }
import ./plan
import ./sheets
import ./typing { Window }

table Key   | typed: Str {
  left      | left
  right     | right
  up        | up
  down      | down
  space     | " "
  enter     | "\r"
  faster    | "+"
  slower    | "-"
  undo      | "u"
  pin       | "k"
  hand_up   | "<"
  hand_down | ">"
}

data PlainState { line: PlainLine, station: Int = 0, row: Int = 0 }
data PlainApp { now: PlainState, is_holding: Bool = false, past: List<PlainState> = [] }

fn PlainApp.press(edit self, key: Key) {
  PlainState { line, station, row } = copy @now
  match key {
    :left => if @is_holding { @carry(-1) } else { @select(station - 1, row) }
    :right => if @is_holding { @carry(1) } else { @select(station + 1, row) }
    :up => if @is_holding { @reorder(row - 1) } else { @select(station, row - 1) }
    :down => if @is_holding { @reorder(row + 1) } else { @select(station, row + 1) }
    :space | :enter => @is_holding = not @is_holding and not line.stations[station].tasks.is_empty()
    :faster => if line.cycle > 1 {
      @change(PlainLine { ..line, cycle: line.cycle - 1 }, station, row)
    }
    :slower => @change(PlainLine { ..line, cycle: line.cycle + 1 }, station, row)
    :pin => if line.stations[station].tasks.get(row) is some(task) {
      var changed = copy line
      changed.stations[station].tasks[row].pinned_to = if task.pinned_to is none {
        station
      } else {
        none
      }

      @change(changed, station, row)
    }
    :hand_up => @hand_over(station - 1)
    :hand_down => @hand_over(station + 1)
    :undo => if @past.pop() is some(last) { (@now, @is_holding) = (last, false) }
  }
}

fn PlainApp.select(edit self, station: Int, row: Int) {
  if @now.line.stations.get(station) is some(found) {
    @now.row = max(min(row, found.tasks.size - 1), 0)
    @now.station = station
  }
}

fn PlainApp.change(edit self, take line: PlainLine, station: Int, row: Int) {
  @past.push(@now)
  @now = PlainState { line, station, row }
}

// Tries each station in turn, until no rule is broken.
fn PlainApp.carry(edit self, step: Int) {
  var to = @now.station + step
  while 0 <= to < @now.line.stations.size {
    row = if step > 0 { 0 } else { @now.line.stations[to].tasks.size }
    moved = @now.line.moved((@now.station, @now.row), (to, row))
    if moved.keeps_rules() and moved.keeps_pins() { return @change(moved, to, row) }
    to += step
  }
}

fn PlainApp.reorder(edit self, row: Int) {
  if not 0 <= row < @now.line.stations[@now.station].tasks.size { return }
  moved = @now.line.moved((@now.station, @now.row), (@now.station, row))
  if moved.keeps_rules() { @change(moved, @now.station, row) }
}

fn PlainApp.hand_over(edit self, to: Int) {
  PlainState { line, station, row } = copy @now
  handed = line.stations[station].tasks
  own = line.stations.get(to)?.tasks else return
  if handed.is_empty() { return }

  var changed = copy line
  changed.stations[station].tasks.clear()
  changed.stations[to].tasks = if to > station { handed + own } else { own + handed }
  if not changed.keeps_rules() or not changed.keeps_pins() { return }

  @change(changed, to, if to > station { row } else { own.size + row })
  @is_holding = false
}

test "any keys do what they do to a plain line, and the saved plan gives the same sheets" (
  seed: u32,
) {
  var plain = PlainApp { now: PlainState { line: PlainLine.new(seed) } }
  var window = Window.new(App.new(plan.parse(plain.now.line.json())), (40, 12))
  var rng = random.new(seed +% 1)
  for _ in 0..30 {
    // The arrows are drawn twice as often, so that tasks get somewhere.
    key = Key.all[rng.below(Key.all.size + 4) % Key.all.size]
    plain.press(key)
    _ = window.press(key.typed)

    app = window.app
    expect app.board == plan.parse(plain.now.line.json())
    expect (app.station, app.row, app.is_holding)
      == (plain.now.station, plain.now.row, plain.is_holding)
  }

  board = window.app.board
  expect sheets.all_stations(plan.parse(plan.format(board))) == sheets.all_stations(board)
}
