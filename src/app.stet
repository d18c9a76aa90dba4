// The state of the interface, and what the supervisor can do to it. There are no ports here.
import ./board { Board, Cycle }
import ./pace

pub type Direction = left | right | up | down

pub type Screen = board | sheet | help

pub type Action =
  // Moves the selection, and the task too if it's being held.
  | go(Direction)
  | pick_up
  | put_down
  | previous_car
  | next_car
  | next_overrun
  | speed_up
  | slow_down
  | undo
  | open(Screen)

// What the last action had to say.
pub type Notice = info(Text) | refusal(Text)

// A board as it was before a change, with the selection that it had.
type Snapshot { board: Frozen<Board>, station: Size, row: Size }

pub type App {
  pub readonly board: Board,
  pub readonly screen: Screen = :board,
  // The selection. In an empty lane, the row is 0.
  pub readonly station: Size = 0,
  pub readonly row: Size = 0,
  pub readonly car: Size = 0,
  pub readonly is_holding: Bool = false,
  pub notice: Notice? = none,
  // Unlike a notice, this stays until it's put right.
  pub save_problem: Text? = none,
  history: List<Snapshot> = [],
}

pub fn App.new(take board: Board) -> App { App { board } }

// Returns the selected task's position among the board's tasks, or none in an empty lane.
pub fn App.selected(self) -> Size? { @board.lane(@station).get(@row) }

pub fn App.apply(edit self, action: Action) {
  @notice = none
  before = Snapshot { board: Frozen.of(@board), station: @station, row: @row }
  match action {
    :go(direction) => if @is_holding { @carry(direction) } else { @select_next(direction) }
    :pick_up => @is_holding = @selected() is not none
    :put_down => @is_holding = false
    :previous_car => if @car > 0 { @car -= 1 }
    :next_car => if @car + 1 < @board.line.sequence.size { @car += 1 }
    :next_overrun => @select_next_overrun()
    :speed_up => @change_cycle(-1)
    :slow_down => @change_cycle(1)
    :undo => return @undo()
    :open(screen) => (@screen, @is_holding) = (screen, false)
  }

  if @board != before.board.value { @history.push(before) }
}

fn App.undo(edit self) {
  last = @history.pop() else {
    @notice = :info("There's nothing to undo.")
    return
  }

  @board = last.board.value
  @is_holding = false
  @select_near(last.station, last.row)
}

fn App.change_cycle(edit self, seconds: Int) {
  @board.cycle = Cycle.of(@board.cycle + seconds) else {
    @notice = :refusal("The line can't run at a car every {@board.cycle + seconds} s.")
    return
  }
}

// Selects the nearest place to this one that's on the board.
fn App.select_near(edit self, station: Int, row: Int) {
  @station = station.clamp(0, @board.line.stations.size - 1)
  @row = row.clamp(0, max(@board.lane(@station).size - 1, 0))
}

fn App.select_next(edit self, direction: Direction) {
  match direction {
    :left => @select_near(@station - 1, @row)
    :right => @select_near(@station + 1, @row)
    :up => @select_near(@station, @row - 1)
    :down => @select_near(@station, @row + 1)
  }
}

// Goes through the overruns a station at a time, and starts again after the last.
fn App.select_next_overrun(edit self) {
  var overruns = List<(Size, Size)>()
  for station, found in pace.at_every_station(@board) {
    for car, visit in found.visits {
      if visit.overrun > 0 { overruns.push((station, car)) }
    }
  }

  (station, car) = overruns.first_where(place => place > (@station, @car))
    else overruns.first() else {
      @notice = :info("Nobody overruns.")
      return
    }

  @is_holding = false
  @select_near(station, @row)
  @car = car
}

fn App.carry(edit self, direction: Direction) {
  at = @selected() else panic("a task that's held is selected")
  match direction {
    :left => @carry_to_station(at, -1)
    :right => @carry_to_station(at, 1)
    :up => @carry_to_row(at, @row - 1)
    :down => @carry_to_row(at, @row + 1)
  } catch broken {
    @notice = :refusal("{broken.message()}.")
  }
}

fn App.carry_to_row(edit self, at: Size, row: Int) {
  other = @board.lane(@station).get(row) else return

  // allow(slow-guard): checking that they're neighbors is one pass over the tasks for each key.
  @board.swap_tasks(min(at, other), max(at, other))
  @row = row
}

// Moves the task to the next station that has its fixed tools, however far away that is.
fn App.carry_to_station(edit self, at: Size, step: Int) {
  line = @board.line
  var to = @station + step
  if not 0 <= to < line.stations.size { return }

  while 0 <= to < line.stations.size and not line.has_tools_for(@board.tasks[at], to) { to += step }

  // If there's no such station, the next one is tried, so that the refusal names the tool.
  if not 0 <= to < line.stations.size { to = @station + step }
  new_at = @board.move_task(at, to)
  @station = to
  @row = @board.lane(to).find(new_at) else panic("a task is in its station's lane")
}
