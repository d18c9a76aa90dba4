// The state of the interface, and what the supervisor can do to it. There are no ports here.
import ./balancing { Answer, Question }
import ./board {
  Board, Cycle, has_same_work, has_tools, is_handed_over, is_moved, is_pin_toggled, is_swapped,
  keeps_pinned_stations, may_hand_over, may_move,
}
import ./pace
import ./proposal { Proposal }
import ./ties { Ties }
import ./wording { staffed }

pub type Direction = left | right | up | down

// 1 is down the line, and -1 is up it.
pub type Step = Int where it == 1 or it == -1

pub type Screen = board | details | sheet | help | searching(Question) | proposal(Proposal)

pub type Action =
  // Moves the selection, and the task too if it's being held.
  | go(Direction)
  | pick_up
  | put_down
  | toggle_pin
  | hand_over(Step)
  | previous_car
  | next_car
  | next_overrun
  | speed_up
  | slow_down
  | accept
  | undo
  | open(Screen)

// What the last action had to say.
pub type Notice = info(Text) | warning(Text) | refusal(Text)

// A board as it was before a change, with the selection that it had.
type Snapshot { board: Frozen<Board>, station: Size, row: Size }

pub type App {
  pub readonly board: Board,
  pub readonly screen: Screen = :board,
  // The selection. In an empty lane, the row is 0.
  pub readonly station: Size = 0,
  pub readonly row: Size = 0,
  pub readonly car: Size = 0,
  pub readonly is_holding: Bool = false,
  pub notice: Notice? = none,
  history: List<Snapshot> = [],
}
  claim @station < @board.line.stations.size and @car < @board.line.sequence.size
  claim every snapshot in @history { has_same_work(snapshot.board.value, @board) }
  // No key changes a model's total work, even by undoing.
  claim every method { has_same_work(old @board, @board) }

pub fn App.new(take board: Board) -> App { App { board } }

// Returns the selected task's position among the board's tasks, or none in an empty lane.
pub fn App.selected(self) -> Size? { @board.lane(@station).get(@row) }

// The board that she's looking at. There's no `else`, so that a new screen has to say.
pub spec fn App.board_in_view(self) -> Board {
  match @screen {
    :board | :details | :sheet | :help | :searching(_) => @board
    :proposal(shown) => shown.after
  }
}

pub fn App.apply(edit self, action: Action) {
  claim if old @is_holding and action == :go(:left) { is_carried(old self, self, -1) }
  claim if old @is_holding and action == :go(:right) { is_carried(old self, self, 1) }
  claim if old @is_holding and action == :go(:up) { is_reordered(old self, self, -1) }
  claim if old @is_holding and action == :go(:down) { is_reordered(old self, self, 1) }
  claim if @notice is some(:refusal(_)) { @board == old @board }

  // A pinned task never changes station. That reads both ways, so it holds of a change's undo too.
  claim action is :undo or keeps_pinned_stations(old @board.tasks, @board.tasks)

  spec paces = pace.at_every_station(old @board)
  claim if action is :next_overrun and not paces.all(each => each.passes()) {
    paces[@station].visits[@car].overrun > 0
  }

  // Apart from an undo or a proposal, only carrying or a handover moves a task, and only + and -
  // change the speed.
  claim match action {
    :undo => true
    :accept if old @screen is :proposal(shown) and shown.before == old @board =>
      @board == shown.after
    :go(_) if old @is_holding => @board.cycle == old @board.cycle
    :hand_over(step) => is_lane_handed_over(old self, self, step)
    :toggle_pin if (old self).selected() is some(at) =>
      is_pin_toggled(old @board.tasks, at, @board.tasks) and @board.cycle == old @board.cycle
    :speed_up => @board.tasks == old @board.tasks and @board.cycle == max(old @board.cycle - 1, 1)
    :slow_down =>
      @board.tasks == old @board.tasks and @board.cycle == min(old @board.cycle + 1, 86_400)
    else => @board == old @board
  }

  // Each change is remembered, and an undo brings back the board from before the latest one.
  claim if action is :undo and (old @history).last() is some(last) {
    @board == last.board.value and @history + [last] == old @history
  } else if @board == old @board {
    @history == old @history
  } else {
    action is not :undo
      and @history.last() is some(added)
      and added.board.value == old @board
      and @history == old @history + [added]
  }

  @notice = none
  before = Snapshot { board: Frozen.of(@board), station: @station, row: @row }
  match action {
    :go(direction) => if @is_holding { @carry(direction) } else { @select_next(direction) }
    :pick_up => @is_holding = @selected() is not none
    :put_down => @is_holding = false
    :toggle_pin => if @selected() is some(at) { @board.toggle_pin(at) }
    :hand_over(step) => @hand_over(step)
    :previous_car => if @car > 0 { @car -= 1 }
    :next_car => if @car + 1 < @board.line.sequence.size { @car += 1 }
    :next_overrun => @select_next_overrun()
    :speed_up => @change_cycle(-1)
    :slow_down => @change_cycle(1)
    :accept => @accept()
    :undo => return @undo()
    :open(screen) => (@screen, @is_holding) = (screen, false)
  }

  if @board != before.board.value { @history.push(before) }
}

fn App.accept(edit self) {
  :proposal(shown) = replace(edit @screen, :board) else return
  if shown.before != @board { return }

  @board = shown.after
  @select_near(@station, @row)
}

// Ends a search. An answer that has nothing to accept is only a notice.
pub fn App.receive(edit self, question: Question, take answer: Answer) {
  claim @board == old @board and @history == old @history

  pins = wording.with_pins(@board.tasks)
  speed = if question is :balance { "{@board.cycle} s" } else { "any speed" }
  (@screen, @notice) = (:board, none)
  match answer {
    :proposal(found) if found.after != @board => @screen = :proposal(found)
    :proposal(found) => {
      unchanged = "Nothing needs to change at {@board.cycle} s{pins}."
      @notice = if not found.is_best {
        :warning("{unchanged} {wording.stopped_early}")
      } else if question is :fastest {
        :info("{unchanged} That's the fastest speed.")
      } else {
        :info(unchanged)
      }
    }
    :no_balance => @notice = :refusal("No balance exists at {speed}{pins}.")
    :gave_up => @notice =
      :warning("The search gave up looking for a balance at {speed}{pins}. One may exist.")
  }
}

fn App.undo(edit self) {
  last = @history.pop() else {
    @notice = :info("There's nothing to undo.")
    return
  }

  @board = last.board.value
  @is_holding = false
  @select_near(last.station, last.row)
}

fn App.change_cycle(edit self, seconds: Int) {
  @board.cycle = Cycle.of(@board.cycle + seconds) else {
    @notice = :refusal("The line can't run at a car every {@board.cycle + seconds} s.")
    return
  }
}

// Selects the nearest place to this one that's on the board.
fn App.select_near(edit self, station: Int, row: Int) {
  @station = station.clamp(0, @board.line.stations.size - 1)
  @row = row.clamp(0, max(@board.lane(@station).size - 1, 0))
}

fn App.select_task(edit self, at: Size) {
  @station = @board.tasks[at].station
  @row = @board.lane(@station).find(at) else panic("a task is in its station's lane")
}

fn App.select_next(edit self, direction: Direction) {
  match direction {
    :left => @select_near(@station - 1, @row)
    :right => @select_near(@station + 1, @row)
    :up => @select_near(@station, @row - 1)
    :down => @select_near(@station, @row + 1)
  }
}

// Goes through the overruns a station at a time, and starts again after the last.
fn App.select_next_overrun(edit self) {
  spec paces = pace.at_every_station(old @board)
  claim if paces.all(each => each.passes()) {
    @notice is some(:info(_))
  } else {
    paces[@station].visits[@car].overrun > 0 and @notice == old @notice
  }

  overruns = pace.overruns(pace.at_every_station(@board))
  (station, car) = overruns.first_where(place => place > (@station, @car))
    else overruns.first() else {
      @notice = :info("Nobody overruns.")
      return
    }

  @is_holding = false
  @select_near(station, @row)
  @car = car
}

fn App.hand_over(edit self, step: Step) {
  claim is_lane_handed_over(old self, self, step)

  stations = @board.line.stations
  giver = staffed(stations[@station])
  at = @selected() else {
    @notice = :refusal("{giver} has no tasks.")
    return
  }

  to = @station + step
  neighbor = stations.get(to).map(staffed) else {
    @notice = :refusal("There's no station {if step > 0 { "after" } else { "before" }} {giver}.")
    return
  }

  count = @board.lane(@station).size.with_noun("task", "tasks")
  @board.hand_over(@station, to) catch broken {
    @notice = :refusal("Nothing was handed over: {broken.message()}.")
    return
  }

  @is_holding = false
  @select_task(at)
  @notice = :info("Handed {count} from {giver} to {neighbor}.")
}

fn App.carry(edit self, direction: Direction) {
  claim keeps_pinned_stations(old @board.tasks, @board.tasks)

  at = @selected() else panic("a task that's held is selected")
  match direction {
    :left => @carry_to_station(at, -1)
    :right => @carry_to_station(at, 1)
    :up => @carry_to_row(at, @row - 1)
    :down => @carry_to_row(at, @row + 1)
  } catch broken {
    @notice = :refusal("{broken.message()}.")
  }
}

fn App.carry_to_row(edit self, at: Size, row: Int) {
  other = @board.lane(@station).get(row) else return

  // allow(slow-guard): checking that they're neighbors is one pass over the tasks for each key.
  @board.swap_tasks(min(at, other), max(at, other))
  @row = row
}

fn App.carry_to_station(edit self, at: Size, step: Step) {
  to = station_to_try(@board, at, step) else return
  @select_task(@board.move_task(at, to))
}

// Returns the next station that has the task's fixed tools, however far away that is. If there's no
// such station, it returns the neighbor, so that the refusal names the tool.
fn station_to_try(board: Board, at: Size, step: Step) -> Size? {
  require at < board.tasks.size
  spec held = board.tasks[at]
  claim (result is not none) == (0 <= held.station + step < board.line.stations.size)
  claim if result is some(to) {
    to < board.line.stations.size
      and is_past(to, held.station, step)
      and (has_tools(board.line, held, to) or to == held.station + step)
      and every other in 0..board.line.stations.size {
        if is_past(other, held.station, step) and has_tools(board.line, held, other) {
          has_tools(board.line, held, to) and not is_past(to, other, step)
        }
      }
  }

  line = board.line
  task = board.tasks[at]
  ties = Ties.pin_and_tools(line, task)
  neighbor = task.station + step
  var to = neighbor
  while 0 <= to < line.stations.size {
    if ties.has_tools_at(to) { return to }
    to += step
  }

  if 0 <= neighbor < line.stations.size { neighbor } else { none }
}

spec fn is_past(station: Int, other: Int, step: Int) -> Bool {
  if step > 0 { station > other } else { station < other }
}

// The held task goes to the nearest station on the arrow's side where it breaks no rule, and stays
// selected. If there's no such station, the board stays as it was.
spec fn is_carried(before: App, after: App, step: Int) -> Bool {
  before.selected() is some(at)
    and (if after.station == before.station {
      after.board == before.board
    } else {
      is_past(after.station, before.station, step)
        and after.selected() is some(new_at)
        and is_moved(before.board.tasks, at, after.station, after.board.tasks, new_at)
    })
    and every other in 0..before.board.line.stations.size {
      if is_past(other, before.station, step) and may_move(before.board, at, other) {
        after.station != before.station and not is_past(after.station, other, step)
      }
    }
}

// The held task trades turns with its neighbor and stays selected, unless one of them needs the
// other.
spec fn is_reordered(before: App, after: App, step: Int) -> Bool {
  tasks = before.board.tasks
  at = before.selected() else return false
  other =
    before.board.lane(before.station).get(before.row + step) else return after.board == before.board
  if tasks[at].needs(tasks[other]) or tasks[other].needs(tasks[at]) {
    return after.board == before.board
  }

  is_swapped(tasks, at, other, after.board.tasks)
    and after.station == before.station
    and after.row == before.row + step
}

// The neighbor gets the selected station's tasks, and the selected one is put down and stays
// selected. If there are no tasks or no neighbor, or a rule is in the way, the board stays as it
// was.
spec fn is_lane_handed_over(before: App, after: App, step: Int) -> Bool {
  to = before.station + step
  if before.selected() is some(at)
      and 0 <= to < before.board.line.stations.size
      and may_hand_over(before.board, before.station, to) {
    is_handed_over(before.board.tasks, before.station, to, after.board.tasks)
      and after.board.cycle == before.board.cycle
      and after.selected() == at
      and not after.is_holding
  } else {
    after.board == before.board and after.notice is some(:refusal(_))
  }
}
