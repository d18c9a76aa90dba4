// A balance that's put to the supervisor. It's checked here, so a search needn't be trusted.
import ./board { Board, Cycle, Division, Task, is_divided }
import ./pace
import ./wording { staffed }

pub type Proposal {
  pub readonly before: Board,
  pub readonly after: Board,
  // False if the search stopped early.
  pub readonly is_best: Bool,
  division: Division,
}
  claim is_divided(@before, @division, @after)
  claim pace.at_every_station(@after).all(each => each.passes())

// Returns none unless the division is a balance at this speed.
pub fn Proposal.checked(
  before: Board,
  division: Division,
  cycle: Cycle,
  is_best: Bool,
) -> Proposal? {
  after = before.divided(division, cycle) catch _ { return none }
  if not pace.at_every_station(after).all(each => each.passes()) { return none }

  Proposal { before, after, is_best, division }
}

pub fn Proposal.stopped_early(self) -> Proposal { Proposal { ..self, is_best: false } }

// The task is as it was before the move.
pub data Move { task: Task, to: Size }

pub fn Proposal.moves(self) -> List<Move> {
  claim are_moves(@before.tasks, @division, result)

  var moves = List<Move>()
  for at, task in @before.tasks {
    if @division[at] != task.station { moves.push(Move { task, to: @division[at] }) }
  }

  moves
}

spec fn are_moves(tasks: [Task], division: Division, moves: [Move]) -> Bool {
  require division.size == tasks.size

  moves
    == range_list(0, tasks.size)
      .filter(at => division[at] != tasks[at].station)
      .map(at => Move { task: tasks[at], to: division[at] })
}

// `verdict` is what the header would say.
pub fn Proposal.page(self, verdict: Str) -> Text {
  moves = @moves()
  var text = "Proposal: {moves.size.with_noun("move", "moves")}{wording.with_pins(@before.tasks)}\n"
  text.add("Speed: {wording.line_speed(@after.cycle)}\n")
  text.add("Verdict: {verdict}\n")
  if not @is_best { text.add("{wording.stopped_early}\n") }

  line = @before.line
  for Move { task, to } in moves {
    text.add(
      "\n{task.name} from {staffed(line.stations[task.station])} to {staffed(line.stations[to])}"
    )
    tools = task.tools.filter(tool => line.hand_tools.has(tool))
    if not tools.is_empty() { text.add(", with the {tools.join(", ")}") }
  }

  text
}
