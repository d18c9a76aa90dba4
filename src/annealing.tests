import ./plain_line { PlainLine }
import ./pace
import ./plan
import ./proposal { Proposal }
import ./search { Goal }

test "whatever it records breaks no rule, and meets the goal" (seed: u32, goal: Goal) {
  board = plan.parse(PlainLine.new(seed).json())
  constraints = Constraints.new(board)
  var search = Search.new(board.line, board.cycle, goal)
  var annealer = Annealer.new(constraints, edit search)
  search.step_limit = 300_000
  annealer.run(constraints, edit search)
  _ = board.divided(annealer.division, board.cycle)

  best = search.best else return
  found =
    Proposal.checked(board, best.division, board.cycle, false) else panic("it isn't a balance")
  expect found.moves().size == best.moves
  expect goal is :passing or pace.at_every_station(found.after).all(each => each.left_over() == 0)
}
