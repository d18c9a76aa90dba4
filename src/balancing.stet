// Answers the supervisor's questions about a board. There are no ports here.
import ./annealing { Annealer }
import ./balance_spec { has_no_balance, no_faster_cycle_has_a_balance }
import ./board { Board, Cycle }
import ./constraints { Constraints }
import ./exhaustive
import ./proposal { Proposal }
import ./search { Goal, Search }

pub type Question = balance | fastest

pub type Answer = proposal(Proposal) | no_balance | gave_up

// This takes two or three seconds, which leaves room for a slower computer. Like the shares of it
// below, and the length of a round, it can't change without changing some proposals.
pub const usual_steps = 3_000_000_000

const longest_cycle = 86_400

// A search in which the two methods take turns, in rounds that get longer. They share the best
// balance, so a good one from annealing lets the exhaustive search finish sooner.
type Attempt {
  search: Search,
  annealer: Annealer,
  is_complete: Bool = false,
  round_steps: Int = 100_000,
}

fn Attempt.new(constraints: Constraints, cycle: Cycle, goal: Goal) -> Attempt {
  var search = Search.new(constraints.board.line, cycle, goal)
  search.consider(constraints, constraints.present_division())
  annealer = Annealer.new(constraints, edit search)
  Attempt { search, annealer }
}

// A round's length doesn't depend on the limit, so a higher one finds all that a lower one does.
fn Attempt.run_round(edit self, constraints: Constraints, step_limit: Int) {
  @search.step_limit = min(@search.steps + @round_steps, step_limit)
  @is_complete = exhaustive.run(constraints, edit @search)
  if @is_complete { return }

  @search.step_limit = min(@search.steps + @round_steps, step_limit)
  @annealer.run(constraints, edit @search)
  @round_steps *= 2
}

fn Attempt.is_over(self, step_limit: Int) -> Bool { @is_complete or @search.steps >= step_limit }

fn Attempt.find_any(edit self, constraints: Constraints, step_limit: Int) {
  while @search.best is none and not @is_over(step_limit) { @run_round(constraints, step_limit) }
}

fn Attempt.find_best(edit self, constraints: Constraints, step_limit: Int) {
  while not @is_over(step_limit) { @run_round(constraints, step_limit) }
}

fn any_balance(constraints: Constraints, cycle: Cycle, step_limit: Int) -> Attempt {
  claim result.search.cycle == cycle
  claim if result.is_complete and result.search.best is none {
    has_no_balance(constraints.board, cycle)
  }

  var attempt = Attempt.new(constraints, cycle, :passing)
  attempt.find_any(constraints, step_limit)
  attempt
}

// Prefers a balance in which no station ends behind, and then the fewest moves.
pub fn balance(board: Board, steps: Int = usual_steps) -> Answer {
  claim if result is :no_balance { has_no_balance(board, board.cycle) }
  claim if result is :proposal(found) { found.before == board and found.after.cycle == board.cycle }

  balance_at(Constraints.new(board), board.cycle, steps)
}

// Looks for the shortest cycle that has a balance, and returns what `balance` would there.
// `no_balance` means that there's none at any speed.
//
// If it finds none as short as the board's own cycle, it falls back on `balance`, which has more
// steps for that one speed. A proposal from there is marked as having stopped early. In all, this
// takes up to three times the steps.
pub fn fastest(board: Board, steps: Int = usual_steps) -> Answer {
  claim if result is :no_balance {
    every cycle: Cycle { has_no_balance(board, cycle) }
  }

  claim if result is :proposal(found) {
    found.before == board
      and if found.is_best {
        every cycle in 1..found.after.cycle { has_no_balance(board, cycle) }
      }
  }

  // It never does worse on speed than `balance`, even if it stops early.
  claim if balance(board, steps) is :proposal(_) {
    result is :proposal(found) and found.after.cycle <= board.cycle
  }

  constraints = Constraints.new(board)
  Halving { shortest, is_sure } = halve_cycles(constraints, steps)
  is_fast_enough = shortest is some(seconds) and seconds <= board.cycle
  if not is_fast_enough and balance(board, steps) is :proposal(fallback) {
    return :proposal(fallback.stopped_early())
  }

  cycle = shortest else return if is_sure { :no_balance } else { :gave_up }
  :proposal(found) = balance_at(constraints, cycle, steps, is_best_cycle: is_sure)
    else panic("a shorter search found a balance")
  :proposal(found)
}

data Halving {
  // The shortest cycle at which a balance was found.
  shortest: Cycle?,
  // False if a shorter cycle may have one too, since a search ran out of steps.
  is_sure: Bool,
}

// A balance still passes if the line slows down, so each search settles half of the cycles that are
// left.
fn halve_cycles(constraints: Constraints, steps: Int) -> Halving {
  spec board = constraints.board
  claim if result.is_sure {
    if result.shortest is some(shortest) {
      every cycle in 1..shortest { has_no_balance(board, cycle) }
    } else {
      every cycle: Cycle { has_no_balance(board, cycle) }
    }
  }

  var too_short = 0, long_enough = longest_cycle + 1, is_sure = true, steps_left = steps
  while too_short + 1 < long_enough {
    // A search that finishes with nothing rules out every shorter cycle too, even one that was in
    // doubt.
    invariant if is_sure {
      every faster in 1..too_short + 1 { has_no_balance(board, faster) }
    }

    // Each search gets only a third of the steps that are left, so that a hard one can't starve the
    // later ones.
    cycle = (too_short + long_enough) / 2
    attempt = any_balance(constraints, cycle, steps_left / 3)
    steps_left -= attempt.search.steps
    if attempt.search.best is none {
      proof no_faster_cycle_has_a_balance(board, cycle)
      (too_short, is_sure) = (cycle, attempt.is_complete)
    } else {
      long_enough = cycle
    }
  }

  Halving { shortest: Cycle.of(long_enough), is_sure }
}

fn balance_at(
  constraints: Constraints,
  cycle: Cycle,
  steps: Int,
  is_best_cycle: Bool = true,
) -> Answer {
  claim if result is :no_balance { has_no_balance(constraints.board, cycle) }
  claim if result is :proposal(found) {
    found.before == constraints.board
      and found.after.cycle == cycle
      and (is_best_cycle or not found.is_best)
  }

  var passing = any_balance(constraints, cycle, steps)
  first = passing.search.best else return if passing.is_complete { :no_balance } else { :gave_up }

  // Any balance is an answer, so that comes first. Looking for one that ends on time gets half of
  // the rest, which leaves some for saving moves if there turns out to be none.
  var on_time = Attempt.new(constraints, cycle, :on_time)
  steps_left = steps - passing.search.steps
  on_time.search.consider(constraints, first.division)
  on_time.find_any(constraints, steps_left / 2)
  if on_time.search.best is not none {
    on_time.find_best(constraints, steps_left)
    return propose(
      constraints.board,
      on_time.search,
      is_best: is_best_cycle and on_time.is_complete,
    )
  }

  passing.find_best(constraints, steps - on_time.search.steps)
  is_best = is_best_cycle and on_time.is_complete and passing.is_complete
  propose(constraints.board, passing.search, is_best)
}

fn propose(board: Board, search: Search, is_best: Bool) -> Answer {
  best = search.best else panic("a search keeps its best balance")
  :proposal(
    Proposal.checked(board, best.division, search.cycle, is_best)
      else panic("a search finds only balances")
  )
}
