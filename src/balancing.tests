import ./fixtures { example, example_with_pins }
import ./plain_line { PlainLine }
import ./plan

fn Answer.summary(self) -> Text {
  match self {
    :proposal(found) => "{found.moves().size} moves at {found.after.cycle} s{if found.is_best { "" } else { ", so far" }}"
    :no_balance => "no balance"
    :gave_up => "gave up"
  }
}

fn board_at(plan_text: Str, cycle: Cycle) -> Board {
  var board = plan.parse(plan_text)
  board.cycle = cycle
  board
}

test "the example takes more moves as it speeds up, or as tasks are pinned" {
  expect balance(board_at(example, 64)).summary() == "0 moves at 64 s"
  expect balance(board_at(example, 60)).summary() == "2 moves at 60 s"
  expect balance(board_at(example, 57)).summary() == "4 moves at 57 s"
  expect balance(board_at(example, 56)).summary() == "no balance"

  pins = ["Sun visors", "Dome light", "Curtain airbags"]
  expect balance(plan.parse(example_with_pins(pins[..2]))).summary() == "4 moves at 60 s"
  expect balance(plan.parse(example_with_pins(pins))).summary() == "no balance"
}

fn balances_at(divisions: [PlainLine], cycle: Int) -> List<PlainLine> {
  divisions.map(line => PlainLine { ..line, cycle }).filter(line => line.passes())
}

// Checks that all the answer says is true, and returns false if it says that it stopped early.
fn check_answer(answer: Answer, line: PlainLine, balances: [PlainLine]) -> Bool {
  if answer is :no_balance { expect balances.is_empty() }
  :proposal(found) = answer else return answer is :no_balance

  names = List.filled_by(
    line.stations.size,
    at => found.after.lane(at).map(task => "{found.after.tasks[task].name}"),
  )
  chosen = balances.first_where(
    other => other.stations.map(station => station.tasks.map(task => task.name)) == names
  ) else panic("it isn't a balance")
  expect found.after == plan.parse(chosen.json()) and found.moves().size == chosen.rank(line).1
  if found.is_best {
    expect balances.map(other => other.rank(line)).min() == chosen.rank(line)
  }

  found.is_best
}

test "on a short line, b finds the best of every division, or says that it stopped early" (
  seed: u32,
  few_steps: u16,
) {
  line = PlainLine.short(seed)
  (board, balances) = (plan.parse(line.json()), balances_at(line.divisions(), line.cycle))
  expect check_answer(balance(board), line, balances)
  _ = check_answer(balance(board, few_steps % 4000), line, balances)
}
