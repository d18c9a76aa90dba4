import ./fixtures { at_cycle, example, example_with_pins, one_model_plan, station_with }
import ./plain_line { PlainLine }
import ./plan

fn Answer.summary(self) -> Text {
  match self {
    :proposal(found) => "{found.moves().size} moves at {found.after.cycle} s{if found.is_best { "" } else { ", so far" }}"
    :no_balance => "no balance"
    :gave_up => "gave up"
  }
}

test "the example takes more moves as it speeds up, or as tasks are pinned" {
  expect balance(at_cycle(plan.parse(example), 64)).summary() == "0 moves at 64 s"
  expect balance(at_cycle(plan.parse(example), 60)).summary() == "2 moves at 60 s"
  expect balance(at_cycle(plan.parse(example), 57)).summary() == "4 moves at 57 s"
  expect balance(at_cycle(plan.parse(example), 56)).summary() == "no balance"

  pins = ["Sun visors", "Dome light", "Curtain airbags"]
  expect balance(plan.parse(example_with_pins(pins[..2]))).summary() == "4 moves at 60 s"
  expect balance(plan.parse(example_with_pins(pins))).summary() == "no balance"
}

fn balances_at(divisions: [PlainLine], cycle: Int) -> List<PlainLine> {
  divisions.map(line => PlainLine { ..line, cycle }).filter(line => line.passes())
}

// Checks that all the answer says is true, and returns false if it says that it stopped early.
fn check_answer(answer: Answer, line: PlainLine, balances: [PlainLine]) -> Bool {
  if answer is :no_balance { expect balances.is_empty() }
  :proposal(found) = answer else return answer is :no_balance

  names = List.filled_by(
    line.stations.size,
    at => found.after.lane(at).map(task => "{found.after.tasks[task].name}"),
  )
  chosen = balances.first_where(
    other => other.stations.map(station => station.tasks.map(task => task.name)) == names
  ) else panic("it isn't a balance")
  expect found.after == plan.parse(chosen.json()) and found.moves().size == chosen.rank(line).1
  if found.is_best {
    expect balances.map(other => other.rank(line)).min() == chosen.rank(line)
  }

  found.is_best
}

test "on a short line, b finds the best of every division, or says that it stopped early" (
  seed: u32,
  few_steps: u16,
) {
  line = PlainLine.short(seed)
  (board, balances) = (plan.parse(line.json()), balances_at(line.divisions(), line.cycle))
  expect check_answer(balance(board), line, balances)
  _ = check_answer(balance(board, few_steps % 4000), line, balances)
}

test "f finds the example's shortest cycle, which may be longer than the present one" {
  expect fastest(at_cycle(plan.parse(example), each(1, 56, 86_400))).summary() == "4 moves at 57 s"

  pins = ["Sun visors", "Dome light", "Curtain airbags"]
  expect fastest(plan.parse(example_with_pins(pins[..2]))).summary() == "6 moves at 57 s"
  expect fastest(plan.parse(example_with_pins(pins))).summary() == "0 moves at 64 s"
}

test "b doesn't stop early on the example, at any speed" {
  for cycle in 1..=100 {
    answer = balance(at_cycle(plan.parse(example), cycle))
    expect if cycle < 57 {
      answer is :no_balance
    } else {
      answer is :proposal(found) and found.is_best
    }
  }
}

test "f reaches both ends of the range of speeds, and says if even the slowest has no balance" {
  expect fastest(plan.parse(one_model_plan([station_with("S1", 0)]))).summary() == "0 moves at 1 s"

  all_day = one_model_plan([station_with("S1", 86_400)])
  expect fastest(plan.parse(all_day.replace("7.5", "6"))).summary() == "0 moves at 86400 s"
  expect fastest(plan.parse(all_day.replace("7.5", "5.99"))).summary() == "no balance"
}

test "on a short line, f gives what b would at the shortest cycle, or says that it stopped early" (
  seed: u32,
  few_steps: u16,
) {
  line = PlainLine.short(seed)
  divisions = line.divisions()
  for steps in [usual_steps, Int(few_steps) % 20_000] {
    :proposal(found) =
      fastest(plan.parse(line.json()), steps) else panic("a slow enough line passes")
    cycle = found.after.cycle
    is_best = check_answer(:proposal(found), line, balances_at(divisions, cycle))
    expect if is_best {
      balances_at(divisions, cycle - 1).is_empty() or cycle == 1
    } else {
      steps < usual_steps
    }

    expect balance(at_cycle(plan.parse(line.json()), cycle), steps) is :proposal(same)
      and same.after == found.after
  }
}

test "however soon they stop, f has a balance that's as fast as b's" (seed: u32, few_steps: u16) {
  (board, steps) = (plan.parse(PlainLine.new(seed).json()), Int(few_steps))
  if balance(board, steps) is :proposal(by_b) {
    expect fastest(board, steps) is :proposal(by_f) and by_f.after.cycle <= by_b.after.cycle
  }
}

// If this fails, a search that stops early may now propose something else. See step_costs.stet.
test "a search that uses both methods takes a known number of steps" {
  constraints = Constraints.new(plan.parse(example_with_pins(["Sun visors", "Dome light"])))
  var attempt = Attempt.new(constraints, 57, :passing)
  attempt.find_best(constraints, usual_steps)
  expect attempt.search.steps == 282_284
}
