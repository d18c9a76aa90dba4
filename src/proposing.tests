// Asks for proposals by their keys, and reads the answers off the screen.
import ./app { App }
import ./fixtures {
  down, example, example_with_pins, layout, one_model_plan, right, single_spaced, station_with, up,
}
import ./plain_line { PlainLine }
import ./plan
import ./typing { Window, after_typing, layout_after, words_after }

fn task(name: Str, seconds: Int, other_fields: Str = "") -> Text {
  "\{\"name\": \"{name}\", \"seconds\": \{\"Base\": {seconds}}{other_fields}}"
}

fn two_stations(first: [Text], second: [Text], cars: Size = 15) -> Text {
  one_model_plan(
    [
      `{"name": "S1", "length_m": 7.5, "fixed_tools": ["Lift"], "tasks": [`
        + "{first.join(", ")}]}",
      `{"name": "S2", "length_m": 7.5, "tasks": [` + "{second.join(", ")}]}",
    ],
    cars,
  )
}

test "the screen says that it's searching, and ignores the board's keys until Esc" {
  var window = Window.new(App.new(plan.parse(example)), searches: :never_end)
  for (keys, expected) in [
    (" {each("b", "f")}{right}+k\r", "Searching for"),
    ("\x1b", "1 Wiring"),
  ] {
    frame = window.press(keys)
    expect frame.text().contains(expected)
      and window.app.board == plan.parse(example)
      and not window.app.is_holding
  }
}

test "b works around pinned tasks, and names the workers and the hand tools" {
  screen = words_after("b", example_with_pins(["Sun visors", "Trunk liner"]))
  expect screen.contains("Proposal: 2 moves with 2 tasks pinned")
  expect ["Floor", "Glass"].any(to => screen.contains("Dome light from Roof (Raúl) to {to}"))
  expect screen.contains("Seat belts from Floor (Joaquín) to Seats (Mateo), with the Torque wrench")
}

test "pins can take more moves, or leave no balance at this speed" {
  two_pins = "{right}{down.repeat(3)}k{down}k"
  screen = words_after("{two_pins}b", example)
  expect screen.contains("4 moves")
    and screen.contains("Curtain airbags from Roof (Raúl) to Wiring")
  expect words_after("{two_pins}f", example)
    .contains("6 moves with 2 tasks pinned Speed: a car every 57 s")

  three_pins = "{two_pins}b\x1b{up.repeat(3)}k"
  expect words_after("{three_pins}b", example)
    .contains("No balance exists at 60 s with 3 tasks pinned.")
  expect words_after("{three_pins}f", example)
    .contains("0 moves with 3 tasks pinned Speed: a car every 64 s")
  expect after_typing("{three_pins}f\x1bu", example).app.board
    == plan.parse(example_with_pins(["Sun visors", "Dome light"]))
}

test "b moves a task so that no station ends behind, unless one always does" {
  first = [task("A", 31), task("B", 30, `, "after": ["A"]`)]
  line = two_stations(first, [task("C", 20)])
  expect words_after("", line).contains("All pass, 1 ends behind")
  expect words_after("b", line).contains("Verdict: ✓ Every station passes B from S1 to S2")
  expect layout_after("b\r", line) == "A | B C"
  expect words_after("b\r", line).contains("Every station passes")
  expect words_after("b", two_stations(first, [task("C", 31)]))
    .ends_with("Nothing needs to change at 60 s.")
}

test "if some station always ends behind, no task is moved so that fewer do" {
  line = two_stations([task("A", 60), task("B", 1)], [task("C", 61)], cars: 1)
  expect words_after("", line).contains("✓ All pass, 2 end behind")
  expect words_after("b", line).ends_with("Nothing needs to change at 60 s.")
  expect words_after("f", line)
    .contains("0 moves Speed: a car every 49 s, 73.5 an hour Verdict: ✓ All pass, 2 end behind")
}

test "b trades two tasks where no single move helps, and f slows down if they can't be traded" {
  first = [task("A", 40, `, "tools": ["Lift"]`), task("B", 30)]
  line = two_stations(first, [task("C", 30), task("D", 20)])
  expect words_after("b", line).contains("2 moves") and layout_after("b\r", line) == "A D | B C"

  chained = two_stations(first, [task("C", 30), task("D", 20, `, "after": ["C"]`)])
  expect words_after("b", chained).ends_with("No balance exists at 60 s.")
  expect words_after("f", chained)
    .contains("0 moves Speed: a car every 69 s, 52.2 an hour Verdict: ✓ All pass, 1 ends behind")
}

test "f says if no speed has a balance" {
  line = one_model_plan([station_with("S1", 200).replace("7.5", "0.01")])
  expect words_after("kf", line).ends_with("No balance exists at any speed with 1 task pinned.")
}

test "a search that stops early says so, and doesn't say that there's no balance" {
  expect after_typing("kb", example, searches: :end_within(1))
    .words()
    .ends_with(
      "The search gave up looking for a balance at 60 s with 1 task pinned. One may exist."
    )
  expect after_typing("f", example, searches: :end_within(1))
    .words()
    .contains("a better one may exist")

  behind = two_stations([task("A", 31), task("B", 30)], [task("C", 20)])
  expect after_typing("b", behind, searches: :end_within(1))
    .words()
    .ends_with("a better one may exist.")
}

test "a proposal ignores < and >, and can still be accepted" {
  keys = "b{each("<", ">")}"
  expect after_typing(keys, example) == after_typing("b", example)
  expect words_after(keys, example).contains("Proposal: 2 moves")

  typed = after_typing("{keys}\r", example)
  expect typed.app.board == after_typing("b\r", example).app.board
  expect typed.app.board.lane(0).size == 5 and typed.words().contains("✓ Every station passes")
}

test "b and f may give tasks to a station that has handed its own over" {
  typed = after_typing(">{each("b", "f")}\r", example)
  expect not typed.app.board.lane(0).is_empty() and typed.words().contains("✓ Every station passes")
}

test "a proposal wraps and scrolls" {
  pinned = example_with_pins(["Trunk liner"])
  last_move = "Seat belts from Floor (Joaquín) to Seats (Mateo), with the Torque wrench"
  expect not after_typing("b", pinned, (30, 8)).words().contains("Seat belts")
  expect after_typing("b{down.repeat(20)}", pinned, (30, 8)).words().contains(last_move)
}

test "Enter gives the speed, the verdict and just the moves that the page gave" (seed: u32) {
  plan_text = PlainLine.short(seed).json()
  key = each("b", "f")
  asked = after_typing(key, plan_text)
  if asked.app.screen is :board { return }

  accepted = after_typing("{key}\r", plan_text)
  var moves = List<Text>()
  for task in asked.app.board.tasks {
    now = accepted.app.board.tasks.first_where(other => other.name == task.name)
      else panic("it's lost")
    if now.station == task.station { continue }

    expect not task.is_pinned
    tools = if task.tools.has("Driver") { ", with the Driver" } else { "" }
    moves.push(" {task.name} from S{task.station + 1} to S{now.station + 1}{tools}")
  }

  (speed, some(verdict)) = accepted.words().cut_text(" ╭").0.trim_prefix("Plain ").cut_text(" ✓")
    else panic("it doesn't pass")
  expect asked.words().contains("Proposal: {moves.size} move")
  expect asked.words().contains("Speed: {speed} Verdict: ✓{verdict}{moves.join("")} ↑↓ scroll")
}
