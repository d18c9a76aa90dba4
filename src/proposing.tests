// Asks for proposals by their keys, and reads the answers off the screen.
import extra/term_ui as ui
import ./app { App }
import ./balancing
import ./fixtures {
  down, example, example_with_pins, layout, one_model_plan, right, single_spaced, station_with, up,
}
import ./plain_line { PlainLine }
import ./plan
import ./view

// Each search ends before the next key.
fn after_typing(
  plan_text: Str,
  keys: Str,
  size: (Int, Int) = (80, 24),
  steps: Int = 3_000_000_000,
) -> (App, Text) {
  var app = App.new(plan.parse(plan_text)), session = ui.Session.new(size)
  session.send_keys(keys, uses_alt: false)
  frame = session.render((edit provider) => with ui.View = edit provider {
    match app.screen {
      :searching(:balance) => app.receive(:balance, balancing.balance(app.board, steps))
      :searching(:fastest) => app.receive(:fastest, balancing.fastest(app.board, steps))
      else => {}
    }

    view.show(edit app)
  })

  (app, single_spaced(frame.text().replace("┃", "")))
}

fn screen_after(plan_text: Str, keys: Str) -> Text { after_typing(plan_text, keys).1 }
fn layout_after(plan_text: Str, keys: Str) -> Text { layout(after_typing(plan_text, keys).0.board) }

test "the screen says that it's searching, and ignores the board's keys until Esc" {
  var app = App.new(plan.parse(example)), session = ui.Session.new((80, 24))
  for (keys, expected) in [
    (" {each("b", "f")}{right}+k\r", "Searching for"),
    ("\x1b", "1 Wiring"),
  ] {
    session.send_keys(keys, uses_alt: false)
    frame = session.render((edit provider) => with ui.View = edit provider { view.show(edit app) })
    expect frame.text().contains(expected)
      and app.board == plan.parse(example)
      and not app.is_holding
  }
}

test "b works around pinned tasks, and names the workers and the hand tools" {
  screen = screen_after(example_with_pins(["Sun visors", "Trunk liner"]), "b")
  expect screen.contains("Proposal: 2 moves with 2 tasks pinned")
  expect ["Floor", "Glass"].any(to => screen.contains("Dome light from Roof (Raúl) to {to}"))
  expect screen.contains("Seat belts from Floor (Joaquín) to Seats (Mateo), with the Torque wrench")
}

test "pins can take more moves, or leave no balance at this speed" {
  two_pins = "{right}{down.repeat(3)}k{down}k"
  screen = screen_after(example, "{two_pins}b")
  expect screen.contains("4 moves")
    and screen.contains("Curtain airbags from Roof (Raúl) to Wiring")
  expect screen_after(example, "{two_pins}f")
    .contains("6 moves with 2 tasks pinned Speed: a car every 57 s")

  three_pins = "{two_pins}b\x1b{up.repeat(3)}k"
  expect screen_after(example, "{three_pins}b")
    .contains("No balance exists at 60 s with 3 tasks pinned.")
  expect screen_after(example, "{three_pins}f")
    .contains("0 moves with 3 tasks pinned Speed: a car every 64 s")
  expect after_typing(example, "{three_pins}f\x1bu").0.board
    == plan.parse(example_with_pins(["Sun visors", "Dome light"]))
}

fn task(name: Str, seconds: Int, other_fields: Str = "") -> Text {
  "\{\"name\": \"{name}\", \"seconds\": \{\"Base\": {seconds}}{other_fields}}"
}

fn two_stations(first: [Text], second: [Text]) -> Text {
  one_model_plan(
    [
      `{"name": "S1", "length_m": 7.5, "fixed_tools": ["Lift"], "tasks": [`
        + "{first.join(", ")}]}",
      `{"name": "S2", "length_m": 7.5, "tasks": [` + "{second.join(", ")}]}",
    ],
    cars: 15,
  )
}

test "b moves a task so that no station ends behind, unless one always does" {
  first = [task("A", 31), task("B", 30, `, "after": ["A"]`)]
  line = two_stations(first, [task("C", 20)])
  expect screen_after(line, "").contains("All pass, 1 ends behind")
  expect screen_after(line, "b").contains("Verdict: ✓ Every station passes B from S1 to S2")
  expect layout_after(line, "b\r") == "A | B C"
  expect screen_after(line, "b\r").contains("Every station passes")
  expect screen_after(two_stations(first, [task("C", 31)]), "b")
    .ends_with("Nothing needs to change at 60 s.")
}

test "b trades two tasks where no single move helps, and f slows down if they can't be traded" {
  first = [task("A", 40, `, "tools": ["Lift"]`), task("B", 30)]
  line = two_stations(first, [task("C", 30), task("D", 20)])
  expect screen_after(line, "b").contains("2 moves") and layout_after(line, "b\r") == "A D | B C"

  chained = two_stations(first, [task("C", 30), task("D", 20, `, "after": ["C"]`)])
  expect screen_after(chained, "b").ends_with("No balance exists at 60 s.")
  expect screen_after(chained, "f")
    .contains("0 moves Speed: a car every 69 s, 52.2 an hour Verdict: ✓ All pass, 1 ends behind")
}

test "f says if no speed has a balance" {
  line = one_model_plan([station_with("S1", 200).replace("7.5", "0.01")])
  expect screen_after(line, "kf").ends_with("No balance exists at any speed with 1 task pinned.")
}

test "a search that stops early says so, and doesn't say that there's no balance" {
  expect after_typing(example, "kb", steps: 1).1.ends_with(
    "The search gave up looking for a balance at 60 s with 1 task pinned. One may exist."
  )
  expect after_typing(example, "f", steps: 1).1.contains("a better one may exist")

  behind = two_stations([task("A", 31), task("B", 30)], [task("C", 20)])
  expect after_typing(behind, "b", steps: 1).1.ends_with("a better one may exist.")
}

test "a proposal ignores < and >, and can still be accepted" {
  keys = "b{each("<", ">")}"
  expect after_typing(example, keys) == after_typing(example, "b")
  expect screen_after(example, keys).contains("Proposal: 2 moves")

  (app, screen) = after_typing(example, "{keys}\r")
  expect app.board == after_typing(example, "b\r").0.board
  expect app.board.lane(0).size == 5 and screen.contains("✓ Every station passes")
}

test "b and f may give tasks to a station that has handed its own over" {
  (app, screen) = after_typing(example, ">{each("b", "f")}\r")
  expect not app.board.lane(0).is_empty() and screen.contains("✓ Every station passes")
}

test "a proposal wraps and scrolls" {
  pinned = example_with_pins(["Trunk liner"])
  last_move = "Seat belts from Floor (Joaquín) to Seats (Mateo), with the Torque wrench"
  expect not after_typing(pinned, "b", (30, 8)).1.contains("Seat belts")
  expect after_typing(pinned, "b{down.repeat(20)}", (30, 8)).1.contains(last_move)
}

test "Enter gives the speed, the verdict and just the moves that the page gave" (seed: u32) {
  plan_text = PlainLine.short(seed).json()
  key = each("b", "f")
  (asked, page) = after_typing(plan_text, key)
  if asked.screen is :board { return }

  (accepted, screen) = after_typing(plan_text, "{key}\r")
  var moves = List<Text>()
  for task in asked.board.tasks {
    now = accepted.board.tasks.first_where(other => other.name == task.name) else panic("it's lost")
    if now.station == task.station { continue }

    expect not task.is_pinned
    tools = if task.tools.has("Driver") { ", with the Driver" } else { "" }
    moves.push(" {task.name} from S{task.station + 1} to S{now.station + 1}{tools}")
  }

  (speed, some(verdict)) =
    screen.cut_text(" ╭").0.trim_prefix("Plain ").cut_text(" ✓") else panic("it doesn't pass")
  expect page.contains("Proposal: {moves.size} move")
  expect page.contains("Speed: {speed} Verdict: ✓{verdict}{moves.join("")} ↑↓ scroll")
}
