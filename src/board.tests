import ./fixtures { example, layout, small_board, small_plan }
import ./plan

fn Board.position(self, name: Str) -> Size {
  @tasks.find_where(task => task.name == name) else panic("there's no such task")
}

fn Board.send(edit self, name: Str, to: Size) { _ = @move_task(@position(name), to) }

test "a task goes first at a later station, and last at an earlier one" {
  var board = small_board()
  board.send("Speaker", 1)
  board.send("Panel", 1)
  expect layout(board) == "Harness Hinge | Speaker Window Panel | Badge"
}

test "a task can join its prerequisite or a task that waits for it, but can't pass either" {
  var board = small_board()
  expect board.send("Harness", 1) fails BrokenRule.out_of_order("Speaker", "Harness")
  expect board.send("Panel", 0) fails BrokenRule.out_of_order("Panel", "Window")
  board.send("Window", 2)
  expect layout(board) == "Harness Speaker Hinge |  | Window Panel Badge"
}

test "a task can only go where its fixed tools are" {
  var board = small_board()
  expect board.send("Hinge", 1) fails BrokenRule.missing_tool("Hinge", "Lift", "Glass")
  expect board.send("Badge", 0) fails BrokenRule.missing_tool("Badge", "Press", "Wiring")
  board.send("Hinge", 2)
  expect layout(board) == "Harness Speaker | Window | Hinge Panel Badge"
}

test "a refused move names a pin, or else a tool, or else the first task that's in the way" {
  var board = plan.parse(example)
  expect board.send("Console", 0) fails BrokenRule.out_of_order("Console", "Dashboard")
  expect board.send("Console", 2) fails BrokenRule.out_of_order("Console", "Carpet")
  expect board.send("Main harness", 5) fails BrokenRule.out_of_order(
    "Ground straps",
    "Main harness",
  )
  expect board.send("Headliner", 0) fails BrokenRule.missing_tool(
    "Headliner",
    "Roof lift",
    "Wiring",
  )
  board.toggle_pin(board.position("Headliner"))
  expect board.send("Headliner", 0) fails BrokenRule.pinned("Headliner", "Roof")
}

test "tasks at a station can be swapped, unless the second needs the first" {
  var board = small_board()
  expect board.swap_tasks(0, 1) fails BrokenRule.out_of_order("Speaker", "Harness")
  board.swap_tasks(1, 2)
  expect layout(board) == "Harness Hinge Speaker | Window | Panel Badge"
}

test "a pinned task can't change station until it's unpinned, but its turn can change" {
  var board = small_board()
  board.toggle_pin(board.position("Speaker"))
  expect board.send("Speaker", 1) fails BrokenRule.pinned("Speaker", "Wiring")
  board.swap_tasks(1, 2)
  board.toggle_pin(board.position("Speaker"))
  board.send("Speaker", 1)
  expect layout(board) == "Harness Hinge | Speaker Window | Panel Badge"
}

test "a station's tasks go before the next one's, or after those of the one before" {
  (to, expected) = each(
    (0, "Harness Hinge Speaker Window |  | Panel Badge"),
    (2, "Harness Hinge |  | Speaker Window Panel Badge"),
  )

  var board = small_board()
  board.send("Speaker", 1)
  board.hand_over(1, to)
  expect layout(board) == expected
}

test "one task's fixed tool or pin stops a whole handover" {
  var board = small_board()
  expect board.hand_over(0, 1) fails BrokenRule.missing_tool("Hinge", "Lift", "Glass")
  expect board == small_board()

  board.send("Hinge", 2)
  board.toggle_pin(board.position("Speaker"))
  expect board.hand_over(0, 1) fails BrokenRule.pinned("Speaker", "Wiring")
  expect layout(board) == "Harness Speaker | Window | Hinge Panel Badge"
}

test "a neighbor that has the fixed tools takes the work, even if its own is pinned" {
  var board = plan.parse(small_plan.replace(`"Raúl",`, `"Raúl", "fixed_tools": ["Lift"],`))
  board.toggle_pin(board.position("Window"))
  board.hand_over(0, 1)
  expect layout(board) == " | Harness Speaker Hinge Window | Panel Badge"
}

type SomeTask = Int where 0 <= it < 6
type SomeStation = Int where 0 <= it < 3
type Step = move(SomeTask, SomeStation) | delay(SomeTask) | hand_over(SomeStation, SomeStation)

test "after any moves, a walk down the lanes builds a whole car in order" (steps: List<Step>) {
  var board = small_board()
  for step in steps {
    match step {
      :move(at, to) => if to != board.tasks[at].station {
        _ = board.move_task(at, to) catch _ { 0 }
      }
      :delay(at) => if board.lane(board.tasks[at].station).first_where(other => other > at)
          is some(next) {
        board.swap_tasks(at, next) catch _ {}
      }
      :hand_over(from, to) => if (to - from).abs() == 1 {
        board.hand_over(from, to) catch _ {}
      }
    }

    var done = Set<Text>(), base = 0, lux = 0
    for station_at, station in board.line.stations {
      for at in board.lane(station_at) {
        task = board.tasks[at]
        expect task.prerequisites.all(name => done.has(name))
        expect task.tools.all(tool => tool == "Driver" or station.fixed_tools.has(tool))
        _ = done.add(task.name)
        base += task.seconds[0]
        lux += task.seconds[1]
      }
    }

    expect (done.size, base, lux) == (6, 120, 177)
  }
}
