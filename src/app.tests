import tasks
import ./plain_line { PlainLine, PlainStation, PlainTask }
import ./plan

// Returns a line with 900 tasks and 2,000 cars, on which any task may go anywhere.
fn large_app() -> App {
  stations = List.filled_by(60, station => PlainStation {
    length_cm: 750,
    fixed_tools: [],
    tasks: List.filled_by(15, row => PlainTask {
      name: "Task {row} of station {station}",
      seconds: [3, 4, 5],
      after: [],
      tools: ["Driver"],
    }),
  })

  line = PlainLine { cycle: 60, spacing_cm: 600, sequence: List.filled(2000, 0), stations }
  App.new(plan.parse(line.json()) catch e { panic("{e.reason}") })
}

// Does the actions, and returns how many changes there are to undo. Fails if that takes much more
// than 16 MB.
fn changes_after(actions: [Action]) -> Size {
  tasks.isolated(limits: tasks.Limits { memory: 16 << 20 }, () => {
    var app = large_app()
    for action in actions { app.apply(action) }
    app.history.size
  })
}

test "holding a key down doesn't fill the memory" {
  expect changes_after(List.filled(1000, Action.slow_down)) == 1000
}

test "a thousand changes of any kind fit in memory" {
  there_and_back: List<Action> = each(
    [:go(:right), :go(:left)],
    [:go(:down), :go(:up)],
    [:speed_up, :slow_down],
    [:hand_over(1), :hand_over(-1)],
    [:go(:right), :undo, :pick_up, :go(:down), :go(:up)],
  )

  var actions: List<Action> = [:pick_up]
  for _ in 0..500 { actions += there_and_back }
  expect changes_after(actions) == 1000
}
