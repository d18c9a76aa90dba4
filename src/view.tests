// A Session runs the view with no terminal.
import ./fixtures { small_plan }
import ./plan

test "each station has a lane" {
  board = plan.parse(small_plan)
  var session = ui.Session.new((80, 24))
  screen = session.render((edit provider) => with ui.View = edit provider { show(board) }).text()
  expect ["1 Wiring", "2 Glass", "3 Trim", "Raúl", "Harness"].all(text => screen.contains(text))
}
