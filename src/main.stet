// balancer PLAN
//
// Shows the board that PLAN holds, until the user quits.
import cli
import io
import screen_io { ScreenIo }
import system
import terminal
import extra/term_ui as ui
import ./app { App }
import ./plan { InvalidPlan }
import ./view

// Divides assembly tasks among stations, and shows who falls behind.
data Options { plan: cli.File }

Options is cli.Cli { plan as "PLAN" }

// How long the program has to finish after a signal such as SIGTERM.
const time_to_stop = 5s

// Takes over the terminal, runs the view until it ends, and then puts the terminal back.
fn run_on_screen(edit app: App) -> ui.Ending {
  (ending, received) = terminal.full_screen(time_to_stop, screen => with ScreenIo = screen.io() {
    options = ui.Options { uses_mouse: false, uses_alt: false }
    ui.run(edit app, options, (edit draft, edit provider) => with ui.View = edit provider {
      view.show(edit draft)
    })
  })

  // If a signal stopped the program, it exits by that signal once main has returned.
  if received is some(signal) { Signals.exit_with_signal(signal) }
  ending
}

fn report(message: Str) -> u8 { io.report(1, "balancer: {system.unquoted_line(message)}") }

fn main() -> u8 {
  options = cli.read<Options>("balancer") catch e { return cli.report(e) }
  board = plan.parse(io.read_text(options.plan.path())) catch e {
    return match e {
      io.Error(problem) => report("can't read the plan: {problem}")
      InvalidPlan(invalid) => report("the plan has a mistake: {invalid.reason}")
    }
  }

  var app = App.new(board)
  ending = run_on_screen(edit app) catch e { return report("can't use the terminal: {e}") }
  match ending {
    :quit => 0
    :interrupted => 130  // as a shell reports Ctrl-C
  }
}
