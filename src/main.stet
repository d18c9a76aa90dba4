// balancer PLAN [--sheets FILE | --print]
//
// Shows the board that PLAN holds, until the user quits, and saves each change there.
import cli
import io
import screen_io { ScreenIo }
import system
import tasks
import terminal
import extra/term_ui as ui
import ./app { App, Notice }
import ./background { Searcher, Searches }
import ./board { Board }
import ./plan
import ./plan_file { PlanFile }
import ./sheets
import ./view

// Divides assembly tasks among stations, and shows who falls behind.
data Options {
  plan: cli.File,
  sheets: cli.File?,  // where the key p writes the work sheets, if not work-sheets.txt
  print: Bool,        // print the work sheets, and don't open the board
} where not print or sheets is none, "--print writes to standard output, so it takes no --sheets"

Options is cli.Cli { plan as "PLAN", sheets as "--sheets FILE" }

// How long the program has to finish after a signal such as SIGTERM.
const time_to_stop = 5s

const save_interval = 500ms

// Nothing else can change a file, so nothing gets past these functions' checks.
claim never uses files except [files.read, PlanFile.save, PlanFile.reload, write_sheets]

type State { app: App, file: PlanFile, sheets_path: Path }

// Every change leads to a save, even if it's undone first. One that fails is tried again, for as
// long as the board is open.
fn autosave(edit file: PlanFile, shown: Board) {
  file.track(shown)
  if file.status is :saved { return }
  if ui.every("save", save_interval) { file.save(shown) }

  // Ctrl-Z goes on to suspend the program, and the timer with it.
  ui.intercept_keys(event => {
    if event is :key(:char('z'), :ctrl) { file.save(shown) }
    false
  })
}

fn reload(edit state: State) {
  // The board is only replaced by a reload that had the chance to keep it.
  claim PlanFile.reload(_, old state.app.board) returned :reloaded(_)
    or state.app.board == old state.app.board

  outcome = state.file.reload(state.app.board) catch e {
    state.app.notice = :refusal("Not reloaded: {e.message}.")
    return
  }

  if outcome is :reloaded(copy_path) {
    kept = if copy_path is some(path) { " Your board is kept in {path.display()}." } else { "" }
    state.app = App.new(state.file.board)
    state.app.notice = :info("Reloaded the plan.{kept}")
  } else {
    state.app.notice = :info("Nobody else has changed the plan.")
  }
}

fn write_sheets(state: State) -> Notice {
  claim never uses files except [files.read, io.save]
  claim before io.save(written, _) { PlanFile.is_at(state.file, written) returned false }
  claim before io.save(_, text) { text == sheets.all_stations(state.app.board_in_view()).bytes }

  if state.app.screen is :proposal(_) {
    return :refusal("Accept or discard the proposal before writing the sheets.")
  }

  path = state.sheets_path
  {
    if state.file.is_at(path) { return :refusal("The work sheets would overwrite the plan.") }

    io.save(path, sheets.all_stations(state.app.board))
  } catch e {
    return :refusal("Can't write the work sheets: {e}.")
  }

  wrote = "Wrote a work sheet for each station to {path.display()}"
  if state.file.is_up_to_date() { return :info("{wrote}.") }

  :warning("These sheets may not match the plan, so press r to reload it. {wrote}.")
}

fn run_view(edit state: State) -> ui.Ending {
  options = ui.Options { uses_mouse: false, uses_alt: false, redraw_on: background.changed }
  ui.run(edit state, options, (edit draft, edit provider) => with ui.View = edit provider {
    background.follow(edit draft.app)
    view.show(edit draft.app, draft.file.status)
    if ui.is_pressed(:char('r')) { reload(edit draft) }
    if ui.is_pressed(:char('p')) { draft.app.notice = write_sheets(draft) }
    autosave(edit draft.file, draft.app.board)

    // Keys that were typed ahead could use up the time that a signal leaves for saving.
    if tasks.is_canceled() { ui.quit() }
  })
}

// Takes over the terminal, runs the view until it ends, and then puts the terminal back.
fn run_on_screen(edit state: State) -> ui.Ending {
  (ending, received) = terminal.full_screen(time_to_stop, screen => with ScreenIo = screen.io() {
    with Searches = Searcher.new() {
      tasks.cancel_when(() => run_view(edit state), background.serve)
    }
  })

  // If a signal stopped the program, it exits by that signal once main has returned.
  if received is some(signal) { Signals.exit_with_signal(signal) }
  ending
}

fn report(message: Str) -> u8 { io.report(1, "balancer: {system.unquoted_line(message)}") }

fn main() -> u8 {
  options = cli.read<Options>("balancer") catch e { return cli.report(e) }
  file = PlanFile.open(options.plan.path()) catch e { return report(e.message) }
  if options.print {
    io.write_stdout(sheets.all_stations(file.board)) catch e { return report("can't print: {e}") }
    return 0
  }

  sheets_path: Path = if options.sheets is some(chosen) { chosen.path() } else { "work-sheets.txt" }
  var state = State { app: App.new(file.board), file, sheets_path }
  code = match run_on_screen(edit state) {
    :quit => u8(0)
    :interrupted => 130  // as a shell reports Ctrl-C
  } catch e {
    report("can't use the terminal: {e}")
  }

  state.file.save(state.app.board)
  if state.file.status is :failed(problem) {
    Console.print(plan.format(state.app.board))
    return report("your board is printed above, since it couldn't be saved: {problem.message}")
  }

  code
}
