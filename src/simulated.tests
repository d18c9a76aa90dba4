// Helpers for the tests that run the real main on a simulated machine.
import extra/tui
import server/scenarios {
  HostProcess, becomes_true, read_file, remove_file, start_command, wait, write_file,
}
import ./board { Board }
import ./fixtures { down, right, small_plan }
import ./plan

pub const hinge_to_trim = "{down}{down} {right} "

pub fn screen(app: HostProcess) -> Text {
  var pane = tui.Pane.new(80, 24, 0)
  _ = pane.push(app.terminal_output().bytes)
  pane.frame(0).text()
}

// Types the keys, and waits for the screen to show the text.
pub fn press(app: HostProcess, keys: Str, expected: Str) {
  app.type_text(keys)
  expect becomes_true(1s, () => screen(app).contains(expected))
}

pub fn open_board(arguments: Str = "plan.json") -> HostProcess {
  app = start_command(arguments, has_terminal: true)
  press(app, "", "Wiring")
  app
}

pub fn exit_code_after(app: HostProcess, keys: Str) -> Int? {
  app.type_text(keys)
  app.wait_for_exit(1s)
}

pub fn saved_board() -> Board {
  plan.parse(read_file("plan.json") else panic("the plan is gone"))
}

// Returns the plan that was printed after the screen closed, if there is one.
pub fn printed_board(app: HostProcess) -> Board? {
  output = app.terminal_output()
  (first, last) = (try output.find('\{'), try output.find_last('}'))
  plan.parse(output[first..=last])
}

pub fn shown_sheets(app: HostProcess) -> Text? {
  press(app, "p", "Wrote")
  read_file("work-sheets.txt")
}

pub fn copy_name(number: Int) -> Text { "plan.json.before-reload-{number}" }

pub type Happening = speed_up | undo | reload | edited | half_edited | put_back | deleted

pub fn Happening.play(self, app: HostProcess) {
  match self {
    :speed_up => app.type_text("+")
    :undo => app.type_text("u")
    :reload => app.type_text("r")
    :edited => write_file("plan.json", small_plan.replace(`"Lux": 62`, `"Lux": 99`))
    :half_edited => write_file("plan.json", small_plan[..100])
    :put_back => write_file("plan.json", small_plan)
    :deleted => if read_file("plan.json") is not none { remove_file("plan.json") }
  }

  wait(1s)
}
