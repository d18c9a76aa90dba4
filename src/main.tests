// These tests run the real main on a simulated machine.
import extra/tui
import server/scenarios {
  CommandResult, HostProcess, becomes_true, run_command, start_command, write_file,
}
import ./fixtures { small_plan }

fn screen(app: HostProcess) -> Text {
  var pane = tui.Pane.new(80, 24, 0)
  _ = pane.push(app.terminal_output().bytes)
  pane.frame(0).text()
}

// Types the keys, and waits for the screen to show the text.
fn press(app: HostProcess, keys: Str, expected: Str) {
  app.type_text(keys)
  expect becomes_true(1s, () => screen(app).contains(expected))
}

fn open_board() -> HostProcess {
  app = start_command("plan.json", has_terminal: true)
  press(app, "", "Wiring")
  app
}

fn exit_code_after(app: HostProcess, keys: Str) -> Int? {
  app.type_text(keys)
  app.wait_for_exit(1s)
}

test "q quits, and Ctrl-C isn't a success" with scenarios {
  scenarios.run(main, autostart: false, () => {
    write_file("plan.json", small_plan)
    expect exit_code_after(open_board(), "q") == 0
    expect exit_code_after(open_board(), "\x03") == 130
  })
}

test "it says why it can't start" with scenarios {
  scenarios.run(main, autostart: false, () => {
    expect run_command("plan.json") == CommandResult {
      exit_code: 1,
      stderr: "balancer: can't read the plan: \"plan.json\": no such file or folder\n",
    }

    write_file("plan.json", "shopping list")
    expect run_command("plan.json").stderr.starts_with("balancer: the plan has a mistake: line 1")

    write_file("plan.json", small_plan)
    expect run_command("plan.json").stderr.starts_with("balancer: can't use the terminal")
  })
}
