// Starts and quits the real main, on a simulated machine.
import server/scenarios { CommandResult, run_command, write_file }
import ./fixtures { one_model_plan, small_plan, station_with }
import ./simulated { exit_code_after, open_board, press }

fn staffed_by(at_wiring: Str?, at_trim: Str?) -> Text {
  one_model_plan([station_with("Wiring", 55, at_wiring), station_with("Trim", 55, at_trim)])
}

test "q quits, and Ctrl-C isn't a success" with scenarios {
  scenarios.run(main, autostart: false, () => {
    write_file("plan.json", small_plan)
    expect exit_code_after(open_board(), "q") == 0
    expect exit_code_after(open_board(), "\x03") == 130
  })
}

test "it says why it can't start" with scenarios {
  scenarios.run(main, autostart: false, () => {
    expect run_command("plan.json") == CommandResult {
      exit_code: 1,
      stderr: "balancer: can't read the plan: \"plan.json\": no such file or folder\n",
    }

    write_file("plan.json", "shopping list")
    expect run_command("plan.json").stderr.starts_with("balancer: the plan has a mistake: line 1")

    write_file("plan.json", small_plan)
    expect run_command("plan.json").stderr.starts_with("balancer: can't use the terminal")
  })
}

test "one worker at two stations is refused on opening, with --print and on r" with scenarios {
  scenarios.run(main, autostart: false, () => {
    mistake = `the plan has a mistake: "Ana" works at both "Wiring" and "Trim"`
    write_file("plan.json", staffed_by("Ana", "Ana"))
    for arguments in ["plan.json --print", "plan.json"] {
      expect run_command(arguments) == CommandResult {
        exit_code: 1,
        stderr: "balancer: {mistake}. Two people need different names\n",
      }
    }

    write_file("plan.json", each(staffed_by("Ana G.", "Ana R."), staffed_by(none, none)))
    app = open_board()
    press(app, "", "Every station passes")
    write_file("plan.json", staffed_by("Ana", "Ana"))
    press(app, "r", "Not reloaded: {mistake}")
  })
}
