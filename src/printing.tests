// Writes the work sheets from the real main, by p and by --print.
import file_details
import server/scenarios {
  main_host, read_file, remove_file, run_command, set_disk_fault, wait, write_file,
}
import ./fixtures { down, example, right, small_plan }
import ./main
import ./simulated {
  Happening, exit_code_after, hinge_to_trim, open_board, press, saved_board, screen, shown_sheets,
}

test "p and --print give the same work sheets" with scenarios {
  scenarios.run(main.main, autostart: false, () => {
    write_file("plan.json", small_plan)
    app = open_board()
    press(app, "{hinge_to_trim}p", "Wrote a work sheet for each station to work-sheets.txt")
    expect exit_code_after(app, "q") == 0

    printed = run_command("plan.json --print")
    expect printed.exit_code == 0 and read_file("work-sheets.txt") == printed.stdout
    expect printed.stdout.count("PASSES") == 3

    expect exit_code_after(open_board("plan.json --sheets monday.txt"), "pq") == 0
    expect read_file("monday.txt") == printed.stdout
    expect run_command("plan.json --print --sheets monday.txt").exit_code == 2
  })
}

test "p and --print agree after a task's prerequisites have moved" with scenarios {
  scenarios.run(main.main, autostart: false, () => {
    write_file("plan.json", example)
    app = open_board()

    // These are README.md's two moves, of "Sun visors" and then "Seat belts".
    carry_fourth_task = "{down.repeat(3)} {right}{right} "
    press(app, "{right}{carry_fourth_task}{carry_fourth_task}", "Every station passes")
    expect exit_code_after(app, "pq") == 0

    printed = run_command("plan.json --print").stdout
    expect printed.contains("After: Carpet (4), Seat belts (6)")
    expect read_file("work-sheets.txt") == printed
  })
}

test "p writes nothing on a proposal, which can still be accepted" with scenarios {
  scenarios.run(main.main, autostart: false, () => {
    write_file("plan.json", example)
    if each(false, true) { write_file("work-sheets.txt", "Monday's") }
    (app, earlier) = (open_board(), read_file("work-sheets.txt"))
    press(app, "b", "Proposal: 2 moves")
    press(app, "p", "Accept or discard the proposal before writing the sheets.")
    expect screen(app).contains("Proposal: 2 moves") and read_file("work-sheets.txt") == earlier

    press(app, "\r", "1 Wiring")
    expect shown_sheets(app)?.count("PASSES") == 6
  })
}

test "p warns that the plan was edited, and writes the board that's shown" with scenarios {
  scenarios.run(main.main, autostart: false, () => {
    write_file("plan.json", small_plan)
    app = open_board()
    press(app, "-----", "Every station passes")
    wait(1s)
    shown = run_command("plan.json --print").stdout

    write_file("plan.json", small_plan.replace(`"Lux": 62`, `"Lux": 99`))
    press(app, "p", "may not match the plan")
    expect read_file("work-sheets.txt") == shown
  })
}

test "whatever has happened to the plan, p gives its sheets or says that it may not have" (
  happenings: [Happening; 4],
) with scenarios {
  scenarios.run(main.main, autostart: false, () => {
    write_file("plan.json", small_plan)
    app = open_board()
    for happening in happenings { happening.play(app) }
    press(app, "p", "Wrote")

    if screen(app).contains("may not match the plan") {
      expect happenings.any(happening => happening is not :speed_up | :undo | :reload)
    } else {
      expect read_file("work-sheets.txt") == run_command("plan.json --print").stdout
    }
  })
}

test "the work sheets never overwrite the plan" with scenarios {
  scenarios.run(main.main, autostart: false, () => {
    write_file("plan.json", small_plan)
    app = open_board("plan.json --sheets ./plan.json")
    press(app, "p", "would overwrite the plan")
    expect exit_code_after(app, "q") == 0 and read_file("plan.json") == small_plan
  })
}

test "the work sheets don't take the place of a plan that was deleted" with scenarios {
  scenarios.run(main.main, autostart: false, () => {
    write_file("plan.json", small_plan)
    app = open_board("plan.json --sheets ./plan.json")
    remove_file("plan.json")
    press(app, "p", "would overwrite the plan")
    expect exit_code_after(app, "+q") == 0 and saved_board().cycle == 59
  })
}

test "the work sheets don't take the place of a deleted plan that a link leads to" with scenarios {
  scenarios.run(main.main, autostart: false, () => {
    write_file("monday.json", small_plan)
    main_host().edit_disk(disk => with Fs, Disk, FileInfo, FileControl = edit disk {
      file_details.make_symlink("monday.json", "plan.json")
    })

    app = open_board("plan.json --sheets monday.json")
    remove_file("monday.json")
    press(app, "p", "would overwrite the plan")
    expect exit_code_after(app, "+q") == 0
    expect run_command("plan.json --print").stdout.contains("every 59 s")
  })
}

test "p says when it can't write, and leaves the last sheets" with scenarios {
  scenarios.run(main.main, autostart: false, () => {
    write_file("plan.json", small_plan)
    write_file("work-sheets.txt", "Monday's")
    app = open_board()
    set_disk_fault(:full)
    press(app, "p", "Can't write the work sheets")
    expect exit_code_after(app, "q") == 0 and read_file("work-sheets.txt") == "Monday's"
  })
}
