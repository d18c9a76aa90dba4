// Accepts and discards proposals in the real main, where a search runs in the background.
import server/scenarios { read_file, run_command, wait, write_file }
import ./fixtures { escape, example, example_at }
import ./main
import ./plan
import ./simulated { exit_code_after, open_board, press, saved_board, screen }

test "README.md's example goes as it says" with scenarios {
  scenarios.run(main.main, autostart: false, () => {
    write_file("tmp/plan.json", example)
    app = open_board("tmp/plan.json")
    expect screen(app).contains("✗ Overruns at 2 of 6")
    press(app, "n", "Car 6, Lux: 14 s late + 67 s of work in 75 s of space. Overruns by 6 s.")
    press(app, "b", "Proposal: 2 moves")
    expect screen(app).contains("Dome light from Roof (Raúl) to Seats (Mateo)")
    expect screen(app).contains("Trunk liner from Floor (Joaquín) to Glass (Itzel)")

    press(app, "\r", "1 Wiring")
    expect screen(app).contains("✓ Every station passes")
    press(app, "p", "Wrote a work sheet for each station to work-sheets.txt.")
    expect exit_code_after(app, "q") == 0
    expect read_file("work-sheets.txt")?.count("PASSES: keeps up on every car of the 24") == 6
  })
}

test "b changes nothing until it's accepted, and then one u undoes it all" with scenarios {
  scenarios.run(main.main, autostart: false, () => {
    write_file("plan.json", example)
    app = open_board()
    press(app, "b", "Proposal: 2 moves")
    page = screen(app)
    expect page.contains("Speed: a car every 60 s") and page.contains("Every station passes")
    expect page.contains("Sun visors from Roof") or page.contains("Dome light from Roof")
    expect page.contains("Seat belts from Floor") or page.contains("Trunk liner from Floor")

    press(app, escape, "1 Wiring")
    wait(1s)
    expect read_file("plan.json") == example

    press(app, "b", "Proposal")
    expect screen(app) == page
    press(app, "\r", "1 Wiring")
    expect screen(app).contains("Every station passes")
    press(app, "b", "Nothing needs to change at 60 s.")
    press(app, "u", "✗ Overruns at 2 of 6")
  })
}

test "f changes the speed and the tasks as one change, which is saved" with scenarios {
  scenarios.run(main.main, autostart: false, () => {
    write_file("plan.json", example)
    app = open_board()
    press(app, "++++b", "No balance exists at 56 s.")
    press(app, "f", "Proposal: 4 moves")
    expect screen(app).contains("Speed: a car every 57 s") and not screen(app).contains("better")

    app.type_text("\r")
    wait(1s)
    expect saved_board().cycle == 57
      and run_command("plan.json --print").stdout.count("PASSES") == 6
    press(app, "f", "Nothing needs to change at 57 s. That's the fastest speed.")
    expect exit_code_after(app, "uq") == 0 and saved_board() == plan.parse(example_at(56))
  })
}
