// Presses r in the real main, and checks the board, the plan and the copies that it keeps.
import server/scenarios { read_file, remove_file, run_command, set_disk_fault, wait, write_file }
import ./board { Board }
import ./fixtures { down, example, example_at, example_with_pins, layout, right, small_plan }
import ./main
import ./plan
import ./simulated {
  Happening, copy_name, exit_code_after, hinge_to_trim, open_board, press, printed_board, screen,
  shown_sheets,
}

fn kept_board(number: Int) -> Board {
  plan.parse(read_file(copy_name(number)) else panic("there's no such copy"))
}

fn plan_and_copies() -> List<Text?> {
  List.filled_by(8, number => read_file(if number == 0 { "plan.json" } else { copy_name(number) }))
}

table Change | keys: Str {
  nothing    | ""
  speed_up   | "+"
  undone     | "+u"
  reversed   | "+-"
  carry      | hinge_to_trim
}

// What happens between one r and the next.
data Round { saved: Change, outside: Happening, later: Change, is_disk_full: Bool }
  where outside is not :reload

test "r keeps the board if the file is unchanged or has a mistake" with scenarios {
  scenarios.run(main.main, autostart: false, () => {
    write_file("plan.json", small_plan)
    app = open_board()
    press(app, "+r", "Nobody else has changed")
    wait(1s)
    write_file("plan.json", "half edited")
    press(app, "r", "Not reloaded: the plan has a mistake")
    expect exit_code_after(app, "+q") == 1 and app.terminal_output().contains(`"cycle_seconds": 58`)
    expect read_file("plan.json") == "half edited"
  })
}

test "r says that a plan is gone, and q doesn't make it again if nothing changed" with scenarios {
  scenarios.run(main.main, autostart: false, () => {
    write_file("plan.json", example)
    app = open_board()
    remove_file("plan.json")
    press(app, "r", `Not reloaded: can't read the plan: "plan.json": no such file or folder.`)
    expect exit_code_after(app, "q") == 0 and read_file("plan.json") is none
    expect printed_board(app) is none and not app.terminal_output().contains("balancer:")
  })
}

test "r keeps the board that it replaces, with its unsaved changes" with scenarios {
  scenarios.run(main.main, autostart: false, () => {
    write_file("plan.json", example)
    app = open_board()
    app.type_text("{right}{down.repeat(3)} {right}{right} ")
    wait(1s)
    write_file("plan.json", example_at(62))
    press(app, "+", "Not saved")
    press(app, "r", "every 62 s")
    expect screen(app).contains(copy_name(1)) and read_file("plan.json") == example_at(62)
    expect kept_board(1).cycle == 59 and layout(kept_board(1)).contains("| Sun visors Amplifier")
    press(app, "{right}{down.repeat(3)}", "Sun visors: Base 7 s")

    first_copy = read_file(copy_name(1))
    press(app, "-", "every 63 s")
    write_file("plan.json", example_at(65))
    press(app, "r", copy_name(2))
    expect kept_board(2).cycle == 63 and read_file(copy_name(1)) == first_copy
    expect exit_code_after(app, "uq") == 0 and read_file("plan.json") == example_at(65)
  })
}

test "r writes no copy of a board that's as it was opened, or that stays" with scenarios {
  scenarios.run(main.main, autostart: false, () => {
    write_file("plan.json", example)
    app = open_board()
    app.type_text("+u")
    wait(1s)
    write_file("plan.json", example_at(62))
    press(app, "r", "every 62 s")
    expect read_file(copy_name(1)) is none

    app.type_text("+")
    wait(1s)
    write_file("plan.json", "\{")
    press(app, "r", "Not reloaded: the plan has a mistake")
    expect screen(app).contains("every 61 s") and read_file(copy_name(1)) is none
  })
}

test "r reloads nothing if it can't write the copy" with scenarios {
  scenarios.run(main.main, autostart: false, () => {
    write_file("plan.json", example)
    app = open_board()
    app.type_text("+")
    wait(1s)
    write_file("plan.json", example_at(62))
    set_disk_fault(:full)
    press(app, "r", "Not reloaded: can't keep a copy of your board")
    expect screen(app).contains("every 59 s")

    // The plan is still someone else's, so the next change isn't saved over it.
    set_disk_fault(:ok)
    press(app, "u", "every 60 s")
    expect exit_code_after(app, "q") == 1 and read_file("plan.json") == example_at(62)
  })
}

test "a reload discards a proposal only if it replaces the board" with scenarios {
  scenarios.run(main.main, autostart: false, () => {
    write_file("plans/plan.json", example)
    app = open_board("plans/plan.json")
    app.type_text("k")
    wait(1s)
    press(app, "b", "Proposal: 2 moves with 1 task pinned")
    press(app, "r", "Nobody else has changed")
    expect screen(app).contains("Proposal")

    write_file("plans/plan.json", example_at(62))
    press(app, "r", copy_name(1))
    expect screen(app).contains("every 62 s") and screen(app).contains("1 Wiring")
    expect not screen(app).contains("◆") and read_file("plans/{copy_name(1)}") is none
    expect kept_board(1) == plan.parse(example_with_pins(["Body plugs"]))
  })
}

test "whatever has happened, r loses no board that she made, and overwrites no file" (
  rounds: [Round; 3],
  taken: [Bool; 3],
) with scenarios {
  scenarios.run(main.main, autostart: false, () => {
    write_file("plan.json", small_plan)
    for at, is_taken in taken {
      if is_taken { write_file(copy_name(at + 1), "someone's file") }
    }

    app = open_board()
    var loaded = run_command("plan.json --print").stdout
    for round in rounds {
      app.type_text(round.saved.keys)
      wait(1s)
      round.outside.play(app)
      app.type_text("{round.later.keys},")  // The comma clears the notice.
      wait(1s)
      (made, before) = (shown_sheets(app), plan_and_copies())

      if round.is_disk_full { set_disk_fault(:full, optional: true) }
      app.type_text("r")
      wait(1s)
      set_disk_fault(:ok)

      var expected = copy before
      if screen(app).contains("Reloaded the plan") {
        if made != loaded {
          free = 1 + (before[1..].find(none) else panic("a name is free"))
          expect run_command("{copy_name(free)} --print").stdout == made
          expect screen(app).contains(copy_name(free))
          expected[free] = read_file(copy_name(free))
        }

        loaded = run_command("plan.json --print").stdout
        expect shown_sheets(app) == loaded
      } else {
        expect shown_sheets(app) == made
      }

      expect plan_and_copies() == expected
    }
  })
}
