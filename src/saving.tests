// Checks when the real main saves the plan, and what it does if it can't.
import server/scenarios {
  HostProcess, becomes_true, read_file, remove_file, run_command, set_disk_fault, wait, write_file,
}
import ./board { Board }
import ./fixtures { at_cycle, down, example, example_at, layout, right, single_spaced, small_plan }
import ./main
import ./plan
import ./simulated {
  Happening, copy_name, exit_code_after, hinge_to_trim, open_board, press, printed_board,
  saved_board, screen,
}

const balanced = "Harness Speaker | Window | Hinge Panel Badge"

fn renamed_example() -> Text { example.replace(`"line": "`, `"line": "Old `) }

// Opens the example, hands Wiring's work to Roof, and waits for that to be saved.
fn open_and_hand_over() -> HostProcess {
  write_file("plan.json", example)
  app = open_board()
  app.type_text(">")
  expect becomes_true(1s, () => saved_board().lane(0).is_empty())
  wait(1s)
  app
}

fn plan_holds(board: Board) -> Bool {
  found = plan.parse(read_file("plan.json") else return false) catch _ { return false }
  found == board
}

type Ending = quit | ctrl_c | terminated | hung_up

fn Ending.play(self, app: HostProcess) -> Int? {
  match self {
    :quit => app.type_text("q")
    :ctrl_c => app.type_text("\x03")
    :terminated => app.signal(:term)
    :hung_up => app.signal(:hup)
  }

  app.wait_for_exit(1s)
}

test "looking at a board leaves its file as it was" with scenarios {
  scenarios.run(main.main, autostart: false, () => {
    write_file("plan.json", small_plan)
    expect exit_code_after(open_board(), "{down}n.q") == 0
    expect read_file("plan.json") == small_plan
  })
}

test "a change is saved however the program ends" with scenarios {
  scenarios.run(main.main, autostart: false, () => {
    write_file("plan.json", small_plan)
    expect exit_code_after(open_board(), "{hinge_to_trim}q") == 0
    expect layout(saved_board()) == balanced

    stopped = open_board()
    press(stopped, "+", "every 59 s")
    stopped.signal(:term)
    expect stopped.wait_for_exit(1s) is not none and saved_board().cycle == 59

    killed = open_board()
    press(killed, "+", "every 58 s")
    wait(1s)
    killed.signal(:kill)
    expect saved_board().cycle == 58
  })
}

test "a change is saved before Ctrl-Z suspends the program" with scenarios {
  scenarios.run(main.main, autostart: false, () => {
    write_file("plan.json", small_plan)
    app = open_board()
    app.type_text("+\x1a")
    wait(1s)
    expect saved_board().cycle == 59
  })
}

test "a change is saved within a second, on any screen and whatever key comes next" with scenarios {
  scenarios.run(main.main, autostart: false, () => {
    write_file("plan.json", small_plan)
    app = open_board()
    key = u8(each(0..128))
    if key == 'u' { return }  // That takes the change back.

    app.type_text("{hinge_to_trim}{each("", "d", "w", "?", "b")}")
    app.type_bytes([key])
    wait(1s)
    expect layout(saved_board()) == balanced
  })
}

test "pins are saved, and don't show on the work sheets" with scenarios {
  scenarios.run(main.main, autostart: false, () => {
    write_file("plan.json", example)
    printed = run_command("plan.json --print")
    sun_visors = "{right}{down.repeat(3)}"
    expect exit_code_after(open_board(), "{sun_visors}k{right}{right}{down}kq") == 0
    expect run_command("plan.json --print") == printed

    press(open_board(), "{right.repeat(3)}{down.repeat(4)}", "◆ Trunk liner")
    app = open_board()
    press(app, sun_visors, "◆ Sun visors")
    press(app, " {right}", `"Sun visors" is pinned to "Roof".`)
    expect exit_code_after(app, "{down}q") == 0
    expect layout(saved_board()).contains("Dome light Sun visors |")
  })
}

test "a handover is saved, and the emptied station keeps its worker and its sheet" with scenarios {
  scenarios.run(main.main, autostart: false, () => {
    write_file("plan.json", example)
    app = open_board()
    seat_belts = "{right.repeat(3)}{down}{down}"
    press(app, "{seat_belts}<", "Handed 5 tasks from Floor (Joaquín) to Cockpit (Ximena).")
    expect screen(app).contains("Seat belts: Base 14 s")
    wait(1s)
    expect layout(saved_board()).contains(
      "| Pedal box Dashboard Radio Head-up display"
        + " Amplifier Carpet Seat belts Console Trunk liner |  |"
    )

    expect exit_code_after(app, "pq") == 0
    printed = run_command("plan.json --print").stdout
    expect read_file("work-sheets.txt") == printed
    pages = printed.split('\x0c').map(single_spaced)
    expect pages[2].contains("Total 88 101 127") and pages[3].contains("Worker: Joaquín")
    expect pages[3].contains("Base Mid Lux Total 0 0 0 PASSES")
  })
}

test "a handover that's refused leaves nothing to undo, and the plan as it was" with scenarios {
  scenarios.run(main.main, autostart: false, () => {
    write_file("plan.json", example)
    app = open_board()
    press(app, "<", "There's no station before Wiring")
    press(app, "{right}>", "Nothing was handed over")
    press(app, "u", "There's nothing to undo.")
    expect exit_code_after(app, "q") == 0 and read_file("plan.json") == example
  })
}

test "a speed that's refused leaves nothing to undo, and the plan as it was" with scenarios {
  scenarios.run(main.main, autostart: false, () => {
    write_file("plan.json", example_at(86_400))
    app = open_board()
    press(app, "-", "The line can't run at a car every 86401 s.")
    press(app, "u", "There's nothing to undo.")
    expect exit_code_after(app, "q") == 0 and read_file("plan.json") == example_at(86_400)
  })
}

test "two boards on one plan can't overwrite each other" with scenarios {
  scenarios.run(main.main, autostart: false, () => {
    write_file("plan.json", small_plan)
    (first, second) = (open_board(), open_board())
    first.type_text("+")
    second.type_text("-")
    wait(2s)

    expect saved_board().cycle is 59 | 61
    (winner, loser) = if saved_board().cycle == 59 { (first, second) } else { (second, first) }
    expect screen(loser).contains("Not saved: someone else")
      and not screen(winner).contains("Not saved")

    press(loser, "r", "every {saved_board().cycle} s")
    expect not screen(loser).contains("Not saved")
    expect exit_code_after(winner, "q") == 0 and exit_code_after(loser, "{hinge_to_trim}q") == 0
    expect layout(saved_board()) == balanced
  })
}

test "q prints a board that was saved and then replaced, even after an undo" with scenarios {
  scenarios.run(main.main, autostart: false, () => {
    app = open_and_hand_over()
    write_file("plan.json", renamed_example())
    if each(false, true) {
      press(app, "-", "Not saved")
      press(app, "u", "every 60 s")
      wait(2s)
      expect screen(app).contains("Not saved")
    }

    expect exit_code_after(app, "q") == 1
    printed = printed_board(app) else panic("the board wasn't printed")
    expect printed.lane(0).is_empty() and printed.lane(1).size == 10 and printed.cycle == 60
    expect app.terminal_output().contains("someone else has changed the plan")
    expect read_file("plan.json") == renamed_example() and read_file(copy_name(1)) is none
  })
}

test "a plan whose white space alone was changed is someone else's" with scenarios {
  scenarios.run(main.main, autostart: false, () => {
    write_file("plan.json", example)
    app = open_board()
    app.type_text("-")
    wait(1s)
    respaced = plan.format(saved_board()).replace("\n", "\n ")
    write_file("plan.json", respaced)

    expect exit_code_after(app, "q") == 1 and printed_board(app) == plan.parse(example_at(61))
    expect app.terminal_output().contains("someone else has changed the plan")
    expect read_file("plan.json") == respaced and saved_board().cycle == 61
  })
}

test "a deleted plan is made again after a change that's undone at once" with scenarios {
  scenarios.run(main.main, autostart: false, () => {
    app = open_and_hand_over()
    remove_file("plan.json")
    app.type_text("-u")
    wait(1s)

    saved = saved_board()
    expect saved.cycle == 60 and saved.lane(0).is_empty() and saved.lane(1).size == 10
    expect not screen(app).contains("Not saved")
  })
}

test "a replaced plan is noticed after a change that's undone at once" with scenarios {
  scenarios.run(main.main, autostart: false, () => {
    app = open_and_hand_over()
    write_file("plan.json", renamed_example())
    press(app, "-u", "Not saved")
  })
}

test "q makes the plan again if it was saved and then deleted" with scenarios {
  scenarios.run(main.main, autostart: false, () => {
    app = open_and_hand_over()
    remove_file("plan.json")
    expect exit_code_after(app, "q") == 0 and saved_board().lane(0).is_empty()
  })
}

test "q says nothing about a replaced plan if the board is as it was loaded" with scenarios {
  scenarios.run(main.main, autostart: false, () => {
    write_file("plan.json", example)
    keys = each("q", "rq")
    app = if keys == "q" { open_board() } else { open_and_hand_over() }
    write_file("plan.json", renamed_example())
    expect exit_code_after(app, keys) == 0 and printed_board(app) is none
    expect read_file("plan.json") == renamed_example()
  })
}

test "a full disk is reported, and the save is made once there's room" with scenarios {
  scenarios.run(main.main, autostart: false, () => {
    write_file("plan.json", small_plan)
    app = open_board()
    set_disk_fault(:full)
    press(app, hinge_to_trim, "Not saved")
    expect read_file("plan.json") == small_plan

    set_disk_fault(:ok)
    wait(1s)
    expect layout(saved_board()) == balanced and not screen(app).contains("Not saved")
    expect exit_code_after(app, "q") == 0
  })
}

test "a kill or a power cut leaves the old plan or the new one, which can be saved again"
    with scenarios {
  scenarios.run(main.main, autostart: false, () => {
    write_file("plan.json", small_plan)
    app = open_board()
    exit_code = simulate(() => {
      app.type_text("{hinge_to_trim}q")
      app.wait_for_exit(10m)
    })

    expect layout(saved_board()) == balanced
      or (exit_code != 0 and read_file("plan.json") == small_plan)
    expect exit_code_after(open_board(), "+q") == 0 and saved_board().cycle == 59
  })
}

test "whatever has happened, a board that she changed ends up in the plan or printed" (
  happenings: [Happening; 4],
  ending: Ending,
) with scenarios {
  scenarios.run(main.main, autostart: false, () => {
    write_file("plan.json", small_plan)
    app = open_board()
    var loaded = saved_board(), presses = 0
    for happening in [Happening.speed_up] + happenings[..] {
      had_warning = screen(app).contains("Not saved")
      happening.play(app)
      match happening {
        :speed_up => presses += 1
        :undo => if presses > 0 { presses -= 1 }
        :reload => if screen(app).contains("Reloaded") { (loaded, presses) = (saved_board(), 0) }
        else => {}
      }

      if had_warning and presses > 0 and not screen(app).contains("Not saved") {
        expect plan_holds(at_cycle(loaded, loaded.cycle - presses))
      }

      app.type_text(",")  // This clears the notice.
    }

    (made, found) = (at_cycle(loaded, loaded.cycle - presses), read_file("plan.json"))
    exit_code = ending.play(app)
    if printed_board(app) is some(printed) {
      expect printed == made and app.terminal_output().contains("someone else has changed the plan")
      expect found is not none and (ending is not :quit or exit_code == 1)
    } else {
      expect (presses == 0 or plan_holds(made)) and (ending is not :quit or exit_code == 0)
    }

    expect found is none or read_file("plan.json") == found
    expect exit_code is not none
  })
}
