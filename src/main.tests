// These tests run the real main on a simulated machine.
import file_details
import extra/tui
import server/scenarios {
  CommandResult, HostProcess, becomes_true, main_host, read_file, remove_file, run_command,
  set_disk_fault, wait, start_command, write_file,
}
import ./board
import ./fixtures {
  at_cycle, down, example, example_with_pins, layout, one_model_plan, right, single_spaced,
  small_plan, station_with,
}

fn screen(app: HostProcess) -> Text {
  var pane = tui.Pane.new(80, 24, 0)
  _ = pane.push(app.terminal_output().bytes)
  pane.frame(0).text()
}

// Types the keys, and waits for the screen to show the text.
fn press(app: HostProcess, keys: Str, expected: Str) {
  app.type_text(keys)
  expect becomes_true(1s, () => screen(app).contains(expected))
}

fn open_board(arguments: Str = "plan.json") -> HostProcess {
  app = start_command(arguments, has_terminal: true)
  press(app, "", "Wiring")
  app
}

fn exit_code_after(app: HostProcess, keys: Str) -> Int? {
  app.type_text(keys)
  app.wait_for_exit(1s)
}

test "q quits, and Ctrl-C isn't a success" with scenarios {
  scenarios.run(main, autostart: false, () => {
    write_file("plan.json", small_plan)
    expect exit_code_after(open_board(), "q") == 0
    expect exit_code_after(open_board(), "\x03") == 130
  })
}

test "it says why it can't start" with scenarios {
  scenarios.run(main, autostart: false, () => {
    expect run_command("plan.json") == CommandResult {
      exit_code: 1,
      stderr: "balancer: can't read the plan: \"plan.json\": no such file or folder\n",
    }

    write_file("plan.json", "shopping list")
    expect run_command("plan.json").stderr.starts_with("balancer: the plan has a mistake: line 1")

    write_file("plan.json", small_plan)
    expect run_command("plan.json").stderr.starts_with("balancer: can't use the terminal")
  })
}

fn staffed_by(at_wiring: Str?, at_trim: Str?) -> Text {
  one_model_plan([station_with("Wiring", 55, at_wiring), station_with("Trim", 55, at_trim)])
}

test "one worker at two stations is refused on opening, with --print and on r" with scenarios {
  scenarios.run(main, autostart: false, () => {
    mistake = `the plan has a mistake: "Ana" works at both "Wiring" and "Trim"`
    write_file("plan.json", staffed_by("Ana", "Ana"))
    for arguments in ["plan.json --print", "plan.json"] {
      expect run_command(arguments) == CommandResult {
        exit_code: 1,
        stderr: "balancer: {mistake}. Two people need different names\n",
      }
    }

    write_file("plan.json", each(staffed_by("Ana G.", "Ana R."), staffed_by(none, none)))
    app = open_board()
    press(app, "", "Every station passes")
    write_file("plan.json", staffed_by("Ana", "Ana"))
    press(app, "r", "Not reloaded: {mistake}")
  })
}

const hinge_to_trim = "{down}{down} {right} "
const balanced = "Harness Speaker | Window | Hinge Panel Badge"

fn saved_board() -> board.Board {
  plan.parse(read_file("plan.json") else panic("the plan is gone"))
}

test "looking at a board leaves its file as it was" with scenarios {
  scenarios.run(main, autostart: false, () => {
    write_file("plan.json", small_plan)
    expect exit_code_after(open_board(), "{down}n.q") == 0
    expect read_file("plan.json") == small_plan
  })
}

test "a change is saved however the program ends" with scenarios {
  scenarios.run(main, autostart: false, () => {
    write_file("plan.json", small_plan)
    expect exit_code_after(open_board(), "{hinge_to_trim}q") == 0
    expect layout(saved_board()) == balanced

    stopped = open_board()
    press(stopped, "+", "every 59 s")
    stopped.signal(:term)
    expect stopped.wait_for_exit(1s) is not none and saved_board().cycle == 59

    killed = open_board()
    press(killed, "+", "every 58 s")
    wait(1s)
    killed.signal(:kill)
    expect saved_board().cycle == 58
  })
}

test "a change is saved before Ctrl-Z suspends the program" with scenarios {
  scenarios.run(main, autostart: false, () => {
    write_file("plan.json", small_plan)
    app = open_board()
    app.type_text("+\x1a")
    wait(1s)
    expect saved_board().cycle == 59
  })
}

test "a change is saved within a second, on any screen and whatever key comes next" with scenarios {
  scenarios.run(main, autostart: false, () => {
    write_file("plan.json", small_plan)
    app = open_board()
    key = u8(each(0..128))
    if key == 'u' { return }  // That takes the change back.

    app.type_text("{hinge_to_trim}{each("", "d", "w", "?", "b")}")
    app.type_bytes([key])
    wait(1s)
    expect layout(saved_board()) == balanced
  })
}

test "two boards on one plan can't overwrite each other" with scenarios {
  scenarios.run(main, autostart: false, () => {
    write_file("plan.json", small_plan)
    (first, second) = (open_board(), open_board())
    first.type_text("+")
    second.type_text("-")
    wait(2s)

    expect saved_board().cycle is 59 | 61
    (winner, loser) = if saved_board().cycle == 59 { (first, second) } else { (second, first) }
    expect screen(loser).contains("Not saved: someone else")
      and not screen(winner).contains("Not saved")

    press(loser, "r", "every {saved_board().cycle} s")
    expect not screen(loser).contains("Not saved")
    expect exit_code_after(winner, "q") == 0 and exit_code_after(loser, "{hinge_to_trim}q") == 0
    expect layout(saved_board()) == balanced
  })
}

test "r keeps the board if the file is unchanged or has a mistake" with scenarios {
  scenarios.run(main, autostart: false, () => {
    write_file("plan.json", small_plan)
    app = open_board()
    press(app, "+r", "Nobody else has changed")
    wait(1s)
    write_file("plan.json", "half edited")
    press(app, "r", "Not reloaded: the plan has a mistake")
    expect exit_code_after(app, "+q") == 1 and app.terminal_output().contains(`"cycle_seconds": 58`)
    expect read_file("plan.json") == "half edited"
  })
}

fn example_at(cycle: Int) -> Text {
  example.replace(`"cycle_seconds": 60`, "\"cycle_seconds\": {cycle}")
}

fn copy_name(number: Int) -> Text { "plan.json.before-reload-{number}" }

fn kept_board(number: Int) -> board.Board {
  plan.parse(read_file(copy_name(number)) else panic("there's no such copy"))
}

test "r keeps the board that it replaces, with its unsaved changes" with scenarios {
  scenarios.run(main, autostart: false, () => {
    write_file("plan.json", example)
    app = open_board()
    app.type_text("{right}{down.repeat(3)} {right}{right} ")
    wait(1s)
    write_file("plan.json", example_at(62))
    press(app, "+", "Not saved")
    press(app, "r", "every 62 s")
    expect screen(app).contains(copy_name(1)) and read_file("plan.json") == example_at(62)
    expect kept_board(1).cycle == 59 and layout(kept_board(1)).contains("| Sun visors Amplifier")
    press(app, "{right}{down.repeat(3)}", "Sun visors: Base 7 s")

    first_copy = read_file(copy_name(1))
    press(app, "-", "every 63 s")
    write_file("plan.json", example_at(65))
    press(app, "r", copy_name(2))
    expect kept_board(2).cycle == 63 and read_file(copy_name(1)) == first_copy
    expect exit_code_after(app, "uq") == 0 and read_file("plan.json") == example_at(65)
  })
}

test "r writes no copy of a board that's as it was opened, or that stays" with scenarios {
  scenarios.run(main, autostart: false, () => {
    write_file("plan.json", example)
    app = open_board()
    app.type_text("+u")
    wait(1s)
    write_file("plan.json", example_at(62))
    press(app, "r", "every 62 s")
    expect read_file(copy_name(1)) is none

    app.type_text("+")
    wait(1s)
    write_file("plan.json", "\{")
    press(app, "r", "Not reloaded: the plan has a mistake")
    expect screen(app).contains("every 61 s") and read_file(copy_name(1)) is none
  })
}

test "r reloads nothing if it can't write the copy" with scenarios {
  scenarios.run(main, autostart: false, () => {
    write_file("plan.json", example)
    app = open_board()
    app.type_text("+")
    wait(1s)
    write_file("plan.json", example_at(62))
    set_disk_fault(:full)
    press(app, "r", "Not reloaded: can't keep a copy of your board")
    expect screen(app).contains("every 59 s")

    // The plan is still someone else's, so the next change isn't saved over it.
    set_disk_fault(:ok)
    press(app, "u", "every 60 s")
    expect exit_code_after(app, "q") == 1 and read_file("plan.json") == example_at(62)
  })
}

fn renamed_example() -> Text { example.replace(`"line": "`, `"line": "Old `) }

// Opens the example, hands Wiring's work to Roof, and waits for that to be saved.
fn open_and_hand_over() -> HostProcess {
  write_file("plan.json", example)
  app = open_board()
  app.type_text(">")
  expect becomes_true(1s, () => saved_board().lane(0).is_empty())
  wait(1s)
  app
}

// Returns the plan that was printed after the screen closed, if there is one.
fn printed_board(app: HostProcess) -> board.Board? {
  output = app.terminal_output()
  (first, last) = (try output.find('\{'), try output.find_last('}'))
  plan.parse(output[first..=last])
}

test "q prints a board that was saved and then replaced, even after an undo" with scenarios {
  scenarios.run(main, autostart: false, () => {
    app = open_and_hand_over()
    write_file("plan.json", renamed_example())
    if each(false, true) {
      press(app, "-", "Not saved")
      press(app, "u", "every 60 s")
      wait(2s)
      expect screen(app).contains("Not saved")
    }

    expect exit_code_after(app, "q") == 1
    printed = printed_board(app) else panic("the board wasn't printed")
    expect printed.lane(0).is_empty() and printed.lane(1).size == 10 and printed.cycle == 60
    expect app.terminal_output().contains("someone else has changed the plan")
    expect read_file("plan.json") == renamed_example() and read_file(copy_name(1)) is none
  })
}

test "a replaced plan is noticed after a change that's undone at once" with scenarios {
  scenarios.run(main, autostart: false, () => {
    app = open_and_hand_over()
    write_file("plan.json", renamed_example())
    press(app, "-u", "Not saved")
  })
}

test "q makes the plan again if it was saved and then deleted" with scenarios {
  scenarios.run(main, autostart: false, () => {
    app = open_and_hand_over()
    remove_file("plan.json")
    expect exit_code_after(app, "q") == 0 and saved_board().lane(0).is_empty()
  })
}

test "q says nothing about a replaced plan if the board is as it was loaded" with scenarios {
  scenarios.run(main, autostart: false, () => {
    write_file("plan.json", example)
    keys = each("q", "rq")
    app = if keys == "q" { open_board() } else { open_and_hand_over() }
    write_file("plan.json", renamed_example())
    expect exit_code_after(app, keys) == 0 and printed_board(app) is none
    expect read_file("plan.json") == renamed_example()
  })
}

test "pins are saved, and don't show on the work sheets" with scenarios {
  scenarios.run(main, autostart: false, () => {
    write_file("plan.json", example)
    printed = run_command("plan.json --print")
    sun_visors = "{right}{down.repeat(3)}"
    expect exit_code_after(open_board(), "{sun_visors}k{right}{right}{down}kq") == 0
    expect run_command("plan.json --print") == printed

    press(open_board(), "{right.repeat(3)}{down.repeat(4)}", "◆ Trunk liner")
    app = open_board()
    press(app, sun_visors, "◆ Sun visors")
    press(app, " {right}", `"Sun visors" is pinned to "Roof".`)
    expect exit_code_after(app, "{down}q") == 0
    expect layout(saved_board()).contains("Dome light Sun visors |")
  })
}

const escape = "\x1b"

test "b changes nothing until it's accepted, and then one u undoes it all" with scenarios {
  scenarios.run(main, autostart: false, () => {
    write_file("plan.json", example)
    app = open_board()
    press(app, "b", "Proposal: 2 moves")
    page = screen(app)
    expect page.contains("Speed: a car every 60 s") and page.contains("Every station passes")
    expect page.contains("Sun visors from Roof") or page.contains("Dome light from Roof")
    expect page.contains("Seat belts from Floor") or page.contains("Trunk liner from Floor")

    press(app, escape, "1 Wiring")
    wait(1s)
    expect read_file("plan.json") == example

    press(app, "b", "Proposal")
    expect screen(app) == page
    press(app, "\r", "1 Wiring")
    expect screen(app).contains("Every station passes")
    press(app, "b", "Nothing needs to change at 60 s.")
    press(app, "u", "✗ Overruns at 2 of 6")
  })
}

test "p writes nothing on a proposal, which can still be accepted" with scenarios {
  scenarios.run(main, autostart: false, () => {
    write_file("plan.json", example)
    if each(false, true) { write_file("work-sheets.txt", "Monday's") }
    (app, earlier) = (open_board(), read_file("work-sheets.txt"))
    press(app, "b", "Proposal: 2 moves")
    press(app, "p", "Accept or discard the proposal before writing the sheets.")
    expect screen(app).contains("Proposal: 2 moves") and read_file("work-sheets.txt") == earlier

    press(app, "\r", "1 Wiring")
    expect shown_sheets(app)?.count("PASSES") == 6
  })
}

test "f changes the speed and the tasks as one change, which is saved" with scenarios {
  scenarios.run(main, autostart: false, () => {
    write_file("plan.json", example)
    app = open_board()
    press(app, "++++b", "No balance exists at 56 s.")
    press(app, "f", "Proposal: 4 moves")
    expect screen(app).contains("Speed: a car every 57 s") and not screen(app).contains("better")

    app.type_text("\r")
    wait(1s)
    expect saved_board().cycle == 57
      and run_command("plan.json --print").stdout.count("PASSES") == 6
    press(app, "f", "Nothing needs to change at 57 s. That's the fastest speed.")
    expect exit_code_after(app, "uq") == 0 and saved_board() == plan.parse(example_at(56))
  })
}

test "a reload discards a proposal only if it replaces the board" with scenarios {
  scenarios.run(main, autostart: false, () => {
    write_file("plans/plan.json", example)
    app = open_board("plans/plan.json")
    app.type_text("k")
    wait(1s)
    press(app, "b", "Proposal: 2 moves with 1 task pinned")
    press(app, "r", "Nobody else has changed")
    expect screen(app).contains("Proposal")

    write_file("plans/plan.json", example_at(62))
    press(app, "r", copy_name(1))
    expect screen(app).contains("every 62 s") and screen(app).contains("1 Wiring")
    expect not screen(app).contains("◆") and read_file("plans/{copy_name(1)}") is none
    expect kept_board(1) == plan.parse(example_with_pins(["Body plugs"]))
  })
}

test "a handover is saved, and the emptied station keeps its worker and its sheet" with scenarios {
  scenarios.run(main, autostart: false, () => {
    write_file("plan.json", example)
    app = open_board()
    seat_belts = "{right.repeat(3)}{down}{down}"
    press(app, "{seat_belts}<", "Handed 5 tasks from Floor (Joaquín) to Cockpit (Ximena).")
    expect screen(app).contains("Seat belts: Base 14 s")
    wait(1s)
    expect layout(saved_board()).contains(
      "| Pedal box Dashboard Radio Head-up display"
        + " Amplifier Carpet Seat belts Console Trunk liner |  |"
    )

    expect exit_code_after(app, "pq") == 0
    printed = run_command("plan.json --print").stdout
    expect read_file("work-sheets.txt") == printed
    pages = printed.split('\x0c').map(single_spaced)
    expect pages[2].contains("Total 88 101 127") and pages[3].contains("Worker: Joaquín")
    expect pages[3].contains("Base Mid Lux Total 0 0 0 PASSES")
  })
}

test "a handover that's refused leaves nothing to undo, and the plan as it was" with scenarios {
  scenarios.run(main, autostart: false, () => {
    write_file("plan.json", example)
    app = open_board()
    press(app, "<", "There's no station before Wiring")
    press(app, "{right}>", "Nothing was handed over")
    press(app, "u", "There's nothing to undo.")
    expect exit_code_after(app, "q") == 0 and read_file("plan.json") == example
  })
}

test "a full disk is reported, and the save is made once there's room" with scenarios {
  scenarios.run(main, autostart: false, () => {
    write_file("plan.json", small_plan)
    app = open_board()
    set_disk_fault(:full)
    press(app, hinge_to_trim, "Not saved")
    expect read_file("plan.json") == small_plan

    set_disk_fault(:ok)
    wait(1s)
    expect layout(saved_board()) == balanced and not screen(app).contains("Not saved")
    expect exit_code_after(app, "q") == 0
  })
}

test "p and --print give the same work sheets" with scenarios {
  scenarios.run(main, autostart: false, () => {
    write_file("plan.json", small_plan)
    app = open_board()
    press(app, "{hinge_to_trim}p", "Wrote a work sheet for each station to work-sheets.txt")
    expect exit_code_after(app, "q") == 0

    printed = run_command("plan.json --print")
    expect printed.exit_code == 0 and read_file("work-sheets.txt") == printed.stdout
    expect printed.stdout.count("PASSES") == 3

    expect exit_code_after(open_board("plan.json --sheets monday.txt"), "pq") == 0
    expect read_file("monday.txt") == printed.stdout
    expect run_command("plan.json --print --sheets monday.txt").exit_code == 2
  })
}

test "p and --print agree after a task's prerequisites have moved" with scenarios {
  scenarios.run(main, autostart: false, () => {
    write_file("plan.json", example)
    app = open_board()

    // These are README.md's two moves, of "Sun visors" and then "Seat belts".
    carry_fourth_task = "{down.repeat(3)} {right}{right} "
    press(app, "{right}{carry_fourth_task}{carry_fourth_task}", "Every station passes")
    expect exit_code_after(app, "pq") == 0

    printed = run_command("plan.json --print").stdout
    expect printed.contains("After: Carpet (4), Seat belts (6)")
    expect read_file("work-sheets.txt") == printed
  })
}

test "p warns that the plan was edited, and writes the board that's shown" with scenarios {
  scenarios.run(main, autostart: false, () => {
    write_file("plan.json", small_plan)
    app = open_board()
    press(app, "-----", "Every station passes")
    wait(1s)
    shown = run_command("plan.json --print").stdout

    write_file("plan.json", small_plan.replace(`"Lux": 62`, `"Lux": 99`))
    press(app, "p", "may not match the plan")
    expect read_file("work-sheets.txt") == shown
  })
}

type Happening = speed_up | undo | reload | edited | half_edited | put_back | deleted

fn Happening.play(self, app: HostProcess) {
  match self {
    :speed_up => app.type_text("+")
    :undo => app.type_text("u")
    :reload => app.type_text("r")
    :edited => write_file("plan.json", small_plan.replace(`"Lux": 62`, `"Lux": 99`))
    :half_edited => write_file("plan.json", small_plan[..100])
    :put_back => write_file("plan.json", small_plan)
    :deleted => if read_file("plan.json") is not none { remove_file("plan.json") }
  }

  wait(1s)
}

test "whatever has happened to the plan, p gives its sheets or says that it may not have" (
  happenings: [Happening; 4],
) with scenarios {
  scenarios.run(main, autostart: false, () => {
    write_file("plan.json", small_plan)
    app = open_board()
    for happening in happenings { happening.play(app) }
    press(app, "p", "Wrote")

    if screen(app).contains("may not match the plan") {
      expect happenings.any(happening => happening is not :speed_up | :undo | :reload)
    } else {
      expect read_file("work-sheets.txt") == run_command("plan.json --print").stdout
    }
  })
}

type Ending = quit | ctrl_c | terminated | hung_up

fn Ending.play(self, app: HostProcess) -> Int? {
  match self {
    :quit => app.type_text("q")
    :ctrl_c => app.type_text("\x03")
    :terminated => app.signal(:term)
    :hung_up => app.signal(:hup)
  }

  app.wait_for_exit(1s)
}

fn plan_holds(board: board.Board) -> Bool {
  found = plan.parse(read_file("plan.json") else return false) catch _ { return false }
  found == board
}

test "whatever has happened, a board that she changed ends up in the plan or printed" (
  happenings: [Happening; 4],
  ending: Ending,
) with scenarios {
  scenarios.run(main, autostart: false, () => {
    write_file("plan.json", small_plan)
    app = open_board()
    var loaded = saved_board(), presses = 0
    for happening in [Happening.speed_up] + happenings[..] {
      had_warning = screen(app).contains("Not saved")
      happening.play(app)
      match happening {
        :speed_up => presses += 1
        :undo => if presses > 0 { presses -= 1 }
        :reload => if screen(app).contains("Reloaded") { (loaded, presses) = (saved_board(), 0) }
        else => {}
      }

      if had_warning and presses > 0 and not screen(app).contains("Not saved") {
        expect plan_holds(at_cycle(loaded, loaded.cycle - presses))
      }

      app.type_text(",")  // This clears the notice.
    }

    (made, found) = (at_cycle(loaded, loaded.cycle - presses), read_file("plan.json"))
    exit_code = ending.play(app)
    if printed_board(app) is some(printed) {
      expect printed == made and app.terminal_output().contains("someone else has changed the plan")
      expect found is not none and (ending is not :quit or exit_code == 1)
    } else {
      expect (presses == 0 or plan_holds(made)) and (ending is not :quit or exit_code == 0)
    }

    expect found is none or read_file("plan.json") == found
    expect exit_code is not none
  })
}

table Change | keys: Str {
  nothing    | ""
  speed_up   | "+"
  undone     | "+u"
  reversed   | "+-"
  carry      | hinge_to_trim
}

// What happens between one r and the next.
data Round { saved: Change, outside: Happening, later: Change, is_disk_full: Bool }
  where outside is not :reload

fn shown_sheets(app: HostProcess) -> Text? {
  press(app, "p", "Wrote")
  read_file("work-sheets.txt")
}

fn plan_and_copies() -> List<Text?> {
  List.filled_by(8, number => read_file(if number == 0 { "plan.json" } else { copy_name(number) }))
}

test "whatever has happened, r loses no board that she made, and overwrites no file" (
  rounds: [Round; 3],
  taken: [Bool; 3],
) with scenarios {
  scenarios.run(main, autostart: false, () => {
    write_file("plan.json", small_plan)
    for at, is_taken in taken {
      if is_taken { write_file(copy_name(at + 1), "someone's file") }
    }

    app = open_board()
    var loaded = run_command("plan.json --print").stdout
    for round in rounds {
      app.type_text(round.saved.keys)
      wait(1s)
      round.outside.play(app)
      app.type_text("{round.later.keys},")  // The comma clears the notice.
      wait(1s)
      (made, before) = (shown_sheets(app), plan_and_copies())

      if round.is_disk_full { set_disk_fault(:full, optional: true) }
      app.type_text("r")
      wait(1s)
      set_disk_fault(:ok)

      var expected = copy before
      if screen(app).contains("Reloaded the plan") {
        if made != loaded {
          free = 1 + (before[1..].find(none) else panic("a name is free"))
          expect run_command("{copy_name(free)} --print").stdout == made
          expect screen(app).contains(copy_name(free))
          expected[free] = read_file(copy_name(free))
        }

        loaded = run_command("plan.json --print").stdout
        expect shown_sheets(app) == loaded
      } else {
        expect shown_sheets(app) == made
      }

      expect plan_and_copies() == expected
    }
  })
}

test "the work sheets never overwrite the plan" with scenarios {
  scenarios.run(main, autostart: false, () => {
    write_file("plan.json", small_plan)
    app = open_board("plan.json --sheets ./plan.json")
    press(app, "p", "would overwrite the plan")
    expect exit_code_after(app, "q") == 0 and read_file("plan.json") == small_plan
  })
}

test "the work sheets don't take the place of a plan that was deleted" with scenarios {
  scenarios.run(main, autostart: false, () => {
    write_file("plan.json", small_plan)
    app = open_board("plan.json --sheets ./plan.json")
    remove_file("plan.json")
    press(app, "p", "would overwrite the plan")
    expect exit_code_after(app, "+q") == 0 and saved_board().cycle == 59
  })
}

test "the work sheets don't take the place of a deleted plan that a link leads to" with scenarios {
  scenarios.run(main, autostart: false, () => {
    write_file("monday.json", small_plan)
    main_host().edit_disk(disk => with Fs, Disk, FileInfo, FileControl = edit disk {
      file_details.make_symlink("monday.json", "plan.json")
    })

    app = open_board("plan.json --sheets monday.json")
    remove_file("monday.json")
    press(app, "p", "would overwrite the plan")
    expect exit_code_after(app, "+q") == 0
    expect run_command("plan.json --print").stdout.contains("every 59 s")
  })
}

test "p says when it can't write, and leaves the last sheets" with scenarios {
  scenarios.run(main, autostart: false, () => {
    write_file("plan.json", small_plan)
    write_file("work-sheets.txt", "Monday's")
    app = open_board()
    set_disk_fault(:full)
    press(app, "p", "Can't write the work sheets")
    expect exit_code_after(app, "q") == 0 and read_file("work-sheets.txt") == "Monday's"
  })
}

test "a kill or a power cut leaves the old plan or the new one, which can be saved again"
    with scenarios {
  scenarios.run(main, autostart: false, () => {
    write_file("plan.json", small_plan)
    app = open_board()
    exit_code = simulate(() => {
      app.type_text("{hinge_to_trim}q")
      app.wait_for_exit(10m)
    })

    expect layout(saved_board()) == balanced
      or (exit_code != 0 and read_file("plan.json") == small_plan)
    expect exit_code_after(open_board(), "+q") == 0 and saved_board().cycle == 59
  })
}
