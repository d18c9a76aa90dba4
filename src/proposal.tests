import ./fixtures { layout, small_board }

test "at each station, tasks keep the order that they had along the line" {
  proposal = Proposal.checked(small_board(), [0, 1, 2, 0, 1, 2], 90, true) else panic("it passes")
  expect layout(proposal.after) == "Harness Window | Speaker Panel | Hinge Badge"
  expect proposal.after.cycle == 90 and proposal.before == small_board()
}

test "nothing is proposed that overruns, breaks a rule or moves a pinned task" {
  var board = small_board()
  expect Proposal.checked(board, [0, 0, 0, 1, 2, 2], 60, true) is none
  expect Proposal.checked(board, [1, 0, 0, 1, 2, 2], 600, true) is none
  expect Proposal.checked(board, [0, 0, 1, 1, 2, 2], 600, true) is none
  expect Proposal.checked(board, [0, 0, 2, 1, 2, 2], 60, true) is not none
  board.toggle_pin(2)
  expect Proposal.checked(board, [0, 0, 2, 1, 2, 2], 60, true) is none
}

test "the page lists the moves in their present order, with workers and only the hand tools" {
  var board = small_board()
  board.toggle_pin(0)
  proposal = Proposal.checked(board, [0, 1, 2, 0, 1, 2], 90, false) else panic("it passes")
  expect proposal.page("✓ Every station passes") == """
    Proposal: 4 moves with 1 task pinned
    Speed: a car every 90 s, 40.0 an hour
    Verdict: ✓ Every station passes
    The search for a balance stopped early, so a better one may exist.

    Speaker from Wiring (Ana) to Glass (Raúl), with the Driver
    Hinge from Wiring (Ana) to Trim
    Window from Glass (Raúl) to Wiring (Ana)
    Panel from Trim to Glass (Raúl)
    """
}
