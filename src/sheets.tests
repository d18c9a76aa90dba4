import ./fixtures { small_board }

test "a sheet has the tasks in order, and the cars that put the worker behind" {
  expect one_station(small_board(), 0) == """
    Doors: work sheet for station 1, Wiring

    Worker:       Ana
    Line speed:   a car every 60 s, 60.0 an hour
    Space:        7.50 m, or 75 s
    Fixed tools:  Lift

        Task, in seconds  Base  Lux
    1.  Harness             25   25
    2.  Speaker             10   40
          Tools: Driver
          After: Harness (1)
    3.  Hinge                5    5
          Tools: Lift
        Total               40   70

    DOES NOT PASS: overruns on 2 cars of the 5 planned.
    Ends the sequence 10 s behind.

    Cars to watch, in seconds
    Car  Model  Late start  Work  Carried over  Overrun
      2  Lux             0    70            10        -
      3  Lux            10    70            20        5
      4  Lux            20    70            30       15
      5  Base           30    40            10        -

    """
}

test "each station has a page, even one with no tasks" {
  var board = small_board()
  _ = board.move_task(3, 2)
  pages = all_stations(board).split('\x0c').list()
  expect pages.size == 3
  expect pages[1].contains("station 2, Glass")
    and pages[1].ends_with("PASSES: keeps up on every car of the 5 planned.\n")
  expect pages[2].contains("1.  Window") and pages[2].contains("After: Window (3)")
}
