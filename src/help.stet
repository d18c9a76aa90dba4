pub const text = """
  Keys
    arrows         Select a task.
    Space, Enter   Pick it up, move it with the arrows, and put it down.
    k              Pin it to its station, or unpin it.
    < >            Hand the station's tasks to the previous or the next one.
    n , .          Go to the next overrun, the previous car or the next car.
    + -            Speed the line up or slow it down, by a second a car.
    b f            Propose a balance for this speed, or for the fastest one.
    u              Undo. Changes are saved in the plan as you make them.
    d              Show all of the task's details.
    w p            Show the station's work sheet, or write them all to a file.
    r q            Reload the plan after it has been edited elsewhere, or quit.
  In a lane, for the selected car
    12             A task's seconds on that car.
    * ◆            A fixed tool or a task that needs one, and a pinned task.
    ‹ ›            A task that has to come before or after the selected one.
    ░░████▓▓ 77/70 A late start, the work, and any overrun. Here the worker
                   finishes after 77 s, and the car leaves her space at 70.
  In the chart
    ·  7  21!      On time, 7 s behind, or 21 s behind after an overrun.
  """
