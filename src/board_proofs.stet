// Facts about boards that follow from their claims. Nothing here is compiled.
part of board

// `may_move` is no stricter than the rules. If a task that isn't pinned can be put anywhere at a
// station without breaking one, then it may move there.
pub proof fn only_the_rules_stop_a_move(
  board: Board,
  at: Size,
  to: Size,
  moved: Board,
  new_at: Size,
) {
  require moved.line == board.line, is_moved(board.tasks, at, to, moved.tasks, new_at)
  claim board.tasks[at].is_pinned or may_move(board, at, to)
}

// The neighbor's lane gets each of the tasks once, in order, and no other lane changes.
pub proof fn a_handover_joins_two_lanes(
  before: [Task],
  from: Size,
  to: Size,
  after: [Task],
  station: Size,
) {
  require is_by_station(before), is_handed_over(before, from, to, after)
  require to == from + 1 or to == from - 1
  claim names_at(after, station)
    == if station == from {
      []
    } else if station == to {
      names_at(before, min(from, to)) + names_at(before, max(from, to))
    } else {
      names_at(before, station)
    }

  if before.size > 0 {
    last = before.size - 1
    a_handover_joins_two_lanes(before[..last], from, to, after[..last], station)
    last_task_ends_its_lane(after, station)
    last_task_ends_its_lane(before, station)
    last_task_ends_its_lane(before, from)
    prove if before[last].station < max(from, to) { names_at(before, max(from, to)).is_empty() }
  }
}

proof fn last_task_ends_its_lane(tasks: [Task], station: Int) {
  require tasks.size > 0

  spec last = tasks[tasks.size - 1]
  spec earlier = names_at(tasks[..tasks.size - 1], station)
  claim names_at(tasks, station)
    == if last.station == station { earlier + [last.name] } else { earlier }
}

spec fn names_at(tasks: [Task], station: Int) -> [Name] {
  tasks.filter(task => task.station == station).map(task => task.name)
}

// A plan holds the line, its speed and each station's tasks. A board has nothing else that could
// show on a work sheet or the screen.
pub proof fn same_lanes_make_the_same_board(a: Board, b: Board) {
  require a.line == b.line, a.cycle == b.cycle
  require every station in 0..a.line.stations.size {
    a.tasks.filter(task => task.station == station)
      == b.tasks.filter(task => task.station == station)
  }

  claim a == b

  same_first_lanes(a.tasks, b.tasks, a.line.stations.size)
}

proof fn same_first_lanes(a: [Task], b: [Task], count: Int) {
  require is_by_station(a), is_by_station(b), count >= 0
  require every station in 0..count {
    a.filter(task => task.station == station) == b.filter(task => task.station == station)
  }

  claim a.filter(task => task.station < count) == b.filter(task => task.station < count)

  if count > 0 {
    same_first_lanes(a, b, count - 1)
    last_lane_comes_last(a, count)
    last_lane_comes_last(b, count)
  }
}

proof fn last_lane_comes_last(tasks: [Task], count: Int) {
  require is_by_station(tasks)
  claim tasks.filter(task => task.station < count)
    == tasks.filter(task => task.station < count - 1)
      + tasks.filter(task => task.station == count - 1)

  if tasks.size > 0 { last_lane_comes_last(tasks[..tasks.size - 1], count) }
}
