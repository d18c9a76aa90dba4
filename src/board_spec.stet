// The board's rules, and what each operation should do, for claims to use. Nothing here is
// compiled.
part of board

// A task that's pinned on either side is at the same station on both.
pub spec fn keeps_pinned_stations(before: [Task], after: [Task]) -> Bool {
  obeys_pins(before, after) and obeys_pins(after, before)
}

spec fn obeys_pins(pinned: [Task], others: [Task]) -> Bool {
  every task in pinned {
    if task.is_pinned {
      any other in others { other.name == task.name and other.station == task.station }
    }
  }
}

pub spec fn total_work(tasks: [Task], model: Int) -> Int {
  tasks.sum(task => task.seconds.get(model) else 0)
}

spec fn fits(task: Task, line: Line) -> Bool {
  task.station < line.stations.size and task.seconds.size == line.models.size
}

pub spec fn is_by_station(tasks: [Task]) -> Bool {
  every later, task in tasks {
    every earlier in 0..later { tasks[earlier].station <= task.station }
  }
}

spec fn has_task(tasks: [Task], name: Str) -> Bool {
  any task in tasks { task.name == name }
}

spec fn is_in_order(tasks: [Task]) -> Bool {
  every later, task in tasks {
    every earlier, other in tasks {
      if task.prerequisites.has(other.name) {
        other.station < task.station or (other.station == task.station and earlier < later)
      }
    }
  }
}

pub spec fn has_tools(line: Line, task: Task, station: Int) -> Bool {
  0 <= station < line.stations.size and every tool in task.tools {
    line.hand_tools.has(tool) or line.stations[station].fixed_tools.has(tool)
  }
}

spec fn keeps_rules(line: Line, tasks: [Task]) -> Bool {
  is_in_order(tasks) and every task in tasks {
    has_tools(line, task, task.station)
      and every name in task.prerequisites { has_task(tasks, name) }
  }
}

spec fn are_last_positions(tasks: [Task], positions: Map<Text, Size>) -> Bool {
  (every name, at in positions { at < tasks.size and tasks[at].name == name })
    and every at, task in tasks { positions.get(task.name) is some(last) and at <= last }
}

pub spec fn may_move(board: Board, at: Int, to: Int) -> Bool {
  0 <= at < board.tasks.size
    and (if board.tasks[at].is_pinned { to == board.tasks[at].station })
    and has_tools(board.line, board.tasks[at], to)
    and every other in board.tasks {
      (if board.tasks[at].prerequisites.has(other.name) { other.station <= to })
        and (if other.prerequisites.has(board.tasks[at].name) { to <= other.station })
    }
}

// The task arrives unchanged, and the others stay as they were.
pub spec fn is_moved(before: [Task], at: Size, to: Size, after: [Task], new_at: Size) -> Bool {
  at < before.size
    and new_at < after.size
    and after[new_at].value == TaskDetails { ..before[at].value, station: to }
    and after.without(new_at) == before.without(at)
}

pub spec fn may_hand_over(board: Board, from: Int, to: Int) -> Bool {
  every task in board.tasks {
    if task.station == from { not task.is_pinned and has_tools(board.line, task, to) }
  }
}

// Nothing changes but the station of the tasks that were at `from`.
pub spec fn is_handed_over(before: [Task], from: Size, to: Size, after: [Task]) -> Bool {
  after.size == before.size and every at, task in before {
    if task.station == from {
      after[at].value == TaskDetails { ..task.value, station: to }
    } else {
      after[at] == task
    }
  }
}

pub spec fn is_swapped(before: [Task], first: Size, second: Size, after: [Task]) -> Bool {
  first < before.size
    and second < before.size
    and after.size == before.size
    and every at, task in after {
      task == before[if at == first { second } else if at == second { first } else { at }]
    }
}

pub spec fn is_pin_toggled(before: [Task], at: Size, after: [Task]) -> Bool {
  at < before.size
    and after.size == before.size
    and after[at].value == TaskDetails { ..before[at].value, is_pinned: not before[at].is_pinned }
    and after.without(at) == before.without(at)
}

pub spec fn sent_to(tasks: [Task], division: Division) -> [Task] {
  require tasks.size <= division.size

  range_list(0, tasks.size).map(at => moved_to(tasks[at], division[at]))
}

// Each task arrives unchanged, and those at one station are in the order that they had.
pub spec fn is_divided(before: Board, division: Division, after: Board) -> Bool {
  division.size == before.tasks.size
    and keeps_ties(after.tasks, sent_to(before.tasks, division), (a, b) => a.station < b.station)
    and has_same_work(before, after)
    and keeps_pinned_stations(before.tasks, after.tasks)
    and every at, task in before.tasks {
      (if task.is_pinned { division[at] == task.station }) and any other in after.tasks {
        other.value == TaskDetails { ..task.value, station: division[at] }
      }
    }
}

pub spec fn has_same_work(a: Board, b: Board) -> Bool {
  a.line == b.line and every model in 0..a.line.models.size {
    total_work(a.tasks, model) == total_work(b.tasks, model)
  }
}
