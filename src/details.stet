// What the supervisor needs to know about a task to choose a move, as plain text.
import ./board { Board }
import ./wording

// Those that have nothing to list are empty.
pub data Details {
  name: Text,
  times: Text,
  tools: Text,
  open_stations: Text,
  after: Text,
  before: Text,
}

pub fn of_task(board: Board, at: Size) -> Details {
  task = board.tasks[at]
  times =
    List.filled_by(task.seconds.size, model => "{board.line.models[model]} {task.seconds[model]} s")

  Details {
    name: task.name,
    times: times.join(", "),
    tools: task.tools.join(", "),
    open_stations: open_stations(board, at),
    after: wording.with_stations(board.prerequisites(task)),
    before: wording.with_stations(board.dependents(task)),
  }
}

fn open_stations(board: Board, at: Size) -> Text {
  if board.tasks[at].is_pinned { return "no other station, since it's pinned" }

  numbers = board.open_stations(at).map(to => "{to + 1}")
  if numbers.is_empty() { "no other station" } else { numbers.join(", ") }
}

pub fn Details.page(self) -> Text {
  [
    @name,
    titled("Times", @times),
    titled("Tools", @tools),
    titled("Can go to", @open_stations),
    titled("After", @after),
    titled("Before", @before),
  ].join("\n\n")
}

fn titled(title: Str, list: Str) -> Text {
  "{title}: {if list.is_empty() { "none" } else { list }}"
}
