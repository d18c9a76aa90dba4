// What a balance is, for claims to use, and the facts that let a search rule divisions out. Nothing
// here is compiled.
import ./board { Board, Cycle, Division, Line, Task, has_tools, is_divided, sent_to, total_work }
import ./pace { backlog, station_work }

pub spec fn is_balance(board: Board, cycle: Int, division: Division) -> Bool {
  breaks_no_rule(board, division) and every station in 0..board.line.stations.size {
    keeps_up(board.line, station, cycle, load_at(board, all_placed(division), station))
  }
}

pub spec fn has_no_balance(board: Board, cycle: Int) -> Bool {
  every division: Division { not is_balance(board, cycle, division) }
}

pub spec fn breaks_no_rule(board: Board, division: Division) -> Bool {
  division.size == board.tasks.size and every at, task in board.tasks {
    may_be_at(board.line, task, division[at]) and every other_at, other in board.tasks {
      if task.prerequisites.has(other.name) { division[other_at] <= division[at] }
    }
  }
}

pub spec fn may_be_at(line: Line, task: Task, station: Int) -> Bool {
  has_tools(line, task, station) and if task.is_pinned { station == task.station }
}

pub spec fn all_placed(division: Division) -> [Size?] { division.map(station => some(station)) }

pub spec fn load_at(board: Board, places: [Size?], station: Int) -> [Int] {
  range_list(0, board.line.models.size).map(model => work_at(board.tasks, places, station, model))
}

pub spec fn work_at(tasks: [Task], places: [Size?], station: Int, model: Int) -> Int {
  claim result >= 0

  task = tasks.last() else return 0
  at = tasks.size - 1
  is_here = at < places.size and places[at] is some(place) and place == station
  work_at(tasks[..at], places, station, model)
    + if is_here { task.seconds.get(model) else 0 } else { 0 }
}

pub spec fn keeps_up(line: Line, station: Int, cycle: Int, load: [Int]) -> Bool {
  latest_finish(work_by_car(line, load), cycle) <= space(line, station, cycle)
}

pub spec fn space(line: Line, station: Int, cycle: Int) -> Int {
  found = line.stations.get(station) else return 0
  cycle * found.length.units / line.car_spacing.units
}

pub spec fn work_by_car(line: Line, load: [Int]) -> [Int] {
  line.sequence.map(model => load.get(model) else 0)
}

// The longest that any car is in the station before it's finished.
pub spec fn latest_finish(works: [Int], cycle: Int) -> Int {
  claim result >= 0

  last = works.last() else return 0
  earlier = works[..works.size - 1]
  max(latest_finish(earlier, cycle), backlog(earlier, cycle) + last)
}

// `is_balance` is no stricter than the board. If a division gives a board on which every station
// passes, then it's a balance.
pub proof fn a_passing_board_is_a_balance(
  board: Board,
  cycle: Cycle,
  division: Division,
  after: Board,
) {
  require is_divided(board, division, after), after.cycle == cycle
  claim if pace.at_every_station(after).all(each => each.passes()) {
    is_balance(board, cycle, division)
  }

  prove every station in 0..board.line.stations.size {
    if pace.at_station(after, station).passes() {
      keeps_up(board.line, station, cycle, load_at(board, all_placed(division), station))
    }
  } by {
    prove every model in 0..board.line.models.size {
      work_at(board.tasks, all_placed(division), station, model)
        == station_work(after.tasks, station, model)
    } by {
      work_at_is_a_lanes_work(board.tasks, division, station, model)
      order_changes_no_work(after.tasks, sent_to(board.tasks, division), station, model)
    }

    works = work_by_car(board.line, load_at(board, all_placed(division), station))
    prove works == pace.work_by_car(after, station)
    some_car_finishes_latest(works, cycle)
  }
}

proof fn work_at_is_a_lanes_work(tasks: [Task], division: Division, station: Int, model: Int) {
  require tasks.size <= division.size
  claim work_at(tasks, all_placed(division), station, model)
    == station_work(sent_to(tasks, division), station, model)

  if tasks.size > 0 {
    work_at_is_a_lanes_work(tasks[..tasks.size - 1], division, station, model)
    sent = sent_to(tasks, division)
    prove sent == sent_to(tasks[..tasks.size - 1], division) + [sent[tasks.size - 1]]
  }
}

proof fn order_changes_no_work(a: [Task], b: [Task], station: Int, model: Int) {
  require is_permutation(a, b)
  claim station_work(a, station, model) == station_work(b, station, model)
}

proof fn some_car_finishes_latest(works: [Int], cycle: Int) {
  claim latest_finish(works, cycle) == 0 or any car, work in works {
    latest_finish(works, cycle) == backlog(works[..car], cycle) + work
  }

  if works.size > 0 { some_car_finishes_latest(works[..works.size - 1], cycle) }
}

proof fn less_work_ends_sooner(light: [Int], slow: Int, heavy: [Int], fast: Int) {
  require light.size == heavy.size, fast <= slow, every car, work in light { work <= heavy[car] }
  claim backlog(light, slow) <= backlog(heavy, fast)
  claim latest_finish(light, slow) <= latest_finish(heavy, fast)

  if light.size > 0 {
    less_work_ends_sooner(light[..light.size - 1], slow, heavy[..heavy.size - 1], fast)
  }
}

pub spec fn agrees(places: [Size?], division: Division) -> Bool {
  places.size == division.size
    and every at, place in places { place is none or place == division[at] }
}

// A station that keeps up in a balance does so with only some of its tasks.
pub proof fn part_of_a_balance_keeps_up(
  board: Board,
  cycle: Int,
  places: [Size?],
  division: Division,
  station: Int,
) {
  require is_balance(board, cycle, division),
    agrees(places, division),
    0 <= station < board.line.stations.size
  claim keeps_up(board.line, station, cycle, load_at(board, places, station))

  (part, whole) = (load_at(board, places, station), load_at(board, all_placed(division), station))

  less_work_ends_sooner(work_by_car(board.line, part), cycle, work_by_car(board.line, whole), cycle)
}

pub spec fn with_task(load: [Int], task: Task) -> [Int] {
  range_list(0, load.size).map(model => load[model] + (task.seconds.get(model) else 0))
}

pub spec fn could_join(line: Line, cycle: Int, task: Task, station: Int, load: [Int]) -> Bool {
  may_be_at(line, task, station) and keeps_up(line, station, cycle, with_task(load, task))
}

// Any other task of the balance can be added to that part.
pub proof fn part_of_a_balance_has_room(
  board: Board,
  cycle: Int,
  places: [Size?],
  division: Division,
  at: Size,
) {
  require is_balance(board, cycle, division),
    agrees(places, division),
    at < places.size,
    places[at] is none

  spec station = division[at]
  claim could_join(board.line, cycle, board.tasks[at], station, load_at(board, places, station))

  more = places.with_item_at(at, station)
  part_of_a_balance_keeps_up(board, cycle, more, division, station)
  joined = with_task(load_at(board, places, station), board.tasks[at])
  prove every model, work in joined { work == work_at(board.tasks, more, station, model) }
}

pub proof fn no_faster_cycle_has_a_balance(board: Board, cycle: Int) {
  claim every faster in 1..cycle + 1 {
    if has_no_balance(board, cycle) { has_no_balance(board, faster) }
  } by {
    speeding_up_makes_no_balance(board, cycle, faster)
  }
}

proof fn speeding_up_makes_no_balance(board: Board, slow: Int, fast: Int) {
  require 0 <= fast <= slow
  claim if has_no_balance(board, slow) { has_no_balance(board, fast) }

  prove every division: Division {
    if is_balance(board, fast, division) { is_balance(board, slow, division) }
  } by {
    prove every station in 0..board.line.stations.size {
      keeps_up(board.line, station, slow, load_at(board, all_placed(division), station))
    } by {
      works = work_by_car(board.line, load_at(board, all_placed(division), station))
      less_work_ends_sooner(works, slow, works, fast)
    }
  }
}

pub spec fn total_load(board: Board) -> [Int] {
  range_list(0, board.line.models.size).map(model => total_work(board.tasks, model))
}

pub spec fn total_space(line: Line, count: Int, cycle: Int) -> Int {
  range_list(0, count).sum(station => space(line, station, cycle))
}

// In a balance, the workers would also keep up as one team, with all of their time and space.
pub proof fn a_balance_has_time_in_all(board: Board, cycle: Int, division: Division) {
  require is_balance(board, cycle, division)

  spec count = board.line.stations.size
  claim latest_finish(work_by_car(board.line, total_load(board)), cycle * count)
    <= total_space(board.line, count, cycle)

  first_stations_keep_up(board, cycle, division, count)
  prove every model in 0..board.line.models.size {
    team_work(board.tasks, division, count, model) == total_work(board.tasks, model)
  } by {
    whole_team_does_all(board.tasks, division, count, model)
  }
}

// The work of the first few stations together.
spec fn team_work(tasks: [Task], division: Division, count: Int, model: Int) -> Int {
  claim if count <= 0 { result == 0 }

  task = tasks.last() else return 0
  at = tasks.size - 1
  is_here = at < division.size and division[at] < count
  team_work(tasks[..at], division, count, model)
    + if is_here { task.seconds.get(model) else 0 } else { 0 }
}

spec fn team_load(board: Board, division: Division, count: Int) -> [Int] {
  range_list(0, board.line.models.size).map(model => team_work(board.tasks, division, count, model))
}

proof fn whole_team_does_all(tasks: [Task], division: Division, count: Int, model: Int) {
  require tasks.size <= division.size, every station in division { station < count }
  claim team_work(tasks, division, count, model) == total_work(tasks, model)

  if tasks.size > 0 {
    whole_team_does_all(tasks[..tasks.size - 1], division, count, model)
  }
}

proof fn first_stations_keep_up(board: Board, cycle: Int, division: Division, count: Int) {
  require is_balance(board, cycle, division), 0 <= count <= board.line.stations.size

  spec works = work_by_car(board.line, team_load(board, division, count))
  claim latest_finish(works, cycle * count) <= total_space(board.line, count, cycle)

  if count == 0 {
    no_work_takes_no_time(works)
    return
  }

  first_stations_keep_up(board, cycle, division, count - 1)
  (team, last) =
    (team_load(board, division, count - 1), load_at(board, all_placed(division), count - 1))

  sharing_ends_sooner(
    works,
    work_by_car(board.line, team),
    cycle * (count - 1),
    work_by_car(board.line, last),
    cycle,
  )
}

proof fn no_work_takes_no_time(works: [Int]) {
  require every work in works { work == 0 }
  claim backlog(works, 0) == 0 and latest_finish(works, 0) == 0

  if works.size > 0 { no_work_takes_no_time(works[..works.size - 1]) }
}

proof fn sharing_ends_sooner(both: [Int], a: [Int], a_cycle: Int, b: [Int], b_cycle: Int) {
  require a.size == both.size,
    b.size == both.size,
    every car, work in both { work == a[car] + b[car] }
  claim backlog(both, a_cycle + b_cycle) <= backlog(a, a_cycle) + backlog(b, b_cycle)
  claim latest_finish(both, a_cycle + b_cycle)
    <= latest_finish(a, a_cycle) + latest_finish(b, b_cycle)

  last = both.size - 1
  if last >= 0 {
    sharing_ends_sooner(both[..last], a[..last], a_cycle, b[..last], b_cycle)
  }
}
