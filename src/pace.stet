// Runs the planned sequence of cars past a station, to see whether its worker keeps up.
//
// A car enters the station every cycle, and stays in it for the station's space. The worker walks
// along with it, and what she hasn't finished when the next car enters makes her start that late.
import ./board { Board, Cycle, Line, Task, total_work }

// One car's visit to a station, in seconds.
pub data Visit {
  // How long the car has been in the station when work on it starts.
  late_start: Int,
  work: Int,
  // What's unfinished when the next car enters.
  carried: Int,
  // What's unfinished when this car leaves the worker's space.
  overrun: Int,
}

// How one station gets on with the whole sequence.
pub data Pace {
  // The whole seconds for which a car is in the station.
  space: Int,
  work_by_model: List<Int>,
  // One for each car.
  visits: List<Visit>,
}

pub fn Visit.finish(self) -> Int { @late_start + @work }

pub fn Pace.overrun_count(self) -> Size { @visits.count(visit => visit.overrun > 0) }

pub fn Pace.passes(self) -> Bool { @visits.all(visit => visit.overrun == 0) }

// The seconds that are still unfinished a cycle after the last car entered.
pub fn Pace.left_over(self) -> Int { @visits[@visits.size - 1].carried }

pub fn at_station(board: Board, station: Size) -> Pace {
  require station < board.line.stations.size
  spec works = work_by_car(board, station)
  claim result.work_by_model.size == board.line.models.size
  claim every model, work in result.work_by_model {
    work == station_work(board.tasks, station, model)
  }

  claim is_in_station(board, station, result.space)
    and not is_in_station(board, station, result.space + 1)
  claim are_visits(result.visits, works, board.cycle, result.space)

  // A station passes exactly if every car is finished before it has traveled the station's length.
  claim result.passes() == every car, work in works {
    is_in_station(board, station, backlog(works[..car], board.cycle) + work)
  }

  claim every car, visit in result.visits {
    visit.finish() == backlog(works[..car], board.cycle) + works[car]
      and (visit.overrun > 0) == not is_in_station(board, station, visit.finish())
  }

  claim result.overrun_count() == result.visits.count(
    visit => not is_in_station(board, station, visit.late_start + visit.work)
  )
  claim result.passes() == (result.overrun_count() == 0)
  claim result.left_over() == backlog(works, board.cycle)

  space = space_at(board.line, station, board.cycle)
  work_by_model = work_at(board, station)
  visits = run_cars(board.line.sequence.map(model => work_by_model[model]), board.cycle, space)
  Pace { space, work_by_model, visits }
}

// Work is in whole seconds, so rounding down doesn't change whether it fits.
pub fn space_at(line: Line, station: Size, cycle: Cycle) -> Int {
  cycle * line.stations[station].length.units / line.car_spacing.units
}

pub fn at_every_station(board: Board) -> List<Pace> {
  claim result.size == board.line.stations.size
  claim every station, pace in result { pace == at_station(board, station) }

  List.filled_by(board.line.stations.size, station => at_station(board, station))
}

// Returns the station and the car of each overrun.
pub fn overruns(paces: [Pace]) -> List<(Size, Size)> {
  claim every place in result {
    place.0 < paces.size
      and place.1 < paces[place.0].visits.size
      and paces[place.0].visits[place.1].overrun > 0
  }

  claim every station, pace in paces {
    every car, visit in pace.visits {
      if visit.overrun > 0 { result.has((station, car)) }
    }
  }

  var places = List<(Size, Size)>()
  for station, pace in paces {
    for car, visit in pace.visits {
      if visit.overrun > 0 { places.push((station, car)) }
    }
  }

  places
}

fn work_at(board: Board, station: Size) -> List<Int> {
  claim result.size == board.line.models.size
  claim every model, work in result { work == station_work(board.tasks, station, model) }

  tasks = board.tasks.filter(task => task.station == station)
  List.filled_by(board.line.models.size, model => tasks.sum(task => task.seconds[model]))
}

fn run_cars(works: [Int], cycle: Cycle, space: Int) -> List<Visit> {
  claim are_visits(result, works, cycle, space)

  var visits = List<Visit>(), late_start = 0
  for work in works {
    finish = late_start + work
    carried = max(finish - cycle, 0)
    visits.push(Visit { late_start, work, carried, overrun: max(finish - space, 0) })
    late_start = carried
  }

  visits
}

pub spec fn station_work(tasks: [Task], station: Int, model: Int) -> Int {
  total_work(tasks.filter(task => task.station == station), model)
}

pub spec fn work_by_car(board: Board, station: Int) -> [Int] {
  board.line.sequence.map(model => station_work(board.tasks, station, model))
}

// The seconds that are unfinished after these cars, when the next one enters.
pub spec fn backlog(works: [Int], cycle: Int) -> Int {
  claim result >= 0

  last = works.last() else return 0
  max(backlog(works[..works.size - 1], cycle) + last - cycle, 0)
}

spec fn are_visits(visits: [Visit], works: [Int], cycle: Int, space: Int) -> Bool {
  visits.size == works.size and every car, visit in visits {
    visit.work == works[car]
      and visit.late_start == backlog(works[..car], cycle)
      and visit.carried == backlog(works[..car + 1], cycle)
      and visit.overrun == max(visit.late_start + visit.work - space, 0)
  }
}

// Whether a car is still in a station, this long after it entered. It moves one spacing each cycle.
spec fn is_in_station(board: Board, station: Int, seconds: Int) -> Bool {
  board.line.stations.get(station) is some(found)
    and seconds * board.line.car_spacing.units <= board.cycle * found.length.units
}

// No work is lost or counted twice: a model's work at all the stations is the work of all its
// tasks.
pub proof fn stations_share_all_the_work(board: Board, model: Int) {
  claim range_list(0, board.line.stations.size)
      .sum(station => station_work(board.tasks, station, model))
    == total_work(board.tasks, model)

  work_of_first_stations(board.tasks, board.line.stations.size, model)
}

proof fn work_of_first_stations(tasks: [Task], count: Int, model: Int) {
  require count >= 0
  claim range_list(0, count).sum(station => station_work(tasks, station, model))
    == total_work(tasks.filter(task => task.station < count), model)

  if count > 0 { work_of_first_stations(tasks, count - 1, model) }
}

// This says what passing means with no mention of carrying seconds over. If a station passes, then
// the work of any run of cars fits between the first one entering and the last one leaving.
pub proof fn passing_leaves_time_for_any_run(board: Board, station: Size, first: Size, last: Size) {
  require station < board.line.stations.size, first <= last < board.line.sequence.size

  spec works = work_by_car(board, station)
  claim if at_station(board, station).passes() {
    is_in_station(board, station, works[first..=last].sum() - (last - first) * board.cycle)
  }

  backlog_covers_run(works, board.cycle, first, last)
}

// There are no false alarms. If a station doesn't pass, then some run of cars has more work than
// fits between the first one entering and the last one leaving.
pub proof fn failing_has_a_run_to_blame(board: Board, station: Size) {
  require station < board.line.stations.size

  spec works = work_by_car(board, station)
  claim if not at_station(board, station).passes() {
    any last in 0..works.size {
      any first in 0..=last {
        not is_in_station(board, station, works[first..=last].sum() - (last - first) * board.cycle)
      }
    }
  }

  if at_station(board, station).visits.find_where(visit => visit.overrun > 0) is some(last) {
    first = last_fresh_start(works, board.cycle, last)
    prove not is_in_station(
      board,
      station,
      works[first..=last].sum() - (last - first) * board.cycle,
    )
  }
}

// A station ends behind exactly if the last few cars have more work than a cycle each.
pub proof fn ending_behind_means_a_heavy_finish(board: Board, station: Size) {
  require station < board.line.stations.size

  spec works = work_by_car(board, station)
  claim (at_station(board, station).left_over() > 0)
    == any first in 0..works.size { works[first..].sum() > (works.size - first) * board.cycle }

  start = last_fresh_start(works, board.cycle, works.size)
  prove backlog(works, board.cycle) == works[start..].sum() - (works.size - start) * board.cycle
  prove every first in 0..works.size {
    backlog(works, board.cycle) >= works[first..].sum() - (works.size - first) * board.cycle
  } by {
    backlog_covers_run(works, board.cycle, first, works.size)
  }
}

// The last car, up to this one, that the worker starts on time. She has had no rest since.
spec fn last_fresh_start(works: [Int], cycle: Int, car: Int) -> Int {
  require 0 <= car <= works.size
  claim 0 <= result <= car
    and backlog(works[..car], cycle) == works[result..car].sum() - (car - result) * cycle

  if car == 0 or backlog(works[..car], cycle) == 0 {
    car
  } else {
    last_fresh_start(works, cycle, car - 1)
  }
}

proof fn backlog_covers_run(works: [Int], cycle: Int, first: Int, last: Int) {
  require 0 <= first <= last <= works.size
  claim backlog(works[..last], cycle) >= works[first..last].sum() - (last - first) * cycle

  if first < last { backlog_covers_run(works, cycle, first, last - 1) }
}
