import ./board { Line, Meters, Seconds, Station, TaskDetails }
import ./fixtures { small_board }

// A line of one station and one task, on which every car is a model of its own.
fn one_station(works: [Seconds], cycle: Cycle, length: Meters, car_spacing: Meters) -> Pace {
  line = Line {
    name: "Line",
    models: List.filled_by(works.size, model => "Model {model}"),
    hand_tools: [],
    stations: [Station { name: "Only", worker: none, length, fixed_tools: [] }],
    car_spacing,
    sequence: List.filled_by(works.size, model => model),
  }

  task = Frozen.of(TaskDetails {
    name: "Task",
    station: 0,
    seconds: copy works,
    prerequisites: [],
    tools: [],
  })

  at_station(Board.new(line, [task], cycle), 0)
}

test "unfinished seconds carry over, and pile up when heavy cars come together" {
  wiring = at_station(small_board(), 0)
  expect wiring.space == 75 and wiring.work_by_model == [40, 70]
  expect wiring.visits.map(visit => visit.carried) == [0, 10, 20, 30, 10]
  expect wiring.visits.map(visit => visit.overrun) == [0, 0, 5, 15, 0]
  expect wiring.overrun_count() == 2
  expect at_every_station(small_board()).map(pace => pace.passes()) == [false, true, true]
}

test "the same cars pass when the heavy ones are spread out" {
  expect not one_station([70, 70, 40, 40], 60, 7.5, 6).passes()
  expect one_station([70, 40, 70, 40], 60, 7.5, 6).passes()
}

test "spare time can't be saved for a car that hasn't arrived" {
  expect not one_station([0, 0, 0, 76], 60, 7.5, 6).passes()
}

test "finishing on the edge of the space passes, and a second later doesn't" {
  expect one_station([75], 60, 7.5, 6).passes()
  expect not one_station([76], 60, 7.5, 6).passes()
  expect not one_station([74], 59, 7.5, 6).passes()  // The space is 73.75 s.
}

test "a station that's shorter than the spacing can overrun with nothing carried" {
  expect one_station([55], 60, 5, 6).visits
    == [Visit { late_start: 0, work: 55, carried: 0, overrun: 5 }]
}

test "a station can pass and end behind, or overrun and catch up" {
  behind = one_station([40, 61], 60, 7.5, 6)
  expect (behind.overrun_count(), behind.left_over()) == (0, 1)
  caught_up = one_station([76, 44], 60, 7.5, 6)
  expect (caught_up.overrun_count(), caught_up.left_over()) == (1, 0)
}

test "the largest numbers don't overflow" {
  expect one_station([86_400, 86_400], 86_400, 10_000, 0.01).passes()
  expect one_station([86_400, 86_400], 1, 0.01, 10_000).visits[1].overrun == 172_799
}

type Works = List<Work> where it.size > 0
type Work = Seconds where it <= 20
type ShortCycle = Cycle where it <= 12
type ShortLength = Meters where it <= 12

test "it agrees with a clock that ticks through the shift" (
  works: Works,
  cycle: ShortCycle,
  length: ShortLength,
) {
  pace = one_station(works.map(work => work), cycle, length, 6)
  var clock = 0
  for car, work in works {
    enters = car * cycle
    while clock < enters { clock += 1 }

    var seconds_outside = 0
    for _ in 0..work {
      clock += 1
      if (clock - enters) * 600 > length.units * cycle { seconds_outside += 1 }
    }

    visit = pace.visits[car]
    expect visit.finish() == clock - enters
    expect min(visit.overrun, work) == seconds_outside
  }
}
