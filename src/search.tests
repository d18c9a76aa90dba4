import ./plain_line { PlainLine }
import ./plan

test "a load falls short by a plain line's worst overrun, or by how far it ends behind" (
  seed: u32,
) {
  line = PlainLine.new(seed)
  board = plan.parse(line.json())
  loads = Constraints.new(board).loads(board.tasks.map(task => some(task.station)))
  var passing = Search.new(board.line, board.cycle, :passing)
  var on_time = Search.new(board.line, board.cycle, :on_time)

  // The second time, the trials are remembered.
  for _ in 0..2 {
    for station, load in loads {
      cars = line.cars(station)
      worst = cars.map(car => car.overrun).max() else panic("there are cars")
      expect passing.shortfall(station, load) == worst
      expect on_time.shortfall(station, load) == max(worst, cars[cars.size - 1].behind)
    }
  }
}
