import sim
import system { FakeDisk, FakeLog }
import ./fixtures { small_plan }

with Fs, Disk, FileInfo, FileControl = FakeDisk.new(), Log = FakeLog.new()

fn saved_cycle() -> Int { PlanFile.open("plan.json").board.cycle }

test "a plan that begins with a byte-order mark can be saved" {
  io.save("plan.json", "\u{feff}{small_plan}")
  var file = PlanFile.open("plan.json"), board = copy file.board
  board.cycle = 50
  file.save(board)
  expect saved_cycle() == 50
}

test "a failing disk never damages the plan, or passes for someone else's change" {
  io.save("plan.json", small_plan)
  var file = PlanFile.open("plan.json"), board = copy file.board
  simulate(
    () => for cycle in [59, 58, 60] {
      board.cycle = cycle
      file.save(board) catch problem { expect not problem.is_conflict }
    }
  )

  expect saved_cycle() is 58 | 59 | 60
  file.save(board)
  expect saved_cycle() == 60
}
