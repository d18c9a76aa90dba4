import file_details
import sim
import system { FakeDisk, FakeLog }
import tasks
import ./board { Cycle }
import ./fixtures { at_cycle, small_plan }

with Fs, Disk, FileInfo, FileControl = FakeDisk.new(), Log = FakeLog.new()

fn saved_cycle() -> Int { PlanFile.open("plan.json").board.cycle }

test "a plan that begins with a byte-order mark can be saved" {
  io.save("plan.json", "\u{feff}{small_plan}")
  var file = PlanFile.open("plan.json")
  file.save(at_cycle(file.board, 50))
  expect file.status is :saved and saved_cycle() == 50
}

test "a failing disk never damages the plan, or passes for someone else's change" {
  io.save("plan.json", small_plan)
  var file = PlanFile.open("plan.json")
  simulate(
    () => for cycle in [59, 58, 60] {
      file.save(at_cycle(file.board, cycle))
      if file.status is :failed(problem) { expect not problem.is_conflict }
    }
  )

  expect saved_cycle() is 58 | 59 | 60
  file.save(at_cycle(file.board, 60))
  expect file.status is :saved and saved_cycle() == 60
}

test "a plan that was deleted is made again" {
  io.save("plan.json", small_plan)
  var file = PlanFile.open("plan.json")
  io.remove("plan.json")
  file.save(at_cycle(file.board, 50))
  expect file.status is :saved and saved_cycle() == 50
}

test "of three boards that save at once, one is kept and the others are told" {
  io.save("plan.json", small_plan)
  opened = PlanFile.open("plan.json")
  outcomes = simulate(only: [], () => tasks.map([57, 58, 59], cycle => {
    var file = copy opened
    file.save(at_cycle(file.board, cycle))
    if file.status is :failed(problem) {
      expect problem.is_conflict
      return (cycle, false)
    }

    (cycle, true)
  }))

  expect outcomes.filter(((_, is_saved)) => is_saved) == [(saved_cycle(), true)]
}

// All but the last two lead to line/plan.json.
const names: List<Text> = [
  "line/plan.json",
  "./line/../line/plan.json",
  "folder_link/plan.json",
  "link",
  "link_to_link",
  "other.json",
  "link_to_other",
]

test "a path is the plan's exactly if writing to it would change the plan" {
  io.make_folders("line")
  for (target, link) in [
    ("line", "folder_link"),
    ("line/plan.json", "link"),
    ("link", "link_to_link"),
    ("other.json", "link_to_other"),
  ] {
    file_details.make_symlink(system.any_path(target), system.any_path(link))
  }

  (plan_path, path) = (system.any_path(each(names)), system.any_path(each(names)))
  io.save(plan_path, small_plan)
  file = PlanFile.open(plan_path)
  if each(false, true) { io.remove(file_details.resolve_link(plan_path)) }

  is_at = file.is_at(path)
  io.save(path, "sheets")
  found = io.read_text(plan_path) catch io.Error { reason: :missing, .. } { "" }
  expect is_at == (found == "sheets")
}

// Opens the small plan, which an editor then changes.
fn edited_plan(path: Path) -> PlanFile {
  io.save(path, small_plan)
  file = PlanFile.open(path)
  io.save(path, small_plan.replace("Doors", "Hoods"))
  file
}

fn PlanFile.reload_at(edit self, cycle: Cycle) -> Path {
  :reloaded(some(path)) = @reload(at_cycle(@board, cycle)) else panic("no copy was kept")
  path
}

test "a copy goes in the working folder, where a folder or a link takes a name" {
  io.make_folders("line")
  io.make_folders("link.before-reload-1")
  io.save("other.json", "someone's file")
  for (target, link) in [
    ("../plan.json", "line/link"),
    ("other.json", "link.before-reload-2"),
    ("missing.json", "link.before-reload-3"),
  ] {
    file_details.make_symlink(system.any_path(target), system.any_path(link))
  }

  var file = edited_plan("line/link")
  expect file.reload_at(50).display() == "./link.before-reload-4"
  expect io.read_text("other.json") == "someone's file" and not io.exists("missing.json")
}

test "three boards that reload at once each get a copy of their own" {
  opened = edited_plan("plan.json")
  paths = simulate(only: [], () => tasks.map([57, 58, 59], cycle => {
    var file = copy opened
    file.reload_at(cycle)
  }))

  expect paths.map(path => PlanFile.open(path).board.cycle) == [57, 58, 59]
}

test "on a failing disk, a reload either keeps the board through a power cut or doesn't happen" {
  var file = edited_plan("plan.json")
  shown = at_cycle(file.board, 50)
  kept = simulate(() => some(file.reload_at(50)) catch _ { none })
  Disk.restart(Sim.below(9))

  expect file.board.line.name == if kept is none { "Doors" } else { "Hoods" }
  if kept is some(path) { expect PlanFile.open(path).board == shown }
}
