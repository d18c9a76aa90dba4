// Phrases that more than one module uses, so that they read the same everywhere.
import ./board { Cycle, Station, Task }

pub fn line_speed(cycle: Cycle) -> Text {
  "a car every {cycle} s, {(3600.0 / F64(cycle)).to_fixed(1)} an hour"
}

pub fn staffed(station: Station) -> Text {
  if station.worker is some(worker) { "{station.name} ({worker})" } else { station.name }
}

// Lists tasks, each with the number of its station.
pub fn with_stations(tasks: [Task]) -> Text {
  tasks.map(task => "{task.name} ({task.station + 1})").join(", ")
}

// Returns a phrase to go on the end of an answer, which is empty if nothing is pinned.
pub fn with_pins(tasks: [Task]) -> Text {
  count = tasks.count(task => task.is_pinned)
  if count == 0 { "" } else { " with {count.with_noun("task", "tasks")} pinned" }
}

pub const stopped_early = "The search for a balance stopped early, so a better one may exist."
