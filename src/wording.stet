// Phrases that the screen and the work sheets share.
import ./board { Cycle, Task }

pub fn line_speed(cycle: Cycle) -> Text {
  "a car every {cycle} s, {(3600.0 / F64(cycle)).to_fixed(1)} an hour"
}

// Lists tasks, each with the number of its station.
pub fn with_stations(tasks: [Task]) -> Text {
  tasks.map(task => "{task.name} ({task.station + 1})").join(", ")
}
