// Phrases that the screen and the work sheets share.
import ./board { Cycle }

pub fn line_speed(cycle: Cycle) -> Text {
  "a car every {cycle} s, {(3600.0 / F64(cycle)).to_fixed(1)} an hour"
}
