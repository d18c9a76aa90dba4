// The board: a line's stations, and the tasks that are divided among them. This module knows
// nothing about files or the screen.

// Names go on the screen and on paper, where a control character would spoil the layout.
pub type Name = Text
  where not it.is_blank() and it.chars.all(char => not char.is_unsafe_to_print()),
    "can't be blank, or have a control character"

// No real line comes near this limit, which keeps the arithmetic from overflowing.
pub type Meters = Decimal(2) where 0.01 <= it <= 10_000

pub data Station { name: Name, worker: Name?, length: Meters, fixed_tools: List<Name> }

// The facts about an assembly line that don't change when it's balanced.
pub data Line { name: Name, stations: List<Station> } where stations.size > 0
