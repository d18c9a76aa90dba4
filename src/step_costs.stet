// How many steps each piece of a search's work counts for. A search stops by its steps and not by
// the clock, so that the same board always gets the same proposal.
//
// Each cost is a rough estimate of that work's time, at under a nanosecond a step. It has a fixed
// part, a part for each item that's looped over, or both, so that a limit on steps takes about as
// long on any shape of line.
//
// Changing any of these can change a proposal, since they decide when the two methods trade turns
// and where a search stops. So does counting one more or less often.

// These are counted in search.stet.

pub fn counting_moves(tasks: Size) -> Int { 4 * tasks }

pub fn checking_for_a_light_load(models: Size) -> Int { 5 + models }

pub fn looking_up_a_trial(models: Size) -> Int { 20 + 2 * models }

pub fn running_and_storing_a_trial(cars: Size) -> Int { 200 + 2 * cars }

// These are counted in exhaustive.stet.

pub fn adding_up_loads(tasks: Size, stations: Size, models: Size) -> Int {
  (tasks + stations) * (15 + models)
}

// This covers the pass up the line too, which follows the same links from their other ends.
pub fn narrowing_by_order(prerequisites: Size) -> Int { 4 * prerequisites }

pub const trying_a_station = 2

pub fn sorting_times(tasks: Size, models: Size) -> Int { models * (50 + 15 * tasks) }

// These are counted in annealing.stet.

pub fn adjusting_weights(stations: Size) -> Int { 3 * stations }

pub const choosing_a_change = 40

pub fn finding_reach(prerequisites: Size, dependents: Size) -> Int {
  2 * (prerequisites + dependents)
}

pub fn moving_a_task(models: Size) -> Int { 30 + 2 * models }

pub fn updating_missing(missing_stations: Size) -> Int { missing_stations }
