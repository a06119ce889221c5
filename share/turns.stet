// How fast the line of questions moves.

pub const questions_per_stop = 3

// This is an estimate, since a stop passes over the questions that its village can't be offered.
pub fn stops_away(place_in_line: Int) -> Int { place_in_line.ceil_div(questions_per_stop) }

expect [1, 3, 4, 6, 7].map(stops_away) == [1, 1, 2, 2, 3]
