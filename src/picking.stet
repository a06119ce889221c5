// The order in which questions get their turn: fewest answers first, and then the longest wait.

pub const questions_per_stop = 3

pub data Candidate { id: Int, answer_count: Int, asked_at: Moment }

// This is the brief's rule, for claims to compare the code with.
pub spec fn has_better_right(a: Candidate, b: Candidate) -> Bool {
  a.answer_count < b.answer_count or (a.answer_count == b.answer_count and a.asked_at < b.asked_at)
}

pub spec fn is_ahead(a: Candidate, b: Candidate) -> Bool {
  has_better_right(a, b) or (not has_better_right(b, a) and a.id < b.id)
}

pub spec fn has_no_repeats(line: [Candidate]) -> Bool {
  every i in 0..line.size {
    every j in 0..i { line[i].id != line[j].id }
  }
}

// Of two that were typed in at the same instant, the one that was saved first has the lower id.
pub fn in_turn(candidates: [Candidate]) -> List<Candidate> {
  candidates.sorted_by(it => (it.answer_count, it.asked_at, it.id))
}

pub fn pick(candidates: [Candidate]) -> List<Candidate> {
  claim result.size == min(candidates.size, 3)
  claim every picked in result { candidates.has(picked) }
  claim if has_no_repeats(candidates) { has_no_repeats(result) }

  // No question is passed over for one that has less right to a turn.
  claim every other in candidates {
    result.has(other)
      or (result.size == 3 and every picked in result { not has_better_right(other, picked) })
  }

  // The same, with ties settled, and of the order of those that are picked.
  claim every i in 0..result.size {
    every j in 0..i { not is_ahead(result[i], result[j]) }
  }

  claim every other in candidates {
    result.has(other) or every picked in result { not is_ahead(other, picked) }
  }

  var line = in_turn(candidates)
  line.truncate(questions_per_stop)
  line
}
