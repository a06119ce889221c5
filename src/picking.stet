// The order in which questions get their turn: fewest answers first, and then the longest wait.

pub const questions_per_stop = 3

pub data Candidate { id: Int, group: Int, answer_count: Int, asked_at: Moment }

// This is the brief's rule, for claims to compare the code with.
pub spec fn has_better_right(a: Candidate, b: Candidate) -> Bool {
  a.answer_count < b.answer_count or (a.answer_count == b.answer_count and a.asked_at < b.asked_at)
}

pub spec fn is_ahead(a: Candidate, b: Candidate) -> Bool {
  has_better_right(a, b) or (not has_better_right(b, a) and a.id < b.id)
}

// Of two that were typed in at the same instant, the one that was saved first has the lower id.
pub fn in_turn(candidates: [Candidate]) -> List<Candidate> {
  candidates.sorted_by(it => (it.answer_count, it.asked_at, it.id))
}

// Goes down the line, and skips a question if it has already taken one from that group.
pub fn pick(candidates: [Candidate]) -> List<Candidate> {
  claim result.size <= 3
  claim every picked in result { candidates.has(picked) }
  claim every i in 0..result.size {
    every j in 0..i {
      result[i].group != result[j].group and not is_ahead(result[i], result[j])
    }
  }

  // A question is only passed over for three that have as much right to a turn, or for one from its
  // own group that has.
  claim every other in candidates {
    (result.size == 3 and every picked in result { not is_ahead(other, picked) })
      or any picked in result { picked.group == other.group and not is_ahead(other, picked) }
  }

  var picked = List<Candidate>()
  for next in in_turn(candidates) {
    if picked.size < questions_per_stop and not picked.any(it => it.group == next.group) {
      picked.push(next)
    }
  }

  picked
}
