// The order in which questions get their turn: fewest answers first, and then the longest wait.
import ../share/turns { questions_per_stop }

pub data Candidate { id: Int, group: Int, answer_count: Int, asked_at: Moment }

// This is the brief's rule, for claims to compare the code with.
pub spec fn has_better_right(a: Candidate, b: Candidate) -> Bool {
  a.answer_count < b.answer_count or (a.answer_count == b.answer_count and a.asked_at < b.asked_at)
}

pub spec fn is_ahead(a: Candidate, b: Candidate) -> Bool {
  has_better_right(a, b) or (not has_better_right(b, a) and a.id < b.id)
}

// It was picked, or else passed over for three that aren't behind it, or for one such from its
// group.
pub spec fn has_had_its_turn(other: Candidate, picked: [Candidate]) -> Bool {
  (picked.size == 3 and every it in picked { not is_ahead(other, it) })
    or any it in picked { it.group == other.group and not is_ahead(other, it) }
}

// Of two that were typed in at the same instant, the one that was saved first has the lower id.
pub fn in_turn(candidates: [Candidate]) -> List<Candidate> {
  candidates.sorted_by(it => (it.answer_count, it.asked_at, it.id))
}

// Goes down the line, and skips a question if it has already taken one from that group.
pub fn pick(candidates: [Candidate]) -> List<Candidate> {
  claim result.size <= 3
  claim every picked in result { candidates.has(picked) }
  claim every i in 0..result.size {
    every j in 0..i {
      result[i].group != result[j].group and not is_ahead(result[i], result[j])
    }
  }

  claim every other in candidates { has_had_its_turn(other, result) }

  var picked = List<Candidate>()
  line = in_turn(candidates)
  for done, next in line {
    invariant picked.size <= 3
    invariant every it in picked {
      every i in done..line.size { not is_ahead(line[i], it) }
    }

    invariant every other in line[..done] { has_had_its_turn(other, picked) }

    if picked.size < questions_per_stop and not picked.any(it => it.group == next.group) {
      picked.push(next)
    }
  }

  picked
}
