// Where each unanswered question is in line, as the public board tells it. Unlike the line that a
// stop goes down, this can't count an answer that's waiting for review, since that isn't public.
import ./access { PublicEntry }
import ./picking { Candidate }

// This has a place for each question that no public answer reaches, by the question's id.
pub type Places = Map<Int, Int>

// Questions with an answer are behind all of these, so they take up no place.
pub fn places(published: [PublicEntry]) -> Places {
  claim if have_own_ids(published) { are_right(result, published) }

  line = picking.in_turn(unanswered(published).map(as_candidate))
  prove every it in line {
    any asked in published {
      is_unanswered(asked, published) and it == as_candidate(asked)
    }
  }

  found = numbered(line)
  prove every a in published {
    every b in published {
      if have_own_ids(published) { are_in_turn(found, a, b, published) }
    }
  } by {
    if have_own_ids(published) and found.has(a.id) and found.has(b.id) {
      keeps_the_order(found, a, b, published, line)
    }
  }

  found
}

// Numbering a line that's sorted by wait puts any two of its questions in turn.
proof fn keeps_the_order(
  found: Places,
  a: PublicEntry,
  b: PublicEntry,
  published: [PublicEntry],
  line: [Candidate],
) {
  require line.has(as_candidate(a)) and line.has(as_candidate(b)) and are_numbered(found, line)
  require every it in line {
    found.has(it.id) and any asked in published { it == as_candidate(asked) }
  }

  require every i in 0..line.size {
    every j in 0..i { not picking.is_ahead(line[i], line[j]) }
  }

  require have_one_group_each(line)
  claim are_in_turn(found, a, b, published)
}

// A group gets the next number when its first question comes up.
fn numbered(line: [Candidate]) -> Places {
  claim every id: Int {
    result.has(id) == any it in line { it.id == id }
  }

  claim if have_one_group_each(line) { are_numbered(result, line) }

  var by_group = Map<Int, Int>(), by_question = Places()
  for done, next in line {
    invariant every id: Int {
      by_question.has(id) == any it in line[..done] { it.id == id }
    }

    invariant every group: Int {
      by_group.has(group) == any it in line[..done] { it.group == group }
    }

    invariant every _, place in by_group { 1 <= place <= by_group.size }
    invariant every place in 1..=by_group.size {
      any it in line[..done] { by_group.get(it.group) == place }
    }

    invariant every a, first in by_group {
      every b, second in by_group { (first == second) == (a == b) }
    }

    invariant every i in 0..done {
      every j in 0..done {
        if by_group[line[i].group] < by_group[line[j].group] {
          any k in 0..j { line[k].group == line[i].group }
        }
      }
    }

    invariant if have_one_group_each(line) {
      every it in line[..done] { by_question.get(it.id) == by_group.get(it.group) }
    }

    by_question[next.id] = by_group.get_or_insert(next.group, by_group.size + 1)
  }

  by_question
}

fn unanswered(published: [PublicEntry]) -> List<PublicEntry> {
  claim every it in result {
    any asked in published { identical(it, asked) } and is_unanswered(it, published)
  }

  claim every asked in published {
    if is_unanswered(asked, published) {
      any it in result { identical(it, asked) }
    }
  }

  answers = published.filter(it => it.kind is :answer(_)).group_by(it => it.group)
  prove every asked in published {
    (answers.get(asked.group)?.any(it => it.reaches(asked)) == true)
      == any it in published { it.reaches(asked) }
  }

  published.filter(asked => {
    asked.kind is :question and answers.get(asked.group)?.any(it => it.reaches(asked)) != true
  })
}

fn as_candidate(asked: PublicEntry) -> Candidate {
  Candidate { id: asked.id, group: asked.group, answer_count: 0, asked_at: asked.recorded_at }
}

// ## What the claims mean

// Only one set of places passes this.
pub spec fn are_right(places: Places, published: [PublicEntry]) -> Bool {
  every id: Int {
    places.has(id) == any it in published { it.id == id and is_unanswered(it, published) }
  }
    and has_no_gaps(places)
    and every a in published {
      every b in published { are_in_turn(places, a, b, published) }
    }
}

// Two share a place just if they're in one group. A lower place has a question that waited longer.
spec fn are_in_turn(
  places: Places,
  a: PublicEntry,
  b: PublicEntry,
  published: [PublicEntry],
) -> Bool {
  (some(first), some(second)) = (places.get(a.id), places.get(b.id)) else return true
  (first == second) == (a.group == b.group)
    and if first < second {
      any it in published { places.get(it.id) == first and has_waited_longer(it, b) }
    }
}

pub spec fn is_unanswered(asked: PublicEntry, published: [PublicEntry]) -> Bool {
  asked.kind is :question and every it in published { not it.reaches(asked) }
}

spec fn has_no_gaps(places: Places) -> Bool {
  every _, place in places {
    place >= 1 and every number in 1..place {
      any _, other in places { other == number }
    }
  }
}

spec fn has_waited_longer(a: PublicEntry, b: PublicEntry) -> Bool {
  a.recorded_at < b.recorded_at or (a.recorded_at == b.recorded_at and a.id < b.id)
}

pub spec fn have_own_ids(published: [PublicEntry]) -> Bool {
  every a in published {
    every b in published {
      if a.id == b.id { identical(a, b) }
    }
  }
}

spec fn have_one_group_each(line: [Candidate]) -> Bool {
  every a in line {
    every b in line {
      if a.id == b.id { a.group == b.group }
    }
  }
}

spec fn are_numbered(places: Places, line: [Candidate]) -> Bool {
  has_no_gaps(places) and every i in 0..line.size {
    every j in 0..line.size {
      (first, second) = (places[line[i].id], places[line[j].id])
      (first == second) == (line[i].group == line[j].group)
        and if first < second {
          any k in 0..j { line[k].group == line[i].group }
        }
    }
  }
}
