// The brief's rules, for claims to compare the code with. These read only the saved rows. They use
// no index and call none of the code that they judge, so one slip can't change both.
import ./reach { Origin }
import ./rows { EntryRow }
import ./state { State }

// ## A village, under any of its names

pub spec fn kept_listing(db: State, listing: Int) -> Int {
  db.merges.row(listing)?.kept else listing
}

pub spec fn is_same_village(db: State, a: Int, b: Int) -> Bool {
  kept_listing(db, a) == kept_listing(db, b)
}

pub spec fn no_village_is_split(before: State, after: State) -> Bool {
  every id: Int { is_same_village(after, id, kept_listing(before, id)) }
}

pub spec fn is_stop_at(db: State, id: Int, village: Int) -> Bool {
  db.stops.row(id) is some(stop) and is_same_village(db, stop.village, village)
}

// It's an answer that turned out to be to its village's own question.
pub spec fn is_set_aside(db: State, entry: EntryRow) -> Bool {
  entry.kind is :answer(question)
    and db.entries.row(question) is some(asked)
    and is_same_village(db, asked.village, entry.village)
}

// ## Joined questions

pub spec fn group_of(db: State, question: Int) -> Int {
  db.joins.row(question)?.first else question
}

// A question is together with itself.
pub spec fn are_together(db: State, a: Int, b: Int) -> Bool { group_of(db, a) == group_of(db, b) }

pub spec fn is_joined(db: State, question: Int) -> Bool {
  db.joins.row(question) is not none or any id: Int { db.joins.row(id)?.first == question }
}

// The groups of `a` and `b` were two, and are now one. Every other is as it was.
pub spec fn is_joining(before: State, after: State, a: Int, b: Int) -> Bool {
  not are_together(before, a, b) and every x: Int {
    every y: Int {
      are_together(after, x, y)
        == (are_together(before, x, y)
          or (are_together(before, x, a) and are_together(before, y, b))
          or (are_together(before, x, b) and are_together(before, y, a)))
    }
  }
}

// The question is now alone, and any others are together just if they were.
pub spec fn is_separating(before: State, after: State, question: Int) -> Bool {
  every x: Int {
    every y: Int {
      are_together(after, x, y)
        == (x == y or (are_together(before, x, y) and x != question and y != question))
    }
  }
}

pub spec fn origin_of(db: State, id: Int) -> Origin {
  entry = db.entries.row(id) else return Origin { group: id, stop: 0, village: 0 }
  question = if entry.kind is :answer(given_to) { given_to } else { id }
  Origin {
    group: group_of(db, question),
    stop: entry.stop,
    village: kept_listing(db, entry.village),
  }
}

// links.stet proves that this includes the question that the answer was given to.
pub spec fn reaches(db: State, answer: EntryRow, question: Int) -> Bool {
  answer.kind is :answer(given_to)
    and not is_set_aside(db, answer)
    and are_together(db, given_to, question)
    and db.entries.row(question) is some(asked)
    and asked.stop < answer.stop
    and not is_same_village(db, asked.village, answer.village)
}

// ## The questions that a stop gets

pub spec fn has_asked(db: State, village: Int, question: Int) -> Bool {
  db.entries.row(question) is some(entry)
    and entry.kind is :question
    and is_same_village(db, entry.village, village)
}

// An answer that the curator declined was still given.
pub spec fn has_answered(db: State, village: Int, question: Int) -> Bool {
  any id: Int {
    db.entries.row(id) is some(entry)
      and entry.kind == :answer(question)
      and is_same_village(db, entry.village, village)
  }
}

pub spec fn may_be_offered(db: State, question: Int, village: Int) -> Bool {
  entry = db.entries.row(question) else return false
  entry.kind is :question and entry.status is :approved and every member: Int {
    if are_together(db, member, question) {
      not has_asked(db, village, member) and not has_answered(db, village, member)
    }
  }
}

pub spec fn counts_for(db: State, id: Int, question: Int) -> Bool {
  db.entries.row(id) is some(entry)
    and entry.status is not :declined(_)
    and reaches(db, entry, question)
}

pub spec fn counted_answers(db: State, question: Int) -> [Int] {
  db.entries.entries().map(it => it.0).filter(id => counts_for(db, id, question))
}

pub spec fn answer_count(db: State, question: Int) -> Int { counted_answers(db, question).size }

// Fewest answers come first, and then the longest wait.
pub spec fn goes_before(db: State, a: Int, b: Int) -> Bool {
  (some(first), some(second)) = (db.entries.row(a), db.entries.row(b)) else return false
  if answer_count(db, a) != answer_count(db, b) { return answer_count(db, a) < answer_count(db, b) }
  if first.recorded_at != second.recorded_at { return first.recorded_at < second.recorded_at }
  a < b
}

// Only one list passes this, for a given village and state.
pub spec fn is_right_offer(db: State, village: Int, questions: [Int]) -> Bool {
  questions.size <= 3
    and every id in questions { may_be_offered(db, id, village) }
    and every i in 0..questions.size {
      every j in 0..i {
        goes_before(db, questions[j], questions[i])
          and not are_together(db, questions[j], questions[i])
      }
    }
    and every other: Int {
      if may_be_offered(db, other, village) and not questions.has(other) {
        (questions.size == 3 and every id in questions { goes_before(db, id, other) })
          or any id in questions { goes_before(db, id, other) and are_together(db, id, other) }
      }
    }
}

pub spec fn new_stops_get_right_offers(before: State, after: State) -> Bool {
  every id: Int {
    if before.stops.row(id) is none and after.stops.row(id) is some(stop) {
      is_right_offer(before, stop.village, stop.questions)
    }
  }
}

pub spec fn was_offered(db: State, question: Int) -> Bool {
  any id: Int {
    db.stops.row(id) is some(stop) and stop.questions.has(question)
  }
}

// ## What a stop's card says

// At this stop, the village answered the question or another of its group.
pub spec fn answered_at(db: State, stop: Int, village: Int, question: Int) -> Bool {
  is_stop_at(db, stop, village) and any id: Int {
    db.entries.row(id) is some(entry)
      and entry.stop == stop
      and entry.kind is :answer(given_to)
      and are_together(db, given_to, question)
      and not is_set_aside(db, entry)
  }
}

// `named` is the first earlier stop at which this stop's village answered, or none if there's none.
pub spec fn is_right_warning(db: State, stop: Int, question: Int, named: Int?) -> Bool {
  village = db.stops.row(stop)?.village else return false
  (if named is some(first) { first < stop and answered_at(db, first, village, question) })
    and every earlier: Int {
      if earlier < stop and answered_at(db, earlier, village, question) {
        named is some(first) and first <= earlier
      }
    }
}

// An answer that this village gave at this stop would reach a question of `other`, which isn't the
// village that asked.
pub spec fn would_also_reach(
  db: State,
  stop: Int,
  village: Int,
  question: Int,
  other: Int,
) -> Bool {
  answer = EntryRow {
    kind: :answer(question),
    stop,
    village,
    recorded_at: Moment.epoch(),
    status: :waiting,
  }

  other != origin_of(db, question).village and any id: Int {
    reaches(db, answer, id) and origin_of(db, id).village == other
  }
}

// ## What's public

// An answer is only public while its question is.
pub spec fn is_public(db: State, id: Int) -> Bool {
  saved = db.entries.row(id) else return false
  match saved.kind {
    :question => saved.status == :approved
    :answer(question) => saved.status == :approved
      and db.entries.row(question)?.status == :approved
      and not is_set_aside(db, saved)
  }
}
