// Which questions a village may be offered, and which three it gets.
import ./brief
import ./picking { Candidate }
import ./state { State }

pub fn may_offer(db: State, question: Int, village: Int) -> Bool {
  claim result == brief.may_be_offered(db, question, village)

  entry = db.entries.get(question) else return false
  entry.is_approved_question()
    and not db.is_same_village(entry.village, village)
    and not has_answered(db, village, question)
}

fn has_answered(db: State, village: Int, question: Int) -> Bool {
  claim result == brief.has_answered(db, village, question)

  db.listings_of(village).any(listing => has_answered_as(db, listing, question))
}

fn has_answered_as(db: State, listing: Int, question: Int) -> Bool {
  claim result == any id: Int {
    db.entries.row(id) is some(entry)
      and entry.kind == :answer(question)
      and entry.village == listing
  }

  db.entries.count_by(it => it.answered, (listing, question)) > 0
}

fn candidate(db: State, id: Int) -> Candidate {
  claim result.id == id and db.entries.row(id)?.recorded_at == result.asked_at
  claim result.answer_count == brief.answer_count(db, id)

  entry = db.entries.get(id) else panic("only saved questions are candidates")
  Candidate { id, answer_count: answer_count(db, id), asked_at: entry.recorded_at }
}

fn answer_count(db: State, question: Int) -> Int {
  claim result == brief.answer_count(db, question)

  ids = db.entries.all_with_key(it => it.counts_for, question).keys()
  counted = ids.filter(id => db.entries.get(id) is some(answer) and not db.is_set_aside(answer))
  prove every id: Int { counted.has(id) == brief.counts_for(db, id, question) }
  prove every id: Int {
    brief.counted_answers(db, question).has(id) == brief.counts_for(db, id, question)
  }

  proof same_members_sorted(counted, brief.counted_answers(db, question), (a, b) => a < b)
  counted.size
}

pub fn whole_line(db: State) -> List<Candidate> {
  approved =
    db.entries.all().keys().filter(id => db.entries.get(id)?.is_approved_question() == true)
  picking.in_turn(approved.map(id => candidate(db, id)))
}

pub fn questions_for(db: State, village: Int) -> List<Int> {
  claim brief.is_right_offer(db, village, result)

  allowed = db.entries.all().keys().filter(id => may_offer(db, id, village))
  candidates = allowed.map(id => candidate(db, id))
  prove every i in 0..allowed.size {
    every j in 0..i { allowed[i] != allowed[j] }
  }

  prove every id: Int {
    if may_offer(db, id, village) { allowed.has(id) }
  }

  prove every id in allowed { candidates.has(candidate(db, id)) }
  picked = picking.pick(candidates)
  prove every it in picked { it == candidate(db, it.id) }
  prove every other in allowed {
    picked.has(candidate(db, other)) or every it in picked { brief.goes_before(db, it.id, other) }
  }

  picked.map(it => it.id)
}
