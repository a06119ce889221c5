// Which questions a village may be offered, and which three it gets.
import ./brief
import ./picking { Candidate }
import ./state { State }

pub fn may_offer(db: State, question: Int, village: Int) -> Bool {
  claim result == brief.may_be_offered(db, question, village)

  entry = db.entries.get(question) else return false
  entry.is_approved_question()
    and not db.is_same_village(entry.village, village)
    and not has_answered(db, village, question)
}

fn has_answered(db: State, village: Int, question: Int) -> Bool {
  claim result == brief.has_answered(db, village, question)

  db.listings_of(village).any(id => db.entries.count_by(it => it.answered, (id, question)) > 0)
}

fn candidate(db: State, id: Int) -> Candidate {
  claim result.id == id and db.entries.row(id)?.recorded_at == result.asked_at
  claim result.answer_count == brief.answer_count(db, id)

  entry = db.entries.get(id) else panic("only saved questions are candidates")
  answers = db.entries.all_with_key(it => it.counts_for, id).values()
  answer_count = answers.count(it => not db.is_set_aside(it))
  Candidate { id, answer_count, asked_at: entry.recorded_at }
}

pub fn whole_line(db: State) -> List<Candidate> {
  approved =
    db.entries.all().keys().filter(id => db.entries.get(id)?.is_approved_question() == true)
  picking.in_turn(approved.map(id => candidate(db, id)))
}

pub fn questions_for(db: State, village: Int) -> List<Int> {
  claim brief.is_right_offer(db, village, result)

  allowed = db.entries.all().keys().filter(id => may_offer(db, id, village))
  candidates = allowed.map(id => candidate(db, id))
  prove every i in 0..allowed.size {
    every j in 0..i { allowed[i] != allowed[j] }
  }

  prove every id: Int {
    if may_offer(db, id, village) { allowed.has(id) }
  }

  prove every id in allowed { candidates.has(candidate(db, id)) }
  picked = picking.pick(candidates)
  prove every it in picked { it == candidate(db, it.id) }
  prove every other in allowed {
    picked.has(candidate(db, other)) or every it in picked { brief.goes_before(db, it.id, other) }
  }

  picked.map(it => it.id)
}
