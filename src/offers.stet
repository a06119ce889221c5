// Which questions a village may be offered, and which three it gets.
import ./picking { Candidate }
import ./state { State }

pub fn may_offer(db: State, question: Int, village: Int) -> Bool {
  entry = db.entries.get(question) else return false
  entry.is_approved_question()
    and entry.village != village
    and not has_answered(db, village, question)
}

fn has_answered(db: State, village: Int, question: Int) -> Bool {
  db.entries.count_by(it => it.answered, (village, question)) > 0
}

fn candidate(db: State, id: Int) -> Candidate {
  entry = db.entries.get(id) else panic("only saved questions are candidates")
  answer_count = db.entries.count_by(it => it.counts_for, id)
  Candidate { id, answer_count, asked_at: entry.recorded_at }
}

pub fn whole_line(db: State) -> List<Candidate> {
  approved =
    db.entries.all().keys().filter(id => db.entries.get(id)?.is_approved_question() == true)
  picking.in_turn(approved.map(id => candidate(db, id)))
}

pub fn questions_for(db: State, village: Int) -> List<Int> {
  claim result.size <= 3
  claim every id in result { may_offer(db, id, village) }
  claim every i in 0..result.size {
    every j in 0..i { result[i] != result[j] }
  }

  // A question is only left out if three others have at least as much right to a turn.
  claim every other: Int {
    if may_offer(db, other, village) and not result.has(other) {
      result.size == 3 and every id in result {
        not picking.has_better_right(candidate(db, other), candidate(db, id))
      }
    }
  }

  allowed = db.entries.all().keys().filter(id => may_offer(db, id, village))
  candidates = allowed.map(id => candidate(db, id))
  prove every i in 0..allowed.size {
    every j in 0..i { allowed[i] != allowed[j] }
  }

  prove every id: Int {
    if may_offer(db, id, village) { allowed.has(id) }
  }

  prove every id in allowed { candidates.has(candidate(db, id)) }
  picking.pick(candidates).map(picked => picked.id)
}
