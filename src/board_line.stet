// Where each unanswered question is in line, as the public board tells it. Unlike the line that a
// stop goes down, this can't count an answer that's waiting for review, since that isn't public.
import ./access { PublicEntry }
import ./picking { Candidate }

// This has a place for each question that no public answer reaches, by the question's id.
pub type Places = Map<Int, Int>

// Questions with an answer are behind all of these, so they take up no place.
pub fn places(published: [PublicEntry]) -> Places {
  var by_group = Map<Int, Int>(), by_question = Places()
  for next in picking.in_turn(unanswered(published)) {
    by_question[next.id] = by_group.get_or_insert(next.group, by_group.size + 1)
  }

  by_question
}

fn unanswered(published: [PublicEntry]) -> List<Candidate> {
  answers = published.filter(it => it.kind is :answer(_)).group_by(it => it.group)
  published
    .filter(asked => {
      asked.kind is :question and answers.get(asked.group)?.any(it => it.reaches(asked)) != true
    })
    .map(it => Candidate { id: it.id, group: it.group, answer_count: 0, asked_at: it.recorded_at })
}
