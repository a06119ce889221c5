// Shows the crew the line that questions wait in.
import fields
import server/backend { Now, User }
import ./access
import ./offers
import ./state { State }

// Questions that are joined have the same `group`, which counts from 1.
pub data WaitingQuestion {
  id: Int,
  turn: Int,
  text: Text,
  village: Text,
  group: Int?,
  answers: Int,
  days_waited: Int,
  times_offered: Int,
}

pub WaitingQuestion is fields.Fields

export query list(user: User, db: State, now: Now) -> List<WaitingQuestion> {
  groups = db.joins.all().values().map(it => it.first).sorted()
  var numbers = Map<Int, Int>()
  for group in groups { _ = numbers.get_or_insert(group, numbers.size + 1) }

  var questions = List<WaitingQuestion>()
  for ahead, candidate in offers.whole_line(db) {
    id = candidate.id
    questions.push(WaitingQuestion {
      id,
      turn: ahead + 1,
      text: access.crew_words(db, user, id).text,
      village: access.village(db, user, access.entry(db, user, id, :read).village).place.name,
      group: numbers.get(candidate.group),
      answers: candidate.answer_count,
      days_waited: (now - candidate.asked_at).ms() / 24h.ms(),
      times_offered: db.stops.count_by(it => it.question, id),
    })
  }

  questions
}
