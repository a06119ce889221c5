// Shows the crew the line that questions wait in.
import fields
import server/backend { Now, User }
import ./access
import ./offers
import ./state { State }

pub data WaitingQuestion {
  id: Int,
  turn: Int,
  text: Text,
  village: Text,
  answers: Int,
  days_waited: Int,
  times_offered: Int,
}

pub WaitingQuestion is fields.Fields

export query list(user: User, db: State, now: Now) -> List<WaitingQuestion> {
  var questions = List<WaitingQuestion>()
  for ahead, candidate in offers.whole_line(db) {
    id = candidate.id
    questions.push(WaitingQuestion {
      id,
      turn: ahead + 1,
      text: access.crew_words(db, user, id).text,
      village: access.village(db, user, access.entry(db, user, id, :read).village).place.name,
      answers: candidate.answer_count,
      days_waited: (now - candidate.asked_at).ms() / 24h.ms(),
      times_offered: db.stops.count_by(it => it.question, id),
    })
  }

  questions
}
