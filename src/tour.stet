// The stops so far, as the crew's screens show them.
import fields
import time
import server/backend { User }
import ../share/geography { Village }
import ./access
import ./state { State }

pub data Stop { key id: Int, village: Village, day: time.Date }

pub fn described(db: State, user: User, id: Int) -> Stop {
  saved = access.stop(db, user, id)
  Stop { id, village: access.village(db, user, saved.village), day: saved.day }
}

pub data StopSummary {
  id: Int,
  village: Text,
  district: Text,
  day: time.Date,
  answers: Int,
  questions: Int,
  waiting: Int,
}

pub StopSummary is fields.Fields

pub fn summaries(db: State, user: User) -> List<StopSummary> {
  db.stops.all().keys().map(id => summary(db, user, id))
}

fn summary(db: State, user: User, id: Int) -> StopSummary {
  stop = described(db, user, id)
  recorded = db.entries.all_with_key(it => it.stop, id).values()
  StopSummary {
    id,
    village: stop.village.place.name,
    district: stop.village.place.district,
    day: stop.day,
    answers: recorded.count(it => it.kind is :answer(_) and not db.is_set_aside(it)),
    questions: recorded.count(it => it.kind is :question),
    waiting: recorded.count(it => it.status is :waiting),
  }
}
