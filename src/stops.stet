// The crew's calls about stops. Opening one is done here, tour.stet lists them, and cards.stet
// works out what a stop's screen says of each question.
import time
import server/backend { Now, User }
import ./access
import ./brief
import ./cards { Offer }
import ./entries { ListedEntry }
import ./links
import ./offers
import ./rows { StopRow }
import ./state { State }
import ./tour { Stop, StopSummary }

// ## Opening a stop

// What would happen if a stop were opened at a village now.
pub data Preview { village: Text, question_count: Int, is_open_today: Bool, last_visit: Stop? }

export query preview(user: User, db: State, now: Now, village: Int) -> Preview {
  Preview {
    village: access.village(db, user, village).place.name,
    question_count: offers.questions_for(db, village).size,
    is_open_today: stop_on(db, village, day_in_india(now)) is not none,
    last_visit: db.latest_stop_at(village).map(id => tour.described(db, user, id)),
  }
}

// India has one time zone, and no summer time.
fn day_in_india(now: Moment) -> time.Date { time.date(now + 5h + 30m) }

// Returns the stop's id. If two guides open the same village, they both get the same stop.
export mutation open(user: User, edit db: State, now: Now, village: Int) -> Int {
  claim if links.are_whole(old db) { succeeds == (old db).villages.has(village) }
  claim if succeeds { brief.is_stop_at(db, result, village) }

  // Opening a village again on the same day can't get it other questions.
  claim if succeeds and (old db).latest_stop_at(village) is some(latest) {
    (result == latest) == ((old db).stops.row(latest)?.day == day_in_india(now))
  }

  claim if succeeds { db.stops.row(result)?.day == day_in_india(now) }

  _ = access.village(db, user, village)
  day = day_in_india(now)
  if stop_on(db, village, day) is some(opened) { return opened }

  id = db.stops.size() + 1
  db.stops.insert(id, StopRow { village, day, questions: offers.questions_for(db, village) })
  id
}

fn stop_on(db: State, village: Int, day: time.Date) -> Int? {
  latest = try db.latest_stop_at(village)
  if db.stops.get(latest)?.day == day { latest } else { none }
}

// ## Looking at stops

export query list(user: User, db: State) -> List<StopSummary> { tour.summaries(db, user) }

pub data StopDetail {
  stop: Stop,
  offers: List<Offer>,
  own_questions: List<ListedEntry>,
  return_visit: Int?,  // the stop that takes this village's entries now, if it isn't this one
  is_newest: Bool,
}

export query detail(user: User, db: State, id: Int) -> StopDetail {
  // The rules are about the saved stop, so that's what the guide has to be sent.
  claim if succeeds {
    db.stops.row(id) is some(opened)
      and result.offers.map(it => it.question.entry.id) == opened.questions
  }

  claim if succeeds {
    every it in result.offers {
      brief.is_right_warning(db, id, it.question.entry.id, it.answered_at)
    }
  }

  saved = access.stop(db, user, id)
  latest = db.latest_stop_at(saved.village)
  StopDetail {
    stop: tour.described(db, user, id),
    offers: saved.questions.map(question => cards.offer(db, user, id, saved.village, question)),
    own_questions: entries.listed_at(db, user, id, :question),
    return_visit: if latest == id { none } else { latest },
    is_newest: id == db.stops.size(),
  }
}
