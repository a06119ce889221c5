// Opening a stop, and what a guide sees there.
import fields
import time
import server/backend { Now, User }
import ../share/geography { Village }
import ./access
import ./brief
import ./entries { ListedEntry }
import ./links
import ./offers
import ./reach { Origin }
import ./rows { EntryRow, Kind, StopRow }
import ./state { State }

pub data Stop { key id: Int, village: Village, day: time.Date }

// `answers` are those that were given at this stop. `also_reaches` has the villages that one would
// reach, apart from the one that asked. `answered_at` is the first earlier stop at which this
// village answered the question or another of its group, which a merge or a join can bring about.
pub data Offer {
  question: ListedEntry,
  asked_at: Stop,
  answers: List<ListedEntry>,
  also_reaches: List<Village>,
  answered_at: Int?,
}

pub data StopDetail {
  stop: Stop,
  offers: List<Offer>,
  own_questions: List<ListedEntry>,
  return_visit: Int?,  // the stop that takes this village's entries now, if it isn't this one
  is_newest: Bool,
}

pub data StopSummary {
  id: Int,
  village: Text,
  district: Text,
  day: time.Date,
  answers: Int,
  questions: Int,
  waiting: Int,
}

pub StopSummary is fields.Fields

// What would happen if a stop were opened at a village now.
pub data Preview { village: Text, question_count: Int, is_open_today: Bool, last_visit: Stop? }

export query list(user: User, db: State) -> List<StopSummary> {
  db.stops.all().keys().map(id => summary(db, user, id))
}

fn summary(db: State, user: User, id: Int) -> StopSummary {
  stop = described(db, user, id)
  recorded = db.entries.all_with_key(it => it.stop, id).values()
  StopSummary {
    id,
    village: stop.village.place.name,
    district: stop.village.place.district,
    day: stop.day,
    answers: recorded.count(it => it.kind is :answer(_) and not db.is_set_aside(it)),
    questions: recorded.count(it => it.kind is :question),
    waiting: recorded.count(it => it.status is :waiting),
  }
}

export query preview(user: User, db: State, now: Now, village: Int) -> Preview {
  Preview {
    village: access.village(db, user, village).place.name,
    question_count: offers.questions_for(db, village).size,
    is_open_today: stop_on(db, village, day_in_india(now)) is not none,
    last_visit: db.latest_stop_at(village).map(id => described(db, user, id)),
  }
}

// India has one time zone, and no summer time.
fn day_in_india(now: Moment) -> time.Date { time.date(now + 5h + 30m) }

// Returns the stop's id. If two guides open the same village, they both get the same stop.
export mutation open(user: User, edit db: State, now: Now, village: Int) -> Int {
  claim if links.are_whole(old db) { succeeds == (old db).villages.has(village) }
  claim if succeeds { brief.is_stop_at(db, result, village) }

  // Opening a village again on the same day can't get it other questions.
  claim if succeeds and (old db).latest_stop_at(village) is some(latest) {
    (result == latest) == ((old db).stops.row(latest)?.day == day_in_india(now))
  }

  claim if succeeds { db.stops.row(result)?.day == day_in_india(now) }

  _ = access.village(db, user, village)
  day = day_in_india(now)
  if stop_on(db, village, day) is some(opened) { return opened }

  id = db.stops.size() + 1
  db.stops.insert(id, StopRow { village, day, questions: offers.questions_for(db, village) })
  id
}

fn stop_on(db: State, village: Int, day: time.Date) -> Int? {
  latest = try db.latest_stop_at(village)
  if db.stops.get(latest)?.day == day { latest } else { none }
}

export query detail(user: User, db: State, id: Int) -> StopDetail {
  // The rules are about the saved stop, so that's what the guide has to be sent.
  claim if succeeds {
    db.stops.row(id) is some(opened)
      and result.offers.map(it => it.question.entry.id) == opened.questions
  }

  claim if succeeds {
    every it in result.offers {
      brief.is_right_warning(db, id, it.question.entry.id, it.answered_at)
    }
  }

  saved = access.stop(db, user, id)
  latest = db.latest_stop_at(saved.village)
  StopDetail {
    stop: described(db, user, id),
    offers: saved.questions.map(question => Offer {
      question: entries.listed(db, user, question),
      asked_at: described(db, user, access.entry(db, user, question, :read).stop),
      answers: entries_at(db, user, id, :answer(question)),
      also_reaches: others_reached(db, id, saved.village, question)
        .map(it => access.village(db, user, it)),
      answered_at: first_answered_at(db, id, saved.village, question),
    }),
    own_questions: entries_at(db, user, id, :question),
    return_visit: if latest == id { none } else { latest },
    is_newest: id == db.stops.size(),
  }
}

fn first_answered_at(db: State, stop: Int, village: Int, question: Int) -> Int? {
  claim if db.stops.row(stop)?.village == village {
    brief.is_right_warning(db, stop, question, result)
  }

  db.stops_at(village).filter(it => it < stop and has_answer_to_group(db, it, question)).min()
}

fn has_answer_to_group(db: State, stop: Int, question: Int) -> Bool {
  claim every village: Int {
    if brief.is_stop_at(db, stop, village) {
      result == brief.answered_at(db, stop, village, question)
    }
  }

  db.entries.all_with_key(it => it.stop, stop).keys().any(id => {
    db.entries.get(id) is some(entry)
      and entry.kind is :answer(given_to)
      and db.group_of(given_to) == db.group_of(question)
      and not db.is_set_aside(entry)
  })
}

fn others_reached(db: State, stop: Int, village: Int, question: Int) -> List<Int> {
  spec given = EntryRow {
    kind: :answer(question),
    stop,
    village,
    recorded_at: Moment.epoch(),
    status: :waiting,
  }

  claim if links.are_whole(db)
      and db.entries.row(question) is some(first)
      and first.kind is :question {
    every kept: Int {
      result.has(kept)
        == (kept != brief.kept_listing(db, first.village) and any id: Int {
          brief.reaches(db, given, id) and brief.origin_of(db, id).village == kept
        })
    }
  }

  asked = db.origin_of(question)
  answer = Origin { group: asked.group, stop, village: db.kept_listing(village) }
  if answer.village == asked.village { return [] }  // The answer would be set aside.

  members = db.members_with(question)
  reached = members.map(id => db.origin_of(id)).filter(it => reach.reaches(answer, it))
  prove every id in members { db.entries.row(id) is not none }
  prove if links.are_whole(db) and db.entries.row(question)?.kind == :question {
    every id in members { db.entries.row(id)?.kind == :question }
  }

  prove if links.are_whole(db) and db.entries.row(question)?.kind == :question {
    every id: Int {
      brief.reaches(db, given, id)
        == (members.has(id) and reach.reaches(answer, brief.origin_of(db, id)))
    }
  }

  prove every id in members {
    if reach.reaches(answer, brief.origin_of(db, id)) { reached.has(brief.origin_of(db, id)) }
  }

  prove every it in reached {
    reach.reaches(answer, it) and any id in members { it == brief.origin_of(db, id) }
  }

  villages = Map.of(reached, it => (it.village, it)).keys()
  prove every kept: Int {
    villages.has(kept) == any it in reached { it.village == kept }
  }

  villages.filter(it => it != asked.village)
}

pub fn described(db: State, user: User, id: Int) -> Stop {
  saved = access.stop(db, user, id)
  Stop { id, village: access.village(db, user, saved.village), day: saved.day }
}

fn entries_at(db: State, user: User, stop: Int, kind: Kind) -> List<ListedEntry> {
  ids = db.entries.all_with_key(it => it.stop, stop).keys()
  ids.filter(id => db.entries.get(id)?.kind == kind).map(id => entries.listed(db, user, id))
}
