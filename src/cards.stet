// What a stop's screen says of each question that the stop was offered.
import server/backend { User }
import ../share/geography { Village }
import ./access
import ./brief
import ./entries { ListedEntry }
import ./links
import ./reach { Origin }
import ./state { State }
import ./tour { Stop }

// `answers` are those that were given at this stop. `also_reaches` has the villages that one would
// reach, apart from the one that asked. `answered_at` is the first earlier stop at which this
// village answered the question or another of its group, which a merge or a join can bring about.
pub data Offer {
  question: ListedEntry,
  asked_at: Stop,
  answers: List<ListedEntry>,
  also_reaches: List<Village>,
  answered_at: Int?,
}

// `village` is the stop's.
pub fn offer(db: State, user: User, stop: Int, village: Int, question: Int) -> Offer {
  Offer {
    question: entries.listed(db, user, question),
    asked_at: tour.described(db, user, access.entry(db, user, question, :read).stop),
    answers: entries.listed_at(db, user, stop, :answer(question)),
    also_reaches: others_reached(db, stop, village, question)
      .map(it => access.village(db, user, it)),
    answered_at: first_answered_at(db, stop, village, question),
  }
}

// ## Whether the village has answered before

fn first_answered_at(db: State, stop: Int, village: Int, question: Int) -> Int? {
  claim if db.stops.row(stop)?.village == village {
    brief.is_right_warning(db, stop, question, result)
  }

  db.stops_at(village).filter(it => it < stop and has_answer_to_group(db, it, question)).min()
}

fn has_answer_to_group(db: State, stop: Int, question: Int) -> Bool {
  claim every village: Int {
    if brief.is_stop_at(db, stop, village) {
      result == brief.answered_at(db, stop, village, question)
    }
  }

  db.entries.all_with_key(it => it.stop, stop).keys().any(id => {
    db.entries.get(id) is some(entry)
      and entry.kind is :answer(given_to)
      and db.group_of(given_to) == db.group_of(question)
      and not db.is_set_aside(entry)
  })
}

// ## Which villages an answer would reach

fn others_reached(db: State, stop: Int, village: Int, question: Int) -> List<Int> {
  claim if links.are_whole(db) and db.entries.row(question)?.kind == :question {
    every kept: Int {
      result.has(kept) == brief.would_also_reach(db, stop, village, question, kept)
    }
  }

  asked = db.origin_of(question)
  answer = Origin { group: asked.group, stop, village: db.kept_listing(village) }
  if answer.village == asked.village { return [] }  // The answer would be set aside.

  members = db.members_with(question)
  reached = members.map(id => db.origin_of(id)).filter(it => reach.reaches(answer, it))

  // The proof needs both steps, to find the saved question behind each village.
  prove if links.are_whole(db) {
    every id in members { id == question or db.entries.row(id)?.kind == :question }
  }

  prove every it in reached {
    reach.reaches(answer, it) and any id in members { it == brief.origin_of(db, id) }
  }

  villages_of(reached).filter(it => it != asked.village)
}

// Returns each village once.
fn villages_of(origins: [Origin]) -> List<Int> {
  claim every kept: Int {
    result.has(kept) == any it in origins { it.village == kept }
  }

  Map.of(origins, it => (it.village, it)).keys()
}
