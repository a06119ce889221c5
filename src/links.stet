// How the saved rows refer to each other. The public board follows these links, and panics at one
// that's broken. `State.invariants` proves that every change keeps them whole.
import ./brief
import ./rows { EntryRow, JoinRow, MergeRow, StopRow }
import ./state { State }

pub spec fn are_whole(db: State) -> Bool {
  every id: Int {
    (if db.merges.row(id) is some(merge) { merge_is_linked(db, id, merge) })
      and (if db.joins.row(id) is some(join) { join_is_linked(db, id, join) })
      and (if db.stops.row(id) is some(stop) { stop_is_linked(db, id, stop) })
      and (if db.entries.row(id) is some(entry) { entry_is_linked(db, id, entry) })
  }
}

// Each joined question leads straight to the first of its group.
pub spec fn joins_are_direct(db: State) -> Bool {
  every id: Int {
    if db.joins.row(id) is some(join) { join.first < id and db.joins.row(join.first) is none }
  }
}

pub proof fn answers_reach_their_own_questions(db: State, id: Int) {
  claim if are_whole(db)
      and db.entries.row(id) is some(answer)
      and answer.kind is :answer(question) {
    brief.reaches(db, answer, question) == not brief.is_set_aside(db, answer)
  }
}

// This reads every row, so it's only for a start.
pub fn test_all(db: State) -> Bool {
  claim result == are_whole(db)

  db.merges.all().to_list().all(((id, merge)) => merge_is_linked(db, id, merge))
    and db.joins.all().to_list().all(((id, join)) => join_is_linked(db, id, join))
    and db.stops.all().to_list().all(((id, stop)) => stop_is_linked(db, id, stop))
    and db.entries.all().to_list().all(((id, entry)) => entry_is_linked(db, id, entry))
}

fn merge_is_linked(db: State, id: Int, merge: MergeRow) -> Bool {
  db.villages.has(id) and db.villages.has(merge.kept) and not db.merges.has(merge.kept)
}

fn join_is_linked(db: State, id: Int, join: JoinRow) -> Bool {
  join.first < id
    and not db.joins.has(join.first)
    and db.entries.get(id)?.is_approved_question() == true
    and db.entries.get(join.first)?.is_approved_question() == true
}

// Its questions were asked by other listings at earlier stops, and may have been taken down since.
fn stop_is_linked(db: State, id: Int, stop: StopRow) -> Bool {
  id <= db.stops.size() and db.villages.has(stop.village) and stop.questions.all(question => {
    db.entries.get(question) is some(asked)
      and asked.kind is :question
      and asked.status is not :waiting
      and asked.village != stop.village
      and asked.stop < id
  })
}

fn entry_is_linked(db: State, id: Int, entry: EntryRow) -> Bool {
  stop = db.stops.get(entry.stop) else return false
  if entry.kind is :answer(question) and not stop.questions.has(question) { return false }
  entry.village == stop.village and db.words.has(id)
}
