// Which questions a village may be offered, and which three it gets.
import ./brief
import ./picking { Candidate }
import ./reach { Origin }
import ./state { State }

pub fn whole_line(db: State) -> List<Candidate> {
  answers = counted_by_group(db)
  picking.in_turn(approved_questions(db).map(id => candidate(db, answers, id)))
}

pub fn questions_for(db: State, village: Int) -> List<Int> {
  claim brief.is_right_offer(db, village, result)

  (skipped, answers) = (groups_involving(db, village), counted_by_group(db))
  allowed = approved_questions(db).filter(id => not skipped.has(db.group_of(id)))
  picking.pick(allowed.map(id => candidate(db, answers, id))).map(it => it.id)
}

fn approved_questions(db: State) -> List<Int> {
  db.entries.all().keys().filter(id => db.entries.get(id)?.is_approved_question() == true)
}

// Returns the groups in which a village has asked or answered.
fn groups_involving(db: State, village: Int) -> Set<Int> {
  kept = db.kept_listing(village)
  origins = db.entries.all().keys().map(id => db.origin_of(id))
  Set.of(origins.filter(it => it.village == kept).map(it => it.group))
}

// Each group's answers are looked up once, since all of its members have to count them.
fn counted_by_group(db: State) -> Map<Int, List<Origin>> {
  counted = db.entries.all().keys().filter(id => is_counted(db, id))
  counted.map(id => db.origin_of(id)).group_by(it => it.group)
}

fn is_counted(db: State, id: Int) -> Bool {
  db.entries.get(id) is some(entry)
    and entry.kind is :answer(_)
    and entry.status is not :declined(_)
    and not db.is_set_aside(entry)
}

fn candidate(db: State, answers: Map<Int, List<Origin>>, id: Int) -> Candidate {
  entry = db.entries.get(id) else panic("only saved questions are candidates")
  asked = db.origin_of(id)
  answer_count = answers.get(asked.group)?.count(it => reach.reaches(it, asked)) else 0
  Candidate { id, group: asked.group, answer_count, asked_at: entry.recorded_at }
}
