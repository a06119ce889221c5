// Which questions a village may be offered, and which three it gets.
import ./brief
import ./picking { Candidate }
import ./reach { Origin }
import ./state { State }

pub fn whole_line(db: State) -> List<Candidate> {
  picking.in_turn(candidates(db, approved_questions(db)))
}

pub fn questions_for(db: State, village: Int) -> List<Int> {
  claim brief.is_right_offer(db, village, result)

  picking.pick(candidates(db, allowed_questions(db, village))).map(it => it.id)
}

fn approved_questions(db: State) -> List<Int> {
  claim every id: Int {
    result.has(id) == (db.entries.row(id)?.is_approved_question() == true)
  }

  db.entries.all().keys().filter(id => db.entries.get(id)?.is_approved_question() == true)
}

fn allowed_questions(db: State, village: Int) -> List<Int> {
  claim every id: Int { result.has(id) == brief.may_be_offered(db, id, village) }

  skipped = groups_involving(db, village)
  approved_questions(db).filter(id => not skipped.has(db.group_of(id)))
}

// Returns the groups in which a village has asked or answered.
fn groups_involving(db: State, village: Int) -> Set<Int> {
  claim every group: Int {
    result.has(group) == any id: Int {
      db.entries.row(id) is some(entry)
        and brief.is_same_village(db, entry.village, village)
        and brief.origin_of(db, id).group == group
    }
  }

  own = db.entries.all()
    .keys()
    .filter(id => db.entries.get(id) is some(entry) and db.is_same_village(entry.village, village))
  Set.of(own.map(id => db.origin_of(id).group))
}

// Each group's answers are looked up once, since all of its members have to count them.
fn candidates(db: State, questions: [Int]) -> List<Candidate> {
  proved require every id in questions { db.entries.row(id)?.kind == :question }
  claim result.size == questions.size
  claim every i, it in result { it.id == questions[i] and is_as_saved(db, it) }

  by_group = find_counted_origins(db).group_by(it => it.group)
  questions.map(id => candidate(db, by_group, id))
}

spec fn is_as_saved(db: State, it: Candidate) -> Bool {
  db.entries.row(it.id)?.recorded_at == it.asked_at
    and it.group == brief.group_of(db, it.id)
    and it.answer_count == brief.answer_count(db, it.id)
}

fn candidate(db: State, by_group: Map<Int, List<Origin>>, id: Int) -> Candidate {
  proved require db.entries.row(id)?.kind == :question
  proved require every group: Int {
    (by_group.get(group) else []) == counted_origins(db).filter(it => it.group == group)
  }

  claim result.id == id and is_as_saved(db, result)

  entry = db.entries.get(id) else panic("only saved questions are candidates")
  asked = db.origin_of(id)
  answer_count = by_group.get(asked.group)?.count(it => reach.reaches(it, asked)) else 0
  prove answer_count == counted_origins(db).count(it => reach.reaches(it, asked))
  proof counts_agree(db, id)
  Candidate { id, group: asked.group, answer_count, asked_at: entry.recorded_at }
}

// Returns where each answer that counts was given, whichever questions it reaches.
fn find_counted_origins(db: State) -> List<Origin> {
  claim result == counted_origins(db)

  ids = db.entries.all().keys()
  prove ids == db.entries.entries().map(it => it.0)
  counted = ids.filter(id => is_counted(db, id))
  counted.map(id => db.origin_of(id))
}

fn is_counted(db: State, id: Int) -> Bool {
  db.entries.get(id) is some(entry)
    and entry.kind is :answer(_)
    and entry.status is not :declined(_)
    and not db.is_set_aside(entry)
}

spec fn counted_origins(db: State) -> [Origin] {
  db.entries.entries()
    .map(it => it.0)
    .filter(id => is_counted(db, id))
    .map(id => brief.origin_of(db, id))
}

proof fn counts_agree(db: State, question: Int) {
  require db.entries.row(question)?.kind == :question
  claim counted_origins(db).count(it => reach.reaches(it, brief.origin_of(db, question)))
    == brief.answer_count(db, question)

  prove every id: Int {
    brief.counts_for(db, id, question)
      == (is_counted(db, id)
        and reach.reaches(brief.origin_of(db, id), brief.origin_of(db, question)))
  }
}
