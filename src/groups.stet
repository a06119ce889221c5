// Joining questions that ask the same thing into a group, and separating them again.
import calls { Seen }
import server/backend { User }
import server/store
import ./access
import ./brief
import ./links
import ./rows { JoinIndexes, JoinRow }
import ./state { State }

pub data Member { key id: Int, text: Text, village: Text, district: Text }

// A question that a curator has chosen, and all of its group.
pub data Side { question: Int, members: List<Member> }

// This is all that the confirmation of a join shows.
pub data Join { first: Side, second: Side }

// Returns the members of each group. An approved question that isn't joined is a group of one.
export query list(user: User, db: State) -> List<List<Member>> {
  access.check_is_curator(user)
  db.entries.all()
    .keys()
    .filter(id => db.entries.get(id)?.is_approved_question() == true and not db.joins.has(id))
    .map(id => side(db, user, id).members)
}

export mutation join(user: User, edit db: State, seen: Seen<Join>) {
  claim changes_only_groups(old db, db)
  claim if succeeds {
    is_as_seen(old db, seen.value.first) and is_as_seen(old db, seen.value.second)
  }

  claim if succeeds and links.are_whole(old db) {
    brief.is_joining(old db, db, seen.value.first.question, seen.value.second.question)
  }

  access.check_is_curator(user)
  (a, b) = (seen.value.first.question, seen.value.second.question)
  if a == b {
    fail calls.invalid("A question can't be joined with itself.")
  }

  current = Join { first: side(db, user, a), second: side(db, user, b) }
  if db.group_of(a) == db.group_of(b) { fail calls.invalid("Those two are already joined.") }
  seen.check_unchanged(current)

  members = db.members_with(a) + db.members_with(b)
  gather(edit db.joins, members)

  // The proof needs this step: no third group went by the id that the new one takes.
  spec first = members.min() else a
  prove if links.are_whole(old db) {
    every id: Int {
      if brief.group_of(old db, id) == first { members.has(id) }
    }
  }
}

export mutation separate(user: User, edit db: State, question: Int) {
  claim changes_only_groups(old db, db)
  claim if succeeds and links.are_whole(old db) { brief.is_separating(old db, db, question) }

  access.check_is_curator(user)
  if not db.is_joined(question) {
    fail calls.invalid("That question isn't joined with another.")
  }

  leave_group(edit db, question)
}

spec fn changes_only_groups(before: State, after: State) -> Bool {
  after.differs_only_in_joins(before)
    and every id: Int { brief.is_public(after, id) == brief.is_public(before, id) }
}

spec fn is_as_seen(db: State, seen: Side) -> Bool {
  every id: Int {
    brief.are_together(db, id, seen.question) == any shown in seen.members { shown.id == id }
  } and every shown in seen.members { is_shown_as_saved(db, shown) }
}

spec fn is_shown_as_saved(db: State, shown: Member) -> Bool {
  db.entries.row(shown.id) is some(saved)
    and db.words.row(shown.id) is some(stored)
    and db.villages.row(brief.kept_listing(db, saved.village)) is some(home)
    and access.has_text(stored, shown.text)
    and home.name == shown.village
    and home.district == shown.district
}

// The rest of its group stay together.
pub fn leave_group(edit db: State, question: Int) {
  claim db.differs_only_in_joins(old db)
  claim if links.joins_are_direct(old db) { brief.is_separating(old db, db, question) }
  claim if links.joins_are_direct(old db) {
    links.joins_are_direct(db) and every id: Int {
      if db.joins.row(id) is some(join) {
        id != question
          and join.first != question
          and brief.is_joined(old db, id)
          and brief.is_joined(old db, join.first)
      }
    }
  }

  rest = db.members_with(question).filter(id => id != question)
  prove every id: Int {
    rest.has(id) == (id != question and brief.are_together(db, id, question))
  }

  db.joins.remove(question)
  gather(edit db.joins, rest)
  spec first = rest.min() else question
  prove every id: Int {
    brief.group_of(db, id)
      == if id == question { id } else if rest.has(id) { first } else { brief.group_of(old db, id) }
  }
}

// Makes one group of these questions.
fn gather(edit joins: store.Table<Int, JoinRow, store.InMemory, JoinIndexes>, members: [Int]) {
  claim every id: Int {
    if not members.has(id) { joins.row(id) == (old joins).row(id) }
  }

  claim if members.min() is some(lowest) {
    every id in members {
      joins.row(id) == if id == lowest { none } else { some(JoinRow { first: lowest }) }
    }
  }

  first = members.min() else return
  for done, member in members {
    invariant every id: Int {
      joins.row(id)
        == if not members[..done].has(id) {
          (old joins).row(id)
        } else if id == first {
          none
        } else {
          some(JoinRow { first })
        }
    }

    if member == first { joins.remove(member) } else { joins.put(member, JoinRow { first }) }
  }
}

fn side(db: State, user: User, question: Int) -> Side {
  claim if succeeds { result.question == question and is_as_seen(db, result) }
  claim if succeeds { db.entries.row(question)?.is_approved_question() == true }

  if not access.entry(db, user, question, :read).is_approved_question() {
    fail calls.invalid("Only approved questions can be joined.")
  }

  Side { question, members: db.members_with(question).map(id => member_for(db, user, id)) }
}

fn member_for(db: State, user: User, id: Int) -> Member {
  claim if succeeds { result.id == id and is_shown_as_saved(db, result) }

  home = access.village(db, user, access.entry(db, user, id, :read).village).place
  Member {
    id,
    text: access.crew_words(db, user, id).text,
    village: home.name,
    district: home.district,
  }
}
