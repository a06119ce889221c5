// Joining questions that ask the same thing into a group, and separating them again.
import calls { Seen }
import server/backend { User }
import server/store
import ./access
import ./rows { JoinIndexes, JoinRow }
import ./state { State }

pub data Member { key id: Int, text: Text, village: Text, district: Text }

// A question that a curator has chosen, and all of its group.
pub data Side { question: Int, members: List<Member> }

// This is all that the confirmation of a join shows.
pub data Join { first: Side, second: Side }

// Returns the members of each group. An approved question that isn't joined is a group of one.
export query list(user: User, db: State) -> List<List<Member>> {
  access.check_is_curator(user)
  db.entries.all()
    .keys()
    .filter(id => db.entries.get(id)?.is_approved_question() == true and not db.joins.has(id))
    .map(id => side(db, user, id).members)
}

export mutation join(user: User, edit db: State, seen: Seen<Join>) {
  access.check_is_curator(user)
  (a, b) = (seen.value.first.question, seen.value.second.question)
  if a == b {
    fail calls.invalid("A question can't be joined with itself.")
  }

  current = Join { first: side(db, user, a), second: side(db, user, b) }
  if db.group_of(a) == db.group_of(b) { fail calls.invalid("Those two are already joined.") }
  seen.check_unchanged(current)

  members = db.members_with(a) + db.members_with(b)
  gather(edit db.joins, members)
}

export mutation separate(user: User, edit db: State, question: Int) {
  access.check_is_curator(user)
  if not db.is_joined(question) {
    fail calls.invalid("That question isn't joined with another.")
  }

  leave_group(edit db, question)
}

// The rest of its group stay together.
pub fn leave_group(edit db: State, question: Int) {
  rest = db.members_with(question).filter(id => id != question)
  db.joins.remove(question)
  gather(edit db.joins, rest)
}

// Makes one group of these questions.
fn gather(edit joins: store.Table<Int, JoinRow, store.InMemory, JoinIndexes>, members: [Int]) {
  first = members.min() else return
  for id in members {
    if id == first { joins.remove(id) } else { joins.put(id, JoinRow { first }) }
  }
}

fn side(db: State, user: User, question: Int) -> Side {
  if not access.entry(db, user, question, :read).is_approved_question() {
    fail calls.invalid("Only approved questions can be joined.")
  }

  Side { question, members: db.members_with(question).map(id => member(db, user, id)) }
}

fn member(db: State, user: User, id: Int) -> Member {
  home = access.village(db, user, access.entry(db, user, id, :read).village).place
  Member {
    id,
    text: access.crew_words(db, user, id).text,
    village: home.name,
    district: home.district,
  }
}
