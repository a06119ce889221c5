// Typing in, correcting and deleting questions and answers.
import calls { Edit, Seen }
import server/backend { Now, User }
import ../share/entry { Status, Words }
import ./access
import ./brief
import ./rows { EntryRow, Kind }
import ./state { State }
import ./visibility { blank_entry_message, is_visible }

// An entry as someone saw it. The page passes this back, so that nobody acts on words that have
// changed since.
pub data Entry { key id: Int, words: Words, status: Status }

pub data ListedEntry { entry: Entry, may_correct: Bool, may_delete: Bool, is_set_aside: Bool }

pub fn listed(db: State, user: User, id: Int) -> ListedEntry {
  saved = access.entry(db, user, id, :read)
  ListedEntry {
    entry: Entry { id, words: access.crew_words(db, user, id), status: saved.status },
    may_correct: access.entry_refusal(user, saved, :correct) is none,
    may_delete: access.entry_refusal(user, saved, :delete) is none,
    is_set_aside: db.is_set_aside(saved),
  }
}

pub fn listed_at(db: State, user: User, stop: Int, kind: Kind) -> List<ListedEntry> {
  ids = db.entries.all_with_key(it => it.stop, stop).keys()
  ids.filter(id => db.entries.get(id)?.kind == kind).map(id => listed(db, user, id))
}

export mutation ask(user: User, edit db: State, now: Now, stop: Int, words: Words) -> Int {
  add(edit db, user, now, stop, :question, words)
}

export mutation answer(
  user: User,
  edit db: State,
  now: Now,
  stop: Int,
  question: Int,
  words: Words,
) -> Int {
  opened = access.stop(db, user, stop)
  if not opened.questions.has(question) {
    fail calls.invalid("That isn't one of this stop's questions.")
  }

  asked = access.entry(db, user, question, :read)
  if not asked.is_approved_question() {
    fail calls.invalid("The curator has taken this question down, so it takes no more answers.")
  }

  if db.is_same_village(asked.village, opened.village) {
    fail calls.invalid("This is the village's own question, so it takes no more answers here.")
  }

  add(edit db, user, now, stop, :answer(question), words)
}

fn add(edit db: State, user: User, now: Moment, stop: Int, kind: Kind, words: Words) -> Int {
  check_is_visible(words)
  village = access.stop(db, user, stop).village
  if db.latest_stop_at(village) != stop {
    fail calls.invalid("The bus has been back to this village since. Add this to its latest stop.")
  }

  id = db.last_entry_id + 1
  db.last_entry_id = id
  db.entries.insert(id, EntryRow { kind, stop, village, recorded_at: now, status: :waiting })
  db.words.insert(id, rows.sealed(words))
  id
}

fn check_is_visible(words: Words) {
  if not is_visible(words.text) { fail calls.invalid(blank_entry_message, field: "text") }
}

export mutation correct(user: User, edit db: State, id: Int, change: Edit<Words>) -> Words {
  // A correction approves nothing, even when it's a curator's.
  claim every entry_id: Int { db.entries.row(entry_id) == (old db).entries.row(entry_id) }

  _ = access.entry(db, user, id, :correct)
  saved = access.crew_words(db, user, id)
  words = change.over(saved)
  match why_wording_is_fixed(db, id) {
    // An earlier release may have saved this wording blank. It can't be mended, so checking it
    // would only stop the speaker from being corrected.
    some(reason) => if words.text != saved.text { fail calls.invalid(reason) }
    none => check_is_visible(words)
  }

  db.words.put(id, rows.sealed(words))
  words
}

fn why_wording_is_fixed(db: State, id: Int) -> Literal? {
  claim (result is none) == (not brief.was_offered(db, id) and not brief.is_joined(db, id))

  if db.was_offered(id) {
    "A stop has been offered this question, so its wording is fixed. You can still change who asked it."
  } else if db.is_joined(id) {
    "This question is joined with another, so its wording is fixed. You can still change who asked it."
  } else {
    none
  }
}

export mutation delete(user: User, edit db: State, seen: Seen<Entry>) {
  id = seen.value.id
  _ = access.entry(db, user, id, :delete)
  seen.check_unchanged(listed(db, user, id).entry)
  if db.was_offered(id) { panic("a question is only offered once it's approved") }
  db.entries.remove(id)
  db.words.remove(id)
}
