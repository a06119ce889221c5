// The curator's desk, where each entry is approved or declined.
import calls { Seen }
import server/backend { User }
import ../share/entry { Reason, Status }
import ../share/searching { Phrase, SearchText }
import ./access
import ./brief
import ./entries { Entry }
import ./groups
import ./links
import ./paging
import ./state { State }
import ./tour { Stop }

pub type Tray = waiting | approved | declined

// This is all that a decision depends on. It has the village, since that becomes public too.
// `question` is the one that the entry answers, if it's an answer.
pub data Submission { key id: Int, entry: Entry, stop: Stop, question: Entry?, is_set_aside: Bool }

pub data TrayPage { submissions: List<Submission>, paging: paging.Paging }

export query list(user: User, db: State, tray: Tray, search: SearchText, page: Int) -> TrayPage {
  access.check_is_curator(user)
  wanted = Phrase(search)
  var ids = ids_in(db, tray).filter(id => matches(submission(db, user, id), wanted))

  // Work is done in the order that it came, and looked back on from the newest.
  if tray is not :waiting { ids.reverse() }
  shown = paging.Paging(ids.size, page)
  TrayPage { submissions: shown.part_of(ids).map(id => submission(db, user, id)), paging: shown }
}

export query waiting_count(_user: User, db: State) -> Int { ids_in(db, :waiting).size }

export mutation approve(user: User, edit db: State, seen: Seen<Submission>) {
  claim if succeeds and links.are_whole(old db) { is_approved_as_seen(db, seen.value) }
  claim every other: Int {
    other == seen.value.id or db.entries.row(other) == (old db).entries.row(other)
  }

  claim identical(db.joins, (old db).joins)

  decide(edit db, user, seen, :approved)
  db.record_approval(seen.value.id)
}

spec fn is_approved_as_seen(db: State, seen: Submission) -> Bool {
  db.entries.row(seen.id) is some(saved)
    and saved.status is :approved
    and db.words.row(seen.id) is some(stored)
    and access.says(stored, seen.entry.words)
    and db.villages.row(brief.kept_listing(db, saved.village))?.place() == seen.stop.village.place
}

// This also takes down an entry that was approved, and separates it if it was joined.
export mutation decline(user: User, edit db: State, seen: Seen<Submission>, reason: Reason) {
  claim if succeeds { not brief.is_public(db, seen.value.id) }
  claim if succeeds { db.entries.row(seen.value.id)?.status == :declined(reason) }
  claim if succeeds and links.are_whole(old db) { brief.is_separating(old db, db, seen.value.id) }
  claim every other: Int {
    other == seen.value.id or db.entries.row(other) == (old db).entries.row(other)
  }

  decide(edit db, user, seen, :declined(reason))
  groups.leave_group(edit db, seen.value.id)
}

fn decide(edit db: State, user: User, seen: Seen<Submission>, status: Status) {
  access.check_is_curator(user)
  id = seen.value.id
  var saved = access.entry(db, user, id, :read)
  seen.check_unchanged(submission(db, user, id))
  saved.status = status
  db.entries.put(id, saved)
}

table tray_for(status: Status) -> Tray {
  :waiting     => :waiting
  :approved    => :approved
  :declined(_) => :declined
}

fn ids_in(db: State, tray: Tray) -> List<Int> {
  db.entries.all()
    .filter_map(row => if tray_for(row.value().status) == tray { some(row.key()) } else { none })
}

fn submission(db: State, user: User, id: Int) -> Submission {
  saved = access.entry(db, user, id, :read)
  Submission {
    id,
    entry: entries.listed(db, user, id).entry,
    stop: tour.described(db, user, saved.stop),
    question: match saved.kind {
      :question => none
      :answer(question) => entries.listed(db, user, question).entry
    },
    is_set_aside: db.is_set_aside(saved),
  }
}

fn matches(submitted: Submission, search: Phrase) -> Bool {
  words = submitted.entry.words
  search.is_in("{words.text} {words.speaker} {submitted.stop.village.place.name}")
}
