// Who may see and do what. Queries and mutations get their rows from these functions, and don't
// test the user themselves. One that takes a User is for the crew, since only they have accounts.
import calls
import time
import server/backend { User }
import server/private_rows { Private }
import ../share/entry { Words }
import ../share/geography { Place, Village }
import ./brief
import ./links
import ./reach { Origin }
import ./roles
import ./rows { EntryRow, Kind, StopRow, WordsRow }
import ./state { State }
import ./visibility

// ## The crew

pub fn check_is_curator(user: User) {
  if not roles.is_curator(user.role) { fail calls.forbidden("Only a curator can do that.") }
}

// `copies` are the listings that have been merged into this one.
pub data Listing { key id: Int, place: Place, copies: List<Place> }

pub fn listings(db: State, user: User) -> List<Listing> {
  db.villages.all().keys().filter(id => not db.merges.has(id)).map(id => listing(db, user, id))
}

pub fn listing(db: State, _user: User, id: Int) -> Listing {
  if db.merges.has(id) {
    fail calls.invalid("That listing has been merged into another.")
  }

  Listing {
    id,
    place: listed_place(db, id),
    copies: db.copies_of(id).map(it => listed_place(db, it)),
  }
}

// For a copy, this returns the village that it was merged into.
pub fn village(db: State, _user: User, id: Int) -> Village {
  kept = db.kept_listing(id)
  Village { id: kept, place: listed_place(db, kept) }
}

fn listed_place(db: State, id: Int) -> Place {
  db.villages.get(id)?.place() else fail calls.not_found("There's no such village.")
}

pub fn stop(db: State, _user: User, id: Int) -> StopRow {
  db.stops.get(id) else fail calls.not_found("There's no such stop.")
}

pub type EntryAction = read | correct | delete

// Returns why `user` may not do `action` to this entry, or none if they may. The lists ask this
// too, so the page offers only what the server would allow.
pub fn entry_refusal(user: User, saved: EntryRow, action: EntryAction) -> Str? {
  entry_rules(action, is_waiting: saved.status is :waiting, is_curator: roles.is_curator(user.role))
}

table entry_rules(action: EntryAction, is_waiting: Bool, is_curator: Bool) -> Str? {
  :read    | _     | _     => none
  _        | true  | _     => none
  :correct | false | true  => none
  :correct | false | false => "The curator has decided on this, so only a curator can correct it."
  :delete  | false | _     => "The curator has decided on this, so it can't be deleted."
}

pub fn entry(db: State, user: User, id: Int, action: EntryAction) -> EntryRow {
  saved = db.entries.get(id) else fail calls.not_found("That entry has been deleted.")
  if entry_refusal(user, saved, action) is some(reason) { fail calls.forbidden(reason) }
  saved
}

// ## The public

// An answer has its question's `group`.
pub data PublicEntry {
  id: Int,
  kind: Kind,
  group: Int,
  words: Words,
  village: Village,
  stop: Int,
  day: time.Date,
  recorded_at: Moment,
}

pub fn PublicEntry.reaches(self, asked: PublicEntry) -> Bool {
  @kind is :answer(_) and reach.reaches(@origin(), asked.origin())
}

fn PublicEntry.origin(self) -> Origin {
  Origin { group: @group, stop: @stop, village: @village.id }
}

// Returns all that the public may see, in the order that it was typed in.
pub fn published(db: State) -> List<PublicEntry> {
  claim every shown in result { brief.is_public(db, shown.id) and is_as_saved(db, shown) }
  claim every id: Int {
    if brief.is_public(db, id) {
      any shown in result { shown.id == id }
    }
  }

  claim every i in 0..result.size {
    every j in 0..i { result[j].id < result[i].id }
  }

  ids = db.entries.all().keys()
  prove every i in 0..ids.size {
    every j in 0..i { ids[j] < ids[i] }
  }

  listed = ids.filter_map(id => public_entry(db, id))
  prove every i in 0..listed.size {
    every j in 0..i { listed[j].id < listed[i].id }
  }

  prove every shown in listed { brief.is_public(db, shown.id) and is_as_saved(db, shown) }
  listed
}

pub spec fn is_as_saved(db: State, shown: PublicEntry) -> Bool {
  db.entries.row(shown.id) is some(saved)
    and db.words.row(shown.id) is some(stored)
    and db.villages.row(brief.kept_listing(db, saved.village)) is some(home)
    and db.stops.row(saved.stop) is some(stop)
    and identical(shown, PublicEntry {
      id: shown.id,
      kind: saved.kind,
      group: brief.origin_of(db, shown.id).group,
      words: unsealed(stored),
      village: Village {
        id: brief.kept_listing(db, saved.village),
        place: Place { name: home.name, district: home.district, position: home.position },
      },
      stop: saved.stop,
      day: stop.day,
      recorded_at: saved.recorded_at,
    })
}

pub inline fn public_entry(db: State, id: Int) -> PublicEntry? {
  claim (result is not none) == brief.is_public(db, id)
  claim if result is some(shown) { shown.id == id and is_as_saved(db, shown) }

  saved = try db.entries.get(id)
  kept = db.kept_listing(saved.village)
  prove if links.are_whole(db) {
    db.villages.has(kept) and db.words.has(id) and db.stops.has(saved.stop)
  }

  if saved.status is not :approved or db.is_set_aside(saved) { return none }
  if saved.kind is :answer(question) and db.entries.get(question)?.status != :approved {
    return none
  }

  home = db.villages.get(kept) else panic("a village is never deleted")
  PublicEntry {
    id,
    kind: saved.kind,
    group: db.origin_of(id).group,
    words: unsealed(db.words.get(id) else panic("an approved entry keeps its words")),
    village: Village { id: kept, place: home.place() },
    stop: saved.stop,
    day: db.stops.get(saved.stop)?.day else panic("a stop is never deleted"),
    recorded_at: saved.recorded_at,
  }
}

// ## Looking inside an entry's words

pub fn crew_words(db: State, _user: User, id: Int) -> Words {
  unsealed(db.words.get(id) else fail calls.not_found("That entry has been deleted."))
}

// This lets a rule compare two wordings without being given either.
pub fn is_same_text(a: Private<WordsRow>, b: Private<WordsRow>) -> Bool {
  unsealed(a).text == unsealed(b).text
}

pub fn has_visible_text(stored: Private<WordsRow>) -> Bool {
  visibility.is_visible(unsealed(stored).text)
}

fn unsealed(stored: Private<WordsRow>) -> Words {
  row = stored.read(private_rows.read_as(stored.owner)) else panic("its owner can read it")
  Words { text: row.text, speaker: row.speaker }
}

pub spec fn says(stored: Private<WordsRow>, words: Words) -> Bool { unsealed(stored) == words }

pub spec fn has_text(stored: Private<WordsRow>, text: Str) -> Bool { unsealed(stored).text == text }

// The rules and the code both look at words through these, so only this would notice a slip in one.
pub proof fn words_read_back(a: Words, b: Words) {
  claim unsealed(rows.sealed(a)) == a
  claim is_same_text(rows.sealed(a), rows.sealed(b)) == (a.text == b.text)
  claim has_visible_text(rows.sealed(a)) == visibility.is_visible(a.text)
}
