// Proves that no reply of the public board depends on anything that isn't approved, and that saved
// rows can't make it panic. Nothing calls this code.
import server/backend { User }
import server/store
import ../share/geography
import ../share/searching { SearchText }
import ./access
import ./board { Overview, QuestionDetail, QuestionPage, VillageLine, VillagePage }
import ./board_line { Places }
import ./brief
import ./journeys
import ./links
import ./state { State }

// These are all the queries that visitors may call. access.tests fails if there's another.
pub type Query =
  | overview
  | questions(search: SearchText, page: Int)
  | question(id: Int)
  | villages
  | village(id: Int)

type Reply =
  | overview(Overview)
  | questions(QuestionPage)
  | question(QuestionDetail)
  | villages(List<VillageLine>)
  | village(VillagePage)

type Outcome<E> = replied(Reply) | refused(E)

fn reply_to(query: Query, user: User?, db: State) -> Reply {
  match query {
    :overview => :overview(board.overview(user, db))
    :questions(search, page) => :questions(board.questions(user, db, search, page))
    :question(id) => :question(board.question(user, db, id))
    :villages => :villages(board.villages(user, db))
    :village(id) => :village(board.village(user, db, id))
  }
}

fn outcome<E>(reply: fn() -> Reply fails E) -> Outcome<E> {
  :replied(reply() catch refusal { return :refused(refusal) })
}

// ## Reach

// The claims about journeys and totals rest on `PublicEntry.reaches`, so this ties that to the
// brief.
pub proof fn public_answers_reach_as_the_brief_says(
  db: State,
  answer: access.PublicEntry,
  asked: access.PublicEntry,
) {
  require access.is_as_saved(db, answer) and brief.is_public(db, answer.id)
  require access.is_as_saved(db, asked) and asked.kind is :question

  claim db.entries.row(answer.id) is some(saved)
    and answer.reaches(asked) == brief.reaches(db, saved, asked.id)
}

// ## Places in line

pub proof fn places_are_right(db: State) {
  claim board_line.are_right(board_line.places(board.on_board(db)), board.on_board(db))

  prove board_line.have_own_ids(access.published(db))
  prove board_line.have_own_ids(board.on_board(db))
}

// Nobody is told to wait for an answer that's on the page, or left to wait with no place.
pub proof fn a_journey_has_a_place_or_an_answer(
  db: State,
  asked: access.PublicEntry,
  journey: journeys.Journey,
) {
  require asked.kind is :question and any it in board.on_board(db) { identical(it, asked) }
  require journeys.is_journey_of(journey, asked, board.on_board(db))
  claim board_line.places(board.on_board(db)).has(asked.id) == journey.halts.is_empty()

  places_are_right(db)
  prove board_line.have_own_ids(access.published(db))
  prove board_line.have_own_ids(board.on_board(db))
  prove journey.halts.is_empty() == board_line.is_unanswered(asked, board.on_board(db))
}

// ## Privacy

// The two have the same public entries, with the same words, villages, days and groups, typed in at
// the same times, and the same ids lead to those villages. They may differ in anything else, such
// as what a copy was called.
spec fn differ_only_in_private(a: State, b: State) -> Bool {
  every id: Int {
    brief.is_public(a, id) == brief.is_public(b, id)
      and if brief.is_public(a, id) and a.entries.row(id) is some(entry) {
        kept = brief.kept_listing(a, entry.village)
        identical(b.entries.row(id), some(entry))
          and brief.origin_of(a, id).group == brief.origin_of(b, id).group
          and identical(a.words.row(id), b.words.row(id))
          and identical(a.villages.row(kept), b.villages.row(kept))
          and a.stops.row(entry.stop)?.day == b.stops.row(entry.stop)?.day
          and every listing: Int {
            (brief.kept_listing(a, listing) == kept) == (brief.kept_listing(b, listing) == kept)
          }
      }
  }
}

pub fn private_rows_change_no_reply(
  a: State,
  b: State,
  user: User?,
  query: Query,
) -> ProofOnly<Bool> fails nothing {
  proved require differ_only_in_private(a, b)
  claim result

  (first, second) = (access.published(a), access.published(b))
  prove every shown in first {
    any other in second { identical(shown, other) }
  }

  prove every shown in second {
    any other in first { identical(shown, other) }
  }

  proof same_members_sorted(first, second, (x, y) => x.id < y.id)
  from_a = outcome(() => reply_to(query, user, a))
  from_b = outcome(() => reply_to(query, user, b))

  // The search is quicker and steadier with one query at a time.
  prove if query is :overview { identical(from_a, from_b) }
  prove if query is :villages { identical(from_a, from_b) }
  prove if query is :question(_) { identical(from_a, from_b) }
  prove if query is :questions(_, _) { identical(from_a, from_b) }
  prove if query is :village(_) { identical(from_a, from_b) }
  proof_only(identical(from_a, from_b))
}

// ## Panics

// Only a sum that overflows, the store itself, and the trigonometry are left unproved. The other
// functions in this list are covered below.
pub fn no_query_panics(db: State, user: User?, query: Query) {
  claim never panics except [
    access.public_entry,
    journeys.of,
    geography.km_between,
    prelude.Slice.sum,
    store.panic_too_many_rows,
    store.panic_key_has_wrong_type,
  ]

  _ = reply_to(query, user, db)
}

pub fn no_entry_panics(db: State, id: Int) {
  proved require links.are_whole(db)
  claim never panics

  _ = access.public_entry(db, id)
}

pub fn no_journey_panics(
  asked: access.PublicEntry,
  in_order: [access.PublicEntry],
  places: Places,
) {
  claim never panics except [geography.km_between]

  _ = journeys.of(asked, in_order, places)
}
