// What the server saves, and the rules that it follows. Rows are held in memory, and each change is
// synced to a log on disk before the reply is sent.
import server/members
import server/private_rows { Private }
import server/saved_state
import server/store
import ./brief
import ./links
import ./reach { Origin }
import ./roles { Role }
import ./rows {
  EntryIndexes, EntryRow, JoinIndexes, JoinRow, MergeIndexes, MergeRow, StopIndexes, StopRow,
  VillageIndexes, VillageRow, WordsRow,
}
import ./rules

// A form shows the message that follows each `where`.
pub type UserName = Text
  where not it.is_blank() and it.char_count() <= 100, "Enter a name of up to 100 characters."

pub type State {
  pub names: store.Table<Text, UserName> = store.Table(),  // by user id

  // The id of whoever last sent each unaccepted invitation, by the invitee's id. An invitation from
  // an earlier release has no row.
  pub inviters: store.Table<Text, Text> = store.Table(),

  pub villages: store.Table<Int, VillageRow, store.InMemory, VillageIndexes> = store.Table(),
  pub merges: store.Table<Int, MergeRow, store.InMemory, MergeIndexes> = store.Table(),

  // Stops are numbered in the order that they were opened.
  pub stops: store.Table<Int, StopRow, store.InMemory, StopIndexes> = store.Table(),
  pub entries: store.Table<Int, EntryRow, store.InMemory, EntryIndexes> = store.Table(),
  pub joins: store.Table<Int, JoinRow, store.InMemory, JoinIndexes> = store.Table(),

  // What was said is kept apart, by its entry's id, so that a query can't show it by mistake.
  pub words: store.Table<Int, Private<WordsRow>> = store.Table(),

  // A deleted entry's id isn't used again, since a screen may still show it.
  pub last_entry_id: Int = 0,

  // This is how a rule tells an approval from any other change that sets an entry's status.
  pub readonly last_approval: Approval = Approval {},
}

// `number` counts the approvals, so that an old one can't stand for a new one of the same entry.
pub data Approval { number: Int = 0, entry: Int = 0 }

pub State is store.Tables

pub proof fn new_state_is_whole() { claim links.are_whole(State {}) }

// Returns the listing that this one was merged into, or itself if it isn't a copy.
pub fn State.kept_listing(self, listing: Int) -> Int {
  claim result == brief.kept_listing(self, listing)

  @merges.get(listing)?.kept else listing
}

pub fn State.is_same_village(self, a: Int, b: Int) -> Bool {
  claim result == brief.is_same_village(self, a, b)

  @kept_listing(a) == @kept_listing(b)
}

pub fn State.copies_of(self, kept: Int) -> List<Int> {
  claim every id: Int { result.has(id) == (@merges.row(id)?.kept == kept) }

  @merges.all_with_key(it => it.kept, kept).keys()
}

pub fn State.listings_of(self, village: Int) -> List<Int> {
  claim every id: Int { result.has(id) == brief.is_same_village(self, id, village) }

  kept = @kept_listing(village)
  ([kept] + @copies_of(kept)).filter(id => @kept_listing(id) == kept)
}

fn State.stops_saved_as(self, listing: Int) -> List<Int> {
  claim every id: Int { result.has(id) == (@stops.row(id)?.village == listing) }

  @stops.all_with_key(it => it.village, listing).keys()
}

pub fn State.stops_at(self, village: Int) -> List<Int> {
  claim every id in result { brief.is_stop_at(self, id, village) }
  claim every id: Int {
    if brief.is_stop_at(self, id, village) { result.has(id) }
  }

  @listings_of(village).flat_map(listing => @stops_saved_as(listing))
}

pub fn State.latest_stop_at(self, village: Int) -> Int? {
  claim if result is some(latest) { brief.is_stop_at(self, latest, village) }
  claim every id: Int {
    if brief.is_stop_at(self, id, village) { result is some(latest) and id <= latest }
  }

  @stops_at(village).max()
}

// A merge can show that an answer is to its village's own question.
pub fn State.is_set_aside(self, entry: EntryRow) -> Bool {
  claim result == brief.is_set_aside(self, entry)

  entry.kind is :answer(question)
    and @entries.get(question) is some(asked)
    and @is_same_village(asked.village, entry.village)
}

pub fn State.was_offered(self, question: Int) -> Bool {
  claim result == brief.was_offered(self, question)

  @stops.count_by(it => it.question, question) > 0
}

// A group goes by the id of its first question. One that isn't joined is in a group of its own.
pub fn State.group_of(self, question: Int) -> Int {
  claim result == brief.group_of(self, question)

  @joins.get(question)?.first else question
}

// Returns all of a question's group, including the question.
pub fn State.members_with(self, question: Int) -> List<Int> {
  claim every id: Int { result.has(id) == brief.are_together(self, id, question) }

  first = @group_of(question)
  ([first] + @joins.all_with_key(it => it.first, first).keys()).filter(id => @group_of(id) == first)
}

pub fn State.is_joined(self, question: Int) -> Bool {
  claim result == brief.is_joined(self, question)

  @joins.has(question) or @joins.count_by(it => it.first, question) > 0
}

pub spec fn State.differs_only_in_joins(self, before: State) -> Bool {
  identical(self, State { ..before, joins: @joins })
}

pub fn State.origin_of(self, id: Int) -> Origin {
  claim @entries.row(id) is not none and result == brief.origin_of(self, id)

  entry = @entries.get(id) else panic("only a saved entry has an origin")
  question = if entry.kind is :answer(given_to) { given_to } else { id }
  Origin { group: @group_of(question), stop: entry.stop, village: @kept_listing(entry.village) }
}

// Only `review.approve` may call this, as main.stet claims.
pub fn State.record_approval(edit self, entry: Int) {
  @last_approval = Approval { number: @last_approval.number + 1, entry }
}

pub const database = saved_state.Database<State>.new()

// Users sign in with an email address that they've shown is theirs. Their session is in a cookie.
pub const store_options: saved_state.Options = saved_state.Options {
  members: members.Options {
    token_transport: :cookie,
    names: :confirmed_emails,
    // So that a curator who leaves can be removed by another.
    top_role: Role.curator.rank(),
  },
}

pub State is saved_state.Stored {
  keeps_members = true
  keeps_jobs = true
  staff_role = Role.curator.rank()  // The lowest rank for an export that takes `Staff`.

  // This runs after every change. If a rule is broken, nothing is saved. The rules are written out
  // in rules.stet, and a new one should take the first of these forms that it can:
  // 1. `keeps_rule`, and then `proved require`. It's checked on every change, and `stet prove`
  //    shows that no mutation can break it.
  // 2. `guard_rule`, and then a `proved require` under `skips_proof`. That's the same, for a proof
  //    that has to assume whole links, which `keeps_rule` has no way to say. The `if` only leaves
  //    out state.tests, which breaks the rules on purpose.
  // 3. `guard_rule` alone. It's checked but not proved, so README.md has to say that.
  fn rules(before: State, after: State, edit tx: saved_state.Tx) {
    // A new table won't compile until it's listed here, as a reminder to give it rules.
    State {
      names: _,
      inviters: _,
      villages: _,
      merges: _,
      stops: _,
      entries: _,
      joins: _,
      words: _,
      last_entry_id: _,
      last_approval: _,
    } = after

    is_curator = roles.is_curator(tx.role)

    // ## Accounts

    only_curators_name_others = tx.keeps_rule(
      "only a curator can set someone else's name",
      rules.only_curators_name_others(before, after, tx.user_id, is_curator),
    )
    proved require only_curators_name_others

    // A proof would have to know that this held before the change. But accounts are kept outside
    // the State, so `links.are_whole` can't say so.
    tx.guard_rule(
      "an invitation only lasts while its sender is a curator",
      rules.senders_are_curators(after, tx),
    )

    // ## Villages

    villages_stay = tx.keeps_rule(
      "only a curator corrects a village, and none is deleted",
      rules.villages_stay(before, after, is_curator),
    )
    proved require villages_stay

    villages_are_listed_once =
      tx.keeps_rule("a village is listed once", rules.villages_are_listed_once(before, after))
    proved require villages_are_listed_once

    merges_last = tx.keeps_rule(
      "only a curator merges listings, and they stay one village",
      rules.merges_last(before, after, is_curator),
    )
    proved require merges_last

    // Otherwise a village could be offered its own questions again. What's in brief.stet can't run,
    // so this is only proved.
    if not tx.skips_proof {
      proved require if links.are_whole(before) { brief.no_village_is_split(before, after) }
    }

    // ## Stops

    stops_are_fixed =
      tx.keeps_rule("a stop's questions stay fixed", rules.stops_are_fixed(before, after))
    proved require stops_are_fixed

    offers_are_fair = tx.keeps_rule(
      "a village is only offered others' approved questions that it hasn't answered",
      rules.offers_are_fair(before, after),
    )
    proved require offers_are_fair

    offers_respect_groups = tx.keeps_rule(
      "a stop gets no two from a group, and none from one that its village is in",
      rules.offers_respect_groups(before, after),
    )
    proved require offers_respect_groups

    offers_take_turns = tx.keeps_rule(
      "a stop gets the three questions whose turn it is",
      rules.offers_take_turns(before, after),
    )
    proved require offers_take_turns

    // These are the last three rules again, as brief.stet states them from the rows alone.
    if not tx.skips_proof {
      proved require brief.new_stops_get_right_offers(before, after)
    }

    // ## Entries

    entries_fit_their_stops = tx.keeps_rule(
      "an entry fits its stop, and stays with it",
      rules.entries_fit_their_stops(before, after),
    )
    proved require entries_fit_their_stops

    entries_start_out_waiting = tx.keeps_rule(
      "a new entry waits for review, whoever typed it",
      rules.entries_start_out_waiting(before, after),
    )
    proved require entries_start_out_waiting

    only_curators_decide = tx.keeps_rule(
      "only a curator decides on an entry, and then it's kept",
      rules.only_curators_decide(before, after, is_curator),
    )
    proved require only_curators_decide

    approvals_are_recorded = tx.keeps_rule(
      "an entry is approved only by a curator approving that entry",
      rules.approvals_are_recorded(before, after),
    )
    proved require approvals_are_recorded

    decided_words_stay = tx.keeps_rule(
      "only a curator corrects an entry that's been decided on",
      rules.decided_words_stay(before, after, is_curator),
    )
    proved require decided_words_stay

    offered_wording_is_fixed = tx.keeps_rule(
      "a question that a stop was offered keeps its wording",
      rules.offered_wording_is_fixed(before, after),
    )
    proved require offered_wording_is_fixed

    // ## Joined questions

    only_curators_join = tx.keeps_rule(
      "only a curator joins or separates questions",
      rules.only_curators_join(before, after, is_curator),
    )
    proved require only_curators_join

    joined_questions_are_approved = rules.joined_questions_are_approved(before, after)
    tx.guard_rule("only approved questions are joined", joined_questions_are_approved)

    joined_wording_is_fixed = rules.joined_wording_is_fixed(before, after)
    tx.guard_rule("a joined question keeps its wording", joined_wording_is_fixed)
    if not tx.skips_proof {
      proved require if links.are_whole(before) {
        joined_questions_are_approved and joined_wording_is_fixed
      }
    }

    // ## Blank text

    text_is_visible = tx.keeps_rule(
      "no name or entry is saved that shows as nothing",
      rules.names_are_visible(before, after) and rules.words_are_visible(before, after),
    )
    proved require text_is_visible
  }

  // A new build also runs this as it starts, with an empty `before`. So it covers rows from a
  // backup or from another release, which the rules never see. After that, the proof keeps the
  // links whole, and no change has to read every row.
  fn invariants(before: State, after: State, edit checks: saved_state.Checks) {
    is_linked = before.stops.size() > 0 or links.test_all(after)
    checks.guard_rule("every merge, join, stop and entry refers to rows that fit it", is_linked)
    proved require if links.are_whole(before) and is_linked and checks.have_passed() {
      links.are_whole(after)
    }
  }
}
