// Each of these says whether a change keeps one of the rules that `State.rules` lists.
import server/saved_state { Tx }
import ./access
import ./brief
import ./offers
import ./roles
import ./rows { EntryRow }
import ./state { Approval, State }
import ./visibility { is_visible }

// ## Accounts

pub fn only_curators_name_others(
  before: State,
  after: State,
  user_id: Str,
  is_curator: Bool,
) -> Bool {
  after.names.all_changes(before.names, (id, _, _) => is_curator or id == user_id)
}

// This reads every row, since the change may only have been to a sender's account.
pub fn senders_are_curators(after: State, tx: Tx) -> Bool {
  after.inviters.all().values().all(id => {
    tx.members.get(id) is some(sender) and roles.is_curator(sender.role) and not sender.disabled
  })
}

// ## Villages

// A copy is left as it was, so that its name stays taken.
pub fn villages_stay(before: State, after: State, is_curator: Bool) -> Bool {
  after.villages.all_changes(before.villages, (id, old_village, new_village) => {
    old_village is none or (is_curator and new_village is not none and not before.merges.has(id))
  })
}

// This reads the rows, and not the index that villages.stet asks.
pub fn villages_are_listed_once(before: State, after: State) -> Bool {
  after.villages.all_changes(before.villages, (id, old_village, new_village) => {
    name = new_village?.name_key() else return true
    old_village?.name_key() == name or after.villages.all().to_list().all(((other, it)) => {
      other == id or it.name_key() != name or after.merges.get(other)?.kept == id
    })
  })
}

// A copy leads straight to a listing that isn't one, so it has to move when that's merged in turn.
pub fn merges_last(before: State, after: State, is_curator: Bool) -> Bool {
  after.merges.all_changes(before.merges, (id, old_merge, new_merge) => {
    kept = new_merge?.kept else return false
    is_curator and not after.merges.has(kept) and match old_merge {
      none => after.copies_of(id).is_empty()
      some(earlier) => after.kept_listing(earlier.kept) == kept
    }
  })
}

// ## Stops

pub fn stops_are_fixed(before: State, after: State) -> Bool {
  after.stops.all_old_rows(before.stops, _ => false)
}

// This uses neither offers.stet nor an index, so that a slip in those can't change the rule as
// well.
pub fn offers_are_fair(before: State, after: State) -> Bool {
  after.stops.all_changes(before.stops, (_, _, new_stop) => {
    stop = new_stop else return true
    stop.questions.all(id => {
      before.entries.get(id) is some(entry)
        and entry.kind is :question
        and entry.status is :approved
        and not before.is_same_village(entry.village, stop.village)
        and not has_answered(before, stop.village, id)
    })
  })
}

fn has_answered(db: State, village: Int, question: Int) -> Bool {
  claim result == brief.has_answered(db, village, question)

  db.entries.all().keys().any(id => {
    db.entries.get(id) is some(entry)
      and entry.kind == :answer(question)
      and db.is_same_village(entry.village, village)
  })
}

// Like `offers_are_fair`, this uses neither offers.stet nor an index.
pub fn offers_respect_groups(before: State, after: State) -> Bool {
  after.stops.all_changes(before.stops, (_, _, new_stop) => {
    stop = new_stop else return true
    stop.questions.all(id => not has_taken_part(before, stop.village, id))
      and are_apart(before, stop.questions)
  })
}

fn are_apart(db: State, questions: [Int]) -> Bool {
  claim result == every i in 0..questions.size {
    every j in 0..i { not brief.are_together(db, questions[j], questions[i]) }
  }

  Set.of(questions.map(id => db.group_of(id))).size == questions.size
}

fn has_taken_part(db: State, village: Int, offered: Int) -> Bool {
  claim if result { not brief.may_be_offered(db, offered, village) }

  db.entries.all().keys().any(id => {
    entry = db.entries.get(id) else return false
    question = if entry.kind is :answer(given_to) { given_to } else { id }
    db.group_of(question) == db.group_of(offered) and db.is_same_village(entry.village, village)
  })
}

// Unlike the other rules about offers, this asks offers.stet, whose answer is proved against
// brief.stet.
pub fn offers_take_turns(before: State, after: State) -> Bool {
  after.stops.all_changes(before.stops, (_, _, new_stop) => {
    stop = new_stop else return true
    stop.questions == offers.questions_for(before, stop.village)
  })
}

// ## Entries

pub fn entries_fit_their_stops(before: State, after: State) -> Bool {
  after.entries.all_changes(before.entries, (_, old_entry, new_entry) => {
    entry = new_entry else return true
    earlier = old_entry else return fits_its_stop(before, entry)
    entry == EntryRow { ..earlier, status: entry.status }
  })
}

// A late answer at an older stop could be to a question that the village has been offered since.
fn fits_its_stop(db: State, entry: EntryRow) -> Bool {
  stop = db.stops.get(entry.stop) else return false
  if entry.kind is :answer(question) and not stop.questions.has(question) { return false }
  entry.village == stop.village
    and db.latest_stop_at(stop.village) == entry.stop
    and not db.is_set_aside(entry)
}

// Otherwise what a curator types at a stop could be public before they've reviewed it.
pub fn entries_start_out_waiting(before: State, after: State) -> Bool {
  after.entries.all_changes(before.entries, (_, old_entry, new_entry) => {
    old_entry is not none or not is_decided(new_entry)
  })
}

pub fn only_curators_decide(before: State, after: State, is_curator: Bool) -> Bool {
  after.entries.all_changes(before.entries, (_, old_entry, new_entry) => {
    if is_decided(new_entry) { is_curator } else { not is_decided(old_entry) }
  })
}

pub fn approvals_are_recorded(before: State, after: State) -> Bool {
  after.entries.all_changes(before.entries, (id, old_entry, new_entry) => {
    new_entry?.status != :approved
      or old_entry?.status == :approved
      or after.last_approval == Approval { number: before.last_approval.number + 1, entry: id }
  })
}

pub fn decided_words_stay(before: State, after: State, is_curator: Bool) -> Bool {
  after.words.all_changes(before.words, (id, _, new_words) => {
    not is_decided(after.entries.get(id)) or (is_curator and new_words is not none)
  })
}

fn is_decided(entry: EntryRow?) -> Bool { entry is some(saved) and saved.status is not :waiting }

pub fn offered_wording_is_fixed(before: State, after: State) -> Bool {
  after.words.all_changes(before.words, (id, old_words, new_words) => {
    earlier = old_words else return true
    not before.was_offered(id) or (new_words is some(later) and access.is_same_text(earlier, later))
  })
}

// ## Joined questions

pub fn only_curators_join(before: State, after: State, is_curator: Bool) -> Bool {
  after.joins.all_changes(before.joins, (_, _, _) => is_curator)
}

// This can be broken by joining a question, or by taking one down.
pub fn joined_questions_are_approved(before: State, after: State) -> Bool {
  are_new_ones_approved = after.joins.all_changes(before.joins, (id, _, new_join) => {
    first = new_join?.first else return true
    is_approved_question(after, id) and is_approved_question(after, first)
  })

  are_new_ones_approved and after.entries.all_changes(before.entries, (id, _, _) => {
    not after.is_joined(id) or is_approved_question(after, id)
  })
}

fn is_approved_question(db: State, id: Int) -> Bool {
  db.entries.get(id) is some(entry) and entry.kind is :question and entry.status is :approved
}

pub fn joined_wording_is_fixed(before: State, after: State) -> Bool {
  after.words.all_changes(before.words, (id, old_words, new_words) => {
    earlier = old_words else return true
    not before.is_joined(id) or (new_words is some(later) and access.is_same_text(earlier, later))
  })
}

// ## Blank text

pub fn names_are_visible(before: State, after: State) -> Bool {
  after.villages.all_changes(before.villages, (_, _, new_village) => {
    village = new_village else return true
    is_visible(village.name) and is_visible(village.district)
  })
}

// An older entry may have a blank wording that's fixed, and its speaker can still be corrected.
pub fn words_are_visible(before: State, after: State) -> Bool {
  after.words.all_changes(before.words, (_, old_words, new_words) => {
    later = new_words else return true
    access.has_visible_text(later)
      or (old_words is some(earlier) and access.is_same_text(earlier, later))
  })
}
