// These tests break each rule in `State.rules` on purpose. The mutations never do, so nothing else
// would notice if a rule were weakened or removed.
import time
import ../share/entry { EntryText, Speaker, Status, Words }
import ../share/geography { Place }
import ./access
import ./helpers { khuri_place, osian_place, place }
import ./offers
import ./rows { Kind }

// Village 1 asked entries 1 to 3, of which 3 is still waiting. At stop 2, village 2 was offered 1
// and 2, and its answer to 1 was declined. Stop 3 is a return to village 1.
fn sample_state() -> State {
  var db = State {}
  db.villages.insert(1, VillageRow(khuri_place))
  db.villages.insert(2, VillageRow(place("Bagru", "Jaipur", 26.81, 75.55)))
  db.stops.insert(1, stop_at(1, []))
  db.stops.insert(2, stop_at(2, [1, 2]))
  db.stops.insert(3, stop_at(1, []))
  db.entries.insert(1, entry_at(1, 1, :question, :approved))
  db.entries.insert(2, entry_at(1, 1, :question, :approved))
  db.entries.insert(3, entry_at(1, 1, :question, :waiting))
  db.entries.insert(4, entry_at(2, 2, :answer(1), :declined("")))
  for id in 1..=4 { db.words.insert(id, saying("Something")) }
  db
}

fn stop_at(village: Int, questions: [Int]) -> StopRow {
  StopRow { village, day: time.date(Moment.epoch()), questions }
}

fn entry_at(stop: Int, village: Int, kind: Kind, status: Status) -> EntryRow {
  EntryRow { kind, stop, village, recorded_at: Moment.epoch(), status }
}

fn saying(text: EntryText, speaker: Speaker = "") -> Private<WordsRow> {
  rows.sealed(Words { text, speaker })
}

fn set_status(edit db: State, id: Int, status: Status) {
  expect db.entries.update(id, saved => { saved.status = status })
}

fn approve(edit db: State, id: Int) {
  set_status(edit db, id, :approved)
  db.record_approval(id)
}

// Returns the name of the rule that stops Ann from making this edit, or none if she may.
fn broken_rule(role: Role, make_edit: fn(edit State)) -> Text? {
  broken_from(sample_state(), role, make_edit)
}

fn broken_from(before: State, role: Role, make_edit: fn(edit State)) -> Text? {
  var after = copy before, tx = saved_state.fake_tx("ann", Moment.epoch(), role.rank())
  make_edit(edit after)
  saved_state.run_rules(before, after, edit tx)
  tx.broken_rule.map(rule => "{rule.text()}")
}

test "only a curator can set someone else's name" {
  expect broken_rule(:guide, db => db.names.put("ann", "Ann")) is none
  expect broken_rule(:curator, db => db.names.put("bo", "Bo")) is none
  expect broken_rule(:guide, db => db.names.put("bo", "Bo"))
    == "only a curator can set someone else's name"
}

test "an invitation only lasts while its sender is a curator" {
  var db = sample_state(), tx = saved_state.fake_tx("ann", Moment.epoch(), Role.curator.rank())
  (role, is_disabled) = (each(Role.all), each(false, true))
  sender = members.add_account(edit tx, "bo", members.no_password(), database).id
  members.set_role(edit tx, sender, role.rank(), members.allowed_by_app(), database)
  if is_disabled {
    members.disable(edit tx, sender, members.allowed_by_app(), database)
  }

  db.inviters.put("cy", sender)
  saved_state.run_rules(db, db, edit tx)
  expect tx.broken_rule.map(rule => "{rule.text()}")
    == if role is :curator and not is_disabled {
      none
    } else {
      "an invitation only lasts while its sender is a curator"
    }
}

test "only a curator corrects a village, and none is deleted" {
  rule = "only a curator corrects a village, and none is deleted"
  expect broken_rule(:guide, db => db.villages.put(9, VillageRow(osian_place))) is none
  expect broken_rule(:curator, db => db.villages.put(1, VillageRow(osian_place))) is none
  expect broken_rule(:guide, db => db.villages.put(1, VillageRow(osian_place))) == rule
  expect broken_rule(:curator, db => db.villages.remove(1)) == rule
}

test "a village is listed once" {
  rule = "a village is listed once"
  again = VillageRow(Place { ..khuri_place, name: each("Khuri", "khu  ri", "Khuri\u{200b}") })
  expect broken_rule(:guide, db => db.villages.put(9, again)) == rule
  expect broken_rule(:curator, db => db.villages.put(1, again)) is none

  expect broken_rule(:guide, db => {
    for id in [8, 9] { db.villages.put(id, VillageRow(osian_place)) }
  }) == rule
}

fn with_merges(pairs: [(Int, Int)]) -> State {
  var db = sample_state()
  db.villages.insert(3, VillageRow(osian_place))
  for (id, kept) in pairs { db.merges.put(id, MergeRow { kept }) }
  db
}

test "only a curator merges listings, and they stay one village" {
  rule = "only a curator merges listings, and they stay one village"
  expect broken_rule(:curator, db => db.merges.put(2, MergeRow { kept: 1 })) is none
  expect broken_rule(:guide, db => db.merges.put(2, MergeRow { kept: 1 })) == rule
  expect broken_rule(:curator, db => db.merges.put(2, MergeRow { kept: 2 })) == rule

  before = with_merges([(2, 1)])
  expect broken_from(before, :curator, db => {
    for id in [1, 2] { db.merges.put(id, MergeRow { kept: 3 }) }
  }) is none

  // These leave a copy behind, take one from its village, and merge into one.
  (id, kept) = each((1, 3), (2, 3), (3, 2))
  expect broken_from(before, :curator, db => db.merges.put(id, MergeRow { kept })) == rule
  expect broken_from(before, :curator, db => db.merges.remove(2)) == rule
}

test "a copy keeps its name" {
  renamed = VillageRow(place("Kaku", "Bikaner", 27.4, 73.2))
  expect broken_from(with_merges([(2, 1)]), :curator, db => db.villages.put(2, renamed))
    == "only a curator corrects a village, and none is deleted"
}

test "a copy's name is free for the village that it was merged into, and for no other" {
  before = with_merges([(2, 1)])
  renamed = VillageRow(place("Bagru", "Jaipur", 26.0, 73.0))
  expect broken_from(before, :curator, db => db.villages.put(1, renamed)) is none
  expect broken_from(before, :curator, db => db.villages.put(each(3, 9), renamed))
    == "a village is listed once"
}

test "a stop's questions stay fixed" {
  rule = "a stop's questions stay fixed"
  expect broken_rule(:curator, db => db.stops.put(2, stop_at(2, [2]))) == rule
  expect broken_rule(:curator, db => db.stops.remove(2)) == rule
}

test "a village is only offered others' approved questions that it hasn't answered" {
  expect broken_rule(:guide, db => db.stops.put(4, stop_at(2, [2]))) is none

  // These are its own, one that it answered, one that's waiting, an answer, and no entry at all.
  (village, question) = each((1, 2), (2, 1), (2, 3), (3, 4), (3, 9))
  expect broken_rule(:curator, db => db.stops.put(4, stop_at(village, [question])))
    == "a village is only offered others' approved questions that it hasn't answered"
  expect not offers.questions_for(sample_state(), village).has(question)
}

test "a village isn't offered what it asked or answered under another name" {
  // Village 3 is one with village 1, which asked, or with village 2, which answered.
  (id, kept) = each((3, 1), (1, 3), (3, 2), (2, 3))
  expect broken_from(with_merges([(id, kept)]), :guide, db => db.stops.put(4, stop_at(3, [1, 2])))
    == "a village is only offered others' approved questions that it hasn't answered"
}

test "a stop gets the three questions whose turn it is" {
  // Question 2 has an answer. Of the rest, 6 has waited longest, and then 1, 5 and 7 are tied.
  var before = sample_state()
  for id in 5..=7 {
    before.entries.insert(id, entry_at(3, 1, :question, :approved))
  }

  expect before.entries.update(6, saved => { saved.recorded_at = saved.recorded_at - 1h })
  before.entries.insert(8, entry_at(2, 2, :answer(2), :waiting))
  expect broken_from(before, :guide, db => db.stops.put(4, stop_at(3, [6, 1, 5]))) is none

  wrong: [List<Int>] = [[], [6, 1], [6, 1, 2], [1, 5, 7], [6, 1, 7], [1, 6, 5]]
  for questions in wrong {
    expect broken_from(before, :curator, db => db.stops.put(4, stop_at(3, questions)))
      == "a stop gets the three questions whose turn it is"
  }
}

test "an entry fits its stop, and stays with it" {
  rule = "an entry fits its stop, and stays with it"
  fitting = entry_at(2, 2, :answer(2), :waiting)
  expect broken_rule(:guide, db => db.entries.put(5, fitting)) is none
  expect broken_rule(:curator, db => db.entries.put(3, fitting)) == rule

  misfit = each(
    entry_at(2, 2, :answer(3), :waiting),  // It wasn't offered that question.
    entry_at(2, 1, :question, :waiting),   // That stop was at another village.
    entry_at(1, 1, :question, :waiting),   // The bus has been back since.
    entry_at(9, 1, :question, :waiting),   // There's no such stop.
  )
  expect broken_rule(:curator, db => db.entries.put(5, misfit)) == rule
}

test "a merged village takes entries at its latest stop, but no answer to its own question" {
  rule = "an entry fits its stop, and stays with it"
  var before = with_merges([(2, 1)])
  (asking, answering) = (entry_at(2, 2, :question, :waiting), entry_at(2, 2, :answer(2), :waiting))
  expect broken_from(before, :guide, db => db.entries.put(5, asking)) == rule

  before.stops.remove(3)
  expect broken_from(before, :guide, db => db.entries.put(5, asking)) is none
  expect broken_from(before, :guide, db => db.entries.put(5, answering)) == rule
}

test "a new entry waits for review, whoever typed it" {
  role = each(Role.guide, Role.curator)
  expect broken_rule(role, db => db.entries.put(5, entry_at(2, 2, :question, :waiting))) is none
  expect broken_rule(role, db => db.entries.put(5, entry_at(2, 2, :question, :approved)))
    == "a new entry waits for review, whoever typed it"
}

test "only a curator decides on an entry, and then it's kept" {
  rule = "only a curator decides on an entry, and then it's kept"
  expect broken_rule(:curator, db => approve(edit db, 3)) is none
  expect broken_rule(:guide, db => db.entries.remove(3)) is none
  expect broken_rule(:guide, db => approve(edit db, each(3, 4))) == rule
  expect broken_rule(:curator, db => set_status(edit db, 4, :waiting)) == rule
  expect broken_rule(:curator, db => db.entries.remove(each(1, 4))) == rule
}

test "an entry is approved only by a curator approving that entry" {
  rule = "an entry is approved only by a curator approving that entry"
  expect broken_rule(:curator, db => {
    db.villages.put(1, VillageRow(place("Khuri", "Jaisalmer", 26.6, 70.7)))
    set_status(edit db, each(3, 4), :approved)
  }) == rule

  // An approval doesn't cover a second entry, or the same one after it's been taken down.
  expect broken_rule(:curator, db => {
    set_status(edit db, 4, :approved)
    approve(edit db, 3)
  }) == rule

  var before = sample_state()
  approve(edit before, 3)
  set_status(edit before, 3, :declined(""))
  expect broken_from(before, :curator, db => set_status(edit db, 3, :approved)) == rule
  expect broken_from(before, :curator, db => approve(edit db, 3)) is none
}

test "only a curator corrects an entry that's been decided on" {
  rule = "only a curator corrects an entry that's been decided on"
  expect broken_rule(:guide, db => db.words.put(3, saying("Else"))) is none
  expect broken_rule(:curator, db => db.words.put(4, saying("Else"))) is none
  expect broken_rule(:guide, db => db.words.put(each(1, 4), saying("Something", "Ann"))) == rule
  expect broken_rule(:curator, db => db.words.remove(4)) == rule
}

test "a question that a stop was offered keeps its wording" {
  expect broken_rule(:curator, db => db.words.put(1, saying("Something", "A potter"))) is none
  expect broken_rule(:curator, db => db.words.put(each(1, 2), saying("Else")))
    == "a question that a stop was offered keeps its wording"
}

// Questions 5 to 7 are approved, and no stop has been offered them.
fn with_joins(pairs: [(Int, Int)]) -> State {
  var db = sample_state()
  for id in 5..=7 {
    db.entries.insert(id, entry_at(3, 1, :question, :approved))
    db.words.insert(id, saying("Something"))
  }

  for (id, first) in pairs { db.joins.put(id, JoinRow { first }) }
  db
}

test "only a curator joins or separates questions" {
  rule = "only a curator joins or separates questions"
  before = with_joins([(6, 5)])
  expect broken_from(before, :curator, db => db.joins.put(7, JoinRow { first: 5 })) is none
  expect broken_from(before, :curator, db => db.joins.remove(6)) is none
  expect broken_from(before, :guide, db => db.joins.put(7, JoinRow { first: 5 })) == rule
  expect broken_from(before, :guide, db => db.joins.remove(6)) == rule
}

test "only approved questions are joined" {
  rule = "only approved questions are joined"
  before = with_joins([(6, 5)])

  // Entry 3 is waiting, 4 is an answer, and there's no 9.
  (id, first) = each((3, 1), (4, 1), (9, 1), (7, 3), (7, 4))
  expect broken_from(before, :curator, db => db.joins.put(id, JoinRow { first })) == rule
  expect broken_from(before, :curator, db => set_status(edit db, each(5, 6), :declined(""))) == rule
}

test "a stop gets no two from a group, and none from one that its village is in" {
  rule = "a stop gets no two from a group, and none from one that its village is in"
  before = with_joins([(5, 2)])
  expect broken_from(before, :guide, db => db.stops.put(4, stop_at(3, [1, 2, 6]))) is none
  expect broken_from(before, :guide, db => db.stops.put(4, stop_at(3, [1, 2, 5]))) == rule
  expect broken_from(before, :curator, db => db.stops.put(4, stop_at(3, [6, 6, 1]))) == rule

  // Village 2 answered question 1, and here it has asked 7.
  var involved = with_joins([each((5, 1), (7, 5))])
  involved.entries.put(7, entry_at(2, 2, :question, :approved))
  expect broken_from(involved, :guide, db => db.stops.put(4, stop_at(2, [2, 5, 6]))) == rule
}

test "a joined question keeps its wording" {
  (before, id) = (with_joins([(6, 5)]), each(5, 6))
  expect broken_from(before, :curator, db => db.words.put(id, saying("Something", "Ann"))) is none
  expect broken_from(before, :curator, db => db.words.put(7, saying("Else"))) is none
  expect broken_from(before, :curator, db => db.words.put(id, saying("Else")))
    == "a joined question keeps its wording"
}

test "no name or entry is saved that shows as nothing" {
  rule = "no name or entry is saved that shows as nothing"
  blank =
    each(Place { ..khuri_place, name: "\u{200e}" }, Place { ..khuri_place, district: "\u{2800}" })
  expect broken_rule(:curator, db => db.villages.put(each(1, 9), VillageRow(blank))) == rule
  expect broken_rule(:curator, db => db.words.put(each(3, 9), saying("\u{200e}"))) == rule
}

test "older rows that show as nothing still open, and can be corrected" {
  var before = sample_state()
  before.villages.put(1, VillageRow(Place { ..khuri_place, name: "\u{200e}" }))
  for id in [1, 3] { before.words.put(id, saying("\u{2800}", "Meena")) }
  expect links.test_all(before)
  expect access.published(before).map(it => it.words.text) == ["\u{2800}", "Something"]

  expect broken_from(before, :curator, db => db.villages.put(1, VillageRow(khuri_place))) is none
  expect broken_from(before, :curator, db => db.words.put(3, saying("Water?"))) is none
  expect broken_from(before, :curator, db => db.words.put(1, saying("\u{2800}"))) is none
}

fn lets_a_build_start(make_edit: fn(edit State)) -> Bool {
  var db = sample_state()
  make_edit(edit db)
  links.test_all(db)
}

test "a new build doesn't start on rows that would stop the public board" {
  expect lets_a_build_start(_ => {})
  expect lets_a_build_start(db => set_status(edit db, 1, :declined("")))

  expect not lets_a_build_start(db => db.villages.remove(2))
  expect not lets_a_build_start(db => db.words.remove(4))
  expect not lets_a_build_start(db => db.entries.remove(1))
  expect not lets_a_build_start(db => set_status(edit db, 1, :waiting))
  expect not lets_a_build_start(db => db.stops.put(9, stop_at(1, [])))   // Numbers are skipped.
  expect not lets_a_build_start(db => db.stops.put(4, stop_at(1, [1])))  // It's its own question.
  expect not lets_a_build_start(db => db.stops.put(4, stop_at(1, [4])))  // That's an answer.

  expect links.test_all(with_merges([(2, 1), (3, 1)]))
  for pairs in [[(2, 1), (1, 3)], [(2, 1), (3, 3)], [(2, 1), (3, 9)], [(2, 1), (9, 1)]] {
    expect not links.test_all(with_merges(pairs))
  }

  expect links.test_all(with_joins([(6, 5), (7, 5)]))
  for pairs in [[(6, 5), (7, 6)], [(6, 5), (1, 5)], [(6, 5), (7, 3)], [(6, 5), (9, 5)]] {
    expect not links.test_all(with_joins(pairs))
  }

  // These are a question from after the stop that got it, and three misfits.
  expect not lets_a_build_start(db => db.entries.put(1, entry_at(3, 1, :question, :approved)))
  expect not lets_a_build_start(db => db.entries.put(4, entry_at(2, 2, :answer(3), :waiting)))
  expect not lets_a_build_start(db => db.entries.put(4, entry_at(2, 1, :answer(1), :waiting)))
  expect not lets_a_build_start(db => db.entries.put(4, entry_at(9, 2, :answer(1), :waiting)))
}
