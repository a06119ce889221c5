// These tests break each rule in `State.rules` on purpose. The mutations never do, so nothing else
// would notice if a rule were weakened or removed.
import ./villages { khuri, place }

fn sample_state() -> State {
  var sample = State {}
  sample.villages.insert(1, VillageRow(khuri))
  sample
}

// Returns the name of the rule that stops Ann from making this edit, or none if she may.
fn broken_rule(role: Role, make_edit: fn(edit State)) -> Text? {
  before = sample_state()
  var after = copy before, tx = saved_state.fake_tx("ann", Moment.epoch(), role.rank())
  make_edit(edit after)
  saved_state.run_rules(before, after, edit tx)
  tx.broken_rule.map(rule => "{rule.text()}")
}

test "only a curator can set someone else's name" {
  expect broken_rule(:guide, db => db.names.put("ann", "Ann")) is none
  expect broken_rule(:curator, db => db.names.put("bo", "Bo")) is none
  expect broken_rule(:guide, db => db.names.put("bo", "Bo"))
    == "only a curator can set someone else's name"
}

test "only a curator corrects a village, and none is deleted" {
  rule = "only a curator corrects a village, and none is deleted"
  osian = VillageRow(place("Osian", "Jodhpur", 26.72, 72.91))
  expect broken_rule(:guide, db => db.villages.put(9, osian)) is none
  expect broken_rule(:curator, db => db.villages.put(1, osian)) is none
  expect broken_rule(:guide, db => db.villages.put(1, osian)) == rule
  expect broken_rule(:curator, db => db.villages.remove(1)) == rule
}
