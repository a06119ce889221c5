fn candidate(id: Int, answer_count: Int, day_asked: Int) -> Candidate {
  Candidate { id, group: id, answer_count, asked_at: Moment.epoch() + 24h * day_asked }
}

fn picked_ids(candidates: [Candidate]) -> List<Int> { pick(candidates).map(it => it.id) }

test "fewer answers come before a longer wait" {
  line = [candidate(1, 3, 1), candidate(2, 2, 2), candidate(3, 0, 90_000), candidate(4, 1, 4)]
  expect picked_ids(line) == [3, 4, 2]
}

test "among equals, the longest wait comes first" {
  line = [candidate(1, 1, 9), candidate(2, 1, 3), candidate(3, 1, 7), candidate(4, 1, 5)]
  expect picked_ids(line) == [2, 4, 3]
}

test "a complete tie goes to the question that was saved first" {
  expect picked_ids([4, 2, 3, 1].map(id => candidate(id, 0, 1))) == [1, 2, 3]
}

test "with fewer than three questions, all are picked" {
  expect picked_ids([]).is_empty()
  expect picked_ids([candidate(1, 5, 1), candidate(2, 0, 2)]) == [2, 1]
}

test "a group's first in line is picked, and the rest make way for other questions" {
  joined = [4, 2, 1].map(id => Candidate { ..candidate(id, 0, 9 - id), group: 1 })
  expect picked_ids(joined) == [4]
  expect picked_ids(joined + [3, 5, 6].map(id => candidate(id, 1, 1))) == [4, 3, 5]
}
