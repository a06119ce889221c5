// How far each public question has traveled. This only ever gets what `access.published` gives.
import time
import ../share/entry { Words }
import ../share/geography { Village }
import ./access { PublicEntry }
import ./board_line { Places }
import ./rows { Kind }

// `given_to` is the journey's own question, or another member of its group.
pub data Answer { words: Words, given_to: Int }

// A village that answered. `leg_km` is how far it is from the one before it on the journey.
pub data Halt { village: Village, day: time.Date, leg_km: Int, answers: List<Answer> }

// `place_in_line` is none once the question has an answer.
pub data Journey {
  key id: Int,
  question: Words,
  home: Village,
  day: time.Date,
  place_in_line: Int?,
  halts: List<Halt> = [],
  km: Int = 0,
}

// What a list shows of a journey. `latest` is none until the question has an answer.
pub data Teaser {
  key id: Int,
  question: Words,
  home: Village,
  day: time.Date,
  place_in_line: Int?,
  km: Int,
  village_count: Int,
  latest: LatestAnswer?,
}

pub data LatestAnswer { village: Village, answer: Answer }

// Answers may be typed up late, so it's their stops that give the order of travel.
pub fn in_travel_order(published: [PublicEntry]) -> List<PublicEntry> {
  claim is_permutation(result, published)
  claim every i in 0..result.size {
    every j in 0..i { result[j].stop <= result[i].stop }
  }

  published.sorted_by(it => (it.stop, it.id))
}

// Returns a question's journey. It's inline so that board_proofs.stet can rule out its panics.
pub inline fn of(asked: PublicEntry, in_order: [PublicEntry], places: Places) -> Journey {
  claim is_journey_of(result, asked, in_order) and result.km >= 0
  claim result.place_in_line == places.get(asked.id)

  // Nothing in it is from the question's own village, or from before the question set out.
  claim every halt in result.halts {
    halt.village.id != asked.village.id
      and any answer in in_order { is_at(halt, answer) and asked.stop < answer.stop }
  }

  var journey = Journey {
    id: asked.id,
    question: asked.words,
    home: asked.village,
    day: asked.day,
    place_in_line: places.get(asked.id),
  }

  for done, it in in_order {
    invariant starts(asked, journey) and is_measured(journey) and 0 <= journey.km <= 1_250 * done
    invariant halts_where_answered(journey, asked, in_order)
    invariant journey.place_in_line == places.get(asked.id)

    // So far, it shows just those of the entries so far that reach the question.
    invariant shown_answers(journey.halts) == answers_reaching(in_order[..done], asked)

    if it.kind is :answer(given_to) and it.reaches(asked) { journey.add_answer(it, given_to) }
  }

  journey
}

// Returns a teaser for each question, oldest first. It holds only one whole journey at a time.
pub inline fn teasers(in_order: [PublicEntry]) -> List<Teaser> {
  spec questions = in_order.filter(it => it.kind is :question)
  claim result.size == questions.size and every teaser in result { teaser.km >= 0 }
  claim every i, teaser in result { is_teaser_of(teaser, questions[i], in_order) }
  claim every teaser in result {
    teaser.place_in_line == board_line.places(in_order).get(teaser.id)
  }

  places = board_line.places(in_order)
  by_group = in_order.group_by(it => it.group)
  in_order.filter(it => it.kind is :question).map(asked => {
    members = by_group[asked.group]
    journey = of(asked, members, places)
    proof only_its_group_matters(journey, asked, in_order, members)
    teaser = Teaser(journey)
    prove is_journey_of(journey, asked, in_order) and sums_up(teaser, journey)
    teaser
  })
}

proof fn only_its_group_matters(
  journey: Journey,
  asked: PublicEntry,
  in_order: [PublicEntry],
  members: [PublicEntry],
) {
  require identical(members, in_order.filter(it => it.group == asked.group))
  require is_journey_of(journey, asked, members)
  claim is_journey_of(journey, asked, in_order)

  group_has_all_that_reach(asked, in_order)
}

proof fn group_has_all_that_reach(asked: PublicEntry, entries: [PublicEntry]) {
  claim identical(
    entries.filter(it => it.group == asked.group).filter(it => it.reaches(asked)),
    entries.filter(it => it.reaches(asked)),
  )

  if entries.size > 0 { group_has_all_that_reach(asked, entries[..entries.size - 1]) }
}

pub fn Teaser.new(journey: Journey) -> Teaser {
  Teaser {
    id: journey.id,
    question: journey.question,
    home: journey.home,
    day: journey.day,
    place_in_line: journey.place_in_line,
    km: journey.km,
    village_count: Set.of(journey.halts.map(it => it.village.id)).size,
    latest: latest_answer(journey),
  }
}

fn latest_answer(journey: Journey) -> LatestAnswer? {
  halt = try journey.halts.last()
  LatestAnswer { village: halt.village, answer: try halt.answers.last() }
}

inline fn Journey.add_answer(edit self, answer: PublicEntry, given_to: Int) {
  claim if is_measured(old self) { is_measured(self) }
  claim every halt in @halts {
    is_at(halt, answer) or any earlier in old @halts {
      identical(earlier.village, halt.village) and earlier.day == halt.day
    }
  }

  claim old @km <= @km <= old @km + 1_250
  claim shown_answers(@halts)
    == shown_answers(old @halts) + [(answer.village.id, answer.words, :answer(given_to))]

  from = copy (@halts.last()?.village else @home)
  if from.id != answer.village.id {
    leg_km = geography.km_between(from.place.position, answer.village.place.position)
    @halts.push(Halt { village: answer.village, day: answer.day, leg_km, answers: [] })
    @km += leg_km
  }

  @halts[@halts.size - 1].answers.push(Answer { words: answer.words, given_to })
}

// ## What the claims mean

// It shows just the answers that reach its question, in the list's order, and is as long as its
// legs.
pub spec fn is_journey_of(journey: Journey, asked: PublicEntry, in_order: [PublicEntry]) -> Bool {
  starts(asked, journey)
    and is_measured(journey)
    and shown_answers(journey.halts) == answers_reaching(in_order, asked)
    and halts_where_answered(journey, asked, in_order)
}

spec fn is_teaser_of(teaser: Teaser, asked: PublicEntry, in_order: [PublicEntry]) -> Bool {
  any journey: Journey {
    is_journey_of(journey, asked, in_order) and sums_up(teaser, journey)
  }
}

spec fn sums_up(teaser: Teaser, journey: Journey) -> Bool {
  teaser.id == journey.id and teaser.home.id == journey.home.id and teaser.km == journey.km
}

// Each leg starts where the one before it ended, and ends at another village that answered.
spec fn is_measured(journey: Journey) -> Bool {
  journey.km == journey.halts.sum(halt => halt.leg_km) and every i, halt in journey.halts {
    from = if i == 0 { journey.home } else { journey.halts[i - 1].village }
    from.id != halt.village.id
      and halt.answers.size > 0
      and halt.leg_km == geography.km_between(from.place.position, halt.village.place.position)
  }
}

spec fn starts(asked: PublicEntry, journey: Journey) -> Bool {
  asked.id == journey.id
    and asked.words == journey.question
    and identical(asked.village, journey.home)
    and asked.day == journey.day
}

spec fn halts_where_answered(
  journey: Journey,
  asked: PublicEntry,
  published: [PublicEntry],
) -> Bool {
  every halt in journey.halts {
    any answer in published { answer.reaches(asked) and is_at(halt, answer) }
  }
}

spec fn is_at(halt: Halt, answer: PublicEntry) -> Bool {
  identical(halt.village, answer.village) and halt.day == answer.day
}

// Returns each answer that a journey shows, with its village and the question that it was given to.
spec fn shown_answers(halts: [Halt]) -> [(Int, Words, Kind)] {
  halts.flat_map(
    halt => halt.answers.map(it => (halt.village.id, it.words, Kind.answer(it.given_to)))
  )
}

spec fn answers_reaching(entries: [PublicEntry], asked: PublicEntry) -> [(Int, Words, Kind)] {
  entries.filter(it => it.reaches(asked)).map(it => (it.village.id, it.words, it.kind))
}
