// How far each public question has traveled. This only ever gets what `access.published` gives.
import time
import ../share/entry { Words }
import ../share/geography { Village }
import ./access { PublicEntry }

// A village that answered. `leg_km` is how far it is from the one before it on the journey.
pub data Halt { village: Village, day: time.Date, leg_km: Int, answers: List<Words> }

pub data Journey {
  key id: Int,
  question: Words,
  home: Village,
  day: time.Date,
  halts: List<Halt> = [],
  km: Int = 0,
}

// Returns a journey for each question, oldest first. It's inline so that board_proofs.stet can rule
// out its panics.
pub inline fn all(published: [PublicEntry]) -> List<Journey> {
  // Each question has one journey, and there are no others.
  claim every asked in published {
    if asked.kind is :question {
      any journey in result { journey.id == asked.id }
    }
  }

  claim every journey in result {
    any asked in published { starts(asked, journey) }
  }

  claim every i in 0..result.size {
    every j in 0..i { result[i].id != result[j].id }
  }

  // A journey shows just its own answers, in the bus's order, and is as long as its legs.
  claim if has_each_question(published) {
    every journey in result {
      shown_answers(journey.halts) == answers_to(in_travel_order(published), journey.id)
    }
  }

  claim every journey in result {
    is_measured(journey) and halts_where_answered(journey, published)
  }

  claim every journey in result { journey.km >= 0 }

  // Nothing is lost, or counted twice.
  claim if has_no_repeats(published) {
    result.size == published.count(it => it.kind is :question)
      and result.sum(journey => answer_count(journey))
        == published.count(it => it.kind is :answer(_))
  }

  var journeys = Map<Int, Journey>()
  in_order = in_travel_order(published)
  for done, it in in_order {
    invariant every asked in in_order[..done] {
      if asked.kind is :question { journeys.has(asked.id) }
    }

    invariant every id, journey in journeys {
      journey.id == id
        and is_measured(journey)
        and halts_where_answered(journey, published)
        and any asked in published { starts(asked, journey) }
    }

    invariant if has_each_question(published) {
      every id, journey in journeys {
        shown_answers(journey.halts) == answers_to(in_order[..done], id)
      }
    }

    invariant every id, _ in journeys {
      any asked in in_order[..done] { asked.id == id }
    }

    invariant if has_no_repeats(published) {
      journeys.size == in_order[..done].count(it => it.kind is :question)
        and journeys.values().sum(journey => answer_count(journey))
          == in_order[..done].count(it => it.kind is :answer(_))
    }

    invariant every _, journey in journeys { 0 <= journey.km <= 1_250 * done }

    match it.kind {
      :question => journeys[it.id] = Journey {
        id: it.id,
        question: it.words,
        home: it.village,
        day: it.day,
      }
      :answer(question) => {
        edit journey = journeys.get(question)
          else panic("a public answer's question is public, and from an earlier stop")
        journey.add_answer(it)
      }
    }
  }

  journeys.values()
}

// Answers may be typed up late, so it's their stops that give the order of travel.
fn in_travel_order(published: [PublicEntry]) -> List<PublicEntry> {
  claim is_permutation(result, published)
  claim every i in 0..result.size {
    every j in 0..i { result[j].stop <= result[i].stop }
  }

  published.sorted_by(it => (it.stop, it.id))
}

inline fn Journey.add_answer(edit self, answer: PublicEntry) {
  claim if is_measured(old self) { is_measured(self) }
  claim answer_count(self) == answer_count(old self) + 1
  claim every halt in @halts {
    is_at(halt, answer) or any earlier in old @halts {
      identical(earlier.village, halt.village) and earlier.day == halt.day
    }
  }

  claim old @km <= @km <= old @km + 1_250
  claim shown_answers(@halts) == shown_answers(old @halts) + [(answer.village.id, answer.words)]

  from = copy (@halts.last()?.village else @home)
  if from.id != answer.village.id {
    leg_km = geography.km_between(from.place.position, answer.village.place.position)
    @halts.push(Halt { village: answer.village, day: answer.day, leg_km, answers: [] })
    @km += leg_km
  }

  @halts[@halts.size - 1].answers.push(answer.words)
}

// ## What the claims mean

// Each answer's question is in the list too, from an earlier stop at another village.
pub spec fn has_each_question(published: [PublicEntry]) -> Bool {
  every answer in published {
    if answer.kind is :answer(question) {
      any asked in published { asked.id == question and asked.kind is :question }
        and every asked in published {
          if asked.id == question {
            asked.stop < answer.stop and asked.village.id != answer.village.id
          }
        }
    }
  }
}

pub spec fn has_no_repeats(published: [PublicEntry]) -> Bool {
  every i in 0..published.size {
    every j in 0..i { published[i].id != published[j].id }
  }
}

pub spec fn answer_count(journey: Journey) -> Int { journey.halts.sum(halt => halt.answers.size) }

// Each leg starts where the one before it ended, and ends at another village that answered.
spec fn is_measured(journey: Journey) -> Bool {
  journey.km == journey.halts.sum(halt => halt.leg_km) and every i, halt in journey.halts {
    from = if i == 0 { journey.home } else { journey.halts[i - 1].village }
    from.id != halt.village.id
      and halt.answers.size > 0
      and halt.leg_km == geography.km_between(from.place.position, halt.village.place.position)
  }
}

spec fn starts(asked: PublicEntry, journey: Journey) -> Bool {
  asked.kind is :question
    and asked.id == journey.id
    and asked.words == journey.question
    and identical(asked.village, journey.home)
    and asked.day == journey.day
}

spec fn halts_where_answered(journey: Journey, published: [PublicEntry]) -> Bool {
  every halt in journey.halts {
    any answer in published { answer.kind == :answer(journey.id) and is_at(halt, answer) }
  }
}

spec fn is_at(halt: Halt, answer: PublicEntry) -> Bool {
  identical(halt.village, answer.village) and halt.day == answer.day
}

// Returns each answer that a journey shows, with the village that it's shown under.
spec fn shown_answers(halts: [Halt]) -> [(Int, Words)] {
  halts.flat_map(halt => halt.answers.map(words => (halt.village.id, words)))
}

spec fn answers_to(entries: [PublicEntry], question: Int) -> [(Int, Words)] {
  entries.filter(it => it.kind == :answer(question)).map(it => (it.village.id, it.words))
}
