// How far each public question has traveled. This only ever gets what `access.published` gives.
import time
import ../share/entry { Words }
import ../share/geography { Village }
import ./access { PublicEntry }

// A village that answered. `leg_km` is how far it is from the one before it on the journey.
pub data Halt { village: Village, day: time.Date, leg_km: Int, answers: List<Words> }

pub data Journey {
  key id: Int,
  question: Words,
  home: Village,
  day: time.Date,
  halts: List<Halt> = [],
  km: Int = 0,
}

// Each answer's question is in the list too, from an earlier stop at another village.
pub spec fn has_each_question(published: [PublicEntry]) -> Bool {
  every answer in published {
    if answer.kind is :answer(question) {
      any asked in published { asked.id == question and asked.kind is :question }
        and every asked in published {
          if asked.id == question {
            asked.stop < answer.stop and asked.village.id != answer.village.id
          }
        }
    }
  }
}

// Returns a journey for each question, oldest first.
pub inline fn all(published: [PublicEntry]) -> List<Journey> {
  var journeys = Map<Int, Journey>()

  // Answers may be typed up late, so it's their stops that give the order of travel.
  in_order = published.sorted_by(it => (it.stop, it.id))
  for done, it in in_order {
    invariant every asked in in_order[..done] {
      if asked.kind is :question { journeys.has(asked.id) }
    }

    invariant every id, journey in journeys {
      any asked in published { asked.id == id and asked.village.id == journey.home.id }
    }

    invariant every _, journey in journeys { 0 <= journey.km <= 1_250 * done }

    match it.kind {
      :question => journeys[it.id] = Journey {
        id: it.id,
        question: it.words,
        home: it.village,
        day: it.day,
      }
      :answer(question) => {
        edit journey = journeys.get(question)
          else panic("a public answer's question is public, and from an earlier stop")
        journey.add_answer(it)
      }
    }
  }

  journeys.values()
}

inline fn Journey.add_answer(edit self, answer: PublicEntry) {
  from = copy (@halts.last()?.village else @home)
  if from.id != answer.village.id {
    leg_km = geography.km_between(from.place.position, answer.village.place.position)
    @halts.push(Halt { village: answer.village, day: answer.day, leg_km, answers: [] })
    @km += leg_km
  }

  @halts[@halts.size - 1].answers.push(answer.words)
}
