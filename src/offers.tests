// Which questions a stop gets, through the real server.
import random
import server/scenarios { kill, start, wait }
import ../share/geography { PlaceName }
import ./helpers { Crew, bagru, khuri, molela, osian, place }
import ./line
import ./main { play }
import ./villages

with scenarios

// Khuri asks some questions at stop 1, and they're approved. Their ids count from 1.
fn crew_with_questions(count: Int) -> Crew {
  crew = Crew()
  stop = crew.open(khuri)
  for number in 1..=count { crew.approve(crew.ask(stop, "Question {number}?")) }
  crew
}

test "a village isn't offered its own questions on a return visit" {
  play(() => {
    crew = crew_with_questions(2)
    wait(24h)
    expect crew.offered(crew.open(khuri)).is_empty()
  })
}

test "a village isn't asked again, whatever the curator made of its answer" {
  play(() => {
    crew = crew_with_questions(4)
    stop = crew.open(osian)
    crew.approve(crew.answer(stop, 1, "Approved"))
    crew.decline(crew.answer(stop, 2, "Declined"))
    _ = crew.answer(stop, 3, "Waiting")
    wait(24h)
    expect crew.offered(crew.open(osian)) == [4]
  })
}

test "a village is asked again if its answer was deleted, but not if it was declined" {
  play(() => {
    crew = crew_with_questions(2)
    stop = crew.open_next_day(osian)
    (first, second) = (crew.answer(stop, 1, "Wells"), crew.answer(stop, 2, "Maand"))
    crew.delete_entry(first)
    crew.decline(second)
    expect crew.offered(crew.open_next_day(osian)) == [1]
  })
}

test "an answer that's waiting counts, and one that's declined doesn't" {
  play(() => {
    crew = crew_with_questions(4)
    stop = crew.open(osian)
    _ = crew.answer(stop, 1, "Waiting")
    crew.decline(crew.answer(stop, 2, "Declined"))
    expect crew.offered(crew.open(bagru)) == [2, 3, 4]
  })
}

test "a stop's questions outlast new answers, approvals, a takedown and a restart" {
  play(() => {
    crew = crew_with_questions(2)
    late = crew.ask(1, "Approved too late?")
    stop = crew.open(osian)
    _ = crew.answer(stop, 1, "Yes")
    crew.approve(late)
    crew.decline(2)
    kill()
    start([])
    expect crew.offered(crew.open(osian)) == [1, 2]
    expect crew.answer(stop, late, "No") fails e and e.message.contains("one of this stop's")
    expect crew.answer(stop, 2, "No") fails e and e.message.contains("taken this question down")
    expect crew.offered(crew.open(molela)) == [late, 1]
  })
}

// ## A plain model, which keeps the questions in the order that they were asked

// Questions that are joined have the same `topic`.
data Slip {
  id: Int,
  village: Int,
  day: Int,
  answers_to: Int? = none,
  topic: Text = "",
  is_approved: Bool = false,
  is_declined: Bool = false,
}

fn question_of(slips: [Slip], slip: Slip) -> Slip {
  slips.first_where(it => it.id == (slip.answers_to else slip.id)) else panic("none is deleted")
}

fn answer_count(slips: [Slip], asked: Slip) -> Int {
  slips.count(it => {
    given_to = question_of(slips, it)
    if it.answers_to is none or it.is_declined or given_to.village == it.village { return false }
    given_to.id == asked.id
      or (given_to.topic == asked.topic and asked.day < it.day and asked.village != it.village)
  })
}

fn expected_line(slips: [Slip]) -> List<Slip> {
  slips
    .filter(it => it.answers_to is none and it.is_approved)
    .sorted_by(it => answer_count(slips, it))
}

fn expected_offers(slips: [Slip], village: Int) -> List<Int> {
  var skipped = slips.filter(it => it.village == village).map(it => question_of(slips, it).topic)
  var taken = List<Int>()
  for slip in expected_line(slips) {
    if taken.size == 3 or skipped.has(slip.topic) { continue }
    taken.push(slip.id)
    skipped.push(slip.topic)
  }

  taken
}

// Joins two questions in the line, or separates one if they're together already.
fn regroup(crew: Crew, edit slips: List<Slip>, edit dice: random.Rng, new_topic: Str) {
  waiting = expected_line(slips)
  if waiting.size < 2 { return }
  (a, b) = (waiting[dice.below(waiting.size)], waiting[dice.below(waiting.size)])
  if a.id == b.id { return }
  if a.topic == b.topic { crew.separate(a.id) } else { crew.join(a.id, b.id) }
  for edit slip in slips {
    if a.topic == b.topic and slip.id == a.id { slip.topic = new_topic }
    if a.topic != b.topic and slip.topic == a.topic { slip.topic = b.topic }
  }
}

test "every stop of a random tour gets the questions that the model does" {
  set_time_limit(4m)
  play(() => {
    crew = Crew()
    var dice = random.new(each(1, 2, 3, 4)), slips = List<Slip>()
    var listed: List<Int> = [khuri, osian, bagru, molela]
    (has_merges, has_joins) = (each(false, true), each(false, true))
    for day in 0..14 {
      // A listing turns out to be a copy, and a new village keeps their number at four.
      if has_merges and day % 4 == 3 {
        merged = listed.remove(dice.below(4))
        kept = listed[dice.below(3)]
        crew.merge(merged, into: kept)
        for edit slip in slips {
          if slip.village == merged { slip.village = kept }
        }

        name = PlaceName.of("Chak {day}") else panic("it's short")
        listed.push(crew.guide.send(Server.villages.add(place(name, "Pali", 26.0, 73.0))))
      }

      if has_joins {
        regroup(crew, edit slips, edit dice, "Separated on day {day}")
      }

      expect crew.guide.send(Server.line.list()).map(it => (it.id, it.answers))
        == expected_line(slips).map(it => (it.id, answer_count(slips, it)))

      village = listed[dice.below(4)]
      stop = crew.open(village)
      expect crew.offered(stop) == expected_offers(slips, village)

      for question in crew.offered(stop) {
        for _ in 0..dice.below(3) {
          id = crew.answer(stop, question, "So")
          slips.push(Slip { id, village, day, answers_to: question })
        }
      }

      for _ in 0..dice.below(4) {
        id = crew.ask(stop, "How?")
        slips.push(Slip { id, village, day, topic: "{id}" })
      }

      for edit slip in slips {
        if dice.below(3) > 0 { continue }
        slip.is_approved = dice.below(4) > 0
        slip.is_declined = not slip.is_approved
        if slip.is_approved { crew.approve(slip.id) } else { crew.decline(slip.id) }
        if slip.is_declined { slip.topic = "{slip.id}, declined on day {day}" }
      }

      wait(24h)
    }
  })
}
