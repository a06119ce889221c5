// Which questions a stop gets, through the real server.
import random
import server/scenarios { kill, start, wait }
import ../share/geography { PlaceName }
import ./helpers { Crew, bagru, khuri, molela, osian }
import ./main { play }
import ./villages { place }

with scenarios

// Khuri asks some questions at stop 1, and they're approved. Their ids count from 1.
fn crew_with_questions(count: Int) -> Crew {
  crew = Crew()
  stop = crew.open(khuri)
  for number in 1..=count { crew.approve(crew.ask(stop, "Question {number}?")) }
  crew
}

test "a village isn't offered its own questions on a return visit" {
  play(() => {
    crew = crew_with_questions(2)
    wait(24h)
    expect crew.offered(crew.open(khuri)).is_empty()
  })
}

test "a village isn't asked again, whatever the curator made of its answer" {
  play(() => {
    crew = crew_with_questions(4)
    stop = crew.open(osian)
    crew.approve(crew.answer(stop, 1, "Approved"))
    crew.decline(crew.answer(stop, 2, "Declined"))
    _ = crew.answer(stop, 3, "Waiting")
    wait(24h)
    expect crew.offered(crew.open(osian)) == [4]
  })
}

test "an answer that's waiting counts, and one that's declined doesn't" {
  play(() => {
    crew = crew_with_questions(4)
    stop = crew.open(osian)
    _ = crew.answer(stop, 1, "Waiting")
    crew.decline(crew.answer(stop, 2, "Declined"))
    expect crew.offered(crew.open(bagru)) == [2, 3, 4]
  })
}

test "a stop's questions outlast new answers, approvals, a takedown and a restart" {
  play(() => {
    crew = crew_with_questions(2)
    late = crew.ask(1, "Approved too late?")
    stop = crew.open(osian)
    _ = crew.answer(stop, 1, "Yes")
    crew.approve(late)
    crew.decline(2)
    kill()
    start([])
    expect crew.offered(crew.open(osian)) == [1, 2]
    expect crew.answer(stop, late, "No") fails e and e.message.contains("one of this stop's")
    expect crew.answer(stop, 2, "No") fails e and e.message.contains("taken this question down")
    expect crew.offered(crew.open(molela)) == [late, 1]
  })
}

// ## A plain model, which keeps the questions in the order that they were asked

data Slip {
  id: Int,
  village: Int,
  answers_to: Int? = none,
  is_approved: Bool = false,
  is_declined: Bool = false,
}

fn expected_offers(slips: [Slip], village: Int) -> List<Int> {
  var line = List<Int>()
  for wanted_count in 0..=slips.size {
    for slip in slips {
      if slip.answers_to is not none or not slip.is_approved or slip.village == village { continue }
      answers = slips.filter(it => it.answers_to == slip.id and it.village != slip.village)
      if answers.any(it => it.village == village) { continue }
      if answers.count(it => not it.is_declined) == wanted_count { line.push(slip.id) }
      if line.size == 3 { return line }
    }
  }

  line
}

test "every stop of a random tour gets the questions that the model does" {
  set_time_limit(2m)
  play(() => {
    crew = Crew()
    var dice = random.new(each(1, 2, 3, 4)), slips = List<Slip>()
    var listed: List<Int> = [khuri, osian, bagru, molela]
    has_merges = each(false, true)
    for day in 0..14 {
      // A listing turns out to be a copy, and a new village keeps their number at four.
      if has_merges and day % 4 == 3 {
        merged = listed.remove(dice.below(4))
        kept = listed[dice.below(3)]
        crew.merge(merged, into: kept)
        for edit slip in slips {
          if slip.village == merged { slip.village = kept }
        }

        name = PlaceName.of("Chak {day}") else panic("it's short")
        listed.push(crew.guide.send(Server.villages.add(place(name, "Pali", 26.0, 73.0))))
      }

      village = listed[dice.below(4)]
      stop = crew.open(village)
      expect crew.offered(stop) == expected_offers(slips, village)

      for question in crew.offered(stop) {
        for _ in 0..dice.below(3) {
          slips.push(Slip { id: crew.answer(stop, question, "So"), village, answers_to: question })
        }
      }

      for _ in 0..dice.below(4) { slips.push(Slip { id: crew.ask(stop, "How?"), village }) }
      for edit slip in slips {
        if dice.below(3) > 0 { continue }
        slip.is_approved = dice.below(4) > 0
        slip.is_declined = not slip.is_approved
        if slip.is_approved { crew.approve(slip.id) } else { crew.decline(slip.id) }
      }

      wait(24h)
    }
  })
}
