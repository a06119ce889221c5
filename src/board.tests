import server/scenarios { anonymous }
import server/two_worlds
import ./helpers { Crew, bagru, khuri, osian, place, public_journey, said }
import ./main { play }
import ./tours { small_tour }
import ./villages
import ./entries
import ./review { Tray }

with scenarios

test "a journey follows the bus, and not the order of typing" {
  play(() => {
    _ = small_tour()
    journey = public_journey(1)
    expect journey.halts.map(it => "{it.village.place.name} {it.leg_km} {it.answers.size}")
      == ["Osian 219 2", "Bagru 262 1", "Molela 277 1"]
    expect journey.km == 758
  })
}

test "only what's approved is counted" {
  play(() => {
    _ = small_tour()
    expect anonymous().send(Server.board.overview()).totals
      == Totals { questions: 4, answers: 6, km: 1_458 }
    expect anonymous().send(Server.board.question(3)) fails e and e.kind is :not_found
  })
}

test "taking a question down hides its answers, until it's approved again" {
  play(() => {
    crew = small_tour()
    for id in [1, 2] { crew.decline(id) }
    expect anonymous().send(Server.board.overview()).totals
      == Totals { questions: 2, answers: 1, km: 219 }
    expect anonymous().send(Server.board.village(bagru)) fails e and e.kind is :not_found
    crew.approve(1)
    expect public_journey(1).km == 758
  })
}

test "a search may be as long as an entry, and no longer" {
  play(() => {
    (crew, longest) = (Crew(), "É".repeat(600))
    crew.approve(crew.ask(crew.open(khuri), longest))
    for (search, status) in [(longest, 200), ("{longest}É", 400)] {
      body = "\{\"search\": \"{search}\", \"page\": 1}"
      expect anonymous().post("/_calls/board/questions", body).status() == status
    }
  })
}

// This plays the scene with the secret part and without it, and compares every reply to a visitor.
test "the public can't tell that a village, a stop or an entry exists until it's approved" {
  set_time_limit(5m)
  two_worlds.run(play, worlds => {
    crew = Crew()
    water = crew.ask(crew.open(khuri), "Water?")
    crew.approve(water)
    _ = worlds.secretly(owner: crew.guide, outsiders: [anonymous()], () => {
      stop = crew.open(crew.guide.send(Server.villages.add(place("Kaku", "Bikaner", 27.4, 73.2))))
      _ = crew.answer(stop, water, "Tanks")
      crew.decline(crew.answer(stop, water, "Wells"))
      taken_down = crew.ask(stop, "Bread?")
      crew.approve(taken_down)
      crew.decline(taken_down)
      crew.guide.post_call(Server.entries.ask(stop, said("Songs?")))
    })

    look_around()
  })
}

// A visitor tries every id, and searches for the words that the scenes keep from them.
fn look_around() {
  for id in 1..=8 {
    _ = anonymous().post_call(Server.board.village(id))
    _ = anonymous().post_call(Server.board.question(id))
  }

  for search in ["", "Tanks", "Wells", "Bread", "Songs", "Kaku"] {
    _ = anonymous().post_call(Server.board.questions(search, 1))
    for tray in Tray.all {
      _ = anonymous().post_call(Server.review.list(tray, search, 1))
    }
  }
}

test "the public can't tell that the bus has been back to a village until an entry is approved" {
  set_time_limit(5m)
  two_worlds.run(play, worlds => {
    crew = Crew()
    crew.approve(crew.ask(crew.open(khuri), "Water?"))
    clay = crew.ask(crew.open_next_day(osian), "Clay?")
    crew.approve(clay)

    // If the secret were the first write after a wait, the worlds' random session ids would differ.
    _ = crew.open_next_day(bagru)
    _ = worlds.secretly(owner: crew.guide, outsiders: [anonymous()], () => {
      stop = crew.open(khuri)
      _ = crew.answer(stop, clay, "Tanks")
      crew.guide.post_call(Server.entries.ask(stop, said("Songs?")))
    })

    look_around()
  })
}

test "the public can't tell that a question which was taken down has approved answers" {
  set_time_limit(5m)
  two_worlds.run(play, worlds => {
    crew = Crew()
    first = crew.open(khuri)
    (water, bread) = (crew.ask(first, "Water?"), crew.ask(first, "Bread?"))
    for id in [water, bread] { crew.approve(id) }

    // Osian is public for its answer to the other question, and Bagru has no other entry.
    (second, third) = (crew.open_next_day(osian), crew.open_next_day(bagru))
    crew.approve(crew.answer(second, water, "Pots"))
    _ = worlds.secretly(owner: crew.curator, outsiders: [anonymous()], () => {
      crew.approve(crew.answer(second, bread, "Tanks"))
      seen = crew.seen(crew.answer(third, bread, "Wells"))
      crew.curator.post_call(Server.review.approve(seen))
    })

    crew.decline(bread)
    look_around()
  })
}
