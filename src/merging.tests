// One village that was listed under two names, and the merge that puts that right.
import test_tabs { css, role }
import server/scenarios { wait }
import ./helpers { Crew, bagru, khuri, osian }
import ./main { play }
import ./villages { place }

with scenarios

const osiyan = 5

// These are the ids of the questions that Khuri, Osian and Bagru ask.
const k = 1
const o = 3
const b = 6

// The bus goes to Khuri, Osian, Bagru and Osian again, which is saved as Osiyan. Each stop answers
// all that it's offered, and asks a question. Those of the last stop, entries 7 to 10, are waiting.
fn unreviewed_tour() -> Crew {
  crew = Crew()
  _ = crew.guide.send(Server.villages.add(place("Osiyan", "Jodhpur", 26.8, 73.0)))
  for (village, question) in [(khuri, "K?"), (osian, "O?"), (bagru, "B?"), (osiyan, "Y?")] {
    stop = open_next_day(crew, village)
    answers = crew.offered(stop).map(id => crew.answer(stop, id, "Stop {stop} answers {id}"))
    typed = answers + [crew.ask(stop, question)]
    if village != osiyan {
      for id in typed { crew.approve(id) }
    }
  }

  expect crew.offered(4) == [b, o, k]
  crew
}

fn tour() -> Crew {
  crew = unreviewed_tour()
  for id in 7..=10 { crew.approve(id) }
  crew
}

fn open_next_day(crew: Crew, village: Int) -> Int {
  wait(24h)
  crew.open(village)
}

test "a curator merges a copy, and its village is no longer offered its own question"
    with test_tabs {
  play(() => {
    crew = tour()
    tab = crew.curator.open_tab("/crew/villages")
    tab.click("Merge Osiyan")
    tab.type("Listing to keep", "osi")
    tab.click(role(:option, "Osian, Jodhpur"))
    tab.click("Continue")
    tab.click("Merge them")
    expect tab.texts(css("tbody td:first-child")) == ["Bagru", "Khuri", "Molela", "Osian"]
    expect crew.offered(open_next_day(crew, osian)) == []
  })
}
