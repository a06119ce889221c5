// The places that the board gives to unanswered questions. `water_tour` says who asked what.
import test_tabs { BrowserTab, css, open_tab }
import time
import server/scenarios { anonymous, kill, start, wait }
import ../share/geography { Village }
import ./board
import ./helpers { Crew, bagru, khuri, khuri_place, molela, osian, said }
import ./main { play }
import ./tours { f, g, joined_tour, w1, w2, w3, water_tour }

with scenarios

// Returns each question that has a place, with that place, once every page is seen to agree.
fn line() -> Text {
  teacher = anonymous()
  listed = teacher.send(Server.board.questions("", 1)).journeys
  for it in listed {
    expect (it.place_in_line is none) == (it.latest is not none)
    journey = teacher.send(Server.board.question(it.id)).journey
    expect journey.place_in_line == it.place_in_line
    expect teacher.send(Server.board.village(it.home.id)).asked.has(journey)
    expect teacher.send(Server.board.questions(it.question.text, 1)).journeys.has(it)
  }

  overview = teacher.send(Server.board.overview())
  expect (overview.unanswered + overview.farthest).all(it => listed.has(it))
  listed
    .filter_map(it => it.place_in_line.map(number => (number, it.id, "{it.question.text}")))
    .sorted()
    .map(((number, _, text)) => "{text} {number}")
    .join(", ")
}

const at_first = "W2? 1, F? 2, W3? 3, G? 4"

test "the unanswered questions are numbered from the one that has waited longest" {
  play(() => {
    _ = water_tour()
    expect line() == at_first
  })
}

test "a group's questions share the place of the first, until they're separated" {
  play(() => {
    crew = water_tour()
    crew.join(w2, w3)
    expect line() == "W2? 1, W3? 1, F? 2, G? 3"
    crew.separate(w3)
    expect line() == at_first
  })
}

test "a member that an answer reaches has no place, and doesn't hold one for the rest" {
  play(() => {
    _ = joined_tour()
    expect line() == "F? 1, W3? 2, G? 3"
  })
}

test "a question leaves the line with its answer, and is back if that's taken down" {
  play(() => {
    crew = water_tour()
    stop = crew.open_next_day(molela)
    expect crew.offered(stop) == [w2, f, w3]
    answer = crew.answer(stop, w2, "A lake")
    for id in [answer, crew.ask(stop, "M?")] { crew.approve(id) }
    expect line() == "F? 1, W3? 2, G? 3, M? 4"
    crew.decline(answer)
    expect line() == "{at_first}, M? 5"
    kill()
    start([])
    expect line() == "{at_first}, M? 5"
  })
}

test "a question that's taken down leaves no gap, and gets its place back if it's approved" {
  play(() => {
    crew = water_tour()
    crew.decline(f)
    expect line() == "W2? 1, W3? 2, G? 3"
    crew.approve(f)
    expect line() == at_first
  })
}

// The next day, three more questions are typed up at Khuri's stop, and approved from the last.
fn late_tour() -> Crew {
  crew = water_tour()
  wait(24h)
  for id in ["L1?", "L2?", "L3?"].map(text => crew.ask(1, text)).reversed() { crew.approve(id) }
  crew
}

test "a question that's typed up late waits from then, and not from its stop" {
  play(() => {
    _ = late_tour()
    expect line() == "{at_first}, L1? 5, L2? 6, L3? 7"
  })
}

test "a question is back in line once a merge sets its answer aside" {
  play(() => {
    water_tour().merge(osian, into: khuri)
    expect line() == "S? 1, W2? 2, F? 3, W3? 4, G? 5"
  })
}

test "an entry that's waiting for review moves no place, though a stop counts such an answer" {
  play(() => {
    crew = water_tour()
    stop = crew.open_next_day(molela)
    _ = crew.ask(stop, "Waiting?")
    crew.approve(crew.ask(stop, "M?"))
    answer = crew.answer(stop, w2, "A lake")
    expect line() == "{at_first}, M? 5"
    expect crew.offered(crew.open_next_day(molela)) == [f, w3, g]
    expect crew.up_next().last() == w2
    crew.approve(answer)
    expect line() == "F? 1, W3? 2, G? 3, M? 4"
  })
}

test "a place is in the whole line, whichever page of the list it's on" {
  play(() => {
    crew = Crew()
    stop = crew.open(khuri)
    for number in 1..=22 { crew.approve(crew.ask(stop, "Question {number}?")) }
    listed = [1, 2].flat_map(page => anonymous().send(Server.board.questions("", page)).journeys)
    expect listed.filter_map(it => it.place_in_line) == List.filled_by(22, i => 22 - i)
  })
}

test "if the clock was set back, the wait goes by the clock, and a tie by the order of saving" {
  now = Clock.now()
  asked = [(3, now), (1, now + 1s), (2, now)].map(((id, recorded_at)) => PublicEntry {
    id,
    kind: :question,
    group: id,
    words: said("Water?"),
    village: Village { id: khuri, place: khuri_place },
    stop: 1,
    day: time.date(now),
    recorded_at,
  })

  expect [1, 2, 3].map(id => places(asked)[id]) == [3, 1, 2]
}

// ## Through the page

const riding = "Riding the bus, and waiting for its first answer."
const third = "Number 3 in line. It could be asked at the next stop."
const fourth = "Number 4 in line, about 2 stops away."

// Returns what a question's card says below its heading.
fn card(tab: BrowserTab, question: Int) -> List<Text> {
  tab.texts(css("article:has(h3 a[href='/questions/{question}']) p"))
}

test "each page of the board gives the place, after saying that the question is waiting"
    with test_tabs {
  play(() => {
    _ = water_tour()
    tab = open_tab("/")
    for address in ["/", "/questions", "/villages/{bagru}"] {
      tab.visit(address)
      expect card(tab, w3) == [riding, third] and card(tab, g) == [riding, fourth]
    }

    tab.visit("/questions/{g}")
    expect card(tab, g) == [riding, fourth]
    tab.visit("/questions/{w1}")
    expect card(tab, w1) == ["Wells"]

    tab.visit("/questions")
    expect card(tab, w1) == ["Bagru: Wells"]
    tab.type("Search questions and answers", "G?")
    wait(1s)
    expect tab.texts(css("h3")) == ["G?"] and card(tab, g) == [riding, fourth]
  })
}

test "every three places are another stop away, in English and in Hindi" with test_tabs {
  play(() => {
    _ = late_tour()
    tab = open_tab("/questions")
    expect tab.texts(css(".in-line")).sorted() == [
      "Number 1 in line. It could be asked at the next stop.",
      "Number 2 in line. It could be asked at the next stop.",
      third,
      fourth,
      "Number 5 in line, about 2 stops away.",
      "Number 6 in line, about 2 stops away.",
      "Number 7 in line, about 3 stops away.",
    ]

    tab.click("हिन्दी")
    waiting = "बस में सवार है, पहले जवाब के इंतज़ार में।"
    expect card(tab, w3) == [waiting, "कतार में नंबर 3। यह अगले पड़ाव पर पूछा जा सकता है।"]
    expect card(tab, g) == [waiting, "कतार में नंबर 4, लगभग 2 पड़ाव दूर।"]
  })
}

test "a village's page has the places when it's printed" with test_tabs {
  play(() => {
    _ = water_tour()
    tab = open_tab("/villages/{bagru}")
    tab.set_printing(true)
    expect not tab.is_visible("Print for the classroom")
    expect tab.is_visible(third) and tab.is_visible(fourth)
  })
}
