// What the public board makes of joined questions. `water_tour` says who asked and answered what.
import test_tabs { BrowserTab, css, open_tab }
import server/scenarios { anonymous, kill, start }
import ../share/geography { Place }
import ./board { Totals }
import ./helpers { Crew, bagru, board_totals, khuri, molela, osian, public_journey, village_page }
import ./main { play }
import ./tours { f, g, joined_tour, s, w1, w2, w3, water_tour }

with scenarios

// Returns each halt's village and leg, and the questions that its answers were given to.
fn legs_given_to(question: Int) -> List<Text> {
  public_journey(question).halts.map(halt => {
    given_to = halt.answers.map(it => "{it.given_to}").join(" and ")
    "{halt.village.place.name} {halt.leg_km}, to {given_to}"
  })
}

fn expect_three_joined() {
  expect legs_given_to(w1) == ["Bagru 481, to {w1}"]
  expect legs_given_to(w2) == ["Bagru 262, to {w1}"]
  expect legs_given_to(w3) == []
  expect anonymous().send(Server.board.question(w3)).joined.map(it => it.id) == [w1, w2]
  expect board_totals() == [6, 2, 962]
}

test "an older answer reaches the questions that were asked before it" {
  play(() => {
    crew = water_tour()
    expect board_totals() == [6, 2, 700]
    crew.join(w1, w2)
    crew.join(w3, w2)
    expect_three_joined()
    expect anonymous().send(Server.board.questions("wells", 1)).journeys.map(it => it.id)
      == [w2, w1]
  })
}

// The three are joined, and Molela's answer to W3 is approved.
fn answered_tour() -> Crew {
  crew = joined_tour()
  answer = crew.answer(crew.open_next_day(molela), w3, "A lake")
  expect_three_joined()
  crew.approve(answer)
  crew
}

fn expect_molela_in_all_three(crew: Crew) {
  expect legs_given_to(w1) == ["Bagru 481, to {w1}", "Molela 277, to {w3}"]
  expect legs_given_to(w2) == ["Bagru 262, to {w1}", "Molela 277, to {w3}"]
  expect legs_given_to(w3) == ["Molela 277, to {w3}"]
  expect board_totals() == [6, 3, 1_793]
  expect village_page(molela).answered.map(it => (it.id, it.answers.size)) == [(w3, 1)]
  expect crew.up_next() == [f, g, s, w3, w1, w2]
}

test "one answer serves the whole group once it's approved, and after a restart" {
  play(() => {
    crew = answered_tour()
    expect_molela_in_all_three(crew)
    kill()
    start([])
    expect_molela_in_all_three(crew)
  })
}

test "separating a question undoes the reach, and joining it brings that back" {
  play(() => {
    crew = answered_tour()
    crew.separate(w1)
    expect legs_given_to(w1) == ["Bagru 481, to {w1}"]
    expect legs_given_to(w2) == ["Molela 214, to {w3}"]
      and legs_given_to(w3) == ["Molela 277, to {w3}"]
    expect board_totals() == [6, 3, 1_191]
    crew.join(w1, w3)
    expect_molela_in_all_three(crew)
  })
}

test "a question that's taken down leaves every page, and comes back by itself" with test_tabs {
  play(() => {
    crew = answered_tour()
    crew.decline(w3)
    expect board_totals() == [5, 2, 962]
    tab = open_tab("/")
    for address in ["/", "/questions", "/villages"]
        + [w1, w2, w3].map(id => "/questions/{id}")
        + [khuri, osian, bagru, molela].map(id => "/villages/{id}") {
      tab.visit(address)
      expect tab.count(css("a[href='/questions/{w3}']")) == 0
      expect ["W3?", "A lake", "Molela"].all(text => not tab.screen().contains(text))
    }

    crew.approve(w3)
    expect board_totals() == [6, 3, 1_239] and crew.groups() == [[w1, w2]]
  })
}

test "a stop that was opened before a join answers both, and they show at one halt" {
  play(() => {
    crew = water_tour()
    stop = crew.open_next_day(molela)
    crew.join(w2, w3)
    for id in [w2, w3] { crew.approve(crew.answer(stop, id, "A lake")) }
    expect legs_given_to(w2) == ["Molela 214, to {w2} and {w3}"]
    expect legs_given_to(w3) == ["Molela 277, to {w2} and {w3}"]
    expect board_totals() == [6, 4, 1_191]
  })
}

test "a village counts an answer once, though it reaches two of its questions" {
  play(() => {
    water_tour().join(w1, s)
    for id in [w1, s] {
      expect legs_given_to(id) == ["Osian 219, to {s}", "Bagru 262, to {w1}"]
    }

    expect village_page(khuri).totals == Totals { questions: 2, answers: 2, km: 962 }
    expect anonymous().send(Server.board.villages())[0].totals == village_page(khuri).totals
  })
}

fn take_bagrus_name(crew: Crew, village: Int) {
  _ = crew.correct_village(village, was => Place { ..was, name: "Bagru", district: "Jaipur" })
}

test "an answer doesn't reach its own village's question, under any name" {
  play(() => {
    crew = joined_tour()
    crew.merge(bagru, into: osian)
    expect legs_given_to(w2) == [] and legs_given_to(w1) == ["Osian 219, to {w1}"]
    expect board_totals() == [6, 2, 438]

    expect take_bagrus_name(crew, khuri) fails e and e.message.contains("already has a village")
    take_bagrus_name(crew, osian)
    expect take_bagrus_name(crew, khuri) fails e and e.message.contains("already has a village")
    expect village_page(osian).village.place.name == "Bagru"
      and village_page(bagru) == village_page(osian)
  })
}

test "an answer that's set aside reaches nothing" {
  play(() => {
    crew = joined_tour()
    crew.merge(bagru, into: khuri)
    expect legs_given_to(w1) == [] and legs_given_to(w2) == []
    expect crew.up_next() == [w1, w2, f, w3, g, s]
  })
}

test "an answer that's typed up late doesn't reach a question from a later stop" {
  play(() => {
    crew = water_tour()
    crew.join(w1, w3)
    crew.approve(crew.answer(2, w1, "Tanks"))
    expect legs_given_to(w3) == [] and crew.up_next() == [w2, f, w3, g, s, w1]
  })
}

// ## Through the page

fn link(tab: BrowserTab, selector: Str) -> Text? { tab.attribute(css(selector), "href") }

test "a teacher sees which answers were given to another question, and finds the others"
    with test_tabs {
  play(() => {
    _ = answered_tour()
    tab = open_tab("/questions/{w1}")
    expect tab.texts(css(".road li > :not(.row)"))
      == ["Wells", "A lake", "Given to a question that asks the same thing"]
    expect tab.texts(css(".milestone")) == ["758 km"]
    expect tab.texts(css("svg .village")) == ["Khuri", "Bagru", "Molela"]
    tab.click("Given to a question that asks the same thing")

    expect tab.address() == "/questions/{w3}" and tab.count(css(".given-to")) == 0
    expect tab.texts(css("#joined a")) == ["Khuri asks", "W1?", "Osian asks", "W2?"]
    expect link(tab, "#joined article:last-child .eyebrow") == "/villages/{osian}"
    tab.click("W2?")
    expect link(tab, ".road li:first-child .given-to a") == "/questions/{w1}"

    tab.click("हिन्दी")
    expect tab.is_visible("यही बात पूछने वाले दूसरे सवाल")
    expect tab.is_visible("उनके पन्नों पर पहले के जवाब भी मिल सकते हैं।")
    expect tab.count("यह जवाब ऐसे ही एक दूसरे सवाल पर दिया गया था") == 2
  })
}

test "the lists and a village's page say so too, and what it told others is there once"
    with test_tabs {
  play(() => {
    _ = answered_tour()
    tab = open_tab("/questions")
    expect tab.texts(css("article:has(.given-to a[href='/questions/{w3}']) h3")) == ["W2?", "W1?"]
    tab.visit("/villages/{osian}")
    expect tab.texts(css(".stats dd")) == ["539 km", "2", "2", "2"]
    expect tab.count(css("#asked .given-to")) == 2
    tab.visit("/villages/{molela}")
    expect tab.texts(css("#answered :is(h3, p)")) == ["Bagru asks", "W3?", "A lake"]
    tab.visit("/questions/{f}")
    expect tab.count(css("#joined")) == 0
  })
}

// Returns a question's distance, and then each halt's village, leg, date and answers.
fn road(tab: BrowserTab, question: Int) -> List<Text> {
  tab.visit("/questions/{question}")
  tab.texts(css(".milestone, .road :is(.halt, .leg, .said)"))
}

test "a village's two visits share a halt, until another village's answer comes between them"
    with test_tabs {
  play(() => {
    crew = Crew()
    from_khuri = crew.ask(crew.open(khuri), "W1?")
    crew.approve(from_khuri)
    crew.approve(crew.answer(crew.open_next_day(osian), from_khuri, "Wells"))
    third = crew.open_next_day(bagru)
    (from_bagru, pots) = (crew.ask(third, "W2?"), crew.answer(third, from_khuri, "Pots"))
    crew.approve(from_bagru)
    crew.approve(crew.answer(crew.open_next_day(osian), from_bagru, "Tanks"))
    crew.join(from_khuri, from_bagru)

    tab = open_tab("/")
    expect road(tab, from_khuri) == ["219 km", "Osian", "+219 km · Mar 2, 2027", "Wells", "Tanks"]
    expect road(tab, from_bagru) == ["262 km", "Osian", "+262 km · Mar 4, 2027", "Tanks"]

    crew.approve(pots)
    expect road(tab, from_khuri).join("|")
      == "743 km|Osian|+219 km · Mar 2, 2027|Wells|Bagru|+262 km · Mar 3, 2027|Pots|"
        + "Osian|+262 km · Mar 4, 2027|Tanks"
    expect tab.count(css(".marker")) == 3
    tab.visit("/questions")
    expect tab.texts(css("a[href='/questions/{from_khuri}'].last")) == ["2 villages have answered"]
  })
}
