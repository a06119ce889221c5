// A merge or a join can leave a stop with a question that its village has already answered.
import test_tabs { css }
import server/scenarios { becomes_true }
import ./helpers { Crew, bagru, khuri, molela, osian, place }
import ./main { play }
import ./villages

with scenarios, test_tabs

const warning = "Osian has already answered this, at stop 2. Please don't ask it again."

const osiyan = 5
const w = 1
const first_answer = 3

// Khuri asks W and S. Osian answers W at stop 2, and stop 3 is opened under Osiyan.
fn tour_with_copy() -> Crew {
  crew = Crew()
  _ = crew.guide.send(Server.villages.add(place("Osiyan", "Jodhpur", 26.8, 73.0)))
  first = crew.open(khuri)
  for text in ["W?", "S?"] { crew.approve(crew.ask(first, text)) }
  _ = crew.answer(crew.open_next_day(osian), w, "Wells")
  _ = crew.open_next_day(osiyan)
  crew
}

test "after a merge, a card warns of what was answered under the other name, and takes answers" {
  play(() => {
    crew = tour_with_copy()
    tab = crew.guide.open_tab("/crew/stops/3")
    expect crew.cards(3) == ["S?", "W?"]
    crew.merge(osiyan, into: osian)
    expect crew.cards(3) == ["S?", "W?", warning]
    expect becomes_true(15s, () => tab.is_visible(warning))

    tab.type(css("#offer-2 textarea"), "Tanks")
    tab.click(css("#offer-2 form button"))
    expect tab.texts(css("#offer-2 .said")) == ["Tanks"] and tab.is_visible(warning)
    expect crew.cards(2) == ["W?", "S?"]
  })
}

test "an answer that's declined was still given, but one that's deleted wasn't" {
  play(() => {
    crew = tour_with_copy()
    crew.merge(osiyan, into: osian)
    if each(true, false) {
      crew.decline(first_answer)
      expect crew.cards(3) == ["S?", "W?", warning]
    } else {
      crew.delete_entry(first_answer)
      expect crew.cards(3) == ["S?", "W?"]
    }
  })
}

test "a card names the first stop and the kept village, even once it takes no more answers" {
  play(() => {
    crew = tour_with_copy()
    _ = crew.answer(3, w, "Tanks")
    _ = crew.answer(2, w, "A pond, typed up late")
    crew.delete_entry(first_answer)
    _ = (crew.open_next_day(molela), crew.open_next_day(molela))
    for copy_id in [osiyan, molela] { crew.merge(copy_id, into: osian) }
    for stop in 3..=5 { expect crew.cards(stop) == ["S?", "W?", warning] }
  })
}

// These are the ids of W1 and W2.
const from_khuri = 1
const from_bagru = 3

// Khuri asks W1, Osian answers it at stop 2, and Bagru asks W2. Stop 4 is Osian's return.
fn tour_with_return() -> Crew {
  crew = Crew()
  crew.approve(crew.ask(crew.open(khuri), "W1?"))
  crew.approve(crew.answer(crew.open_next_day(osian), from_khuri, "Wells"))
  crew.approve(crew.ask(crew.open_next_day(bagru), "W2?"))
  _ = crew.open_next_day(osian)
  crew
}

test "a card warns of an answer to another of its group, while they're joined" {
  play(() => {
    crew = tour_with_return()
    expect crew.cards(4) == ["W2?"]
    crew.join(from_khuri, from_bagru)
    expect crew.cards(4) == ["W2?", warning]
    crew.separate(from_bagru)
    expect crew.cards(4) == ["W2?"]
    crew.join(from_khuri, from_bagru)
    crew.decline(from_bagru)
    expect crew.cards(4)
      == ["W2?", "The curator has taken this question down. Please don't ask it."]
  })
}

test "a card says only that a question is taken down, or is the village's own" {
  play(() => {
    if each(true, false) {
      crew = tour_with_copy()
      crew.merge(osiyan, into: osian)
      crew.decline(w)
      expect crew.cards(3)
        == ["S?", "W?", "The curator has taken this question down. Please don't ask it."]
    } else {
      crew = tour_with_return()
      crew.join(from_khuri, from_bagru)
      crew.merge(bagru, into: osian)
      expect crew.cards(4)
        == ["W2?", "This turned out to be Osian's own question. Please don't ask it here."]
    }
  })
}

test "a card doesn't warn of an answer that's set aside" {
  play(() => {
    crew = tour_with_return()
    crew.join(from_khuri, from_bagru)
    crew.merge(khuri, into: osian)
    expect crew.cards(4) == ["W2?"]
  })
}
