// The search boxes find what's there, whichever keyboard typed it.
import test_tabs { css, open_tab }
import server/scenarios { anonymous, wait }
import ./board
import ./helpers { Crew, khuri }
import ./main { play }
import ./villages { place }

with scenarios, test_tabs

test "a guide finds a village that's listed, despite a space or a comma" {
  play(() => {
    crew = Crew()
    _ = crew.guide.send(Server.villages.add(place("Ram Pura", "Pali", 26.0, 73.0)))
    tab = crew.guide.open_tab("/crew")
    searches = [
      ("Osian ", "Osian, Jodhpur"),  // A phone adds the space when it completes a word.
      ("Osian Jodhpur", "Osian, Jodhpur"),
      ("Rampura", "Ram Pura, Pali"),
    ]
    for (typed, found) in searches {
      tab.type("Next village", typed)
      expect tab.texts(css("[role=option]")) == [found]
    }

    tab.type("Next village", "Osian Pali")
    expect tab.is_visible("It isn't listed yet.")
  })
}

// Some Hindi keyboards send ड़ as one character, and others as ड and a dot.
test "a teacher finds a word and a village that the guide typed on another Hindi keyboard" {
  play(() => {
    crew = Crew()
    village = crew.guide.send(Server.villages.add(place("गु\u{95c}ा", "Pali", 26.0, 73.0)))
    crew.approve(crew.ask(crew.open(village), "घ\u{95c}ा?"))
    crew.approve(crew.ask(crew.open(khuri), "घ\u{95c}ी?"))
    found = anonymous().send(Server.board.questions("घड\u{93c}ा", 1)).journeys
    expect found.map(it => it.id) == [1]

    tab = open_tab("/villages")
    tab.type(css("main input[type=search]"), "गुड\u{93c}ा")
    wait(1s)
    expect tab.texts(css("tbody a")) == ["गु\u{95c}ा"]
  })
}
