// What the crew see of joined questions. `water_tour` says who asked and answered what.
import test_tabs { BrowserTab, css }
import server/scenarios { wait }
import ./helpers { bagru, khuri, molela, osian }
import ./joining { f, g, joined_tour, open_next_day, s, w1, w2, w3, water_tour }
import ./main { play }

with scenarios, test_tabs

// ## A stop's cards

// Returns what each card says of the other villages, which may be nothing.
fn reach_notes(tab: BrowserTab) -> List<Text> {
  [1, 2, 3].map(i => tab.texts(css("#offer-{i} .also-reaches")).join(""))
}

test "a card names each other village that an answer would reach, once" {
  play(() => {
    crew = joined_tour()
    tab = crew.guide.open_tab("/crew/stops/{open_next_day(crew, molela)}")
    note: Text = "An answer here also reaches Khuri (Jaisalmer), Osian (Jodhpur)."
    expect reach_notes(tab) == ["", note, ""]

    // The group gains another of Khuri's questions, and another of Bagru's, which asked this one.
    for id in [s, g] { crew.join(id, w1) }
    wait(5s)
    expect reach_notes(tab) == ["", note, note]
  })
}

test "a card leaves out the stop's own village, and those that asked later" {
  play(() => {
    crew = joined_tour()
    tab = crew.guide.open_tab("/crew/stops/2")
    expect reach_notes(tab) == ["", "", ""]

    // Bagru has W1 and W2. Once it's one with Khuri, an answer to W1 is set aside.
    tab.visit("/crew/stops/3")
    expect reach_notes(tab) == [
      "An answer here also reaches Osian (Jodhpur).",
      "An answer here also reaches Khuri (Jaisalmer).",
      "",
    ]
    crew.merge(bagru, into: khuri)
    wait(5s)
    expect reach_notes(tab) == ["", "", ""]
  })
}

// ## Up next

fn in_group(tab: BrowserTab, number: Int) -> List<Text> {
  rows = tab.texts(css("tbody tr")).filter(it => it.contains("Group {number}"))
  rows.map(row => "{row.cut('?').0}")
}

test "Up next shows which questions are joined, and can show one group alone" {
  play(() => {
    crew = water_tour()
    tab = crew.guide.open_tab("/crew/line")
    crew.join(f, g)
    crew.join(w3, w1)
    wait(5s)
    expect in_group(tab, 1) == ["W3", "W1"] and in_group(tab, 2) == ["F", "G"]
    expect tab.count(css("tbody .badge")) == 4

    tab.click("Filter by Joined")
    tab.click(css("label", showing: "Group 2"))
    expect tab.texts(css("tbody td:first-child")) == ["F?", "G?"]

    // The filter doesn't hide the line once there's nothing to choose in it.
    for id in [f, w1] { crew.separate(id) }
    wait(5s)
    expect tab.count(css("tbody tr")) == 6
  })
}
