// What the crew see of joined questions. `water_tour` says who asked and answered what.
import test_tabs { BrowserTab, css, role }
import server/scenarios { wait }
import ./helpers { Crew, bagru, khuri, molela, said }
import ./main { play }
import ./tours { f, g, joined_tour, s, w1, w2, w3, water_tour }

with scenarios, test_tabs

// ## A stop's cards

// Returns what each card says of the other villages, which may be nothing.
fn reach_notes(tab: BrowserTab) -> List<Text> {
  [1, 2, 3].map(i => tab.texts(css("#offer-{i} .also-reaches")).join(""))
}

test "a card names each other village that an answer would reach, once" {
  play(() => {
    crew = joined_tour()
    tab = crew.guide.open_tab("/crew/stops/{crew.open_next_day(molela)}")
    note: Text = "An answer here also reaches Khuri (Jaisalmer), Osian (Jodhpur)."
    expect reach_notes(tab) == ["", note, ""]

    // The group gains another of Khuri's questions, and another of Bagru's, which asked this one.
    for id in [s, g] { crew.join(id, w1) }
    wait(5s)
    expect reach_notes(tab) == ["", note, note]
  })
}

test "a card leaves out the stop's own village, and those that asked later" {
  play(() => {
    crew = joined_tour()
    tab = crew.guide.open_tab("/crew/stops/2")
    expect reach_notes(tab) == ["", "", ""]

    // Bagru has W1 and W2. Once it's one with Khuri, an answer to W1 is set aside.
    tab.visit("/crew/stops/3")
    expect reach_notes(tab) == [
      "An answer here also reaches Osian (Jodhpur).",
      "An answer here also reaches Khuri (Jaisalmer).",
      "",
    ]
    crew.merge(bagru, into: khuri)
    wait(5s)
    expect reach_notes(tab) == ["", "", ""]
  })
}

// ## Up next

fn in_group(tab: BrowserTab, number: Int) -> List<Text> {
  rows = tab.texts(css("tbody tr")).filter(it => it.contains("Group {number}"))
  rows.map(row => "{row.cut('?').0}")
}

test "Up next shows which questions are joined, and can show one group alone" {
  play(() => {
    crew = water_tour()
    tab = crew.guide.open_tab("/crew/line")
    crew.join(f, g)
    crew.join(w3, w1)
    wait(5s)
    expect in_group(tab, 1) == ["W3", "W1"] and in_group(tab, 2) == ["F", "G"]
    expect tab.count(css("tbody .badge")) == 4

    tab.click("Filter by Joined")
    tab.click(css("label", showing: "Group 2"))
    expect tab.texts(css("tbody td:first-child")) == ["F?", "G?"]

    // The filter doesn't hide the line once there's nothing to choose in it.
    for id in [f, w1] { crew.separate(id) }
    wait(5s)
    expect tab.count(css("tbody tr")) == 6
  })
}

test "Up next numbers the groups in the order of their first questions" {
  play(() => {
    crew = Crew()
    stop = crew.open(khuri)
    [a, b, c, d] =
      ["A?", "B?", "C?", "D?"].map(text => crew.ask(stop, text)) else panic("there are four")
    for id in [a, b, c, d] { crew.approve(id) }

    crew.join(c, d)
    tab = crew.guide.open_tab("/crew/line")
    expect in_group(tab, 1) == ["C", "D"]
    crew.join(a, b)
    wait(5s)
    expect in_group(tab, 1) == ["A", "B"] and in_group(tab, 2) == ["C", "D"]
    crew.separate(a)
    wait(5s)
    expect in_group(tab, 1) == ["C", "D"] and tab.count(css("tbody .badge")) == 2
  })
}

// ## Joining and separating

const search_box = "Question that asks the same thing"

fn found(tab: BrowserTab, typed: Str) -> List<Text> {
  tab.type(search_box, typed)
  tab.texts(css("[role=option]"))
}

fn about_to_join_w3_with_w2(crew: Crew, address: Str) -> BrowserTab {
  tab = crew.curator.open_tab(address)
  tab.click("Join W3?")
  expect found(tab, "w2") == ["Osian, Jodhpur: W2?"]
  tab.click(role(:option, "Osian, Jodhpur: W2?"))
  tab.click("Continue")
  tab
}

const starts: [Str] = ["/crew/line", "/crew/review?tray=approved"]

test "a curator sees every member of both groups, and joins them" {
  play(() => {
    crew = water_tour()
    crew.join(w1, w2)
    crew.join(w3, g)
    tab = about_to_join_w3_with_w2(crew, each(starts))
    expect tab.texts(css(".members li > *")).chunks(2).map(it => it.join(" ")) == [
      "Bagru, Jaipur asks W3?",
      "Bagru, Jaipur asks G?",
      "Khuri, Jaisalmer asks W1?",
      "Osian, Jodhpur asks W2?",
    ]
    expect crew.groups() == [[w1, w2], [w3, g]]
    tab.click("Join them")
    expect tab.count(css("dialog")) == 0 and crew.groups() == [[w1, w2, w3, g]]
  })
}

test "the search finds other groups' approved questions, by their words or their village" {
  play(() => {
    crew = water_tour()
    crew.join(w1, w2)
    crew.approve(crew.ask(3, "घ\u{95c}ा?"))
    _ = crew.ask(3, "Waiting?")
    tab = crew.curator.open_tab("/crew/line")
    tab.click("Join W1?")
    expect found(tab, "OSIAN ") == ["Osian, Jodhpur: F?"]
    expect found(tab, "bagru w") == ["Bagru, Jaipur: W3?"]
    expect found(tab, "घड\u{93c}ा") == ["Bagru, Jaipur: घ\u{95c}ा?"]
    for typed in ["W1", "W2", "Wells", "Waiting"] { expect found(tab, typed) == [] }
  })
}

test "a question is found and joined, however its words are spaced" {
  play(() => {
    crew = water_tour()
    spaced = crew.ask(2, "How do you{each("  ", "\n", "\t", "\u{2028}")}store water?\n")
    crew.approve(spaced)
    tab = crew.curator.open_tab("/crew/line")
    tab.click("Join W3?")
    expect found(tab, "you store").size == 1 and found(tab, "you\u{2028}store").size == 1
    tab.click(css("[role=option]"))
    tab.click("Continue")
    tab.click("Join them")
    expect crew.groups() == [[w3, spaced]]
  })
}

test "of two questions with the same words and village, the one that's picked is joined" {
  play(() => {
    crew = water_tour()
    again = crew.ask(2, "W2?")
    crew.approve(again)
    tab = crew.curator.open_tab("/crew/line")
    tab.click("Join W3?")
    expect found(tab, "w2").size == 2
    at = each(0, 1)
    tab.click(css("[role=option]:nth-child({at + 1} of [role=option])"))
    tab.click("Continue")
    tab.click("Join them")
    expect crew.groups().map(it => it.filter(id => id != w3)) == [[[w2, again][at]]]
  })
}

type Meanwhile = reworded | taken_down | joined

test "a confirmation is refused if another curator changes a question while it's open" {
  play(() => {
    crew = water_tour()
    tab = about_to_join_w3_with_w2(crew, each(starts))
    match each(Meanwhile.all) {
      :reworded => crew.correct_entry(w3, said("Rain?"))
      :taken_down => crew.decline(w3)
      :joined => crew.join(w2, w1)
    }

    before = crew.groups()
    wait(5s)
    tab.click("Join them")
    expect tab.has_text(css("dialog"), "has changed since") and crew.groups() == before
  })
}

test "a curator separates a question, and only a joined one has that button" {
  play(() => {
    crew = joined_tour()
    tab = crew.curator.open_tab("/crew/line")
    expect tab.count(css("button", text: "Separate")) == 3
    tab.click("Separate W1?")
    tab.click("Separate it")
    expect crew.groups() == [[w2, w3]] and in_group(tab, 1) == ["W2", "W3"]
  })
}

test "only a curator has Join, and only for an approved question" {
  play(() => {
    crew = joined_tour()
    expect crew.guide.open_tab("/crew/line").count(css("tbody button")) == 0

    _ = crew.ask(3, "Waiting?")
    crew.decline(g)
    for (tray, count) in [("waiting", 0), ("approved", 5), ("declined", 0)] {
      tab = crew.curator.open_tab("/crew/review?tray={tray}")
      expect tab.count(css("button", text: "Join")) == count
    }
  })
}
