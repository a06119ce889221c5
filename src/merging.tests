// One village that was listed under two names, and the merge that puts that right.
import tasks
import test_tabs { BrowserTab, css, open_tab, role }
import server/scenarios { anonymous, kill, start, wait }
import ../share/geography { Place, PlaceName, Position }
import ./access { Listing }
import ./board
import ./helpers {
  Crew, bagru, board_totals, correcting_village, khuri, molela, osian, osian_place, place,
  public_journey, village_page,
}
import ./line
import ./main { play }
import ./review
import ./stops
import ./villages

with scenarios

const osiyan = 5

// These are the ids of the questions that Khuri, Osian, Bagru and Osiyan ask.
const k = 1
const o = 3
const b = 6
const y = 10

// The bus goes to Khuri, Osian, Bagru and Osian again, which is saved as Osiyan. Each stop answers
// all that it's offered, and asks a question. Those of the last stop, entries 7 to 10, are waiting.
fn unreviewed_tour() -> Crew {
  crew = Crew()
  _ = crew.guide.send(Server.villages.add(place("Osiyan", "Jodhpur", 26.8, 73.0)))
  for (village, question) in [(khuri, "K?"), (osian, "O?"), (bagru, "B?"), (osiyan, "Y?")] {
    stop = crew.open_next_day(village)
    answers = crew.offered(stop).map(id => crew.answer(stop, id, "Stop {stop} answers {id}"))
    typed = answers + [crew.ask(stop, question)]
    if village != osiyan {
      for id in typed { crew.approve(id) }
    }
  }

  expect crew.offered(4) == [b, o, k]
  crew
}

fn tour() -> Crew {
  crew = unreviewed_tour()
  for id in 7..=10 { crew.approve(id) }
  crew
}

// Returns each listed village's name, followed by those of its copies.
fn names(crew: Crew) -> List<Text> {
  crew.guide.send(Server.villages.list())
    .map(it => ([it.place] + it.copies).map(place => "{place.name}").join(" "))
}

// ## Merging

test "a copy leaves the list, and its name stays taken" {
  play(() => {
    crew = tour()
    copied = crew.listed_place(osiyan)
    crew.merge(osiyan, into: osian)
    expect names(crew) == ["Khuri", "Osian Osiyan", "Bagru", "Molela"]

    taken = "That district already has a village with this name."
    expect crew.guide.send(Server.villages.add(copied)) fails e and e.message == taken
    expect crew.correct_village(bagru, _ => copied) fails e and e.message == taken

    freeing = correcting_village(osiyan, copied, Place { ..copied, name: "Kaku" })
    expect crew.curator.send(freeing) fails e
      and e.message == "That listing has been merged into another."
  })
}

fn rename_in_jodhpur(crew: Crew, id: Int, name: PlaceName) {
  _ = crew.correct_village(id, was => Place { ..was, name, district: "Jodhpur" })
}

test "a kept village may take its copy's name, which stays taken for every other" {
  play(() => {
    crew = tour()
    taken = "That district already has a village with this name."
    expect rename_in_jodhpur(crew, osian, "Osiyan") fails e and e.message == taken
    crew.merge(osiyan, into: osian)
    for name in [PlaceName("Osiyan"), PlaceName("Kaku")] {
      rename_in_jodhpur(crew, osian, name)
      expect [osian, osiyan].all(id => village_page(id).village.place.name == name)
      expect rename_in_jodhpur(crew, khuri, "Osiyan") fails e and e.message == taken
      expect crew.guide.send(Server.villages.add(place("Osiyan", "Jodhpur", 26.0, 73.0))) fails e
        and e.message == taken
    }

    // The right to the name goes with the copy, if its village is merged in turn.
    crew.merge(osian, into: molela)
    rename_in_jodhpur(crew, molela, "Osiyan")
    expect names(crew) == ["Khuri", "Bagru", "Osiyan Kaku Osiyan"]
  })
}

test "a village that takes its copy's name frees the one that it gives up" {
  play(() => {
    crew = tour()
    crew.merge(osiyan, into: osian)
    rename_in_jodhpur(crew, osian, "Osiyan")
    _ = crew.guide.send(Server.villages.add(place("Osian", "Jodhpur", 26.0, 73.0)))
    expect names(crew) == ["Khuri", "Osiyan Osiyan", "Bagru", "Molela", "Osian"]
  })
}

test "a guide or a visitor can't merge, and nobody merges a listing into itself" {
  play(() => {
    crew = tour()
    merging = Server.villages.merge(crew.seen_merge(osiyan, osian))
    expect crew.guide.send(merging) fails e and e.kind is :forbidden
    expect anonymous().send(merging) fails e and e.kind is :signed_out
    expect crew.merge(osian, into: osian) fails e
      and e.message == "A listing can't be merged into itself."
    expect names(crew) == ["Khuri", "Osian", "Bagru", "Molela", "Osiyan"]
  })
}

test "a merge is refused if either listing has been renamed, moved or given a copy since" {
  play(() => {
    crew = tour()
    seen = crew.seen_merge(osiyan, osian)
    Listing { id, place: was, .. } = each(seen.value.merged, seen.value.kept)
    moved = Place { ..was, position: Position { latitude: 26.0, longitude: 73.0 } }
    match each(some(Place { ..was, name: "Kaku" }), some(moved), none) {
      some(now) => _ = crew.correct_village(id, _ => now)
      none => crew.merge(molela, into: id)
    }

    listed = names(crew)
    expect crew.curator.send(Server.villages.merge(seen)) fails e and e.code == "changed_elsewhere"
    expect names(crew) == listed
  })
}

test "a merge from or into a copy is refused" {
  play(() => {
    crew = tour()
    late = [(osian, osiyan), (osiyan, bagru), (bagru, osiyan), (osiyan, osian)].map(
      ((merged, kept)) => crew.seen_merge(merged, kept)
    )
    crew.merge(osiyan, into: osian)
    for seen in late {
      expect crew.curator.send(Server.villages.merge(seen)) fails e
        and e.message == "That listing has been merged into another."
    }

    expect names(crew) == ["Khuri", "Osian Osiyan", "Bagru", "Molela"]
  })
}

test "if two listings are merged into each other at once, only one merge gets through" {
  play(() => {
    crew = Crew()
    merges = [crew.seen_merge(khuri, osian), crew.seen_merge(osian, khuri)]
    simulate(only: [], () => {
      statuses =
        tasks.map_index(2, i => crew.curator.post_call(Server.villages.merge(merges[i])).status())
      expect (statuses == [200, 400] and names(crew) == ["Osian Khuri", "Bagru", "Molela"])
        or (statuses == [400, 200] and names(crew) == ["Khuri Osian", "Bagru", "Molela"])
    })
  })
}

// ## Stops and their questions

test "after a merge, stops keep their questions, and only the latest takes entries" {
  play(() => {
    crew = tour()
    crew.merge(osiyan, into: osian)
    expect crew.offered(4) == [b, o, k]
    expect crew.answer(4, o, "Again") fails e and e.message.contains("the village's own question")
    expect crew.seen(crew.ask(4, "New?")).value.entry.status is :waiting
    expect crew.ask(2, "Late?") fails e and e.message.starts_with("The bus has been back")
    expect crew.answer(2, k, "Late") fails e and e.message.starts_with("The bus has been back")

    expect crew.offered(crew.open_next_day(osian)) == []
    expect crew.offered(crew.open(molela)) == [y, o, b]
  })
}

test "a screen that still lists the copy opens the kept village's stop" {
  play(() => {
    crew = tour()
    crew.merge(osiyan, into: osian)
    expect [crew.open(osian), crew.open(osiyan)] == [4, 4]
    expect crew.guide.send(Server.stops.preview(osiyan)).village == "Osian"
    expect [crew.open_next_day(osiyan), crew.open(osian)] == [5, 5]
    expect crew.offered(5) == []
  })
}

test "the crew's lists have the kept name, and don't count an answer that's set aside" {
  play(() => {
    crew = tour()
    crew.merge(osiyan, into: osian)
    expect crew.guide.send(Server.stops.list()).map(it => "{it.village} {it.answers}")
      == ["Khuri 0", "Osian 1", "Bagru 2", "Osian 2"]
    expect crew.guide.send(Server.line.list()).map(it => "{it.village} {it.text} {it.answers}")
      == ["Osian Y? 0", "Osian O? 1", "Bagru B? 1", "Khuri K? 3"]
  })
}

test "a stop that's opened during a merge gets the questions from before it, or from after" {
  play(() => {
    crew = tour()
    wait(24h)
    merging = Server.villages.merge(crew.seen_merge(osiyan, osian))
    simulate(only: [], () => {
      _ = tasks.map_index(2, i => {
        if i == 0 { crew.curator.send(merging) } else { _ = crew.open(osian) }
      })

      expect crew.offered(5) == [] or crew.offered(5) == [y, b]
      expect crew.answer(5, y, "Ours") fails _
      expect crew.open(osiyan) == 5
    })
  })
}

// ## The public board

fn villages_on_board() -> Int { anonymous().send(Server.board.overview()).villages.size }

fn legs(question: Int) -> List<Text> {
  public_journey(question).halts.map(it => "{it.village.place.name} {it.leg_km}")
}

fn expect_board_with_one_osian() {
  expect villages_on_board() == 3 and board_totals() == [4, 5, 1_267]
  expect legs(k) == ["Osian 219", "Bagru 262", "Osian 262"]
  expect legs(o) == ["Bagru 262"]
  expect village_page(osian).visits.size == 2
    and village_page(osian).asked.map(it => it.id) == [o, y]
  expect village_page(osiyan) == village_page(osian)
}

test "the board has one village after a merge, and after a restart" {
  play(() => {
    crew = tour()
    expect villages_on_board() == 4 and board_totals() == [4, 6, 1_502]
    crew.merge(osiyan, into: osian)
    expect_board_with_one_osian()
    kill()
    start([])
    expect_board_with_one_osian()
  })
}

test "a kept village is merged again, and its copies go with it" {
  play(() => {
    crew = tour()
    crew.merge(osian, into: osiyan)
    expect villages_on_board() == 3 and board_totals() == [4, 5, 1_240]
    expect crew.guide.send(Server.villages.add(osian_place)) fails e
      and e.message == "That district already has a village with this name."

    in_hindi = crew.guide.send(Server.villages.add(place("ओसियां", "Jodhpur", 26.72, 72.91)))
    crew.merge(osiyan, into: in_hindi)
    expect villages_on_board() == 3 and board_totals() == [4, 5, 1_267]
    for id in [osian, osiyan] { expect village_page(id).village.place.name == "ओसियां" }
  })
}

test "a merge leaves entries waiting, and off the board" {
  play(() => {
    crew = unreviewed_tour()
    expect villages_on_board() == 3 and board_totals() == [3, 3, 743]
    crew.merge(osiyan, into: osian)
    expect villages_on_board() == 3
      and board_totals() == [3, 3, 743]
      and village_page(osian).visits.size == 1
    expect crew.curator.send(Server.review.waiting_count()) == 4
    for id in 7..=10 { crew.approve(id) }
    expect_board_with_one_osian()
  })
}

test "a merged village's visits are in order, with each day once" {
  play(() => {
    crew = Crew()
    stops = [crew.open(khuri), crew.open_next_day(osian), crew.open(bagru)]
    for stop in stops.reversed() { crew.approve(crew.ask(stop, "Typed up late?")) }
    for id in [khuri, bagru] { crew.merge(id, into: osian) }
    expect village_page(osian).visits.map(it => "{it}") == ["2027-03-01", "2027-03-02"]
  })
}

// ## Through the page

fn about_to_merge(crew: Crew) -> BrowserTab {
  tab = crew.curator.open_tab("/crew/villages")
  tab.click("Merge Osiyan")
  tab.type("Listing to keep", "osi")
  expect tab.texts(css("[role=option]")) == ["Osian, Jodhpur"]
  tab.click(role(:option, "Osian, Jodhpur"))
  tab.click("Continue")
  tab
}

test "a curator merges a copy, and its village is no longer offered its own question"
    with test_tabs {
  play(() => {
    crew = tour()
    tab = about_to_merge(crew)
    tab.click("Merge them")
    expect tab.count(css("dialog")) == 0
    expect tab.texts(css("tbody td:first-child")) == ["Bagru", "Khuri", "Molela", "Osian"]
    expect crew.offered(crew.open_next_day(osian)) == []
  })
}

test "the confirmation shows both listings, and says that it's for good" with test_tabs {
  play(() => {
    crew = tour()
    crew.merge(molela, into: osiyan)
    tab = about_to_merge(crew)
    expect tab.texts(css(".listing-summary > *")) == [
      "The copy",
      "Osiyan, Jodhpur",
      "26.80° N, 73.00° E",
      "Was also listed as Molela, Rajsamand",
      "The listing to keep",
      "Osian, Jodhpur",
      "26.72° N, 72.91° E",
    ]
    expect tab.is_visible("This can't be undone.")
    tab.click("Cancel")
    expect names(crew) == ["Khuri", "Osian", "Bagru", "Osiyan Molela"]
    expect not crew.guide.open_tab("/crew/villages").is_visible("Merge Osiyan")
  })
}

test "a confirmation is refused if a listing is renamed while it's open" with test_tabs {
  play(() => {
    crew = tour()
    tab = about_to_merge(crew)
    _ = crew.correct_village(each(osiyan, osian), was => Place { ..was, name: "Kaku" })
    wait(each(0s, 5s))
    tab.click("Merge them")
    expect tab.has_text(css("dialog"), "has changed since") and names(crew).size == 5
  })
}

test "in the guide's picker, a copy's name finds the kept village" with test_tabs {
  play(() => {
    crew = tour()
    crew.merge(osian, into: osiyan)
    tab = crew.guide.open_tab("/crew")
    tab.type("Next village", each("Osian", "Osian, Jodhpur", "Osiyan", "osi"))
    expect tab.texts(css("[role=option]")) == ["Osiyan, Jodhpur"]
    tab.click(role(:option, "Osiyan, Jodhpur"))
    tab.click("Open stop")
    expect tab.address() == "/crew/stops/4"
  })
}

test "the crew see why an answer is set aside, and aren't asked for another" with test_tabs {
  play(() => {
    crew = unreviewed_tour()
    tab = crew.guide.open_tab("/crew/stops/4")
    expect tab.is_visible("3 of 3 answered") and tab.count(css(".set-aside")) == 0
    crew.merge(osiyan, into: osian)
    wait(5s)
    expect tab.texts(css("h1")) == ["Osian"] and tab.is_visible("2 of 3 answered")
    expect tab.texts(css(".recorded:has(.set-aside) .said")) == ["Stop 4 answers {o}"]
    expect tab.has_text(css("#offer-2"), "This turned out to be Osian's own question.")
    expect [1, 2, 3].map(i => tab.count(css("#offer-{i} form"))) == [1, 0, 1]

    desk = crew.curator.open_tab("/crew/review")
    expect desk.texts(css("article:has(.set-aside) .said")) == ["Stop 4 answers {o}"]
    expect desk.has_text(css(".set-aside"), "this answers the village's own question")
  })
}

test "a teacher's link to the copy leads to the kept village's page" with test_tabs {
  play(() => {
    tour().merge(osiyan, into: osian)
    tab = open_tab("/villages/{osiyan}")
    expect tab.address() == "/villages/{osian}" and tab.texts(css("h1")) == ["Osian"]
    expect tab.is_visible("Jodhpur district · The bus came on March 3, 2027 and March 5, 2027")
    expect tab.texts(css("#asked h3")) == ["O?", "Y?"]
    expect tab.texts(css(".said"))
      == ["Stop 3 answers {o}", "Stop 2 answers {k}", "Stop 4 answers {k}", "Stop 4 answers {b}"]

    tab.visit("/villages")
    expect tab.texts(css("tbody a")) == ["Bagru", "Khuri", "Osian"]
  })
}

test "a village that answered under two names is counted and mapped once" with test_tabs {
  play(() => {
    tour().merge(osiyan, into: osian)
    tab = open_tab("/questions")
    expect tab.texts(css("a[href='/questions/{k}'].last")) == ["2 villages have answered"]
    tab.visit("/questions/{k}")
    expect tab.texts(css(".halt")) == ["Osian", "Bagru", "Osian"]
    expect tab.texts(css("svg .village")) == ["Khuri", "Osian", "Bagru"]
    expect tab.count(css(".marker")) == 3
  })
}
