// The curator at their desk, through the page.
import calls { Edit }
import test_tabs { css, role }
import server/scenarios
import ../share/entry { Words }
import ../share/geography { Place, Position }
import ./board
import ./journeys { Journey }
import ./helpers { Crew, board_totals, khuri, osian, said }
import ./main { play }
import ./entries

with scenarios, test_tabs

test "the curator corrects, approves, declines and takes down entries" {
  play(() => {
    crew = Crew()
    for text in ["Wter?", "Bread?", "Songs?"] { _ = crew.ask(crew.open(khuri), text) }
    tab = crew.curator.open_tab("/crew/review")
    expect tab.texts(css(".said")) == ["Wter?", "Bread?", "Songs?"]

    tab.click("Edit Wter?")
    tab.type("Their words", "Water?")
    tab.click("Save")
    tab.click("Approve Water?")
    expect tab.texts(css("nav .badge")) == ["2"]
    tab.click("Approve Songs?")
    tab.click("Decline Bread?")
    tab.type("Tell the guide why (optional)", "Asked before.")
    tab.click("Decline")
    expect tab.is_visible("Nothing is waiting. You're up to date.")

    tab.click(role(:tab, "Approved"))
    expect tab.texts(css(".said")) == ["Songs?", "Water?"]
    tab.click("Take down Water?")
    tab.click("Take down")
    tab.click(role(:tab, "Declined"))
    expect tab.texts(css(".said")) == ["Bread?", "Water?"]
    expect tab.is_visible("The curator says: Asked before.")
  })
}

test "an answer is shown with its question, and is found by its village" {
  play(() => {
    crew = Crew()
    crew.approve(crew.ask(crew.open(khuri), "Water?"))
    _ = crew.ask(1, "Bread?")
    _ = crew.answer(crew.open(osian), 1, "Tanks")
    tab = crew.curator.open_tab("/crew/review?search=osian")
    expect tab.texts(css("article p")) == ["Osian, Jodhpur answers", "Water?", "Tanks"]
  })
}

test "an answer stays hidden while its question is taken down, and its card says so" {
  play(() => {
    crew = Crew()
    water = crew.ask(crew.open(khuri), "Water?")
    crew.approve(water)
    _ = crew.answer(crew.open_next_day(osian), water, "Tanks")
    crew.decline(water)

    note = "This stays hidden while its question is taken down."
    tab = crew.curator.open_tab("/crew/review")
    expect tab.is_visible(note)
    tab.click("Approve Tanks")
    tab.click(role(:tab, "Approved"))
    expect tab.is_visible(note) and board_totals() == [0, 0, 0]

    crew.approve(water)
    tab.reload()
    expect tab.texts(css(".said")) == ["Tanks", "Water?"] and not tab.is_visible(note)
    expect board_totals() == [1, 1, 219]
  })
}

test "the curator sees where an entry would put its village on the public map" {
  play(() => {
    crew = Crew()
    _ = crew.ask(crew.open(khuri), "Water?")
    expect crew.curator.open_tab("/crew/review").has_text(css("article"), "26.61° N, 70.71° E")
  })
}

test "a long name doesn't run off the curator's phone" {
  play(() => {
    crew = Crew()
    _ = crew.ask(
      crew.open(khuri),
      "Water?",
      "MeenaKumariDaughterOfMohanRamMeghwalOfWardNumberSeventeen",
    )
    tab = crew.curator.open_tab("/crew/review")
    tab.resize(360, 800)
    expect not tab.overflows_horizontally(css("article"))
  })
}

test "all that an approval makes public was on the curator's card" {
  play(() => {
    crew = Crew()
    id = crew.ask(crew.open(each(khuri, osian)), "Water?", "A potter")
    tab = crew.curator.open_tab("/crew/review")
    card = tab.texts(css("article")).join(" ")
    tab.click("Approve Water?")

    // These name every field, so a new public one won't compile until it's listed here.
    Journey { id: _, question, home, day, place_in_line: _, halts: _, km: _ } =
      scenarios.anonymous().send(Server.board.question(id)).journey
    Words { text, speaker } = question
    Place { name, district, position } = home.place
    Position { latitude, longitude } = position
    facts: List<Text> = [
      "{text}",
      "{speaker}",
      "{name}",
      "{district}",
      latitude.to_fixed(2),
      longitude.to_fixed(2),
      "Mar {day.day}, {day.year}",
    ]
    expect facts.filter(it => not card.contains(it)) == []
  })
}

test "Approve is refused once if the words have changed under the curator" {
  play(() => {
    crew = Crew()
    id = crew.ask(crew.open(khuri), "Water?")
    tab = crew.curator.open_tab("/crew/review")
    tab.hide()
    _ = crew.guide.send(Server.entries.correct(id, Edit.of(said("Water?"), said("Tea?"))))
    tab.show()
    tab.click("Approve Tea?")
    expect tab.has_text(css("body"), "has changed since")
    expect crew.seen(id).value.entry.status is :waiting
  })
}

test "finishing the last page leads back to the one before" {
  play(() => {
    crew = Crew()
    for number in 1..=21 { _ = crew.ask(crew.open(khuri), "{number}?") }
    tab = crew.curator.open_tab("/crew/review")
    tab.click("Next page")
    expect tab.texts(css(".said")) == ["21?"]
    tab.click("Approve 21?")
    expect tab.count(css(".said")) == 20
  })
}

test "a guide has no link to the desk, and is told why if they go there" {
  play(() => {
    tab = Crew().guide.open_tab("/crew")
    expect not tab.is_visible("Review") and not tab.is_visible("People")
    tab.visit("/crew/review")
    expect tab.is_visible("Only a curator can do that.")
  })
}
