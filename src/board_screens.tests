// A teacher with no account reads the board. `small_tour` says how its figures come about.
import test_tabs { css, open_tab }
import server/scenarios
import ./board { small_tour }
import ./main { play }

with scenarios, test_tabs

test "the list of villages has each one's questions, answers and distance" {
  play(() => {
    _ = small_tour()
    cells = open_tab("/villages").texts(css("tbody td"))
    expect cells.chunks(5).map(row => row.join("|")) == [
      "Bagru|Jaipur|0|0|0 km",
      "Khuri|Jaisalmer|2|5|1,239 km",
      "Molela|Rajsamand|1|0|0 km",
      "Osian|Jodhpur|1|1|219 km",
    ]
  })
}

test "a teacher sees how far their village's questions have traveled" {
  play(() => {
    _ = small_tour()
    tab = open_tab("/villages")
    tab.click("Khuri")
    expect tab.is_visible("Jaisalmer district · The bus came on March 1, 2027 and March 5, 2027")
    expect tab.texts(css(".stats dd")) == ["1,239 km", "2", "3", "5"]
    expect tab.texts(css("#asked h3")) == ["Water?", "Bread?"]
    expect tab.texts(css(".milestone")) == ["758 km", "481 km"]
    expect tab.texts(css(".halt")) == ["Osian", "Bagru", "Molela", "Bagru"]
    expect tab.texts(css("#asked .said")) == ["Tanks", "Pots", "Wells", "A lake", "Wheat"]
    expect tab.texts(css("#answered p")) == ["Osian asks", "Maand"]

    tab.click("Copy link")
    link = tab.copied() else ""
    expect link.starts_with("http") and link.ends_with("/villages/1")
  })
}

test "a village's map has a line for each question, through the villages that answered" {
  play(() => {
    _ = small_tour()
    tab = open_tab("/villages/1")
    expect tab.texts(css("svg .village")) == ["Khuri", "Osian", "Bagru", "Molela"]

    // Khuri and Bagru are 15% in from the edges, which makes a degree of latitude 90.6 units.
    expect tab.attribute(css(".route:first-of-type"), "points") == "84,188 262,178 476,170 328,340"
    expect tab.attribute(css(".route:last-of-type"), "points") == "84,188 476,170"
    expect tab.attribute(css(".marker.home"), "cx") == "84"
  })
}

test "a village that only answered is shown just its own answers" {
  play(() => {
    _ = small_tour()
    tab = open_tab("/villages/3")
    expect tab.is_visible("This village has no questions on the board yet.")
    expect tab.texts(css(".said")) == ["Wells", "Wheat"]
  })
}
