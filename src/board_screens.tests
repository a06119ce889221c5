// A teacher with no account reads the board. `small_tour` says how its figures come about.
import test_tabs { BrowserTab, becomes_true, css, open_tab }
import server/scenarios { wait }
import ./main { play }
import ./tours { small_tour }

with scenarios, test_tabs

test "the list of villages has each one's questions, answers and distance" {
  play(() => {
    _ = small_tour()
    cells = open_tab("/villages").texts(css("tbody td"))
    expect cells.chunks(5).map(row => row.join("|")) == [
      "Bagru|Jaipur|0|0|0 km",
      "Khuri|Jaisalmer|2|5|1,239 km",
      "Molela|Rajsamand|1|0|0 km",
      "Osian|Jodhpur|1|1|219 km",
    ]
  })
}

test "a teacher sees how far their village's questions have traveled" {
  play(() => {
    _ = small_tour()
    tab = open_tab("/villages")
    tab.click("Khuri")
    expect tab.is_visible("Jaisalmer district · The bus came on March 1, 2027 and March 5, 2027")
    expect tab.texts(css(".stats dd")) == ["1,239 km", "2", "3", "5"]
    expect tab.texts(css("#asked h3")) == ["Water?", "Bread?"]
    expect tab.texts(css(".milestone")) == ["758 km", "481 km"]
    expect tab.texts(css(".halt")) == ["Osian", "Bagru", "Molela", "Bagru"]
    expect tab.texts(css("#asked .said")) == ["Tanks", "Pots", "Wells", "A lake", "Wheat"]
    expect tab.texts(css("#answered p")) == ["Osian asks", "Maand"]

    tab.click("Copy link")
    link = tab.copied() else ""
    expect link.starts_with("http") and link.ends_with("/villages/1")
  })
}

test "a village's map has a line for each question, through the villages that answered" {
  play(() => {
    _ = small_tour()
    tab = open_tab("/villages/1")
    expect tab.texts(css("svg .village")) == ["Khuri", "Osian", "Bagru", "Molela"]

    // Khuri and Bagru are 15% in from the edges, which makes a degree of latitude 90.6 units.
    expect tab.attribute(css(".route:first-of-type"), "points") == "84,188 262,178 476,170 328,340"
    expect tab.attribute(css(".route:last-of-type"), "points") == "84,188 476,170"
    expect tab.attribute(css(".marker.home"), "cx") == "84"
  })
}

test "a village that only answered is shown just its own answers" {
  play(() => {
    _ = small_tour()
    tab = open_tab("/villages/3")
    expect tab.is_visible("This village has no questions on the board yet.")
    expect tab.texts(css(".said")) == ["Wells", "Wheat"]
  })
}

test "the front page has the tour's totals, its route and its farthest questions" {
  play(() => {
    _ = small_tour()
    tab = open_tab("/")
    expect tab.texts(css(".stats dd")) == ["4", "4", "6", "1,458 km"]
    expect tab.attribute(css(".route"), "points") == "92,258 224,250 382,244 272,370 92,258"
    expect tab.count(css(".marker")) == 4 and tab.attribute(css(".marker.home"), "cx") == "92"
    expect tab.texts(css("#farthest h3")) == ["Water?", "Bread?", "Songs?"]
    expect tab.texts(css("#farthest .said")) == ["Molela: A lake", "Bagru: Wheat", "Khuri: Maand"]
    expect tab.texts(css("#unanswered h3")) == ["Clay?"]

    tab.click("3 villages have answered")
    expect tab.is_visible("Class 6 · Mar 1, 2027")
    expect tab.texts(css(".leg"))
      == ["+219 km · Mar 2, 2027", "+262 km · Mar 3, 2027", "+277 km · Mar 4, 2027"]
  })
}

test "questions are listed newest first, and a search reads only what's approved" {
  play(() => {
    _ = small_tour()
    tab = open_tab("/questions")
    expect tab.texts(css("h3")) == ["Clay?", "Songs?", "Bread?", "Water?"]
    tab.type("Search questions and answers", "wheat")
    wait(1s)
    expect tab.texts(css("h3")) == ["Bread?"]
    tab.type("Search questions and answers", each("declined", "waiting"))
    wait(1s)
    expect tab.is_visible("No questions were found.")
  })
}

test "before the tour begins, each screen says why it's empty" {
  play(() => {
    expect open_tab("/").has_text(css(".empty"), "The first questions will appear here")
    expect open_tab("/villages").has_text(css("main"), "No villages are on the board yet.")
    expect open_tab("/villages/1").has_text(css("h1"), "Nothing from that village")
    expect open_tab("/questions/1").is_visible("That question isn't on the board.")
  })
}

test "a teacher reads their village's page in Hindi, and can switch back" {
  play(() => {
    _ = small_tour()
    tab = open_tab("/villages/1")
    tab.click("हिन्दी")
    expect tab.is_visible("Khuri के सवाल कहाँ-कहाँ गए")
    expect tab.texts(css(".milestone")) == ["758 किमी", "481 किमी"]
    tab.click("English")
    expect tab.is_visible("Where Khuri's questions went")
  })
}

// Returns the size on the screen, in pixels, of each of the map's names that has this class.
fn name_sizes(tab: BrowserTab, class: Str) -> List<F64> {
  scale = tab.bounding_box(css("svg.map")).width / 560.0
  List.filled_by(tab.count(css("svg text.{class}")), i => {
    size = tab.attribute(css("svg text:nth-child({i + 1} of .{class})"), "font-size")
    (size?.to_float() else panic("each name has a size")) * scale
  })
}

test "on a phone, every map's names are large enough to read, and none covers another" {
  set_time_limit(2m)
  play(() => {
    tab = small_tour().curator.open_tab("/")
    tab.resize(390, 800)
    for (address, villages) in [
      ("/", 4), ("/villages/1", 4), ("/questions/2", 2), ("/crew/villages", 1),
    ] {
      tab.visit(address)
      if address == "/crew/villages" { tab.click("Edit Khuri") }
      expect name_sizes(tab, "village").count(it => it >= 12.0) == villages
      expect name_sizes(tab, "district").min() is some(least) and least >= 10.0

      boxes = tab.bounding_boxes(css("svg.map text"))
      for i, box in boxes { expect not boxes[..i].any(other => other.overlaps(box)) }
    }

    tab.resize(1280, 800)
    expect becomes_true(5s, () => tab.attribute(css("svg .village"), "font-size") == "15")
  })
}
