// The search boxes find what's there, whichever keyboard typed it.
import random
import test_tabs { BrowserTab, css, open_tab }
import unicode
import server/scenarios { anonymous, wait }
import ../share/geography { PlaceName }
import ../share/searching { SearchText }
import ./board
import ./helpers { Crew, khuri, osian, place }
import ./main { play }
import ./review
import ./villages

with scenarios, test_tabs

test "a guide finds a village that's listed, despite a space or a comma" {
  play(() => {
    crew = Crew()
    _ = crew.guide.send(Server.villages.add(place("Ram Pura", "Pali", 26.0, 73.0)))
    tab = crew.guide.open_tab("/crew")
    searches = [
      ("Osian ", "Osian, Jodhpur"),  // A phone adds the space when it completes a word.
      ("Osian Jodhpur", "Osian, Jodhpur"),
      ("Rampura", "Ram Pura, Pali"),
    ]
    for (typed, found) in searches {
      tab.type("Next village", typed)
      expect tab.texts(css("[role=option]")) == [found]
    }

    tab.type("Next village", "Osian Pali")
    expect tab.is_visible("It isn't listed yet.")
  })
}

// Some Hindi keyboards send ड़ as one character, and others as ड and a dot.
test "a teacher finds a word and a village that the guide typed on another Hindi keyboard" {
  play(() => {
    crew = Crew()
    village = crew.guide.send(Server.villages.add(place("गु\u{95c}ा", "Pali", 26.0, 73.0)))
    crew.approve(crew.ask(crew.open(village), "घ\u{95c}ा?"))
    crew.approve(crew.ask(crew.open(khuri), "घ\u{95c}ी?"))
    found = anonymous().send(Server.board.questions("घड\u{93c}ा", 1)).journeys
    expect found.map(it => it.id) == [1]

    tab = open_tab("/villages")
    tab.type(css("main input[type=search]"), "गुड\u{93c}ा")
    wait(1s)
    expect tab.texts(css("tbody a")) == ["गु\u{95c}ा"]
  })
}

fn on_board(typed: SearchText) -> List<Int> {
  anonymous().send(Server.board.questions(typed, 1)).journeys.map(it => it.id)
}

fn in_review(crew: Crew, typed: SearchText) -> List<Int> {
  crew.curator.send(Server.review.list(:approved, typed, 1)).submissions.map(it => it.id)
}

test "a run of spaces or line breaks counts as one space, in an entry and in a search" {
  play(() => {
    crew = Crew()
    first = crew.open(khuri)
    saved: [Str] = ["What  do you sing at weddings?", "How do you\nstore water?", "In a \n\n tanka"]
    (songs, water) = (crew.ask(first, saved[0]), crew.ask(first, saved[1]))
    for id in [songs, water] { crew.approve(id) }
    tanka = crew.answer(crew.open(osian), water, saved[2])
    crew.approve(tanka)

    searches: [(SearchText, List<Int>)] = [
      ("What do you sing at weddings?", [songs]),
      ("you store water", [water]),
      ("store  water", [water]),
      ("storewater", []),
    ]
    for (typed, found) in searches {
      expect on_board(typed) == found and in_review(crew, typed) == found
    }

    expect on_board("in a tanka") == [water] and in_review(crew, "in a tanka") == [tanka]
    for i, id in [songs, water, tanka] { expect crew.seen(id).value.entry.words.text == saved[i] }
  })
}

const crew_tables: [Str] = ["/crew", "/crew/villages", "/crew/line"]

// Returns the text of each row that a table has for a search.
fn rows_found(tab: BrowserTab, typed: Str) -> List<Text> {
  tab.type(css("main input[type=search]"), typed)
  wait(1s)
  tab.texts(css("tbody tr"))
}

test "the crew's tables find a village that was typed on another Hindi keyboard" {
  play(() => {
    crew = Crew()
    village = crew.guide.send(Server.villages.add(place("गु\u{95c}ा", "Pali", 26.0, 73.0)))
    for id in [village, khuri] { crew.approve(crew.ask(crew.open(id), "Water?")) }
    tab = crew.guide.open_tab("/")
    for address in crew_tables {
      tab.visit(address)
      expect rows_found(tab, "गुड\u{93c}ा").map(it => it.contains("गु\u{95c}ा")) == [true]
      expect rows_found(tab, "गुड\u{93c}ी") == []
    }
  })
}

const invisible: [Str] = ["\u{ad}", "\u{200b}", "\u{200c}", "\u{200d}", "\u{200e}"]

// Returns the same word, as another keyboard might send it.
fn retyped(word: Str, edit dice: random.Rng) -> Text {
  var typed = ""
  for char in word.chars {
    letter: Text = "{char}"
    match dice.below(4) {
      0 => typed.add(unicode.upper(letter))
      1 | 2 => typed.add(unicode.nfd(letter))
      else => typed.add("{letter}{invisible[dice.below(invisible.size)]}")
    }
  }

  typed
}

test "every search box finds just the village, however its name is typed" {
  set_time_limit(2m)
  play(() => {
    crew = Crew()
    var dice = random.new(each(1, 2, 3))
    names: [Str] = ["गु\u{95c}ा", "गु\u{95c}ी", "रामग\u{95d}", "\u{95e}लोदी", "Nāgaur"]
    for name in names {
      saved = PlaceName.of(retyped(name, edit dice)) else panic("it's short")
      village = crew.guide.send(Server.villages.add(place(saved, "Pali", 26.0, 73.0)))
      crew.approve(crew.ask(crew.open(village), "Water?"))
    }

    (picker, listing) = (crew.guide.open_tab("/crew"), anonymous().open_tab("/villages"))
    tables = crew_tables.map(address => crew.guide.open_tab(address))
    for i, name in names {
      typed = SearchText.of("{retyped(name, edit dice)} ") else panic("it's short")
      teasers = anonymous().send(Server.board.questions(typed, 1)).journeys
      expect teasers.map(it => it.id) == [i + 1]
      expect in_review(crew, typed) == [i + 1]

      picker.type("Next village", typed)
      expect picker.count(css("[role=option]")) == 1
      listing.type(css("main input[type=search]"), typed)
      wait(1s)
      expect listing.attribute(css("tbody a"), "href") == "/villages/{teasers[0].home.id}"
      for tab in tables {
        expect rows_found(tab, typed).map(it => it.contains(teasers[0].home.place.name)) == [true]
      }
    }
  })
}

const blanks: [Str] = [" ", " ", "\t", "\n", "\r\n", "\u{a0}", "\u{2003}", "\u{2028}", " \u{200b} "]

// Puts a drawn run of blanks around each word.
fn respaced(words: [Text], edit dice: random.Rng) -> SearchText {
  var typed = ""
  for word in [""] + words {
    typed.add(word)
    for _ in 0..=dice.below(3) { typed.add(blanks[dice.below(blanks.size)]) }
  }

  SearchText.of(typed) else panic("it's short")
}

test "words from an entry find just that entry, however either is spaced" (seed: u32) {
  set_time_limit(2m)
  play(() => {
    crew = Crew()
    stop = crew.open(khuri)
    var dice = random.new(seed)
    wordings = List.filled_by(3, n => ["How", "do", "पानी", "you", "go?"].map(it => "{it}{n}"))
    ids = wordings.map(words => crew.ask(stop, respaced(words, edit dice)))
    for id in ids { crew.approve(id) }

    up_next = crew.guide.open_tab("/crew/line")
    for n, words in wordings {
      start = dice.below(4)
      copied = words[start..start + 2 + dice.below(4 - start)]
      plain = SearchText.of(copied.join(" ")) else panic("it's short")
      for typed in [plain, respaced(copied, edit dice)] {
        expect on_board(typed) == [ids[n]] and in_review(crew, typed) == [ids[n]]

        // A search box turns a line break that's pasted into a space.
        rows = rows_found(up_next, typed.replace("\r", " ").replace("\n", " "))
        expect rows.map(it => it.contains(words[0])) == [true]
      }

      run_together = SearchText.of(copied.join("")) else panic("it's short")
      expect on_board(run_together) == [] and in_review(crew, run_together) == []
    }
  })
}

test "a table of the crew's searches all its columns, along with its filter, and can be reset" {
  play(() => {
    crew = Crew()
    for id in [khuri, osian] {
      _ = crew.open(id)
      wait(24h)
    }

    tab = crew.guide.open_tab("/crew")
    for typed in ["jodh OSIAN ", "Mar 2,", "2027-03-02"] {
      expect rows_found(tab, typed).map(it => it.contains("Osian")) == [true]
      expect tab.value(css("main input[type=search]")) == typed
    }

    expect rows_found(tab, "J").size == 2 and tab.texts(css("tbody a")) == ["Osian", "Khuri"]
    tab.click("Village")
    expect tab.texts(css("tbody a")) == ["Khuri", "Osian"]
    expect tab.value(css("main input[type=search]")) == "J"

    _ = rows_found(tab, "osian")
    tab.click("Filter by District")
    expect tab.texts(css("label", showing: "Jaisalmer")) == ["Jaisalmer 0"]
    tab.click(css("label", showing: "Jaisalmer"))
    tab.press("escape")
    expect rows_found(tab, "osian") == []
    button = each("Reset", "Clear filters")
    tab.click(button)
    if button == "Clear filters" { expect tab.is_focused(css("main input[type=search]")) }
    expect tab.count(css("tbody a")) == 2 and tab.value(css("main input[type=search]")) == ""
    expect tab.is_visible("Columns")
  })
}

// ## Which box matches in which way

// Returns the questions that the curator is offered to join with this one.
fn found_to_join(crew: Crew, question: Str, typed: Str) -> List<Text> {
  tab = crew.curator.open_tab("/crew/line")
  tab.click("Join {question}")
  tab.type("Question that asks the same thing", typed)
  tab.texts(css("[role=option]"))
}

test "the board and Review look for a phrase, but Up next and a join for words in any order" {
  play(() => {
    crew = Crew()
    water = crew.ask(crew.open(khuri), "How do you store water?", "A potter")
    crew.approve(water)
    stop = crew.open_next_day(osian)
    (tanka, songs) = (crew.answer(stop, water, "In a tanka"), crew.ask(stop, "What do you sing?"))
    for id in [tanka, songs] { crew.approve(id) }

    expect on_board("store water") == [water] and in_review(crew, "store water") == [water]
    expect on_board("water store") == [] and in_review(crew, "water store") == []
    rows = rows_found(crew.guide.open_tab("/crew/line"), "water store")
    expect rows.map(it => it.contains("How do you store water?")) == [true]
    expect found_to_join(crew, "What do you sing?", "water store")
      == ["Khuri, Jaisalmer: How do you store water?"]

    expect on_board("potter") == [] and in_review(crew, "potter") == [water]
    expect on_board("osian") == [songs] and in_review(crew, "osian") == [songs, tanka]
  })
}

test "a picker and the teachers' list ignore a name's spaces, but the crew's table doesn't" {
  play(() => {
    crew = Crew()
    village = crew.guide.send(Server.villages.add(place("Ram Pura", "Pali", 26.0, 73.0)))
    crew.approve(crew.ask(crew.open(village), "Water?"))
    expect rows_found(open_tab("/villages"), "rampura").map(it => it.contains("Ram Pura")) == [true]

    tab = crew.curator.open_tab("/crew/villages")
    tab.click("Merge Khuri")
    tab.type("Listing to keep", "ram-pura")
    expect tab.texts(css("[role=option]")) == ["Ram Pura, Pali"]

    table = crew.curator.open_tab("/crew/villages")
    expect rows_found(table, "ram pura").size == 1 and rows_found(table, "rampura") == []
  })
}
