// A name or an entry that would show as nothing is refused.
import calls { Edit }
import random
import test_tabs { css }
import server/scenarios
import ../share/geography { Place, PlaceName }
import ./entries
import ./helpers { Crew, khuri, khuri_place, osian, place, said }
import ./main { play }
import ./villages

with scenarios

const no_name = "Enter a name of up to 60 characters."
const no_words = "Type what they said, in up to 600 characters."

// Tries some text as a name, a district, a question and an answer, both new and as a correction.
fn expect_refused(texts: [Text]) {
  crew = Crew()
  question = crew.ask(crew.open(khuri), "Water?")
  crew.approve(question)
  stop = crew.open(osian)
  waiting = [crew.ask(stop, "Tanks"), crew.answer(stop, question, "Tanks")]
  was = khuri_place
  for text in texts {
    name = PlaceName.of(text) else panic("it isn't empty, or long")
    for now in [Place { ..was, name }, Place { ..was, district: name }] {
      expect crew.guide.send(Server.villages.add(now)) fails e and e.message == no_name
      expect crew.correct_village(khuri, _ => now) fails e and e.message == no_name
    }

    expect crew.ask(stop, text) fails e and e.message == no_words
    expect crew.answer(stop, question, text) fails e and e.message == no_words
    for id in waiting {
      expect crew.guide.send(Server.entries.correct(id, Edit.of(said("Tanks"), said(text)))) fails e
        and e.message == no_words
    }
  }
}

test "an unseen character, alone or between spaces, isn't a name, a question or an answer" {
  unseen: [Str] = ["\u{200e}", "\u{2800}", "\u{3164}", "\u{ad}"]
  play(() => expect_refused(unseen.flat_map(it => ["{it}", " {it} "])))
}

// Returns every character that Unicode has as a space, a control or ignorable, and the blanks.
fn unseen_chars() -> List<Char> {
  var chars: List<Char> = ['\u{2800}', '\u{fffc}', '\u{1d159}']
  for property in ["White_Space", "Cc", "Default_Ignorable_Code_Point"] {
    ranges = unicode.property_ranges(property) else panic("Unicode has it")
    for range in ranges.chunks(2) {
      for code in range[0]..=range[1] { chars.push(Char.of(code) else panic("it's a character")) }
    }
  }

  chars
}

test "no unseen character is visible, and it hides nothing that is" {
  seen: [Str] = ["a", "?", "७", "क", "\u{93e}", "🙂", "\u{1faff}", "\u{f8ff}"]
  for char in unseen_chars() {
    expect not is_visible("{char}")
    for text in seen { expect is_visible("{char}{text}{char}") }
  }
}

test "no mix of unseen characters is a name, a question or an answer" {
  var dice = random.new(each(1, 2)), texts = List<Text>()

  // Most are reserved ones in a far plane, which are all alike.
  chars = unseen_chars().filter(it => Int(it) < 0xe0002)
  for _ in 0..8 {
    var text = ""
    for _ in 0..=dice.below(6) { text.push_char(chars[dice.below(chars.size)]) }
    if not text.is_blank() { texts.push(text) }
  }

  play(() => expect_refused(texts))
}

test "a name may have a joiner in it, an answer may be an emoji, and the speaker may be empty" {
  play(() => {
    crew = Crew()
    question = crew.ask(crew.open(khuri), "Water?")
    crew.approve(question)
    joined = place("गुड\u{200d}ा", "पा\u{200d}ली", 26.0, 73.0)
    stop = crew.open(crew.guide.send(Server.villages.add(joined)))
    seen = crew.seen(crew.answer(stop, question, "🙂", speaker: "")).value
    expect seen.entry.words == said("🙂") and seen.stop.village.place == joined
  })
}

test "a wording that's fixed is refused as that, and not as blank" {
  play(() => {
    crew = Crew()
    stop = crew.open(khuri)
    (offered, joined, free) = (crew.ask(stop, "A?"), crew.ask(stop, "B?"), crew.ask(stop, "C?"))
    crew.approve(offered)
    _ = crew.open_next_day(osian)
    for id in [joined, free] { crew.approve(id) }
    crew.join(offered, joined)

    blank = said("\u{2800}")
    expect crew.correct_entry(offered, blank) fails e
      and e.message.starts_with("A stop has been offered this question")
    expect crew.correct_entry(joined, blank) fails e
      and e.message.starts_with("This question is joined with another")
    expect crew.correct_entry(free, blank) fails e and e.message == no_words
  })
}

fn add_in_jaisalmer(crew: Crew, name: PlaceName) {
  _ = crew.guide.send(Server.villages.add(Place { ..khuri_place, name }))
}

test "a phone maker's symbol is visible but tells no names apart, and U+FFFC is the other way" {
  play(() => {
    crew = Crew()
    expect add_in_jaisalmer(crew, "Khuri\u{f8ff}") fails e
      and e.message == "That district already has a village with this name."
    expect add_in_jaisalmer(crew, "\u{f8ff}") succeeds
    expect add_in_jaisalmer(crew, "\u{fffc}") fails e and e.message == no_name
    expect add_in_jaisalmer(crew, "Khuri\u{fffc}") succeeds
  })
}

test "a form says what it does of an empty field, at that field" with test_tabs {
  play(() => {
    crew = Crew()
    tab = crew.curator.open_tab("/crew/stops/{crew.open(khuri)}")
    tab.type("Their question", "\u{2800}")
    tab.click("Save question")
    expect tab.is_visible(no_words) and tab.attribute("Their question", "aria-invalid") == "true"

    tab.visit("/crew/villages")
    tab.click("Edit Khuri")
    field = css(each("dialog input[autofocus]", "dialog [role=combobox]"))
    tab.type(field, "\u{200e}")
    tab.click("Save village")
    expect tab.is_visible(no_name) and tab.attribute(field, "aria-invalid") == "true"
  })
}
