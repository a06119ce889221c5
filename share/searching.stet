// Searching for what someone typed. There are three ways to match, and all compare `folded` text.
// - `Phrase` wants the words together and in order. The board's questions and Review use it.
// - `EveryWord` takes them in any order. The search for a question to join uses it. The crew's
//   tables match this way too, but there it's data_table that does it (crew_table.stet).
// - `finds_place` also ignores spaces and punctuation. "Next village", "Listing to keep",
//   "District" and the teachers' list of villages use it.
import text_search
import unicode

// No entry is longer than this. A search is compared with every entry, so its size has to be
// limited.
pub type SearchText = Text where it.char_count() <= 600, "Search for up to 600 characters."

pub type Phrase { wanted: Text }

pub fn Phrase.new(typed: SearchText) -> Phrase { Phrase { wanted: folded(typed) } }

pub fn Phrase.is_in(self, text: Str) -> Bool {
  @wanted.is_empty() or folded(text).contains(@wanted)
}

pub type EveryWord { wanted: List<Text> }

pub fn EveryWord.new(typed: Str) -> EveryWord {
  EveryWord { wanted: folded(typed).words().list().map(word => Text(word)) }
}

// A page searches at each keystroke, so it folds its texts once and keeps them.
pub fn EveryWord.is_in_folded(self, text: Str) -> Bool { @wanted.all(word => text.contains(word)) }

// People space and punctuate a place's name in many ways, so only its letters and digits count.
pub fn finds_place(typed: Str, name: Str) -> Bool {
  letters = letters_of(name)
  typed.words().list().all(word => letters.contains(letters_of(word)))
}

fn letters_of(text: Str) -> Text { chars_where(folded(text), it => unicode.is_word_char(it)) }

// Keyboards differ in how they encode a letter such as ड़, and in the invisible joiners that they
// add. Nor can a reader tell how many spaces or line breaks are between two words.
pub fn folded(text: Str) -> Text {
  visible = chars_where(text, it => not unicode.is_default_ignorable(it))
  plain = text_search.fold(unicode.nfkc(visible))
  unicode.words(plain).join(" ")
}

fn chars_where(text: Str, is_kept: fn(Char) -> Bool) -> Text {
  var kept = ""
  for char in text.chars {
    if is_kept(char) { kept.push_char(char) }
  }

  kept
}
