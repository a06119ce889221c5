// Which characters can be seen. That decides whether a text is blank, and whether two names are the
// same, and the two don't always agree.
import json { Json }
import unicode
import ../share/entry { EntryText }
import ../share/geography { PlaceName }

// - `nothing` is a space, a control, blank braille, or a character that Unicode says to ignore.
// - `gap` is a letter, mark or symbol that's drawn as an empty space. Since it tells names apart, a
//   stray one lists a village twice.
// - `unknown` may be an emoji that's newer than Stet's tables, or a phone maker's own symbol. It's
//   accepted as text, though not every screen can draw it, but it doesn't make a name another.
table Look | is_visible: Bool | tells_names_apart: Bool {
  ink      | true             | true
  nothing  | false            | false
  gap      | false            | true
  unknown  | true             | false
}

const blank_braille = '\u{2800}'
const gaps = ['\u{fffc}', '\u{13441}', '\u{13442}', '\u{16fe4}', '\u{1d159}']

fn look_of(char: Char) -> Look {
  if char == ' ' or char == blank_braille or unicode.is_default_ignorable(char) { return :nothing }
  if gaps.has(char) { return :gap }
  if unicode.is_printable(char) { return :ink }
  if unicode.category(char) is :unassigned | :private_use { :unknown } else { :nothing }
}

// This isn't a `where` on PlaceName or EntryText, since rows that were saved without it still have
// to be read, shown and corrected.
pub fn is_visible(text: Str) -> Bool {
  for char in text.chars {
    if look_of(char).is_visible { return true }
  }

  false
}

// Returns a name without its capitals, its spaces, or anything else that doesn't tell names apart.
pub fn spelling(name: Str) -> Text {
  var telling = ""
  for char in unicode.nfkd(name).chars {
    if look_of(char).tells_names_apart { telling.push_char(char) }
  }

  unicode.name_key(telling)
}

// Text that isn't visible is refused in the same words as an empty field.
pub const blank_name_message = message_if_empty<PlaceName>()
pub const blank_entry_message = message_if_empty<EntryText>()

// A `where` can't share its message with a constant, so the build gets it by breaking the `where`.
fn message_if_empty<T: Json + Owned>() -> Text {
  _ = json.decode<T>(`""`) catch refusal { return "{refusal.reason}" }
  panic("its `where` refuses empty text")
}
