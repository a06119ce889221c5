// Whether a text shows as anything. This isn't a `where` on PlaceName or EntryText, since rows that
// were saved without it still have to be read, shown and corrected.
import unicode
import ./rows

pub fn is_visible(text: Str) -> Bool {
  for char in text.chars {
    if can_be_seen(char) { return true }
  }

  false
}

// Unicode calls these letters, marks or symbols, but they're drawn as a gap.
const blanks = ['\u{fffc}', '\u{13441}', '\u{13442}', '\u{16fe4}', '\u{1d159}']

fn can_be_seen(char: Char) -> Bool {
  if unicode.is_default_ignorable(char) or blanks.has(char) { return false }

  // A phone may have an emoji that's newer than Stet's tables, or one of its maker's own.
  rows.leaves_a_mark(char) or unicode.category(char) is :unassigned | :private_use
}
