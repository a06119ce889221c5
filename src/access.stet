// Who may see and do what. Queries and mutations get their rows from these functions, and don't
// test the user themselves. One that takes a User is for the crew, since only they have accounts.
import server/backend { User }
import server/private_rows { Private }
import ../share/entry { Words }
import ../share/geography { Village }
import ./rows { WordsRow }
import ./state { State }

pub fn villages(db: State, _user: User) -> List<Village> {
  db.villages.all().map(row => Village { id: row.key(), place: row.value().place() })
}

// ## Looking inside an entry's words

// This lets a rule compare two wordings without being given either.
pub fn is_same_text(a: Private<WordsRow>, b: Private<WordsRow>) -> Bool {
  unsealed(a).text == unsealed(b).text
}

fn unsealed(stored: Private<WordsRow>) -> Words {
  row = stored.read(private_rows.read_as(stored.owner)) else panic("its owner can read it")
  Words { text: row.text, speaker: row.speaker }
}
