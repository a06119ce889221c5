// What the scenes share: a guide and a curator, who call the server as their pages would, and what
// a teacher reads on the board. The tours that they share are in tours.tests.
import calls { Edit, ExportCall, Seen }
import test_tabs { css }
import server/scenarios { TestClient, anonymous, wait }
import ../share/entry { EntryText, Speaker, Words }
import ../share/geography { Latitude, Longitude, Place, PlaceName, Position }
import ./account { signed_in }
import ./board { Totals, VillagePage }
import ./entries { Entry }
import ./groups { Join, Side }
import ./journeys { Journey }
import ./line
import ./people { invited }
import ./review { Submission, Tray }
import ./stops
import ./villages { Merge }

// ## The crew, and its villages

pub fn place(
  name: PlaceName,
  district: PlaceName,
  latitude: Latitude,
  longitude: Longitude,
) -> Place {
  Place { name, district, position: Position { latitude, longitude } }
}

pub const khuri_place = place("Khuri", "Jaisalmer", 26.61, 70.71)
pub const osian_place = place("Osian", "Jodhpur", 26.72, 72.91)

// These are the ids of the villages that a Crew starts with.
pub const khuri = 1
pub const osian = 2
pub const bagru = 3
pub const molela = 4

pub data Crew { guide: TestClient, curator: TestClient }

pub fn Crew.new() -> Crew {
  (guide, _) = invited("Gita")
  places = [
    khuri_place,
    osian_place,
    place("Bagru", "Jaipur", 26.81, 75.55),
    place("Molela", "Rajsamand", 24.94, 73.72),
  ]
  for it in places { _ = guide.send(Server.villages.add(it)) }
  Crew { guide, curator: signed_in("curator") }
}

pub fn Crew.listed_place(self, village: Int) -> Place {
  listed = @curator.send(Server.villages.list())
  listed.first_where(it => it.id == village)?.place else panic("it's listed, and isn't a copy")
}

// Returns the call, for a test that has someone else send it, or sends it late.
pub fn correcting_village(id: Int, was: Place, now: Place) -> ExportCall<Place> {
  Server.villages.correct(id, Edit.of(was, now))
}

pub fn Crew.correct_village(self, id: Int, change: fn(Place) -> Place) -> Place {
  was = @listed_place(id)
  @curator.send(correcting_village(id, was, change(was)))
}

// Returns two listings as the confirmation of their merge shows them now.
pub fn Crew.seen_merge(self, merged: Int, kept: Int) -> Seen<Merge> {
  listed = Map.of(@curator.send(Server.villages.list()), it => (it.id, it))
  Seen.of(Merge { merged: listed[merged], kept: listed[kept] })
}

pub fn Crew.merge(self, merged: Int, into: Int) {
  @curator.send(Server.villages.merge(@seen_merge(merged, into)))
}

// ## Stops

pub fn Crew.open(self, village: Int) -> Int { @guide.send(Server.stops.open(village)) }

pub fn Crew.open_next_day(self, village: Int) -> Int {
  wait(24h)
  @open(village)
}

pub fn Crew.offered(self, stop: Int) -> List<Int> {
  @guide.send(Server.stops.detail(stop)).offers.map(offer => offer.question.entry.id)
}

// Returns each of a stop's questions as its screen shows them, followed by what its card warns of.
pub fn Crew.cards(self, stop: Int) -> List<Text> {
  tab = @guide.open_tab("/crew/stops/{stop}")
  shown = tab.texts(css(".offers :is(h3, .alert)"))
  tab.close()
  shown
}

pub fn Crew.up_next(self) -> List<Int> { @guide.send(Server.line.list()).map(it => it.id) }

// ## Entries

pub fn said(text: Str, speaker: Speaker = "") -> Words {
  Words { text: EntryText.of(text) else panic("a test's words are valid"), speaker }
}

pub fn Crew.ask(self, stop: Int, text: Str, speaker: Speaker = "") -> Int {
  @guide.send(Server.entries.ask(stop, said(text, speaker)))
}

pub fn Crew.answer(self, stop: Int, question: Int, text: Str, speaker: Speaker = "") -> Int {
  @guide.send(Server.entries.answer(stop, question, said(text, speaker)))
}

// Returns an entry as the curator's desk shows it now.
pub fn Crew.seen(self, id: Int) -> Seen<Submission> {
  for tray in Tray.all {
    for page in 1..=@curator.send(Server.review.list(tray, "", 1)).paging.page_count {
      listed = @curator.send(Server.review.list(tray, "", page)).submissions
      if listed.first_where(it => it.id == id) is some(found) { return Seen.of(found) }
    }
  }

  panic("every entry is in a tray")
}

pub fn Crew.approve(self, id: Int) { @curator.send(Server.review.approve(@seen(id))) }

pub fn Crew.decline(self, id: Int) {
  @curator.send(Server.review.decline(@seen(id), "It names a child."))
}

pub fn Crew.correct_entry(self, id: Int, words: Words) {
  was = @seen(id).value.entry.words
  _ = @curator.send(Server.entries.correct(id, Edit.of(was, words)))
}

// Returns the call, for a test that has someone else send it, or sends it late.
pub fn deleting_entry(shown: Entry) -> ExportCall<()> { Server.entries.delete(Seen.of(shown)) }

pub fn Crew.delete_entry(self, id: Int) { @guide.send(deleting_entry(@seen(id).value.entry)) }

// ## Groups

// Returns two questions' groups as the confirmation of their join shows them now.
pub fn Crew.seen_join(self, a: Int, b: Int) -> Seen<Join> {
  listed = @curator.send(Server.groups.list())
  sides = [a, b].map(question => Side {
    question,
    members: listed.first_where(it => it.any(member => member.id == question)) else [],
  })

  Seen.of(Join { first: sides[0], second: sides[1] })
}

pub fn Crew.join(self, a: Int, b: Int) { @curator.send(Server.groups.join(@seen_join(a, b))) }

pub fn Crew.separate(self, id: Int) { @curator.send(Server.groups.separate(id)) }

// Returns the members of each group that has more than one.
pub fn Crew.groups(self) -> List<List<Int>> {
  listed = @curator.send(Server.groups.list())
  listed.filter(it => it.size > 1).map(members => members.map(it => it.id))
}

// ## The public board

// Returns the tour's numbers of questions, answers and kilometers.
pub fn board_totals() -> [Int; 3] {
  Totals { questions, answers, km } = anonymous().send(Server.board.overview()).totals
  [questions, answers, km]
}

pub fn public_journey(question: Int) -> Journey {
  anonymous().send(Server.board.question(question)).journey
}

pub fn village_page(village: Int) -> VillagePage { anonymous().send(Server.board.village(village)) }
