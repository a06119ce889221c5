// The rows that the server saves, and their indexes. The page never gets these types.
import time
import unicode
import server/private_rows { Private }
import server/store
import ../share/entry { EntryText, Speaker, Status, Words }
import ../share/geography { Place, PlaceName, Position }

// ## Villages

pub data VillageRow { name: PlaceName, district: PlaceName, position: Position }

pub fn VillageRow.new(place: Place) -> VillageRow {
  VillageRow { name: place.name, district: place.district, position: place.position }
}

pub fn VillageRow.place(self) -> Place {
  Place { name: @name, district: @district, position: @position }
}

pub fn VillageRow.name_key(self) -> (Text, Text) {
  (unicode.name_key(@name), unicode.name_key(@district))
}

pub data VillageIndexes { name: store.Index<(Text, Text)> }

pub VillageIndexes is store.Indexes<Int, VillageRow> {
  fn add_keys(edit self, _id: Int, village: VillageRow) { @name.add_unique(village.name_key()) }
}

// ## Stops

// `questions` has the ids of those that the village is offered at this stop.
pub data StopRow { village: Int, day: time.Date, questions: List<Int> } where questions.size <= 3

pub data StopIndexes { village: store.Index<Int>, question: store.Index<Int> }

pub StopIndexes is store.Indexes<Int, StopRow> {
  fn add_keys(edit self, _id: Int, stop: StopRow) {
    @village.add(stop.village)
    for id in stop.questions { @question.add(id) }
  }
}

// ## Entries

pub type Kind = question | answer(question: Int)

pub data EntryRow { kind: Kind, stop: Int, village: Int, recorded_at: Moment, status: Status }

pub fn EntryRow.is_approved_question(self) -> Bool { @kind is :question and @status is :approved }

pub data EntryIndexes {
  stop: store.Index<Int>,
  answered: store.Index<(Int, Int)>,  // every answer, by its village and its question
  counts_for: store.Index<Int>,       // the answers that aren't declined, by their question
}

pub EntryIndexes is store.Indexes<Int, EntryRow> {
  fn add_keys(edit self, _id: Int, entry: EntryRow) {
    @stop.add(entry.stop)
    if entry.kind is :answer(question) {
      @answered.add((entry.village, question))
      if entry.status is not :declined(_) { @counts_for.add(question) }
    }
  }
}

pub data WordsRow { text: EntryText, speaker: Speaker }

// Only access.stet can read these words again.
pub fn sealed(words: Words) -> Private<WordsRow> {
  Private("crew", WordsRow { text: words.text, speaker: words.speaker })
}
