// The rows that the server saves, and their indexes. The page never gets these types.
import time
import server/private_rows { Private }
import server/store
import ../share/entry { EntryText, Speaker, Status, Words }
import ../share/geography { Place, PlaceName, Position }
import ./visibility { spelling }

// ## Villages

pub data VillageRow { name: PlaceName, district: PlaceName, position: Position }

pub fn VillageRow.new(place: Place) -> VillageRow {
  VillageRow { name: place.name, district: place.district, position: place.position }
}

pub fn VillageRow.place(self) -> Place {
  Place { name: @name, district: @district, position: @position }
}

// Two rows with the same key are taken to be the same village.
pub fn VillageRow.name_key(self) -> (Text, Text) { (spelling(@name), spelling(@district)) }

pub data VillageIndexes { name: store.Index<(Text, Text)> }

pub VillageIndexes is store.Indexes<Int, VillageRow> {
  // A rule keeps names apart. With `add_unique`, the server wouldn't start on copies that were
  // saved while spaces still counted.
  fn add_keys(edit self, _id: Int, village: VillageRow) { @name.add(village.name_key()) }
}

// This is saved under the id of a listing that a curator has found to be a copy. Stops and entries
// keep the listing that they were saved with, so compare their villages by `State.is_same_village`.
pub data MergeRow { kept: Int }

pub data MergeIndexes { kept: store.Index<Int> }

pub MergeIndexes is store.Indexes<Int, MergeRow> {
  fn add_keys(edit self, _id: Int, merge: MergeRow) { @kept.add(merge.kept) }
}

// ## Stops

// `questions` has the ids of those that the village is offered at this stop.
pub data StopRow { village: Int, day: time.Date, questions: List<Int> } where questions.size <= 3

pub data StopIndexes { village: store.Index<Int>, question: store.Index<Int> }

pub StopIndexes is store.Indexes<Int, StopRow> {
  fn add_keys(edit self, _id: Int, stop: StopRow) {
    claim every id: Int {
      @village.has(id) == ((old @village).has(id) or id == stop.village)
    }

    claim every id: Int {
      @question.has(id) == ((old @question).has(id) or stop.questions.has(id))
    }

    for done, question in stop.questions {
      invariant identical(@village, old @village)
      invariant every id: Int {
        @question.has(id) == ((old @question).has(id) or stop.questions[..done].has(id))
      }

      @question.add(question)
    }

    @village.add(stop.village)
  }
}

// ## Entries

pub type Kind = question | answer(question: Int)

pub data EntryRow { kind: Kind, stop: Int, village: Int, recorded_at: Moment, status: Status }

pub fn EntryRow.is_approved_question(self) -> Bool { @kind is :question and @status is :approved }

pub data EntryIndexes { stop: store.Index<Int> }

pub EntryIndexes is store.Indexes<Int, EntryRow> {
  fn add_keys(edit self, _id: Int, entry: EntryRow) { @stop.add(entry.stop) }
}

// This is saved under the id of each joined question, apart from the first of its group. That's the
// one with the lowest id, so a group is saved the same way however it came about.
pub data JoinRow { first: Int }

pub data JoinIndexes { first: store.Index<Int> }

pub JoinIndexes is store.Indexes<Int, JoinRow> {
  fn add_keys(edit self, _id: Int, join: JoinRow) { @first.add(join.first) }
}

pub data WordsRow { text: EntryText, speaker: Speaker }

// Only access.stet can read these words again.
pub fn sealed(words: Words) -> Private<WordsRow> {
  Private("crew", WordsRow { text: words.text, speaker: words.speaker })
}
