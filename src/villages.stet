// The crew's list of villages, including those that the public hasn't heard from yet.
import calls { Edit, Seen }
import server/backend { User }
import ../share/geography { Place }
import ./access { Listing }
import ./brief
import ./links
import ./rows { MergeRow, VillageRow }
import ./state { State }

export query list(user: User, db: State) -> List<Listing> { access.listings(db, user) }

export mutation add(_user: User, edit db: State, place: Place) -> Int {
  id = db.villages.size() + 1
  check_name_is_free(db, id, place)
  db.villages.insert(id, VillageRow(place))
  id
}

export mutation correct(user: User, edit db: State, id: Int, change: Edit<Place>) -> Place {
  access.check_is_curator(user)
  place = change.over(access.listing(db, user, id).place)
  check_name_is_free(db, id, place)
  db.villages.put(id, VillageRow(place))
  place
}

// Two listings that a curator takes to be one village.
pub data Merge { merged: Listing, kept: Listing }

export mutation merge(user: User, edit db: State, seen: Seen<Merge>) {
  // It loses no entry, approves nothing, and changes no stop's questions.
  claim identical(db.entries, (old db).entries)
    and identical(db.words, (old db).words)
    and identical(db.stops, (old db).stops)
    and identical(db.villages, (old db).villages)

  // The copy, with its own copies, now leads to the kept listing. No other listing has moved.
  claim if succeeds and links.are_whole(old db) {
    every id: Int {
      was = brief.kept_listing(old db, id)
      brief.kept_listing(db, id)
        == if was == seen.value.merged.id { seen.value.kept.id } else { was }
    }
  }

  access.check_is_curator(user)
  (merged, kept) = (seen.value.merged.id, seen.value.kept.id)
  if merged == kept { fail calls.invalid("A listing can't be merged into itself.") }
  seen.check_unchanged(Merge {
    merged: access.listing(db, user, merged),
    kept: access.listing(db, user, kept),
  })

  for id in db.copies_of(merged) { db.merges.put(id, MergeRow { kept }) }
  db.merges.insert(merged, MergeRow { kept })
}

// A village that was listed twice could be offered its own questions.
fn check_name_is_free(db: State, id: Int, place: Place) {
  name = VillageRow(place).name_key()
  if db.villages.get(id)?.name_key() != name and db.villages.count_by(it => it.name, name) > 0 {
    fail calls.invalid("That district already has a village with this name.", field: "name")
  }
}
