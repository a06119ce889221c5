// The crew's list of villages, including those that the public hasn't heard from yet.
import calls { Edit, Seen }
import server/backend { User }
import server/store
import ../share/geography { Place }
import ./access { Listing }
import ./rows { MergeIndexes, MergeRow, VillageRow }
import ./state { State }
import ./visibility { blank_name_message, is_visible }

export query list(user: User, db: State) -> List<Listing> { access.listings(db, user) }

export mutation add(_user: User, edit db: State, place: Place) -> Int {
  check_is_visible(place)
  id = db.villages.size() + 1
  check_name_is_free(db, id, place)
  db.villages.insert(id, VillageRow(place))
  id
}

export mutation correct(user: User, edit db: State, id: Int, change: Edit<Place>) -> Place {
  access.check_is_curator(user)
  place = change.over(access.listing(db, user, id).place)
  check_is_visible(place)
  check_name_is_free(db, id, place)
  db.villages.put(id, VillageRow(place))
  place
}

// Two listings that a curator takes to be one village.
pub data Merge { merged: Listing, kept: Listing }

export mutation merge(user: User, edit db: State, seen: Seen<Merge>) {
  // It loses no entry, approves nothing, and changes no stop's questions.
  claim identical(db.entries, (old db).entries)
    and identical(db.words, (old db).words)
    and identical(db.stops, (old db).stops)
    and identical(db.villages, (old db).villages)

  claim if succeeds {
    seen.value.merged.id != seen.value.kept.id
      and is_listed_as_seen(old db, seen.value.merged)
      and is_listed_as_seen(old db, seen.value.kept)
  }

  // The copy, with its own copies, now leads to the kept listing. No other listing has moved.
  claim if succeeds {
    every id: Int {
      was = (old db).merges.row(id)
      has_moved = id == seen.value.merged.id or was?.kept == seen.value.merged.id
      db.merges.row(id) == if has_moved { some(MergeRow { kept: seen.value.kept.id }) } else { was }
    }
  }

  access.check_is_curator(user)
  (merged, kept) = (seen.value.merged.id, seen.value.kept.id)
  if merged == kept { fail calls.invalid("A listing can't be merged into itself.") }
  seen.check_unchanged(Merge {
    merged: access.listing(db, user, merged),
    kept: access.listing(db, user, kept),
  })

  moved = [merged] + db.copies_of(merged)
  lead_to(edit db.merges, moved, kept)
}

spec fn is_listed_as_seen(db: State, seen: Listing) -> Bool {
  db.merges.row(seen.id) is none and db.villages.row(seen.id)?.place() == seen.place
}

// Makes each of these a copy of `kept`.
fn lead_to(
  edit merges: store.Table<Int, MergeRow, store.InMemory, MergeIndexes>,
  listings: [Int],
  kept: Int,
) {
  claim every id: Int {
    merges.row(id) == if listings.has(id) { some(MergeRow { kept }) } else { (old merges).row(id) }
  }

  for done, listing in listings {
    invariant every id: Int {
      merges.row(id)
        == if listings[..done].has(id) { some(MergeRow { kept }) } else { (old merges).row(id) }
    }

    merges.put(listing, MergeRow { kept })
  }
}

fn check_is_visible(place: Place) {
  if not is_visible(place.name) { fail calls.invalid(blank_name_message, field: "name") }
  if not is_visible(place.district) { fail calls.invalid(blank_name_message, field: "district") }
}

// A village that was listed twice could be offered its own questions. Its own copy is no such risk.
fn check_name_is_free(db: State, id: Int, place: Place) {
  name = VillageRow(place).name_key()
  if db.villages.get(id)?.name_key() == name { return }
  holders = db.villages.all_with_key(it => it.name, name).keys()
  if holders.any(other => db.merges.get(other)?.kept != id) {
    fail calls.invalid("That district already has a village with this name.", field: "name")
  }
}
