// The crew's list of villages, including those that the public hasn't heard from yet.
import calls { Edit }
import server/backend { User }
import ../share/geography { Place, Village }
import ./access
import ./rows { VillageRow }
import ./state { State }

export query list(user: User, db: State) -> List<Village> { access.villages(db, user) }

export mutation add(_user: User, edit db: State, place: Place) -> Int {
  id = db.villages.size() + 1
  check_name_is_free(db, id, place)
  db.villages.insert(id, VillageRow(place))
  id
}

export mutation correct(user: User, edit db: State, id: Int, change: Edit<Place>) -> Place {
  access.check_is_curator(user)
  place = change.over(access.village(db, user, id).place)
  check_name_is_free(db, id, place)
  db.villages.put(id, VillageRow(place))
  place
}

// A village that was listed twice could be offered its own questions.
fn check_name_is_free(db: State, id: Int, place: Place) {
  name = VillageRow(place).name_key()
  if db.villages.get(id)?.name_key() != name and db.villages.count_by(it => it.name, name) > 0 {
    fail calls.invalid("That district already has a village with this name.", field: "name")
  }
}
