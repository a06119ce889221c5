// Who may see and do what. Queries and mutations get their rows from these functions, and don't
// test the user themselves. One that takes a User is for the crew, since only they have accounts.
import server/backend { User }
import ../share/geography { Village }
import ./state { State }

pub fn villages(db: State, _user: User) -> List<Village> {
  db.villages.all().map(row => Village { id: row.key(), place: row.value().place() })
}
