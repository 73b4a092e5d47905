// Who may see and do what. Queries and mutations get their rows from these functions, and don't
// test the user themselves.
import server/backend { User }
import ./state { Resident, State }

pub fn own_residence(db: State, user: User) -> Resident? { db.residents.get(user.id) }
