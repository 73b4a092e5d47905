// What a resident does to get into their unit.
import server/backend { User }
import ../share/tower { Unit }
import ./access
import ./account
import ./state { Resident, State }

pub data Me { name: Text, unit: Unit? }

export query me(user: User, db: State) -> Me {
  Me { name: account.name_of(db, user.id), unit: access.own_residence(db, user)?.unit }
}

// Tells the office where the user lives. That gives them no access to the unit.
export mutation ask_for(user: User, edit db: State, unit: Unit) {
  db.residents.put(user.id, Resident { unit })
}
