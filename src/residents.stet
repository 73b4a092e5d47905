// What a resident does to get into their unit, and how a household lets a newcomer in.
import calls
import server/backend { User }
import server/members { Members }
import ../share/tower { Unit }
import ./access
import ./account
import ./state { database, Resident, Standing, State }

pub data Me { name: Text, is_manager: Bool, tower_name: Text, unit: Unit?, standing: Standing? }

export query me(user: User, db: State) -> Me {
  residence = access.own_residence(db, user)
  Me {
    name: account.name_of(db, user.id),
    is_manager: access.is_manager(user),
    tower_name: db.tower.name,
    unit: residence?.unit,
    standing: residence?.standing,
  }
}

// Tells the office where the user lives. That gives them no access to the unit.
export mutation ask_for(user: User, edit db: State, unit: Unit) {
  if db.home_of(user.id) is some(home) {
    fail calls.invalid("You live in {home}. To move, ask the office to move you out first.")
  }

  check_in_tower(db, unit)
  db.residents.put(user.id, Resident { unit, standing: :asked })
}

pub fn check_in_tower(db: State, unit: Unit) {
  if not db.tower.has(unit) {
    fail calls.invalid("The tower has no unit {unit}.", field: "unit")
  }
}

// Anyone can choose any name, so the household is shown the address that they've confirmed too.
pub data Newcomer { key id: Text, name: Text, email: Text }

export query newcomers(user: User) -> List<Newcomer> {
  newcomers_of(database.state(), database.members(), user)
}

pub fn newcomers_of(db: State, accounts: Members, user: User) -> List<Newcomer> {
  claim if succeeds {
    every shown in result {
      db.residents.row(shown.id) is some(waiting)
        and waiting.standing is :assigned
        and db.home_of(user.id) == waiting.unit
    }
  }

  access.newcomers(db, access.member(db, user)).map(id => Newcomer {
    id,
    name: account.name_of(db, id),
    email: accounts.get(id)?.name else "",
  })
}

export mutation let_in(user: User, edit db: State, id: Text) {
  member = access.member(db, user)
  access.check_is_newcomer(db, member, id)
  db.residents.put(id, Resident { unit: member.unit, standing: :settled })
}

export mutation turn_away(user: User, edit db: State, id: Text) {
  access.check_is_newcomer(db, access.member(db, user), id)
  db.residents.remove(id)
}
