// How a resident asks for their unit, and how a household and a newcomer answer each other.
import calls { Seen }
import server/backend { User }
import server/members { Members }
import ../share/tower { Unit }
import ./access { Roster }
import ./account
import ./residence { Residence, Standing }
import ./state { database, State }

// For someone in the queue, `unit` is the one that they've asked for.
pub data Me { name: Text, is_manager: Bool, tower_name: Text, unit: Unit?, standing: Standing? }

export query me(user: User, db: State) -> Me {
  claim if succeeds and result.standing is some(:asked | :sent_back) {
    result.unit == db.residence_of(user.id).asked_for
  }

  own = access.own_residence(db, user)
  Me {
    name: account.name_of(db, user.id),
    is_manager: access.is_manager(user),
    tower_name: db.tower.name,
    unit: if own.place is :in_queue { own.asked_for } else { own.place.unit() },
    standing: own.standing(),
  }
}

// Tells the office where the user lives. That gives them no access to the unit.
export mutation ask_for(user: User, edit db: State, unit: Unit) {
  spec before = (old db).residence_of(user.id)
  claim if succeeds { db.residence_of(user.id).asked_for == unit }
  claim if succeeds {
    (db.residence_of(user.id).request_changes > before.request_changes)
      == (before.asked_for != unit)
  }

  own = access.own_residence(db, user)
  if own.place is :settled(home) {
    fail calls.invalid("You live in {home}. To move, ask the office to move you out first.")
  }

  check_in_tower(db, unit)
  request_changes = own.request_changes + if own.asked_for == unit { 0 } else { 1 }
  db.put_residence(user.id, Residence { place: :in_queue, asked_for: unit, request_changes })
}

pub fn check_in_tower(db: State, unit: Unit) {
  if not db.tower.has(unit) {
    fail calls.invalid("The tower has no unit {unit}.", field: "unit")
  }
}

// Anyone can choose any name, so each side is shown the other's email address too.
pub data Contact { key id: Text, name: Text, email: Text }

fn contact(db: State, accounts: Members, id: Str) -> Contact {
  Contact { id, name: account.name_of(db, id), email: accounts.get(id)?.name else "" }
}

// ## The household answers first

pub data Newcomer { contact: Contact, is_let_in: Bool }

export query newcomers(user: User) -> List<Newcomer> {
  newcomers_of(database.state(), database.members(), user)
}

pub fn newcomers_of(db: State, accounts: Members, user: User) -> List<Newcomer> {
  claim if succeeds {
    every shown in result {
      db.residents.row(shown.contact.id) is some(waiting)
        and waiting.standing is :assigned | :let_in
        and db.home_of(user.id) == waiting.unit
    }
  }

  access.newcomers(db, access.member(db, user)).map(id => Newcomer {
    contact: contact(db, accounts, id),
    is_let_in: db.residence_of(id).place is :let_in(_),
  })
}

export mutation let_in(user: User, edit db: State, id: Text) {
  member = access.member(db, user)
  access.check_is_newcomer(db, member, id)
  db.move_to(id, :let_in(member.unit))
}

export mutation turn_away(user: User, edit db: State, id: Text) {
  access.check_is_newcomer(db, access.member(db, user), id)
  db.move_to(id, :nowhere)
}

// ## Then the newcomer does

// All that a newcomer sees of the household that has let them in.
pub data Hosts { roster: Roster, members: List<Contact> }

export query hosts(user: User, unit: Unit) -> Hosts {
  hosts_of(database.state(), database.members(), user, unit)
}

pub fn hosts_of(db: State, accounts: Members, user: User, unit: Unit) -> Hosts {
  claim succeeds == db.is_let_in(user.id, unit)
  claim if succeeds {
    every id: Text {
      result.members.any(it => it.id == id) == (db.home_of(id) == unit)
    }
  }

  roster = access.roster(db, user, unit)
  members = roster.member_ids.map(id => contact(db, accounts, id))
  Hosts { roster, members }
}

// allow(mass-assignment): What was seen is only compared.
export mutation say_yes(user: User, edit db: State, seen: Seen<Roster>) {
  claim if succeeds {
    every id: Text {
      seen.value.member_ids.has(id) == ((old db).home_of(id) == seen.value.unit)
    }
  }

  roster = access.roster(db, user, seen.value.unit)
  seen.check_unchanged(roster, "The household's members have changed. Please look again.")
  db.move_to(user.id, :settled(roster.unit))
}

// A no counts even if the members have changed, since it gives nobody anything.
export mutation say_no(user: User, edit db: State, unit: Unit) {
  claim db.residence_of(user.id).asked_for == (old db).residence_of(user.id).asked_for
  claim if succeeds { db.residence_of(user.id).place is :in_queue }

  _ = access.roster(db, user, unit)
  db.move_to(user.id, :in_queue)
}
