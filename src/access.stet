// Who may see and do what. Queries and mutations get their rows from these functions, and don't
// test the user themselves.
import calls
import server/backend { User }
import server/private_rows
import ../share/tower { Unit }
import ./roles { Role }
import ./state { Household, Resident, State }

pub fn is_manager(user: User) -> Bool { user.role >= Role.manager.rank() }

pub fn own_residence(db: State, user: User) -> Resident? { db.residence_of(user.id) }

// A member of the household in `unit`. Only this module can make one, so an export can't skip the
// check, or ask as someone else.
pub check Member { pub readonly unit: Unit }

pub fn member(db: State, user: User) -> Member {
  claim succeeds == (db.home_of(user.id) is not none)
  claim if succeeds { db.home_of(user.id) == result.unit }

  unit = db.home_of(user.id) else fail calls.forbidden("You aren't part of a household yet.")
  Member { unit }
}

// The ids of the people who are waiting for this household to let them in.
pub fn newcomers(db: State, member: Member) -> List<Text> {
  db.residents.all_with_key(it => it.assigned, member.unit).keys()
}

pub fn check_is_newcomer(db: State, member: Member, id: Str) {
  if db.residents.get(id) != Resident { unit: member.unit, standing: :assigned } {
    fail calls.not_found("They're no longer waiting to join your household.")
  }
}

pub fn own_household(db: State, member: Member) -> Household {
  household(db, member, member.unit) else panic("a member's unit has a household")
}

// Returns none if nobody lives in the unit, or if this member may not see its household.
pub fn household(db: State, member: Member, unit: Unit) -> Household? {
  claim if result is not none { unit == member.unit }

  if unit != member.unit { return none }
  stored = try db.households.get(unit)
  stored.read(private_rows.read_as("{unit}"))
}
