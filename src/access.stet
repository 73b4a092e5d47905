// Who may see and do what. Queries and mutations get their rows from these functions, and don't
// test the user themselves.
import calls
import server/backend { User }
import server/private_rows { Private }
import ../share/pairs { Direction, Pair, is_directly_above, pair_with, unit_toward }
import ../share/terms { Side, Terms }
import ../share/tower { Unit, floor_of, line_of }
import ./account
import ./residence { Residence }
import ./roles { Role }
import ./state { Household, State }
import ./talks { Talks }

// ## People

pub fn is_manager(user: User) -> Bool { user.role >= Role.manager.rank() }

pub fn own_residence(db: State, user: User) -> Residence { db.residence_of(user.id) }

// A member of the household in `unit`. Only this module can make one, so an export can't skip the
// check, or ask as someone else.
pub check Member { pub readonly unit: Unit }

pub fn is_member(db: State, user: User) -> Bool { db.home_of(user.id) is not none }

pub fn member(db: State, user: User) -> Member {
  claim succeeds == (db.home_of(user.id) is not none)
  claim if succeeds { db.home_of(user.id) == result.unit }

  unit = db.home_of(user.id) else fail calls.forbidden("You aren't part of a household yet.")
  Member { unit }
}

// The ids of the people who are waiting to join this household, let in or not.
pub fn newcomers(db: State, member: Member) -> List<Text> {
  claim every id in result {
    db.residents.row(id) is some(newcomer) and newcomer.is_waiting_for(member.unit)
  }

  db.residents.all_with_key(it => it.waiting, member.unit).keys()
}

pub fn check_is_newcomer(db: State, member: Member, id: Str) {
  if db.residence_of(id).place.is_waiting_for(member.unit) { return }
  fail calls.not_found("They're no longer waiting to join your household.")
}

// A household's members, which is what a newcomer says yes to.
pub data Roster { unit: Unit, member_ids: List<Text> }

// Fails unless the household in `unit` has let this user in, and is waiting for their answer.
pub fn roster(db: State, user: User, unit: Unit) -> Roster {
  claim succeeds == db.is_let_in(user.id, unit)
  claim if succeeds {
    identical(result, Roster { unit, member_ids: db.member_ids(unit) })
  }

  if not db.is_let_in(user.id, unit) {
    fail calls.not_found("No household in {unit} is waiting for your answer.")
  }

  Roster { unit, member_ids: db.member_ids(unit) }
}

// ## Households

pub fn own_household(db: State, member: Member) -> Household {
  household(db, member, member.unit) else panic("a member's unit has a household")
}

// A household is visible to itself, and to those directly above and below it.
fn may_see(member: Member, unit: Unit) -> Bool {
  unit == member.unit
    or is_directly_above(unit, member.unit)
    or is_directly_above(member.unit, unit)
}

// Returns none if nobody lives in the unit, or if this member may not see its household.
pub fn household(db: State, member: Member, unit: Unit) -> Household? {
  claim if result is not none {
    line_of(unit) == line_of(member.unit) and -1 <= floor_of(unit) - floor_of(member.unit) <= 1
  }

  if not may_see(member, unit) { return none }
  stored = try db.households.get(unit)
  stored.read(private_rows.read_as("{unit}"))
}

pub fn ids_in(db: State, member: Member, unit: Unit) -> List<Text> {
  claim every id in result { db.home_of(id) == unit }

  if not may_see(member, unit) { return [] }
  db.member_ids(unit)
}

pub fn names_in(db: State, member: Member, unit: Unit) -> List<Text> {
  ids_in(db, member, unit).map(id => account.name_of(db, id))
}

// When a move last ended this household's agreement with `unit`, unless that's been dismissed.
pub fn notice_about(db: State, member: Member, unit: Unit) -> Moment? {
  db.notices.get((member.unit, unit))
}

// ## Between two households

// A member's right to see and act on the talks and the agreement of a pair, in which they live on
// `side`.
pub type Link { pub readonly member: Member, pub readonly pair: Pair, pub readonly side: Side }
  claim @pair.unit(@side) == @member.unit

pub fn Link.neighbor(self) -> Unit { @pair.unit(@side.other()) }

// Returns none if there's no household in that direction.
pub fn link(db: State, member: Member, direction: Direction) -> Link? {
  claim if result is some(found) {
    identical(found.member, member) and found.neighbor() == unit_toward(member.unit, direction)
  }

  side = direction.our_side
  pair = try pair_with(member.unit, side)
  if not db.households.has(pair.upstairs) or not db.households.has(pair.downstairs) { return none }
  Link { member, pair, side }
}

pub fn link_to(db: State, user: User, neighbor: Unit) -> Link {
  claim if succeeds {
    db.home_of(user.id) == result.member.unit and result.neighbor() == neighbor
  }

  claim if succeeds { db.is_neighbor_in(user.id, result.pair, result.side) }

  claim every pair: Pair {
    every side: Side {
      if db.is_neighbor_in(user.id, pair, side) and pair.unit(side.other()) == neighbor {
        succeeds and result.pair == pair and result.side == side
      }
    }
  }

  asker = member(db, user)
  direction: Direction = if neighbor < asker.unit { :below } else { :above }
  if link(db, asker, direction) is some(found) and found.neighbor() == neighbor { return found }
  fail calls.not_found("There's no household in {neighbor} that's directly above or below you.")
}

pub fn household_in(db: State, between: Link, side: Side) -> Household {
  claim identical(result.marks, db.marks_in(between.pair.unit(side)))

  household(db, between.member, between.pair.unit(side)) else panic("both units have households")
}

pub fn talks_of(db: State, between: Link) -> Talks {
  claim identical(result, db.talks_between(between.pair))

  open_shared(between, db.talks.get(between.pair.key()) else return Talks {})
}

// The terms have no hours if there's no agreement.
pub fn agreement_of(db: State, between: Link) -> Terms {
  claim identical(result, db.agreement_between(between.pair))

  open_shared(between, db.agreements.get(between.pair.key()) else return Terms {})
}

// The neighbor in that direction, if it has an agreement with the household in `unit`. This is only
// for telling them of a move, and mustn't affect what the office is sent.
pub fn partner(db: State, unit: Unit, direction: Direction) -> Unit? {
  claim if unit_toward(unit, direction) is some(neighbor) and db.has_agreement(unit, neighbor) {
    result == neighbor
  } else {
    result is none
  }

  between = try link(db, Member { unit }, direction)
  if agreement_of(db, between).is_empty() { none } else { between.neighbor() }
}

pub fn open_shared<T: Copy + Owned>(between: Link, stored: Private<T>) -> T {
  claim stored.owner == state.owner_of(between.pair)

  stored.read(private_rows.read_as(state.owner_of(between.pair)))
    else panic("a pair's rows are saved under its own key")
}
