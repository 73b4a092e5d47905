// What managers do: describe the tower, assign residents to its units, and move them out. Nothing
// that they're sent depends on a household's hours or agreements.
import calls { Edit, Seen }
import json { Json }
import server/backend { Now, Staff, Tx }
import server/members { Members }
import ../share/pairs { is_directly_above }
import ../share/tower { Tower, Unit }
import ./access
import ./account
import ./nudges
import ./residence { Residence, Standing }
import ./residents
import ./state { database, State }

// Someone who lives in a unit, or is waiting to join its household. Moving the last
// member out erases the household, so that's part of what a manager decides on.
pub data Occupant { key id: Text, name: Text, unit: Unit, standing: Standing, is_last: Bool }

// Someone who has no unit. `asked_for` is the one that they say is theirs. Someone who has been
// sent back is in the queue even if they've named none.
pub data Applicant {
  key id: Text,
  name: Text,
  email: Text,
  is_in_queue: Bool,
  asked_for: Unit?,
  request_changes: Int,
}

// This and Request keep the name that the routes have always used.
pub Applicant is Json { request_changes as "revision" }

pub data Directory { tower: Tower, occupants: List<Occupant>, applicants: List<Applicant> }

export query directory(_: Staff) -> Directory { directory_of(database.state(), database.members()) }

pub fn directory_of(db: State, accounts: Members) -> Directory {
  claim every shown in result.applicants { shown.asked_for == db.residence_of(shown.id).asked_for }

  everyone = accounts.list().items
  Directory {
    tower: db.tower,
    occupants: everyone.filter_map(member => occupant(db, member.id)),
    applicants: everyone.filter_map(member => applicant(db, member)),
  }
}

fn applicant(db: State, member: members.Member) -> Applicant? {
  Residence { place, asked_for, request_changes } = db.residence_of(member.id)
  if member.disabled or place.unit() is not none { return none }
  Applicant {
    id: member.id,
    name: account.name_of(db, member.id),
    email: member.name,
    is_in_queue: place is :in_queue,
    asked_for,
    request_changes,
  }
}

fn occupant(db: State, id: Str) -> Occupant? {
  theirs = db.residence_of(id)
  (unit, standing) = (try theirs.place.unit(), try theirs.standing())
  is_last = standing is :settled and db.member_count(unit) == 1
  Occupant { id, name: account.name_of(db, id), unit, standing, is_last }
}

// allow(mass-assignment): A manager sets every part of the tower.
export mutation set_tower(_: Staff, edit db: State, change: Edit<Tower>) -> Tower {
  changed = change.over(db.tower)
  if db.households.all().keys().first_where(unit => not changed.has(unit)) is some(unit) {
    fail calls.invalid("That would leave out unit {unit}, where someone lives.")
  }

  db.tower = changed
  db.tower
}

// The route for "Add someone" in a unit's dialog, where the manager picks the unit herself.
export mutation assign(_: Staff, edit db: State, now: Now, id: Text, unit: Unit) -> Standing {
  assign_regardless_of_request(edit db, now, id, unit)
}

// The first person in a unit starts its household. Anyone after them waits to join it.
fn assign_regardless_of_request(edit db: State, now: Now, id: Str, unit: Unit) -> Standing {
  claim if db.households.has(unit) and not (old db).households.has(unit) {
    db.residents.count_by(it => it.waiting, unit) == 0
  }

  name = db.names.get(id) else fail calls.not_found("That account has been removed.")
  if db.home_of(id) is some(home) {
    if home == unit { return :settled }  // Another manager got there first.
    fail calls.invalid("{name} already lives in {home}. Move them out first.")
  }

  // Assigning someone twice doesn't undo the household's yes.
  if db.is_let_in(id, unit) { return :let_in }

  residents.check_in_tower(db, unit)
  if db.households.has(unit) {
    db.move_to(id, :assigned(unit))
    return :assigned
  }

  db.move_to(id, :settled(unit))
  db.start_household(unit, now)
  :settled
}

// Someone's request, as a manager knows it.
pub data Request { id: Text, asked_for: Unit?, request_changes: Int }

pub Request is Json { request_changes as "revision" }

// A change is a reply and not a refusal, so that the page learns just which request she's told of.
pub type Confirmation = assigned(Standing) | changed(Request)

// The route for "Assign" in the queue, where the unit may be the one that was asked for.
// allow(mass-assignment): What's known is only compared.
export mutation confirm(
  _: Staff,
  edit db: State,
  now: Now,
  known: Request,
  unit: Unit,
) -> Confirmation {
  spec is_known = is_current(old db, known)
  claim is_known or identical(db, old db)
  claim if succeeds {
    match result {
      :assigned(_) => db.residents.row(known.id)?.unit == unit
      :changed(told) => not is_known and told.id == known.id and is_current(db, told)
    }
  }

  claim if is_known
      and (old db).names.has(known.id)
      and (old db).home_of(known.id) is none
      and (old db).tower.has(unit) {
    succeeds
  }

  assign_unless_request_changed(edit db, now, known, unit)
}

fn assign_unless_request_changed(
  edit db: State,
  now: Now,
  known: Request,
  unit: Unit,
) -> Confirmation {
  id = known.id
  Residence { place, asked_for, request_changes } = db.residence_of(id)
  current = Request { id, asked_for, request_changes }
  if current != known and place is not :settled(_) { return :changed(current) }
  :assigned(assign_regardless_of_request(edit db, now, id, unit))
}

spec fn is_current(db: State, request: Request) -> Bool {
  saved = db.residence_of(request.id)
  request.asked_for == saved.asked_for and request.request_changes == saved.request_changes
}

export mutation move_out(_: Staff, edit db: State, edit tx: Tx, now: Now, seen: Seen<Occupant>) {
  id = seen.value.id
  current = occupant(db, id) else fail calls.not_found("They've already been moved out.")
  seen.check_unchanged(current)
  nudges.add_always(edit tx, remove_resident(edit db, id, now))
}

// If they were the last member of a household, that goes too, so the next one starts with nothing.
// It returns the ids of the people to mail about that.
pub fn remove_resident(edit db: State, id: Str, now: Moment) -> List<Text> {
  claim if (old db).has_members() { db.has_members() }

  home = db.home_of(id)
  db.move_to(id, :nowhere)
  unit = home else return []
  if db.member_count(unit) > 0 { return [] }
  db.send_back_to_queue(unit)
  end_household(edit db, unit, now)
}

// Each neighbor that had an agreement with it gets a notice, and their members are to be mailed.
fn end_household(edit db: State, unit: Unit, now: Moment) -> List<Text> {
  claim is_ended(old db, db, unit, now)
  claim every id: Text {
    result.has(id) == (db.home_of(id) is some(home) and (old db).has_agreement(home, unit))
  }

  (below, above) = (access.partner(db, unit, :below), access.partner(db, unit, :above))
  db.erase_household(unit)
  leave_notice(edit db, below, unit, now) + leave_notice(edit db, above, unit, now)
}

fn leave_notice(edit db: State, partner: Unit?, left: Unit, now: Moment) -> List<Text> {
  stayed = partner else return []
  db.notices.put((stayed, left), now)
  db.member_ids(stayed)
}

// Exactly which rows that leaves, so that secrecy.stet can tell that no others play a part.
spec fn is_ended(before: State, after: State, unit: Unit, now: Moment) -> Bool {
  identical(after.tower, before.tower)
    and identical(after.names, before.names)
    and identical(after.residents, before.residents)
    and after.households.differs_only_at(before.households, unit)
    and not after.households.has(unit)
    and (every key: (Unit, Unit) {
      if is_directly_above(key.0, key.1) and (key.0 == unit or key.1 == unit) {
        not after.talks.has(key) and not after.agreements.has(key)
      } else {
        identical(after.talks.row(key), before.talks.row(key))
          and identical(after.agreements.row(key), before.agreements.row(key))
      }
    })
    and (every key: (Unit, Unit) {
      after.notices.row(key)
        == if key.0 == unit and (key.1 == unit + 100 or key.1 == unit - 100) {
          none
        } else if key.1 == unit and before.has_agreement(key.0, unit) {
          some(now)
        } else {
          before.notices.row(key)
        }
    })
}
