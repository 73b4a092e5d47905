// The tests behind the rules in state.stet. Each compares the State before a change with the State
// after it, and looks only at the rows that changed.
import server/private_rows { Private }
import ./residence { Resident }
import ./state { State }
import ./talks { Event, Proposal, Snapshot, Talks }
import ../share/marks { Marks }
import ../share/pairs { is_directly_above, pair_with }
import ../share/terms { Side, Terms }
import ../share/tower { Unit }

// All that an ordinary resident can do about where people live is ask for a unit of their own, say
// yes or no to a household that has let them in, or answer someone who is waiting to join theirs.
pub fn only_asks_or_answers(before: State, after: State, user_id: Str) -> Bool {
  after.residents.all_changes(before.residents, (id, was, now) => {
    is_asking = id == user_id and was?.standing != :settled and now?.standing == :asked
    resident = was else return is_asking
    is_replying = id == user_id
      and resident.standing is :let_in
      and now is some(it)
      and (it.is_at(resident.unit, :settled) or it.standing is :sent_back)
    is_answering = resident.standing is :assigned | :let_in
      and before.home_of(user_id) == resident.unit
      and (now is none or now == Resident { ..resident, standing: :let_in })

    is_asking or is_replying or is_answering
  })
}

// This binds managers too, or one could read any agreement by moving in with its household.
pub fn joins_only_if_let_in(before: State, after: State, user_id: Str) -> Bool {
  after.residents.all_changes(before.residents, (_, was, now) => {
    if was == now { return true }
    Resident { unit, standing, .. } = now else return true
    standing_there = if was?.unit == unit { was?.standing } else { none }
    match standing {
      :asked | :assigned | :sent_back => true
      :let_in => standing_there == :assigned and before.home_of(user_id) == unit
      :settled => standing_there == :let_in or not before.households.has(unit)
    }
  })
}

// This binds managers too, or one could move in first and read the real residents' agreements.
pub fn joins_only_by_own_choice(before: State, after: State, user_id: Str) -> Bool {
  after.residents.all_changes(before.residents, (id, was, now) => {
    resident = now else return true
    resident.standing is not :settled
      or was == resident
      or not before.households.has(resident.unit)
      or id == user_id
  })
}

// An assignment is for the household that's there when it's made, so a new one inherits none.
pub fn starts_with_nobody_waiting(before: State, after: State) -> Bool {
  after.households.all_changes(before.households, (unit, was, _) => {
    was is not none or after.residents.count_by(it => it.waiting, unit) == 0
  })
}

// Nobody else changes which unit someone is shown as asking for, though it's erased once they're
// settled or removed. A row that was left waiting on an empty unit would be shown as asking for
// that.
pub fn requests_are_own(before: State, after: State, user_id: Str) -> Bool {
  after.residents.all_changes(before.residents, (id, _, now) => {
    now is none
      or now?.standing == :settled
      or id == user_id
      or after.residence_of(id).asked_for == before.residence_of(id).asked_for
  })
    and after.households.all_changes(before.households, (unit, _, now) => {
      now is not none or after.residents.count_by(it => it.waiting, unit) == 0
    })
}

// A manager starts a household, so it has to start with no hours marked and no introduction.
pub fn only_members_edit(before: State, after: State, user_id: Str) -> Bool {
  after.households.all_changes(before.households, (unit, was, now) => {
    stored = now else return true
    if was is not none { return before.home_of(user_id) == unit }
    opened(stored).marks == Marks {} and opened(stored).introduction.is_empty()
  })
}

// A pair's rows also go when either household does, so the next one there can't inherit them.
pub fn joins_vertical_neighbors(before: State, after: State) -> Bool {
  after.talks.all_changes(before.talks, (key, _, now) => now is none or are_neighbors(after, key))
    and after.agreements.all_changes(before.agreements, (key, _, now) => {
      now is none or are_neighbors(after, key)
    })
    and after.households.all_changes(before.households, (unit, _, now) => {
      now is not none
        or for_both_sides(unit, key => not after.talks.has(key) and not after.agreements.has(key))
    })
}

// This can be broken by a new proposal, or by a household that changes its hours under an old one.
pub fn uses_offered_hours(before: State, after: State) -> Bool {
  after.talks.all_changes(before.talks, (key, _, _) => is_proposal_offered(after, key))
    and after.households.all_changes(before.households, (unit, was, _) => {
      was is none or for_both_sides(unit, key => is_proposal_offered(after, key))
    })
}

fn is_proposal_offered(db: State, key: (Unit, Unit)) -> Bool {
  proposal = talks_in(db.talks.get(key)).proposal else return true
  are_offered(db, key, proposal.terms)
}

fn are_offered(db: State, key: (Unit, Unit), terms: Terms) -> Bool {
  // Talks that lack a household are left to `joins_vertical_neighbors`, which forbids them.
  upstairs = db.households.get(key.0) else return true
  downstairs = db.households.get(key.1) else return true
  terms.is_offered_by(opened(upstairs).marks, opened(downstairs).marks)
}

// Only the two households take part in their talks, and each accepts only for itself. An undo may
// bring back the other's acceptance, and `undo_puts_back` tests that it's the one that was there.
pub fn speaks_for_itself(before: State, after: State, user_id: Str) -> Bool {
  after.talks.all_changes(before.talks, (key, was, now) => {
    if now is none { return not are_neighbors(after, key) }
    side = side_of(before, user_id, key) else return false
    proposal = talks_in(now).proposal else return true
    proposal.accepted_by == side
      or proposal == talks_in(was).proposal
      or (is_undo(talks_in(now)) and talks_in(was).before_newest?.proposal == proposal)
  })
}

// Each change to the talks adds one step to their history, under the side of whoever made it.
pub fn adds_own_step(before: State, after: State, user_id: Str, at: Moment) -> Bool {
  after.talks.all_changes(before.talks, (key, was, now) => {
    if now is none { return true }
    newest = added_step(talks_in(was), talks_in(now)) else return false
    side_of(before, user_id, key) == newest.side and newest.at == at
  })
}

// Returns none unless the earlier steps are as they were, less the oldest once there are 50.
fn added_step(was: Talks, now: Talks) -> Event? {
  claim every event: Event {
    if now.has_added(event, was) { identical(result, some(event)) }
  }

  newest = try now.history.last()
  kept = was.history[if was.history.size < 50 { 0 } else { 1 }..]
  if now.history[..now.history.size - 1] == kept { newest } else { none }
}

// What happened to the proposal and the agreement is what the newest step says. So an acceptance
// can't be recorded without taking effect, and an agreement can't change unrecorded.
pub fn steps_take_effect(before: State, after: State) -> Bool {
  after.talks.all_changes(before.talks, (key, was, now) => {
    now is none or took_effect(talks_in(was).proposal, after, key)
  })
    and after.agreements.all_changes(before.agreements, (key, _, now) => {
      now is none or talks_in(after.talks.get(key)).history.last()?.step == :agreed
    })
}

fn took_effect(was_open: Proposal?, after: State, key: (Unit, Unit)) -> Bool {
  now = talks_in(after.talks.get(key))
  Event { side, step, terms, .. } = now.history.last() else return false

  // Who had accepted this step's terms.
  accepted_by = if was_open is some(open) and open.terms == terms {
    some(open.accepted_by)
  } else {
    none
  }

  match step {
    :accepted | :proposed => accepted_by != side.other()
      and now.proposal is some(made)
      and made.accepted_by == side
      and made.terms == terms
    :agreed => accepted_by == side.other()
      and now.proposal is none
      and after.agreements.get(key) is some(saved)
      and opened(saved) == terms
    :declined => now.proposal is none and (was_open is none or accepted_by == side.other())
    :withdrew => now.proposal is none and accepted_by == side
    :lapsed =>
      now.proposal is none and accepted_by is not none and not are_offered(after, key, terms)
    :undid => true  // This is left to `undo_puts_back`.
  }
}

fn is_undo(ours: Talks) -> Bool { ours.history.last()?.step == :undid }

// An undo is itself the newest step, so it can't be followed by another.
pub fn undoes_own_newest_step(before: State, after: State, user_id: Str, at: Moment) -> Bool {
  after.talks.all_changes(before.talks, (key, was, now) => {
    if not is_undo(talks_in(now)) { return true }
    undone = talks_in(was).history.last() else return false
    side_of(before, user_id, key) == undone.side
      and undone.step is :accepted | :proposed | :declined | :withdrew
      and at - undone.at < 10m
  })
}

// What a step saves for an undo is how things really stood, and an undo restores just that.
pub fn undo_puts_back(before: State, after: State) -> Bool {
  after.talks.all_changes(before.talks, (_, old_row, new_row) => {
    (was, now) = (talks_in(old_row), talks_in(new_row))
    if is_undo(now) {
      was.before_newest == Snapshot { proposal: now.proposal, passed: now.passed }
        and now.history.last()?.terms == was.history.last()?.terms
        and now.before_newest is none
    } else {
      now.before_newest is none
        or now.before_newest == Snapshot { proposal: was.proposal, passed: was.passed }
    }
  })
}

// An agreement changes only when one household takes up terms that the other had already accepted.
// Moving out is the one other way to end it.
pub fn has_consent(before: State, after: State, user_id: Str) -> Bool {
  after.agreements.all_changes(before.agreements, (key, _, now) => {
    agreed = now else return not are_neighbors(after, key)
    proposal = talks_in(before.talks.get(key)).proposal else return false
    proposal.terms == opened(agreed)
      and side_of(before, user_id, key) == proposal.accepted_by.other()
  })
}

// An agreement's row only goes at a move. One that both households have ended has no hours.
pub fn notices_follow_moves(before: State, after: State, at: Moment) -> Bool {
  after.agreements.all_changes(before.agreements, (key, _, now) => {
    now is not none
      or not has_agreement(before, key)
      or (is_told(after, key.0, key.1, at) and is_told(after, key.1, key.0, at))
  })
    and after.notices.all_changes(before.notices, (key, _, now) => {
      (stayed, left) = key
      now is none
        or (now == at
          and has_agreement(before, (max(stayed, left), min(stayed, left)))
          and after.households.has(stayed)
          and not after.households.has(left))
    })
}

fn has_agreement(db: State, key: (Unit, Unit)) -> Bool {
  are_neighbors(db, key) and db.agreements.get(key) is some(saved) and not opened(saved).is_empty()
}

fn is_told(after: State, unit: Unit, about: Unit, at: Moment) -> Bool {
  not after.households.has(unit) or after.notices.get((unit, about)) == at
}

// A notice has to go with its household, or the next one there would learn of the agreement.
pub fn notices_stay(before: State, after: State, user_id: Str) -> Bool {
  after.notices.all_changes(before.notices, (key, _, now) => {
    now is not none or before.home_of(user_id) == key.0 or not after.households.has(key.0)
  })
    and after.households.all_changes(before.households, (unit, _, now) => {
      now is not none or for_both_sides(unit, key => {
        not after.notices.has((unit, if key.0 == unit { key.1 } else { key.0 }))
      })
    })
}

fn side_of(db: State, user_id: Str, key: (Unit, Unit)) -> Side? {
  home = try db.home_of(user_id)
  if home == key.0 { :upstairs } else if home == key.1 { :downstairs } else { none }
}

fn talks_in(row: Private<Talks>?) -> Talks { opened(row else return Talks {}) }

fn are_neighbors(db: State, key: (Unit, Unit)) -> Bool {
  is_directly_above(key.0, key.1) and db.households.has(key.0) and db.households.has(key.1)
}

// Tests the keys of both pairs that a unit is in.
fn for_both_sides(unit: Unit, holds: fn((Unit, Unit)) -> Bool) -> Bool {
  (pair_with(unit, :upstairs) is not some(as_upper) or holds(as_upper.key()))
    and (pair_with(unit, :downstairs) is not some(as_lower) or holds(as_lower.key()))
}

pub fn fits_tower(before: State, after: State) -> Bool {
  if after.tower != before.tower {
    return after.households.all().keys().all(unit => after.tower.has(unit))
  }

  after.households.all_changes(before.households, (unit, was, _) => {
    was is not none or after.tower.has(unit)
  })
}

pub fn households_have_members(before: State, after: State) -> Bool {
  after.households.all_changes(before.households, (unit, _, _) => is_consistent(after, unit))
    and after.residents.all_old_rows(before.residents, was => is_consistent(after, was.unit))
    and after.residents.all_changes(before.residents, (_, _, now) => {
      resident = now else return true
      is_consistent(after, resident.unit)
    })
}

fn is_consistent(db: State, unit: Unit) -> Bool {
  db.households.has(unit) == (db.member_count(unit) > 0)
}

// The rules judge every household's rows. main.stet keeps any other code from reaching this.
fn opened<T: Copy + Owned>(stored: Private<T>) -> T {
  stored.read(private_rows.read_as(stored.owner)) else panic("an owner can read their own row")
}
