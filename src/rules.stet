// The tests behind the rules in state.stet. Each compares the State before a change with the State
// after it, and looks only at the rows that changed.
import server/private_rows { Private }
import ./state { Resident, State }
import ../share/tower { Unit }

// All that an ordinary resident can do about where people live is ask for a unit of their own, or
// answer someone who is waiting to join their household.
pub fn only_asks_or_answers(before: State, after: State, user_id: Str) -> Bool {
  after.residents.all_changes(before.residents, (id, was, now) => {
    is_asking = id == user_id and was?.standing != :settled and now?.standing == :asked
    is_answering = was is some(waiting)
      and waiting.standing is :assigned
      and before.home_of(user_id) == waiting.unit
      and (now is none or now == Resident { unit: waiting.unit, standing: :settled })

    is_asking or is_answering
  })
}

// This binds managers too, or one could read any agreement by moving in with its household.
pub fn joins_only_if_let_in(before: State, after: State, user_id: Str) -> Bool {
  after.residents.all_changes(before.residents, (_, was, now) => {
    resident = now else return true
    resident.standing is not :settled
      or was == resident
      or not before.households.has(resident.unit)
      or before.home_of(user_id) == resident.unit
  })
}

// A manager starts a household, so it has to start with no hours marked.
pub fn only_members_edit(before: State, after: State, user_id: Str) -> Bool {
  after.households.all_changes(before.households, (unit, was, now) => {
    stored = now else return true
    if was is none { opened(stored).marks.is_empty() } else { before.home_of(user_id) == unit }
  })
}

pub fn fits_tower(before: State, after: State) -> Bool {
  if after.tower != before.tower {
    return after.households.all().keys().all(unit => after.tower.has(unit))
  }

  after.households.all_changes(before.households, (unit, _, now) => {
    now is none or after.tower.has(unit)
  })
}

pub fn households_have_members(before: State, after: State) -> Bool {
  after.households.all_changes(before.households, (unit, _, _) => is_consistent(after, unit))
    and after.residents.all_old_rows(before.residents, was => is_consistent(after, was.unit))
    and after.residents.all_changes(before.residents, (_, _, now) => {
      resident = now else return true
      is_consistent(after, resident.unit)
    })
}

fn is_consistent(db: State, unit: Unit) -> Bool {
  db.households.has(unit) == (db.member_count(unit) > 0)
}

// The rules judge every household's rows. main.stet keeps any other code from reaching this.
fn opened<T: Copy + Owned>(stored: Private<T>) -> T {
  stored.read(private_rows.read_as(stored.owner)) else panic("an owner can read their own row")
}
