// These tests break each rule on purpose. The mutations never do, so nothing else would notice if
// a rule were weakened or removed.

// Ann lives in 1203, Bo above her and Cy below. Di is waiting for Ann to let her in.
fn sample_state() -> State {
  var sample = State {}
  for (id, unit) in [("ann", 1203), ("bo", 1303), ("cy", 1103)] { move_in(edit sample, id, unit) }
  place(edit sample, "di", 1203, :assigned)
  sample
}

fn place(edit db: State, id: Str, unit: Unit, standing: Standing) {
  db.residents.put(id, Resident { unit, standing })
}

fn move_in(edit db: State, id: Str, unit: Unit) {
  place(edit db, id, unit, :settled)
  db.put_household(unit, Household { moved_in: Moment.epoch() })
}

// Returns the rule that stops `user_id` from making this edit, or "" if none does.
fn broken_by(user_id: Str, make_edit: fn(edit State)) -> Text {
  role: Role = if user_id == "manager" { :manager } else { :resident }
  before = sample_state()
  var after = copy before, tx = saved_state.fake_tx(user_id, Moment.epoch(), role.rank())
  make_edit(edit after)
  saved_state.run_rules(before, after, edit tx)
  if tx.broken_rule is some(rule) { "{rule.text()}" } else { "" }
}

test "only a manager can set someone else's name" {
  expect broken_by(each("ann", "manager"), db => db.names.put("ann", "Ann")) == ""
  expect broken_by("bo", db => db.names.put("ann", "Ann")).contains("someone else's name")
}

test "only a manager changes the tower, and every household stays in it" {
  expect broken_by("manager", db => { db.tower.floors = 13 }) == ""
  expect broken_by("ann", db => { db.tower.floors = 13 }).contains("changes the tower")
  expect broken_by("manager", db => { db.tower.floors = 12 }).contains("is in the tower")
  expect broken_by("manager", db => move_in(edit db, "ed", 1205)).contains("is in the tower")
}

test "only a manager assigns a unit, or moves someone out" {
  rule = "only a manager assigns"
  expect broken_by("manager", db => move_in(edit db, "ed", 501)) == ""
  expect broken_by("ed", db => place(edit db, "ed", 501, :asked)) == ""
  expect broken_by("ed", db => move_in(edit db, "ed", 501)).contains(rule)
  expect broken_by("ed", db => place(edit db, "ed", 1203, :assigned)).contains(rule)
  expect broken_by("ann", db => place(edit db, "ed", 1203, :settled)).contains(rule)
  expect broken_by("bo", db => db.residents.remove("di")).contains(rule)
}

test "nobody joins a household unless one of its members lets them in" {
  expect broken_by("ann", db => place(edit db, "di", 1203, :settled)) == ""
  expect broken_by("manager", db => place(edit db, each("di", "manager"), 1203, :settled))
    .contains("lets them in")
}

test "a unit has a household just when someone is settled there" {
  rule = "just when someone is settled"
  expect broken_by("manager", db => db.residents.remove("bo")).contains(rule)
  expect broken_by("manager", db => db.households.remove(1303)).contains(rule)
  expect broken_by("manager", db => place(edit db, "ed", 501, :settled)).contains(rule)
}

test "only a household's own members change its hours" {
  marked = Household { moved_in: Moment.epoch(), marks: Marks { can_keep_quiet: Set.of([9]) } }
  expect broken_by("ann", db => db.put_household(1203, marked)) == ""
  expect broken_by(each("bo", "di", "manager"), db => db.put_household(1203, marked))
    .contains("change its hours")
  expect broken_by("manager", db => {
    place(edit db, "ed", 501, :settled)
    db.put_household(501, marked)
  }).contains("change its hours")
}
