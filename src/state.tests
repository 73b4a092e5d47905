// These tests break each rule on purpose. The mutations never do, so nothing else would notice if
// a rule were weakened or removed.
import ../share/terms { Side }
import ./helpers/sample_hours { pianists, sleepers, sunday_for }
import ./residence { Resident, Standing }
import ./talks { Event, Step }

// Ann lives in 1203, Bo above her and Cy below. Di is waiting for Ann to let her in, and Ann has
// let in Fay. Bo has accepted a trade with Ann, and Ann has an agreement with Cy.
fn sample_state() -> State {
  var sample = State {}
  for (id, unit) in [("ann", 1203), ("bo", 1303), ("cy", 1103)] { move_in(edit sample, id, unit) }
  place(edit sample, "di", 1203, :assigned)
  place(edit sample, "fay", 1203, :let_in)
  sample.put_household(1303, with_marks(pianists()))
  sample.put_household(1203, with_marks(sleepers()))
  propose(edit sample, sunday_for(:wednesday), :upstairs)
  sample.put_agreement(ann_over_cy, sunday_for(:monday))
  sample
}

const bo_over_ann = Pair { upstairs: 1303, downstairs: 1203 }
const ann_over_cy = Pair { upstairs: 1203, downstairs: 1103 }

fn with_marks(marks: Marks) -> Household { Household { moved_in: Moment.epoch(), marks } }

fn event(side: Side, step: Step, terms: Terms = sunday_for(:wednesday)) -> Event {
  Event { at: Moment.epoch(), side, step, terms }
}

// Edits the talks between Bo and Ann.
fn edit_talks(edit db: State, change: fn(edit Talks)) {
  var changed = Talks {}
  if db.talks.get(bo_over_ann.key()) is some(stored) {
    changed = stored.read(private_rows.read_as(stored.owner)) else panic("it's the owner's")
  }

  change(edit changed)
  db.put_talks(bo_over_ann, changed)
}

fn propose(edit db: State, terms: Terms, accepted_by: Side) {
  edit_talks(edit db, it => {
    it.proposal = talks.Proposal { terms, accepted_by, note: "" }
    it.history.push(event(accepted_by, :proposed, terms))
  })
}

// Ann takes up what Bo has accepted.
fn ann_accepts(edit db: State) {
  edit_talks(edit db, it => { _ = it.accept(event(:downstairs, :accepted)) })
  db.put_agreement(bo_over_ann, sunday_for(:wednesday))
}

fn place(edit db: State, id: Str, unit: Unit, standing: Standing) {
  db.residents.put(id, Resident { unit, standing })
}

fn move_in(edit db: State, id: Str, unit: Unit) {
  place(edit db, id, unit, :settled)
  db.put_household(unit, Household { moved_in: Moment.epoch() })
}

// Returns the rule that stops `user_id` from making this edit, or "" if none does.
fn broken_by(user_id: Str, make_edit: fn(edit State)) -> Text {
  broken_from(sample_state(), user_id, make_edit)
}

fn broken_from(before: State, user_id: Str, make_edit: fn(edit State)) -> Text {
  role: Role = if user_id == "manager" { :manager } else { :resident }
  var after = copy before, tx = saved_state.fake_tx(user_id, Moment.epoch(), role.rank())
  make_edit(edit after)
  saved_state.run_rules(before, after, edit tx)
  if tx.broken_rule is some(rule) { "{rule.text()}" } else { "" }
}

test "only a manager can set someone else's name" {
  expect broken_by(each("ann", "manager"), db => db.names.put("ann", "Ann")) == ""
  expect broken_by("bo", db => db.names.put("ann", "Ann")).contains("someone else's name")
}

test "only a manager changes the tower, and every household stays in it" {
  expect broken_by("manager", db => { db.tower.floors = 13 }) == ""
  expect broken_by("ann", db => { db.tower.floors = 13 }).contains("changes the tower")
  expect broken_by("manager", db => { db.tower.floors = 12 }).contains("is in the tower")
  expect broken_by("manager", db => move_in(edit db, "ed", 1205)).contains("is in the tower")
}

test "only a manager assigns a unit, or moves someone out" {
  rule = "only a manager assigns"
  expect broken_by("manager", db => move_in(edit db, "ed", 501)) == ""
  expect broken_by("ed", db => place(edit db, "ed", 501, :asked)) == ""
  expect broken_by("ed", db => move_in(edit db, "ed", 501)).contains(rule)
  expect broken_by("ed", db => place(edit db, "ed", 1203, :assigned)).contains(rule)
  expect broken_by("ann", db => place(edit db, "ed", 1203, :settled)).contains(rule)
  expect broken_by("ann", db => place(edit db, "ed", 1203, :let_in)).contains(rule)
  expect broken_by("fay", db => place(edit db, "fay", 1303, :settled)).contains(rule)
  expect broken_by("bo", db => db.residents.remove(each("di", "fay"))).contains(rule)
  expect broken_by("fay", db => place(edit db, "fay", 1203, :sent_back)) == ""
  expect broken_by("ann", db => place(edit db, each("ann", "fay"), 1203, :sent_back)).contains(rule)
}

test "nobody joins a household unless one of its members lets them in" {
  expect broken_by("ann", db => place(edit db, "di", 1203, :let_in)) == ""
  standing: Standing = each(:let_in, :settled)
  expect broken_by("di", db => place(edit db, "di", 1203, standing)) != ""
  expect broken_by("manager", db => place(edit db, each("di", "manager"), 1203, standing))
    .contains("lets them in")
  expect broken_by("manager", db => place(edit db, "fay", 1303, standing)).contains("lets them in")
}

test "nobody joins a household unless they say yes themselves" {
  expect broken_by("fay", db => place(edit db, "fay", 1203, :settled)) == ""
  expect broken_by("ann", db => place(edit db, "fay", 1203, :settled)) != ""
  expect broken_by("manager", db => place(edit db, "fay", 1203, :settled)).contains("themselves")
}

test "a household starts with nobody waiting to join it" {
  var vacated = sample_state()
  place(edit vacated, "gus", 501, each(:assigned, :let_in))
  expect broken_from(vacated, "manager", db => move_in(edit db, "ed", 501))
    .contains("nobody waiting")
  expect broken_from(vacated, "manager", db => {
    place(edit db, "gus", 501, :asked)
    move_in(edit db, "ed", 501)
  }) == ""
}

test "nobody else changes the unit that someone has asked for" {
  rule = "has asked for"
  var before = sample_state()
  place(edit before, "ed", 502, :asked)
  assigned = Resident { unit: 1203, standing: :assigned, asked_for: 502 }
  expect broken_from(before, "ed", db => place(edit db, "ed", 503, :asked)) == ""
  expect broken_from(before, "manager", db => db.residents.put("ed", assigned)) == ""
  expect broken_from(before, "manager", db => place(edit db, "ed", 1203, :assigned)).contains(rule)
  expect broken_by("manager", db => place(edit db, each("di", "ed"), 1203, :asked)).contains(rule)

  place(edit before, "gus", 1103, :assigned)
  expect broken_from(before, "manager", db => cy_leaves(edit db)).contains(rule)
  expect broken_from(before, "manager", db => {
    db.send_back_to_queue(1103)
    cy_leaves(edit db)
  }) == ""
}

// Earlier releases saved no `asked_for`, and left Gus's row as it was when his household went.
test "in earlier data, the queue keeps its units, and those who were waiting have named none" {
  var db = sample_state()
  place(edit db, "ed", 502, :asked)
  place(edit db, "gus", 501, each(:assigned, :let_in))
  if each(true, false) { db.start_household(501, Moment.epoch()) }
  db.send_back_to_queue(1203)
  expect ["ed", "gus", "di", "fay"].map(id => db.residence_of(id).asked_for)
    == [502, 501, none, none]
  expect ["ed", "gus", "di", "fay"].all(id => db.residence_of(id).place is :in_queue)
}

test "a unit has a household just when someone is settled there" {
  rule = "just when someone is settled"
  expect broken_by("manager", db => db.residents.remove("cy")).contains(rule)
  expect broken_by("manager", db => db.erase_household(1303)).contains(rule)
  expect broken_by("manager", db => place(edit db, "ed", 501, :settled)).contains(rule)
}

test "only a household's own members change its hours" {
  marked = with_marks(sleepers().adding(:can_keep_quiet, Set.of([9])))
  expect broken_by("ann", db => db.put_household(1203, marked)) == ""
  expect broken_by(each("bo", "di", "manager"), db => db.put_household(1203, marked))
    .contains("change its hours")
  expect broken_by("manager", db => {
    place(edit db, "ed", 501, :settled)
    introduced = Household { ..with_marks(Marks {}), introduction: "Hi" }
    db.put_household(501, each(marked, introduced, with_marks(Marks { daily_number: 2 })))
  }).contains("change its hours")
}

test "a trade joins only two households that are directly above and below each other" {
  rule = "directly above and below"
  expect broken_by("bo", db => db.talks.put((1303, 1103), Private("", Talks {}))).contains(rule)
  expect broken_by("bo", db => db.talks.put((1403, 1303), Private("", Talks {}))).contains(rule)
  expect broken_by("bo", db => db.agreements.put((1103, 1303), Private("", Terms {})))
    .contains(rule)

  (id, unit) = each(("bo", 1303), ("cy", 1103))
  expect broken_by("manager", db => {
    db.residents.remove(id)
    db.households.remove(unit)
  }).contains(rule)
}

test "a proposal uses only hours that have been offered" {
  rule = "have been offered"
  expect broken_by("bo", db => propose(edit db, sunday_for(:thursday), :upstairs)) == ""
  expect broken_by("bo", db => propose(edit db, sunday_for(:friday), :upstairs)).contains(rule)
  expect broken_by("bo", db => db.put_household(1303, with_marks(Marks {}))).contains(rule)
  expect broken_by("ann", db => db.put_household(1203, with_marks(Marks {}))).contains(rule)
}

test "nobody accepts or declines for another household" {
  rule = "for another household"
  expect broken_by("bo", db => propose(edit db, sunday_for(:thursday), :downstairs)).contains(rule)
  expect broken_by("ann", db => propose(edit db, sunday_for(:thursday), :upstairs)).contains(rule)
  expect broken_by(each("cy", "di", "manager"), db => db.put_talks(bo_over_ann, Talks {}))
    .contains(rule)
  expect broken_by("manager", db => db.talks.remove(bo_over_ann.key())).contains(rule)
}

test "an agreement changes only when both households have accepted" {
  rule = "both households have accepted"
  expect broken_by("ann", db => ann_accepts(edit db)) == ""
  expect broken_by("ann", db => db.put_agreement(bo_over_ann, sunday_for(:thursday))).contains(rule)
  expect broken_by(each("bo", "cy", "di", "manager"), db => {
    db.put_agreement(bo_over_ann, sunday_for(:wednesday))
  }).contains(rule)

  expect broken_by("ann", db => db.put_agreement(ann_over_cy, Terms {})).contains(rule)
  expect broken_by(each("ann", "manager"), db => db.agreements.remove(ann_over_cy.key()))
    .contains(rule)
}

// Cy moves out, and Ann is told.
fn cy_leaves(edit db: State) {
  db.residents.remove("cy")
  db.erase_household(1103)
  db.notices.put((1203, 1103), Moment.epoch())
}

test "a household gets a notice just when a move ends its agreement" {
  rule = "just when a move ends"
  expect broken_by("manager", db => cy_leaves(edit db)) == ""
  expect broken_by("manager", db => {
    cy_leaves(edit db)
    match each(0..4) {
      0 => db.notices.remove((1203, 1103))
      1 => db.notices.put((1203, 1103), Moment.epoch() + 1h)
      2 => db.notices.put((1103, 1203), Moment.epoch())
      else => db.notices.put((1303, 1103), Moment.epoch())
    }
  }).contains(rule)

  expect broken_by("manager", db => db.notices.put((1203, 1103), Moment.epoch())).contains(rule)
  var ended = sample_state()
  ended.put_agreement(ann_over_cy, Terms {})
  expect broken_from(ended, "manager", db => cy_leaves(edit db)).contains(rule)
}

test "a notice stays until its household dismisses it or leaves" {
  rule = "dismisses it or leaves"
  var told = sample_state()
  told.notices.put((1303, 1403), Moment.epoch())
  expect broken_from(told, "bo", db => db.notices.remove((1303, 1403))) == ""
  expect broken_from(told, each("ann", "manager"), db => db.notices.remove((1303, 1403)))
    .contains(rule)
  expect broken_from(told, "manager", db => {
    db.residents.remove("bo")
    db.erase_household(1303)
    db.notices.put((1303, 1403), Moment.epoch())
  }).contains(rule)
}

// Ann declines what Bo has proposed, and then tampers with the history.
fn broken_by_declining(before: State, tamper: fn(edit List<Event>)) -> Text {
  broken_from(before, "ann", db => edit_talks(edit db, it => {
    it.decline(:downstairs, sunday_for(:wednesday), Moment.epoch())
    tamper(edit it.history)
  }))
}

test "a household only adds its own step to the history" {
  (rule, sample) = ("adds its own step", sample_state())
  expect broken_by_declining(sample, _ => {}) == ""
  expect broken_by_declining(sample, it => { it[1] = event(:upstairs, :withdrew) }).contains(rule)
  expect broken_by_declining(sample, it => { it[1].at += 1h }).contains(rule)
  expect broken_by_declining(sample, it => it.insert(1, event(:upstairs, :accepted))).contains(rule)
  expect broken_by_declining(sample, it => it.truncate(each(0, 1))).contains(rule)
}

test "no earlier step is rewritten or removed" {
  (rule, sample) = ("adds its own step", sample_state())
  expect broken_by_declining(sample, it => { it[0].note = "I take it back." }).contains(rule)
  expect broken_by_declining(sample, it => { it[0].terms = sunday_for(:thursday) }).contains(rule)
  expect broken_by_declining(sample, it => { it[0].side = :downstairs }).contains(rule)
  expect broken_by_declining(sample, it => { _ = it.remove(0) }).contains(rule)
}

test "the oldest step goes just when a history has 50" {
  (rule, size) = ("adds its own step", each(49, 50))
  var long = sample_state()
  edit_talks(edit long, it => {
    it.history = List.filled_by(size, i => Event { ..event(:upstairs, :proposed), note: "{i}" })
  })

  expect broken_by_declining(long, it => { expect it.size == 50 and it[48].note == "{size - 1}" })
    == ""
  expect broken_by_declining(long, it => { _ = it.remove(0) }).contains(rule)
  expect broken_by_declining(long, it => it.insert(0, event(:upstairs, :proposed))).contains(rule)
}

test "a second acceptance has to save the terms, close the proposal and be recorded" {
  rule = "what the history says"
  expect broken_by("ann", db => {
    edit_talks(edit db, it => { _ = it.accept(event(:downstairs, :accepted)) })
  }).contains(rule)

  expect broken_by("ann", db => db.put_agreement(bo_over_ann, sunday_for(:wednesday)))
    .contains(rule)
  expect broken_by("ann", db => {
    db.put_agreement(bo_over_ann, sunday_for(:wednesday))
    edit_talks(edit db, it => it.history.push(event(:downstairs, :agreed)))
  }).contains(rule)

  expect broken_by("ann", db => {
    ann_accepts(edit db)
    edit_talks(edit db, it => {
      it.history[1] =
        each(event(:downstairs, :declined), event(:downstairs, :agreed, sunday_for(:thursday)))
    })
  }).contains(rule)
}

// The proposal is Bo's, so he can withdraw it and Ann can decline it.
test "a proposal that's declined or withdrawn is gone, and no other step drops one that's offered" {
  (id, side) = each(("bo", Side.upstairs), ("ann", Side.downstairs))
  (step, is_dropped) = (each(Step.all), each(true, false))
  broken = broken_by(id, db => edit_talks(edit db, it => {
    it.history.push(event(side, step))
    if is_dropped { it.proposal = none }
  }))

  is_fair = match (id, is_dropped) {
    ("bo", true) => step is :withdrew
    ("bo", false) => step is :accepted | :proposed
    (_, true) => step is :declined
    (_, false) => false
  }

  rule = if step is :undid { "undo" } else { "what the history says" }
  expect if is_fair { broken == "" } else { broken.contains(rule) }
}

test "a step that closes a proposal names that proposal's terms" {
  (id, side, step) =
    each(("bo", Side.upstairs, Step.withdrew), ("ann", Side.downstairs, Step.declined))
  expect broken_by(id, db => edit_talks(edit db, it => {
    it.history.push(event(side, step, sunday_for(:thursday)))
    it.proposal = none
  })).contains("what the history says")
}

test "a second acceptance can't be saved as a first one" {
  expect broken_by("ann", db => propose(edit db, sunday_for(:wednesday), :downstairs))
    .contains("what the history says")
}

test "a household can't record an acceptance of terms that weren't open" {
  var agreed = sample_state()
  ann_accepts(edit agreed)
  if each(true, false) { propose(edit agreed, sunday_for(:thursday), :upstairs) }
  expect broken_from(agreed, "ann", db => edit_talks(edit db, it => {
    it.history.push(event(:downstairs, :agreed))
    it.proposal = none
  })).contains("what the history says")
}

test "a proposal lapses only if one of its hours is no longer offered" {
  (is_still_offered, terms) = (each(true, false), sunday_for(each(:wednesday, :thursday)))
  broken = broken_by("ann", db => {
    if not is_still_offered { db.put_household(1203, with_marks(Marks {})) }
    edit_talks(edit db, it => {
      it.history.push(event(:downstairs, :lapsed, terms))
      it.proposal = none
    })
  })

  is_fair = not is_still_offered and terms == sunday_for(:wednesday)
  expect if is_fair { broken == "" } else { broken.contains("what the history says") }
}

// Ann declined what Bo proposed, `ago` before the change that's being tested.
fn declined_state(ago: Duration = 0s) -> State {
  var declined = sample_state()
  edit_talks(edit declined, it => {
    it.decline(:downstairs, sunday_for(:wednesday), Moment.epoch() - ago)
  })

  declined
}

// Someone undoes the newest step, and then tampers with the talks.
fn broken_by_undoing(before: State, user_id: Str, tamper: fn(edit Talks)) -> Text {
  broken_from(before, user_id, db => edit_talks(edit db, it => {
    it.undo(Moment.epoch())
    tamper(edit it)
  }))
}

test "a household undoes only its own step, and only for 10 minutes" {
  rule = "undoes only its own newest step"
  expect broken_by_undoing(declined_state(each(0s, 10m - 1ms)), "ann", _ => {}) == ""
  expect broken_by_undoing(declined_state(each(10m, 24h)), "ann", _ => {}).contains(rule)
  expect broken_by_undoing(declined_state(), "bo", it => { it.history[2].side = :upstairs })
    .contains(rule)
  expect broken_by_undoing(declined_state(), each("bo", "cy", "di", "manager"), _ => {}) != ""
}

test "an undo, a lapse or a second acceptance can't be undone" {
  var before = declined_state()
  edit_talks(edit before, it => { it.history[1].step = each(:undid, :lapsed, :agreed) })
  expect broken_by_undoing(before, "ann", _ => {}).contains("undoes only its own newest step")
}

test "an undo puts back just what was there" {
  expect broken_by_undoing(declined_state(), "ann", it => match each(0..5) {
    0 => it.proposal = none
    1 => it.proposal = talks.Proposal {
      terms: sunday_for(:wednesday),
      accepted_by: :downstairs,
      note: "",
    }
    2 => it.passed.push(sunday_for(:wednesday))
    3 => it.history[2].terms = sunday_for(:thursday)
    else => it.before_newest = talks.Snapshot { proposal: none, passed: [] }
  }).contains("back as they were")
}

test "an undo can't be used to accept for the neighbor" {
  forged = talks.Proposal { terms: sunday_for(:thursday), accepted_by: :upstairs, note: "" }
  expect broken_by_undoing(declined_state(), "ann", it => { it.proposal = forged })
    .contains("for another household")
  expect broken_by("ann", db => edit_talks(edit db, it => {
    it.decline(:downstairs, sunday_for(:wednesday), Moment.epoch())
    it.before_newest = talks.Snapshot { proposal: forged, passed: [] }
  })).contains("back as they were")
}

test "an undo can't reopen a proposal whose hours are no longer offered" {
  var before = declined_state()
  before.put_household(each(1203, 1303), with_marks(Marks {}))
  expect broken_by_undoing(before, "ann", _ => {}).contains("have been offered")
}
