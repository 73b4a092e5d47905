// What the server saves. Rows are held in memory, and each change is synced to a log on disk before
// the reply is sent. rules.stet has the rules that every change has to follow.
import server/members
import server/private_rows { Private }
import server/saved_state
import server/store
import ../share/marks { Marks }
import ../share/pairs { Pair, pair_with }
import ../share/terms { Side, Terms }
import ../share/tower { Tower, Unit }
import ./residence { Place, Residence, Residents }
import ./roles { Role }
import ./rules
import ./talks { Talks }

// A form shows the message that follows each `where`.
pub type UserName = Text
  where not it.is_blank() and it.char_count() <= 100, "Enter a name of up to 100 characters."

pub type Introduction = Text where it.char_count() <= 300, "Keep this to 300 characters."

pub data Household { moved_in: Moment, introduction: Introduction = "", marks: Marks = Marks {} }

pub type State {
  pub tower: Tower = Tower { name: "Our tower", floors: 15, units_per_floor: 4 },

  // These two are by user id, so nobody can live in two units.
  pub names: store.Table<Text, UserName> = store.Table(),
  pub residents: Residents = store.Table(),

  // By unit. It has a row for as long as anyone is settled there.
  pub households: store.Table<Unit, Private<Household>> = store.Table(),

  // These two are by the unit upstairs and the unit downstairs.
  pub talks: store.Table<(Unit, Unit), Private<Talks>> = store.Table(),
  pub agreements: store.Table<(Unit, Unit), Private<Terms>> = store.Table(),

  // When a move ended an agreement, by the unit that stayed and the one that was left.
  pub notices: store.Table<(Unit, Unit), Moment> = store.Table(),
}

pub State is store.Tables

pub fn State.residence_of(self, user_id: Str) -> Residence {
  row = @residents.get(user_id) else return Residence {}
  row.to_residence(@households.has(row.unit))
}

pub fn State.put_residence(edit self, user_id: Str, changed: Residence) {
  if changed.to_row() is some(row) {
    @residents.put(user_id, row)
  } else {
    @residents.remove(user_id)
  }
}

// Their request goes with them, unless they're now settled or nowhere.
pub fn State.move_to(edit self, user_id: Str, place: Place) {
  @put_residence(user_id, Residence { ..@residence_of(user_id), place })
}

// The unit whose household this user is a member of. Nearly every call and rule asks just this.
pub fn State.home_of(self, user_id: Str) -> Unit? {
  // The rules and the code both call this, so only this claim would notice a mistake in it.
  claim if @residents.row(user_id) is some(saved) and saved.standing is :settled {
    result == some(saved.unit)
  } else {
    result is none
  }

  claim every unit: Unit {
    (result == unit) == (@residence_of(user_id).place == :settled(unit))
  }

  (try @residents.get(user_id)).home()
}

// Whether the household in `unit` has let this user in, and is waiting for their answer.
pub fn State.is_let_in(self, user_id: Str, unit: Unit) -> Bool {
  // Other claims and the code both call this, so only this claim would notice a mistake in it.
  claim result
    == (@households.has(unit)
      and @residents.row(user_id) is some(saved)
      and saved.unit == unit
      and saved.standing is :let_in)

  @residence_of(user_id).place == :let_in(unit)
}

pub fn State.member_ids(self, unit: Unit) -> List<Text> {
  @residents.all_with_key(it => it.settled, unit).keys()
}

pub fn State.member_count(self, unit: Unit) -> Int { @residents.count_by(it => it.settled, unit) }

// A member who was left behind by their household would be part of the next one in that unit.
pub spec fn State.has_members(self) -> Bool {
  (every id: Text {
    if @residents.row(id) is some(member) and member.standing is :settled {
      @households.has(member.unit)
    }
  })
    and (every unit: Unit {
      if @households.has(unit) {
        any id: Text {
          @residents.row(id) is some(member) and member.is_at(unit, :settled)
        }
      }
    })
}

pub proof fn new_state_has_members() { claim State {}.has_members() }

pub fn State.put_household(edit self, unit: Unit, take household: Household) {
  @households.put(unit, Private("{unit}", household))
}

pub fn State.start_household(edit self, unit: Unit, moved_in: Moment) {
  claim @residents.count_by(it => it.waiting, unit) == 0

  residence.mend_old_rows(edit @residents, unit)
  @put_household(unit, Household { moved_in })
}

pub fn State.send_back_to_queue(edit self, unit: Unit) {
  claim every id: Text { @home_of(id) == (old self).home_of(id) }

  residence.send_back(edit @residents, unit, @households.has(unit))
}

pub fn State.erase_household(edit self, unit: Unit) {
  @households.remove(unit)
  @erase_side(unit, :upstairs)
  @erase_side(unit, :downstairs)
}

fn State.erase_side(edit self, unit: Unit, side: Side) {
  pair = pair_with(unit, side) else return
  @talks.remove(pair.key())
  @agreements.remove(pair.key())
  @notices.remove((unit, pair.unit(side.other())))
}

// Two households own their talks and their agreement together.
pub fn owner_of(pair: Pair) -> Text { "{pair.upstairs}/{pair.downstairs}" }

// Whether the user lives on this side of a pair in which both units have households.
pub spec fn State.is_neighbor_in(self, user_id: Str, pair: Pair, side: Side) -> Bool {
  @home_of(user_id) == pair.unit(side)
    and @households.has(pair.upstairs)
    and @households.has(pair.downstairs)
}

// Whether each of the pair offers all that these terms ask of it.
pub spec fn State.offers(self, pair: Pair, terms: Terms) -> Bool {
  terms.is_offered_by(@marks_in(pair.upstairs), @marks_in(pair.downstairs))
}

pub spec fn State.has_agreement(self, one: Unit, other: Unit) -> Bool {
  (one == other + 100 or other == one + 100)
    and @households.has(one)
    and @households.has(other)
    and contents(@agreements.row(if one > other { (one, other) } else { (other, one) }))
      is some(terms)
    and not terms.is_empty()
}

// These three are for claims, which may look inside any row.
pub spec fn State.marks_in(self, unit: Unit) -> Marks {
  contents(@households.row(unit))?.marks else Marks {}
}

pub spec fn State.talks_between(self, pair: Pair) -> Talks {
  contents(@talks.row(pair.key())) else Talks {}
}

pub spec fn State.agreement_between(self, pair: Pair) -> Terms {
  contents(@agreements.row(pair.key())) else Terms {}
}

spec fn contents<T: Copy + Owned>(row: Private<T>?) -> T? {
  stored = try row
  stored.read(private_rows.read_as(stored.owner))
}

pub fn State.put_talks(edit self, pair: Pair, take changed: Talks) {
  @talks.put(pair.key(), Private(owner_of(pair), changed))
}

pub fn State.put_agreement(edit self, pair: Pair, take terms: Terms) {
  @agreements.put(pair.key(), Private(owner_of(pair), terms))
}

pub const database = saved_state.Database<State>.new()

// Users sign in with an email address that they've shown is theirs. Their session is in a cookie.
pub const store_options: saved_state.Options = saved_state.Options {
  members: members.Options {
    token_transport: :cookie,
    names: :confirmed_emails,
    top_role: Role.admin.rank(),  // So that an admin who leaves can be removed by another.
  },
}

pub State is saved_state.Stored {
  keeps_members = true
  keeps_jobs = true
  staff_role = Role.manager.rank()  // The lowest rank for an export that takes `Staff`.

  // This runs after every change, whichever mutation, job or sign-up made it. If a rule is broken,
  // nothing is saved. Each `proved require` has `stet prove` show that no change ever breaks one.
  fn rules(before: State, after: State, edit tx: saved_state.Tx) {
    // A new table won't compile until it's listed here, as a reminder to give it a rule.
    State { tower, names, residents: _, households: _, talks: _, agreements: _, notices: _ } = after
    is_manager = tx.role >= Role.manager.rank()

    only_own_name = names.all_changes(before.names, (id, _, _) => id == tx.user_id)
    kept_names =
      tx.keeps_rule("only a manager can set someone else's name", is_manager or only_own_name)
    proved require kept_names

    kept_tower =
      tx.keeps_rule("only a manager changes the tower", is_manager or tower == before.tower)
    proved require kept_tower

    kept_assigning = tx.keeps_rule(
      "only a manager assigns a unit, or moves someone out",
      is_manager or rules.only_asks_or_answers(before, after, tx.user_id),
    )
    proved require kept_assigning

    kept_joining = tx.keeps_rule(
      "nobody joins a household unless one of its members lets them in",
      rules.joins_only_if_let_in(before, after, tx.user_id),
    )
    proved require kept_joining

    kept_own_choice = tx.keeps_rule(
      "nobody joins a household unless they say yes themselves",
      rules.joins_only_by_own_choice(before, after, tx.user_id),
    )
    proved require kept_own_choice

    kept_waiting = tx.keeps_rule(
      "a household starts with nobody waiting to join it",
      rules.starts_with_nobody_waiting(before, after),
    )
    proved require kept_waiting

    kept_requests = tx.keeps_rule(
      "nobody else changes the unit that someone has asked for",
      rules.requests_are_own(before, after, tx.user_id),
    )
    proved require kept_requests

    kept_own_hours = tx.keeps_rule(
      "only a household's own members change its hours",
      rules.only_members_edit(before, after, tx.user_id),
    )
    proved require kept_own_hours

    kept_vertical = tx.keeps_rule(
      "a trade joins only two households that are directly above and below each other",
      rules.joins_vertical_neighbors(before, after),
    )
    proved require kept_vertical

    kept_offered = tx.keeps_rule(
      "a proposal uses only hours that have been offered",
      rules.uses_offered_hours(before, after),
    )
    proved require kept_offered

    kept_own_voice = tx.keeps_rule(
      "nobody accepts or declines for another household",
      rules.speaks_for_itself(before, after, tx.user_id),
    )
    proved require kept_own_voice

    kept_consent = tx.keeps_rule(
      "an agreement changes only when both households have accepted",
      rules.has_consent(before, after, tx.user_id),
    )
    proved require kept_consent

    kept_history = tx.keeps_rule(
      "a household only adds its own step to the history",
      rules.adds_own_step(before, after, tx.user_id, tx.now),
    )
    proved require kept_history

    kept_effect = tx.keeps_rule(
      "each step does what the history says it did",
      rules.steps_take_effect(before, after),
    )
    proved require kept_effect

    kept_own_undo = tx.keeps_rule(
      "a household undoes only its own newest step, once, and within 10 minutes",
      rules.undoes_own_newest_step(before, after, tx.user_id, tx.now),
    )
    proved require kept_own_undo

    kept_as_it_was = tx.keeps_rule(
      "an undo puts the talks back as they were just before that step",
      rules.undo_puts_back(before, after),
    )
    proved require kept_as_it_was

    kept_told = tx.keeps_rule(
      "a household gets a notice just when a move ends its agreement",
      rules.notices_follow_moves(before, after, tx.now),
    )
    proved require kept_told

    kept_notices = tx.keeps_rule(
      "a notice stays until its household dismisses it or leaves",
      rules.notices_stay(before, after, tx.user_id),
    )
    proved require kept_notices

    // `invariants` checks this one, so that a release also tests the rows that it starts with.
    if not tx.skips_proof {
      proved require if before.has_members() { after.has_members() }
    }
  }

  // These are true of all the rows, and a new release tests them on the rows that it starts with.
  fn invariants(before: State, after: State, edit checks: saved_state.Checks) {
    kept_in_tower =
      checks.keeps_rule("every household is in the tower", rules.fits_tower(before, after))
    proved require kept_in_tower

    checks.guard_rule(
      "a unit has a household just when someone is settled there",
      rules.households_have_members(before, after),
    )
  }
}
