// Proofs that secrets are kept, which nothing calls. Each takes two worlds that differ only in one
// secret, makes the same call in both, and claims that an outsider is told the same.
import calls { Edit, Seen }
import server/backend { Now, Staff, Tx, User }
import server/members { Members }
import ../share/pairs { Direction, Pair }
import ../share/terms { Side, Terms }
import ../share/tower { Tower, Unit }
import ./access { Link, Member, Roster }
import ./households { Profile }
import ./neighbors { Neighbor, Notice, Situation }
import ./office { Occupant, Request }
import ./people
import ./residents
import ./state { State }
import ./talks { Note }
import ./trades
import ./undo { Undoable }

pub type Secret =
  | trade(Pair)          // Their agreement, proposal and history, or that they have any.
  | household(Unit)      // Its hours and introduction, and the trades that could reflect those.
  | notices(Unit)        // Which of its agreements a move has ended, and when.
  | name(user_id: Text)  // What one person is called.

spec fn Secret.covers_pair(self, key: (Unit, Unit)) -> Bool {
  match self {
    :trade(pair) => key == pair.key()
    :household(unit) => key.0 == unit or key.1 == unit
    :notices(_) | :name(_) => false
  }
}

// A notice says that there was an agreement, so it's part of that secret too.
spec fn Secret.covers_notice(self, key: (Unit, Unit)) -> Bool {
  (stayed, left) = key
  self == :notices(stayed)
    or (stayed == left + 100 and @covers_pair((stayed, left)))
    or (left == stayed + 100 and @covers_pair((left, stayed)))
}

spec fn differ_only_in(secret: Secret, a: State, b: State) -> Bool {
  // A new table won't compile until it's listed here.
  State { tower, names, residents, households, talks, agreements, notices } = a
  identical(tower, b.tower)
    and identical(residents, b.residents)
    and (every id: Text {
      names.has(id) == b.names.has(id)
        and (secret == :name(id) or identical(names.row(id), b.names.row(id)))
    })
    and (every unit: Unit {
      households.has(unit) == b.households.has(unit)
        and (secret == :household(unit) or identical(households.row(unit), b.households.row(unit)))
    })
    and (every key: (Unit, Unit) {
      secret.covers_pair(key)
        or (identical(talks.row(key), b.talks.row(key))
          and identical(agreements.row(key), b.agreements.row(key)))
    })
    and (every key: (Unit, Unit) {
      secret.covers_notice(key) or identical(notices.row(key), b.notices.row(key))
    })
}

pub type Worlds { secret: Secret, a: State, b: State }
  claim differ_only_in(@secret, @a, @b)

// This doesn't call access.stet, or a mistake there would change the rule along with the code.
spec fn Worlds.is_kept_from(self, user: User) -> Bool {
  home = @a.home_of(user.id)
  match @secret {
    :trade(pair) => home != pair.upstairs and home != pair.downstairs
    :household(unit) => not is_near(home, unit)
    :notices(unit) => home != unit
    :name(id) => id != user.id and match @a.residents.row(id) {
      some(named) if named.standing is :settled => not is_near(home, named.unit)
        and not (@a.residents.row(user.id) is some(own) and own.is_at(named.unit, :let_in))
      some(named) if named.standing is :assigned | :let_in => home != named.unit
      else => true
    }
  }
}

spec fn is_near(home: Unit?, unit: Unit) -> Bool {
  home is some(own) and (own == unit or own == unit + 100 or own == unit - 100)
}

// The office's own routes may show names, and nothing else, wherever the manager lives.
spec fn Worlds.is_kept_from_office(self) -> Bool { @secret is not :name(_) }

// A refusal could give a secret away too, so it's compared as a reply is.
type Outcome<T, E> = replied(T) | refused(E)

fn outcome<T, E>(call: fn() -> T fails E) -> Outcome<T, E> {
  :replied(call() catch refusal { return :refused(refusal) })
}

// ## Queries

fn Worlds.answer_alike<T, E>(self, query: fn(State) -> T fails E) -> ProofOnly<Bool> {
  (first, second) = (outcome(() => query(@a)), outcome(() => query(@b)))
  proof_only(identical(first, second))
}

pub fn me(worlds: Worlds, user: User) -> ProofOnly<Bool> fails nothing {
  proved require worlds.is_kept_from(user)
  claim result

  worlds.answer_alike(db => residents.me(user, db))
}

pub fn newcomers(worlds: Worlds, accounts: Members, user: User) -> ProofOnly<Bool> fails nothing {
  proved require worlds.is_kept_from(user)
  claim result

  worlds.answer_alike(db => residents.newcomers_of(db, accounts, user))
}

pub fn hosts(worlds: Worlds, accounts: Members, user: User, unit: Unit) -> ProofOnly<Bool>
    fails nothing {
  proved require worlds.is_kept_from(user)
  claim result

  worlds.answer_alike(db => residents.hosts_of(db, accounts, user, unit))
}

pub fn profile(worlds: Worlds, user: User) -> ProofOnly<Bool> fails nothing {
  proved require worlds.is_kept_from(user)
  claim result

  worlds.answer_alike(db => households.profile(user, db))
}

pub fn one(worlds: Worlds, user: User, unit: Unit) -> ProofOnly<Bool> fails nothing {
  proved require worlds.is_kept_from(user)
  claim result

  worlds.answer_alike(db => neighbors.one(user, db, unit))
}

// These two worlds have only the pair's own rows in common. So what's suggested to the pair doesn't
// depend on any other household, or on whether there is one.
pub fn only_the_pair_counts(
  a: State,
  b: State,
  user: User,
  pair: Pair,
  side: Side,
) -> ProofOnly<Bool> {
  proved require a.is_neighbor_in(user.id, pair, side) and b.is_neighbor_in(user.id, pair, side)
  proved require identical(a.households.row(pair.upstairs), b.households.row(pair.upstairs))
    and identical(a.households.row(pair.downstairs), b.households.row(pair.downstairs))
    and identical(a.talks.row(pair.key()), b.talks.row(pair.key()))
    and identical(a.agreements.row(pair.key()), b.agreements.row(pair.key()))
  claim succeeds and result

  unit = pair.unit(side.other())
  (first, second) = (neighbors.one(user, a, unit), neighbors.one(user, b, unit))
  proof_only(identical(first, Neighbor { ..second, names: first.names }))
}

pub fn history(worlds: Worlds, user: User, unit: Unit) -> ProofOnly<Bool> fails nothing {
  proved require worlds.is_kept_from(user)
  claim result

  worlds.answer_alike(db => neighbors.history(user, db, unit))
}

pub fn home(worlds: Worlds, user: User) -> ProofOnly<Bool> fails nothing {
  proved require worlds.is_kept_from(user)
  claim result

  if outcome(() => access.member(worlds.a, user)) is :replied(member) {
    proof beyond_is_alike(worlds, user, member, :below)
    proof beyond_is_alike(worlds, user, member, :above)
    proof notices_are_alike(worlds, user, member)
  }

  worlds.answer_alike(db => neighbors.home(user, db))
}

proof fn beyond_is_alike(worlds: Worlds, user: User, member: Member, direction: Direction) {
  require worlds.is_kept_from(user) and worlds.a.home_of(user.id) == member.unit
  claim if neighbors.beyond(worlds.a, member, direction) returns first
      and neighbors.beyond(worlds.b, member, direction) returns second {
    identical(first, second)
  }
}

proof fn notices_are_alike(worlds: Worlds, user: User, member: Member) {
  require worlds.is_kept_from(user) and worlds.a.home_of(user.id) == member.unit
  claim if neighbors.notices(worlds.a, member) returns first
      and neighbors.notices(worlds.b, member) returns second {
    identical(first, second)
  }
}

pub fn available(worlds: Worlds, user: User, now: Now) -> ProofOnly<Bool> fails nothing {
  proved require worlds.is_kept_from(user)
  claim result

  worlds.answer_alike(db => undo.available(user, db, now))
}

pub fn directory(worlds: Worlds, accounts: Members) -> ProofOnly<Bool> fails nothing {
  proved require worlds.is_kept_from_office()
  claim result

  worlds.answer_alike(db => office.directory_of(db, accounts))
}

pub fn list(worlds: Worlds, accounts: Members, staff: Staff) -> ProofOnly<Bool> fails nothing {
  proved require worlds.is_kept_from_office()
  claim result

  worlds.answer_alike(db => people.list_of(db, accounts, staff))
}

// ## Mutations

// Whoever makes the call, the worlds still differ only in the secret afterward. So no mutation
// copies it to where an outsider could find it, and the proofs hold for any series of calls.
fn Worlds.act_alike<T, E>(
  self,
  is_outsider: ProofOnly<Bool>,
  mutation: fn(edit State) -> T fails E,
) -> ProofOnly<Bool> {
  (first, a) = changed(@a, mutation)
  (second, b) = changed(@b, mutation)
  proof_only(differ_only_in(@secret, a, b) and if is_outsider { identical(first, second) })
}

// As in the store, a refusal saves nothing.
fn changed<T, E>(db: State, mutation: fn(edit State) -> T fails E) -> (Outcome<T, E>, State) {
  var draft = copy db
  reply = mutation(edit draft) catch refusal { return (:refused(refusal), copy db) }
  (:replied(reply), draft)
}

pub fn ask_for(worlds: Worlds, user: User, unit: Unit) -> ProofOnly<Bool> fails nothing {
  claim result

  worlds.act_alike(
    proof_only(worlds.is_kept_from(user)),
    db => residents.ask_for(user, edit db, unit),
  )
}

pub fn let_in(worlds: Worlds, user: User, id: Text) -> ProofOnly<Bool> fails nothing {
  claim result

  worlds.act_alike(proof_only(worlds.is_kept_from(user)), db => residents.let_in(user, edit db, id))
}

pub fn turn_away(worlds: Worlds, user: User, id: Text) -> ProofOnly<Bool> fails nothing {
  claim result

  worlds.act_alike(
    proof_only(worlds.is_kept_from(user)),
    db => residents.turn_away(user, edit db, id),
  )
}

pub fn say_yes(worlds: Worlds, user: User, seen: Seen<Roster>) -> ProofOnly<Bool> fails nothing {
  claim result

  worlds.act_alike(proof_only(true), db => residents.say_yes(user, edit db, seen))
}

pub fn say_no(worlds: Worlds, user: User, unit: Unit) -> ProofOnly<Bool> fails nothing {
  claim result

  worlds.act_alike(proof_only(true), db => residents.say_no(user, edit db, unit))
}

pub fn dismiss(worlds: Worlds, user: User, seen: Seen<Notice>) -> ProofOnly<Bool> fails nothing {
  claim result

  worlds.act_alike(
    proof_only(worlds.is_kept_from(user)),
    db => neighbors.dismiss(user, edit db, seen),
  )
}

pub fn save(worlds: Worlds, user: User, now: Now, change: Edit<Profile>) -> ProofOnly<Bool>
    fails nothing {
  claim result

  worlds.act_alike(
    proof_only(worlds.is_kept_from(user)),
    db => households.save(user, edit db, now, change),
  )
}

// This and `propose` spell out `act_alike`, since their proofs need steps.
pub fn accept(worlds: Worlds, user: User, now: Now, seen: Seen<Situation>) -> ProofOnly<Bool>
    fails nothing {
  claim result

  (first, a) = changed(worlds.a, db => trades.accept_in(edit db, user, now, seen))
  (second, b) = changed(worlds.b, db => trades.accept_in(edit db, user, now, seen))
  prove if worlds.is_kept_from(user) { identical(first, second) }
  if outcome(() => access.link_to(worlds.a, user, seen.value.neighbor)) is :replied(link) {
    prove worlds.secret.covers_pair(link.pair.key())
      or (first is :refused(_)) == (second is :refused(_))
    prove differ_only_in(worlds.secret, a, b)
  } else {
    prove identical(a, worlds.a) and identical(b, worlds.b)
  }

  proof_only(
    differ_only_in(worlds.secret, a, b)
      and if worlds.is_kept_from(user) { identical(first, second) }
  )
}

pub fn decline(worlds: Worlds, user: User, now: Now, seen: Seen<Situation>) -> ProofOnly<Bool>
    fails nothing {
  claim result

  worlds.act_alike(
    proof_only(worlds.is_kept_from(user)),
    db => trades.decline(user, edit db, now, seen),
  )
}

pub fn propose(
  worlds: Worlds,
  user: User,
  now: Now,
  seen: Seen<Situation>,
  terms: Terms,
  note: Note,
) -> ProofOnly<Bool> fails nothing {
  claim result

  (first, a) = changed(worlds.a, db => trades.propose_in(edit db, user, now, seen, terms, note))
  (second, b) = changed(worlds.b, db => trades.propose_in(edit db, user, now, seen, terms, note))
  prove if worlds.is_kept_from(user) { identical(first, second) }
  if outcome(() => access.link_to(worlds.a, user, seen.value.neighbor)) is :replied(link) {
    prove worlds.secret.covers_pair(link.pair.key())
      or (first is :refused(_)) == (second is :refused(_))
    prove differ_only_in(worlds.secret, a, b)
  } else {
    prove identical(a, worlds.a) and identical(b, worlds.b)
  }

  proof_only(
    differ_only_in(worlds.secret, a, b)
      and if worlds.is_kept_from(user) { identical(first, second) }
  )
}

pub fn take_back(worlds: Worlds, user: User, now: Now, seen: Seen<Undoable>) -> ProofOnly<Bool>
    fails nothing {
  claim result

  worlds.act_alike(
    proof_only(worlds.is_kept_from(user)),
    db => undo.take_back(user, edit db, now, seen),
  )
}

// The worlds before and after an undo differ only in that pair's trade. So by the proofs here, the
// other neighbor and the office are told the same in both.
pub fn undo_changes_only_the_trade(
  before: State,
  user: User,
  now: Now,
  seen: Seen<Undoable>,
  pair: Pair,
  side: Side,
) -> ProofOnly<Bool> fails nothing {
  proved require before.is_neighbor_in(user.id, pair, side)
    and seen.value.neighbor == pair.unit(side.other())
  claim result

  (_, after) = changed(before, db => undo.take_back(user, edit db, now, seen))
  proof_only(differ_only_in(:trade(pair), before, after))
}

// Who is mailed about an outsider's own step.
pub fn mail(worlds: Worlds, user: User, link: Link) -> ProofOnly<Bool> fails nothing {
  proved require worlds.is_kept_from(user) and worlds.a.home_of(user.id) == link.member.unit
  claim result

  worlds.answer_alike(db => trades.residents_to_mail(db, link))
}

pub fn set_tower(worlds: Worlds, staff: Staff, change: Edit<Tower>) -> ProofOnly<Bool>
    fails nothing {
  claim result

  // It walks the households, and finds the same units in both worlds.
  (a_units, b_units) = (worlds.a.households.all().keys(), worlds.b.households.all().keys())
  proof same_members_sorted(a_units, b_units, (x, y) => x < y)
  worlds.act_alike(
    proof_only(worlds.is_kept_from_office()),
    db => office.set_tower(staff, edit db, change),
  )
}

pub fn assign(worlds: Worlds, staff: Staff, now: Now, id: Text, unit: Unit) -> ProofOnly<Bool>
    fails nothing {
  claim result

  worlds.act_alike(
    proof_only(worlds.is_kept_from_office()),
    db => office.assign(staff, edit db, now, id, unit),
  )
}

pub fn confirm(
  worlds: Worlds,
  staff: Staff,
  now: Now,
  known: Request,
  unit: Unit,
) -> ProofOnly<Bool> fails nothing {
  claim result

  // Once the request is checked, it does what `assign` does.
  _ = assign(worlds, staff, now, known.id, unit)
  worlds.act_alike(
    proof_only(worlds.is_kept_from_office()),
    db => office.confirm(staff, edit db, now, known, unit),
  )
}

pub fn move_out(
  worlds: Worlds,
  staff: Staff,
  tx: Tx,
  now: Now,
  seen: Seen<Occupant>,
) -> ProofOnly<Bool> fails nothing {
  // A manager who saw another name is asked to look again, so a name can make a difference here.
  proved require worlds.is_kept_from_office()
  claim result

  proof removal_is_alike(worlds, seen.value.id, now)
  worlds.act_alike(proof_only(true), db => {
    var draft_tx = copy tx

    // allow(lost-edit): Only the reply and the State are compared.
    office.move_out(staff, edit db, edit draft_tx, now, seen)
  })
}

pub fn withdraw(worlds: Worlds, staff: Staff, tx: Tx, now: Now, id: Text) -> ProofOnly<Bool>
    fails nothing {
  claim result

  proof removal_is_alike(worlds, id, now)
  worlds.act_alike(proof_only(worlds.is_kept_from_office()), db => {
    var draft_tx = copy tx

    // allow(lost-edit): Only the reply and the State are compared.
    people.withdraw(staff, edit db, edit draft_tx, now, id)
  })
}

proof fn removal_is_alike(worlds: Worlds, id: Str, now: Now) {
  claim if without_resident(worlds.a, id, now) returns a
      and without_resident(worlds.b, id, now) returns b {
    differ_only_in(worlds.secret, a, b)
  }
}

// Once one of a pair has gone, all that's left of their trade is the other's notice. So it's then
// kept from the next household too.
pub fn move_leaves_only_a_notice(
  worlds: Worlds,
  now: Now,
  id: Text,
  pair: Pair,
  side: Side,
) -> ProofOnly<Bool> {
  proved require worlds.secret == :trade(pair) and worlds.a.households.has(pair.unit(side))
  claim result

  (a, b) = (without_resident(worlds.a, id, now), without_resident(worlds.b, id, now))
  proof_only(
    a.households.has(pair.unit(side)) or differ_only_in(:notices(pair.unit(side.other())), a, b)
  )
}

fn without_resident(db: State, id: Str, now: Now) -> State {
  var draft = copy db
  _ = office.remove_resident(edit draft, id, now)
  draft
}
