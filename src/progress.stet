// Proofs that trades and moves go through, which nothing calls. The rules in state.stet would all
// be kept by an app that refused everything. Each of these asks what the page does, sends back
// what it was shown, and claims that the call succeeds and what it saves.
import calls { Seen }
import server/backend { Now, Tx, User }
import server/members { Members }
import ../share/pairs { Pair }
import ../share/plan { plan_for }
import ../share/terms { Side, Terms }
import ../share/tower { Unit }
import ./neighbors
import ./residents
import ./state { State }
import ./talks { Note }
import ./trades
import ./undo

fn look(db: State, user: User, pair: Pair, side: Side) -> Seen<neighbors.Situation> {
  Seen.of(neighbors.one(user, db, pair.unit(side.other())).situation)
}

// The first screen has its own query, and it's where people accept and decline.
pub fn first_screen_shows_the_same(
  db: State,
  user: User,
  pair: Pair,
  side: Side,
) -> ProofOnly<Bool> {
  proved require db.is_neighbor_in(user.id, pair, side)
  claim succeeds and result

  home = neighbors.home(user, db) else return proof_only(false)
  beyond = if side is :upstairs { home.below } else { home.above }
  neighbor = neighbors.one(user, db, pair.unit(side.other()))
  proof_only(beyond is :lived_in(shown) and identical(shown, neighbor))
}

pub fn suggestion_is_shown_and_can_be_accepted(
  edit db: State,
  edit tx: Tx,
  user: User,
  now: Now,
  pair: Pair,
  side: Side,
) {
  claim if (old db).is_neighbor_in(user.id, pair, side)
      and neighbors.is_due_a_suggestion(old db, pair) {
    succeeds
      and db.talks_between(pair).proposal?.accepted_by == side
      and identical(db.agreements, (old db).agreements)
  }

  trades.accept(user, edit db, edit tx, now, look(db, user, pair, side))
}

pub fn plan_is_shown_and_can_be_accepted(
  edit db: State,
  edit tx: Tx,
  user: User,
  now: Now,
  pair: Pair,
  side: Side,
) {
  claim if (old db).is_neighbor_in(user.id, pair, side)
      and plan_for((old db).marks_in(pair.upstairs), (old db).marks_in(pair.downstairs))
        is some(plan)
      and neighbors.is_open_to(old db, pair, plan) {
    succeeds
      and db.talks_between(pair).proposal is some(made)
      and made.terms == plan
      and made.accepted_by == side
  }

  trades.accept(user, edit db, edit tx, now, look(db, user, pair, side))
}

pub fn second_acceptance_makes_the_agreement(
  edit db: State,
  edit tx: Tx,
  user: User,
  now: Now,
  pair: Pair,
  side: Side,
) {
  claim if (old db).is_neighbor_in(user.id, pair, side)
      and (old db).talks_between(pair).proposal is some(open)
      and open.accepted_by != side
      and (old db).offers(pair, open.terms) {
    succeeds
      and db.agreement_between(pair) == open.terms
      and db.talks_between(pair).proposal is none
  }

  trades.accept(user, edit db, edit tx, now, look(db, user, pair, side))
}

pub fn declined_proposal_is_gone(edit db: State, user: User, now: Now, pair: Pair, side: Side) {
  claim if (old db).is_neighbor_in(user.id, pair, side)
      and (old db).talks_between(pair).proposal is not none {
    succeeds
      and db.talks_between(pair).proposal is none
      and identical(db.agreements, (old db).agreements)
  }

  trades.decline(user, edit db, now, look(db, user, pair, side))
}

pub fn offered_terms_can_be_proposed(
  edit db: State,
  edit tx: Tx,
  user: User,
  now: Now,
  pair: Pair,
  side: Side,
  terms: Terms,
  note: Note,
) {
  claim if (old db).is_neighbor_in(user.id, pair, side)
      and (old db).offers(pair, terms)
      and terms != (old db).agreement_between(pair) {
    succeeds
      and if db.talks_between(pair).proposal is some(made) {
        made.terms == terms and made.accepted_by == side
      } else {
        db.agreement_between(pair) == terms
      }
  }

  trades.propose(user, edit db, edit tx, now, look(db, user, pair, side), terms, note)
}

// Whether `after` is `before` and one step by `side`, of a kind that can be undone. The next three
// proofs show that each such step leaves this true, and the fourth that Undo then works.
spec fn is_one_step_on(before: State, after: State, pair: Pair, side: Side, at: Moment) -> Bool {
  ours = after.talks_between(pair)
  identical(after, State { ..before, talks: after.talks })
    and identical(ours.before_newest, some(before.talks_between(pair).snapshot()))
    and ours.history.last() is some(newest)
    and newest.side == side
    and newest.at == at
    and newest.step is :accepted | :proposed | :declined | :withdrew
}

pub fn decline_can_be_undone(edit db: State, user: User, now: Now, pair: Pair, side: Side) {
  claim if (old db).is_neighbor_in(user.id, pair, side) and succeeds {
    is_one_step_on(old db, db, pair, side, now)
  }

  trades.decline(user, edit db, now, look(db, user, pair, side))
}

pub fn first_acceptance_can_be_undone(
  edit db: State,
  edit tx: Tx,
  user: User,
  now: Now,
  pair: Pair,
  side: Side,
) {
  claim if (old db).is_neighbor_in(user.id, pair, side)
      and (old db).talks_between(pair).proposal is none
      and succeeds {
    is_one_step_on(old db, db, pair, side, now)
  }

  trades.accept(user, edit db, edit tx, now, look(db, user, pair, side))
}

// If it leaves no proposal open, it was a second acceptance.
pub fn proposal_can_be_undone(
  edit db: State,
  edit tx: Tx,
  user: User,
  now: Now,
  pair: Pair,
  side: Side,
  terms: Terms,
  note: Note,
) {
  claim if (old db).is_neighbor_in(user.id, pair, side) and succeeds {
    db.talks_between(pair).proposal is none or is_one_step_on(old db, db, pair, side, now)
  }

  trades.propose(user, edit db, edit tx, now, look(db, user, pair, side), terms, note)
}

// Any member is offered Undo, and once they press it they're shown just what they were before.
pub fn undo_is_offered_and_restores(
  before: State,
  edit db: State,
  user: User,
  at: Moment,
  now: Now,
  pair: Pair,
  side: Side,
) -> ProofOnly<Bool> {
  proved require before.is_neighbor_in(user.id, pair, side)
  proved require is_one_step_on(before, db, pair, side, at) and now - at < 10m
  proved require before.talks_between(pair).proposal is not some(open)
    or before.offers(pair, open.terms)
  claim succeeds and result

  unit = pair.unit(side.other())
  shown = undo.available(user, db, now).first_where(it => it.neighbor == unit)
    else return proof_only(false)
  undo.take_back(user, edit db, now, Seen.of(shown))
  (first, second) = (neighbors.one(user, before, unit), neighbors.one(user, db, unit))
  proof_only(identical(first, second))
}

pub fn yes_to_the_members_shown_makes_a_member(
  edit db: State,
  accounts: Members,
  user: User,
  unit: Unit,
) {
  claim if (old db).residents.row(user.id) is some(newcomer)
      and newcomer.is_at(unit, :let_in)
      and (old db).households.has(unit) {
    succeeds and db.home_of(user.id) == unit
  }

  residents.say_yes(user, edit db, Seen.of(residents.hosts_of(db, accounts, user, unit).roster))
}
