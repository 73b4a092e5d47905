// Proofs that trades and moves go through, which nothing calls. The rules in state.stet would all
// be kept by an app that refused everything. Each of these asks what the page does, sends back
// what it was shown, and claims that the call succeeds and what it saves.
import calls { Seen }
import server/backend { Now, Tx, User }
import server/members { Members }
import ../share/pairs { Pair }
import ../share/plan { plan_for }
import ../share/terms { Side, Terms }
import ../share/tower { Unit }
import ./neighbors
import ./residents
import ./state { Resident, State }
import ./talks { Note }
import ./trades

fn look(db: State, user: User, pair: Pair, side: Side) -> Seen<neighbors.Situation> {
  Seen.of(neighbors.one(user, db, pair.unit(side.other())).situation)
}

// The first screen has its own query, and it's where people accept and decline.
pub fn first_screen_shows_the_same(
  db: State,
  user: User,
  pair: Pair,
  side: Side,
) -> ProofOnly<Bool> {
  proved require db.is_neighbor_in(user.id, pair, side)
  claim succeeds and result

  home = neighbors.home(user, db) else return proof_only(false)
  beyond = if side is :upstairs { home.below } else { home.above }
  neighbor = neighbors.one(user, db, pair.unit(side.other()))
  proof_only(beyond is :lived_in(shown) and identical(shown, neighbor))
}

pub fn suggestion_is_shown_and_can_be_accepted(
  edit db: State,
  edit tx: Tx,
  user: User,
  now: Now,
  pair: Pair,
  side: Side,
) {
  claim if (old db).is_neighbor_in(user.id, pair, side)
      and neighbors.is_due_a_suggestion(old db, pair) {
    succeeds
      and db.talks_between(pair).proposal?.accepted_by == side
      and identical(db.agreements, (old db).agreements)
  }

  trades.accept(user, edit db, edit tx, now, look(db, user, pair, side))
}

pub fn plan_is_shown_and_can_be_accepted(
  edit db: State,
  edit tx: Tx,
  user: User,
  now: Now,
  pair: Pair,
  side: Side,
) {
  claim if (old db).is_neighbor_in(user.id, pair, side)
      and plan_for((old db).marks_in(pair.upstairs), (old db).marks_in(pair.downstairs))
        is some(plan)
      and neighbors.is_open_to(old db, pair, plan) {
    succeeds
      and db.talks_between(pair).proposal is some(made)
      and made.terms == plan
      and made.accepted_by == side
  }

  trades.accept(user, edit db, edit tx, now, look(db, user, pair, side))
}

pub fn second_acceptance_makes_the_agreement(
  edit db: State,
  edit tx: Tx,
  user: User,
  now: Now,
  pair: Pair,
  side: Side,
) {
  claim if (old db).is_neighbor_in(user.id, pair, side)
      and (old db).talks_between(pair).proposal is some(open)
      and open.accepted_by != side
      and (old db).offers(pair, open.terms) {
    succeeds
      and db.agreement_between(pair) == open.terms
      and db.talks_between(pair).proposal is none
  }

  trades.accept(user, edit db, edit tx, now, look(db, user, pair, side))
}

pub fn declined_proposal_is_gone(edit db: State, user: User, now: Now, pair: Pair, side: Side) {
  claim if (old db).is_neighbor_in(user.id, pair, side)
      and (old db).talks_between(pair).proposal is not none {
    succeeds
      and db.talks_between(pair).proposal is none
      and identical(db.agreements, (old db).agreements)
  }

  trades.decline(user, edit db, now, look(db, user, pair, side))
}

pub fn offered_terms_can_be_proposed(
  edit db: State,
  edit tx: Tx,
  user: User,
  now: Now,
  pair: Pair,
  side: Side,
  terms: Terms,
  note: Note,
) {
  claim if (old db).is_neighbor_in(user.id, pair, side)
      and (old db).offers(pair, terms)
      and terms != (old db).agreement_between(pair) {
    succeeds
      and if db.talks_between(pair).proposal is some(made) {
        made.terms == terms and made.accepted_by == side
      } else {
        db.agreement_between(pair) == terms
      }
  }

  trades.propose(user, edit db, edit tx, now, look(db, user, pair, side), terms, note)
}

pub fn yes_to_the_members_shown_makes_a_member(
  edit db: State,
  accounts: Members,
  user: User,
  unit: Unit,
) {
  claim if (old db).residents.row(user.id) == Resident { unit, standing: :let_in }
      and (old db).households.has(unit) {
    succeeds and db.home_of(user.id) == unit
  }

  residents.say_yes(user, edit db, Seen.of(residents.hosts_of(db, accounts, user, unit).roster))
}
