// Accepting, declining and proposing trades. Each call says what its sender was looking at, so
// nobody agrees to terms that they haven't seen.
import calls { Seen }
import server/backend { Now, Tx, User }
import server/private_rows { Private }
import ../share/pairs { Pair }
import ../share/terms { Terms }
import ./access { Link }
import ./neighbors { Situation, marks_of }
import ./nudges
import ./state { State }
import ./talks { Event, Note, Proposal, Step }

// allow(mass-assignment): What was seen is only compared.
export mutation accept(user: User, edit db: State, edit tx: Tx, now: Now, seen: Seen<Situation>) {
  claim if link_as_seen(old db, user, seen) returns link and seen.value.open is some(terms) {
    if (old db).talks_between(link.pair).proposal?.accepted_by == link.side {
      succeeds and identical(db, old db)
    } else if (old db).offers(link.pair, terms) {
      event = Event { at: now, side: link.side, step: :accepted, terms }
      succeeds and acceptance_took_effect(old db, db, link.pair, event)
    } else {
      fails
    }
  }

  link = accept_in(edit db, user, now, seen) else return
  nudges.add(edit tx, residents_to_mail(db, link))
}

// This and `propose_in` are all of their mutations but the mail, and are what secrecy.stet calls.
// It returns none if this household had already accepted.
pub fn accept_in(edit db: State, user: User, now: Now, seen: Seen<Situation>) -> Link? {
  claim if succeeds {
    if result is some(link) {
      seen.value.open is some(terms) and wrote_exact_rows(old db, db, link.pair, Event {
        at: now,
        side: link.side,
        step: :accepted,
        terms,
      })
    } else {
      identical(db, old db)
    }
  }

  link = link_as_seen(db, user, seen)
  terms = open_terms(seen)
  if access.talks_of(db, link).proposal?.accepted_by == link.side { return none }
  record_acceptance(edit db, link, Event { at: now, side: link.side, step: :accepted, terms })
  link
}

// allow(mass-assignment): What was seen is only compared.
export mutation decline(user: User, edit db: State, now: Now, seen: Seen<Situation>) {
  link = link_as_seen(db, user, seen)
  record_refusal(edit db, link, open_terms(seen), now)
}

// Puts a household's own terms in place of the open ones. To propose ending an agreement, send
// terms that have no hours.
// allow(mass-assignment): A household chooses every part of what it proposes.
export mutation propose(
  user: User,
  edit db: State,
  edit tx: Tx,
  now: Now,
  seen: Seen<Situation>,
  terms: Terms,
  note: Note,
) {
  claim if link_as_seen(old db, user, seen) returns link {
    event = Event { at: now, side: link.side, step: :proposed, terms, note }
    succeeds == (terms != seen.value.agreed and (old db).offers(link.pair, terms))
      and (fails or acceptance_took_effect(old db, db, link.pair, event))
  }

  link = propose_in(edit db, user, now, seen, terms, note)
  nudges.add(edit tx, residents_to_mail(db, link))
}

pub fn propose_in(
  edit db: State,
  user: User,
  now: Now,
  seen: Seen<Situation>,
  terms: Terms,
  note: Note,
) -> Link {
  claim if succeeds {
    wrote_exact_rows(old db, db, result.pair, Event {
      at: now,
      side: result.side,
      step: :proposed,
      terms,
      note,
    })
  }

  link = link_as_seen(db, user, seen)
  check_is_change(terms, seen.value.agreed)
  record_acceptance(edit db, link, Event { at: now, side: link.side, step: :proposed, terms, note })
  link
}

fn check_is_change(terms: Terms, agreed: Terms) {
  claim fails == (terms == agreed)

  if terms != agreed { return }
  fail calls.invalid(
    if terms.is_empty() { "Choose some hours first." } else { "That's what you've already agreed." }
  )
}

fn link_as_seen(db: State, user: User, seen: Seen<Situation>) -> Link {
  claim if succeeds { db.is_neighbor_in(user.id, result.pair, result.side) }
  claim if succeeds { seen.value == neighbors.situation(db, result) }
  claim if access.link_to(db, user, seen.value.neighbor) returns link {
    if identical(seen, Seen.of(neighbors.situation(db, link))) {
      succeeds and identical(result, link)
    }
  }

  link = access.link_to(db, user, seen.value.neighbor)
  seen.check_unchanged(
    neighbors.situation(db, link),
    "This trade has changed since you saw it, so nothing was sent. Please look again.",
  )

  link
}

fn open_terms(seen: Seen<Situation>) -> Terms {
  seen.value.open else fail calls.invalid("There's no proposal to answer.")
}

// If the other household had accepted the event's terms, they're now the agreement and nothing is
// left open. Otherwise they're the open proposal, and the agreement is as it was.
spec fn acceptance_took_effect(before: State, after: State, pair: Pair, event: Event) -> Bool {
  opaque

  (was, now) = (before.talks_between(pair), after.talks_between(pair))
  Event { side, terms, note, .. } = event
  if was.proposal is some(open) and open.terms == terms and open.accepted_by != side {
    identical(after.agreement_between(pair), terms)
      and after.agreements.has(pair.key())
      and after.agreements.differs_only_at(before.agreements, pair.key())
      and now.proposal is none
      and now.before_newest is none
      and now.has_added(Event { ..event, step: :agreed }, was)
  } else {
    identical(after.agreements, before.agreements)
      and identical(now.proposal, some(Proposal { terms, accepted_by: side, note }))
      and identical(now.before_newest, some(was.snapshot()))
      and now.has_added(event, was)
  }
}

// Exactly which rows an acceptance writes, so that secrecy.stet can tell that no others play a
// part.
spec fn wrote_exact_rows(before: State, after: State, pair: Pair, event: Event) -> Bool {
  (key, owner) = (pair.key(), state.owner_of(pair))
  ours = before.talks_between(pair).after_accepting(event, before.agreement_between(pair))
  identical(after, State { ..before, talks: after.talks, agreements: after.agreements })
    and after.talks.differs_only_at(before.talks, key)
    and identical(after.talks.row(key), some(Private(owner, ours)))
    and if ours.proposal is none {
      after.agreements.differs_only_at(before.agreements, key)
        and identical(after.agreements.row(key), some(Private(owner, event.terms)))
    } else {
      identical(after.agreements, before.agreements)
    }
}

fn record_acceptance(edit db: State, link: Link, event: Event) {
  claim succeeds == (old db).offers(link.pair, event.terms)
  claim if succeeds { acceptance_took_effect(old db, db, link.pair, event) }
  claim if succeeds { wrote_exact_rows(old db, db, link.pair, event) }

  if not is_offered(db, link, event.terms) {
    fail calls.invalid("A trade can only use hours that the giving household has offered.")
  }

  ours = access.talks_of(db, link).after_accepting(event, access.agreement_of(db, link))
  if ours.proposal is none { db.put_agreement(link.pair, event.terms) }
  db.put_talks(link.pair, ours)
}

fn record_refusal(edit db: State, link: Link, terms: Terms, at: Moment) {
  spec was = (old db).talks_between(link.pair)
  spec step = if was.proposal?.accepted_by == link.side { Step.withdrew } else { Step.declined }
  claim db.talks_between(link.pair).proposal is none
  claim identical(db.talks_between(link.pair).before_newest, some(was.snapshot()))
  claim db.talks_between(link.pair).has_added(Event { at, side: link.side, step, terms }, was)
  claim db.talks.differs_only_at((old db).talks, link.pair.key())
  claim identical(db, State { ..old db, talks: db.talks })

  var ours = access.talks_of(db, link)
  ours.decline(link.side, terms, at)
  db.put_talks(link.pair, ours)
}

pub fn residents_to_mail(db: State, link: Link) -> List<Text> {
  claim every id in result { db.home_of(id) == link.neighbor() }

  if not access.talks_of(db, link).is_news_from(link.side) { return [] }
  access.ids_in(db, link.member, link.neighbor())
}

// Once a household stops offering an hour, no open proposal may use it.
pub fn drop_if_not_offered(edit db: State, link: Link, now: Moment) {
  spec was = (old db).talks_between(link.pair)
  claim if was.proposal is some(open) and not (old db).offers(link.pair, open.terms) {
    left = db.talks_between(link.pair)
    left.proposal is none
      and left.before_newest is none
      and left.has_added(Event { at: now, side: link.side, step: :lapsed, terms: open.terms }, was)
      and db.talks.differs_only_at((old db).talks, link.pair.key())
  } else {
    identical(db, old db)
  }

  var ours = access.talks_of(db, link)
  terms = ours.proposal?.terms else return
  if is_offered(db, link, terms) { return }
  ours.lapse(link.side, now)
  db.put_talks(link.pair, ours)
}

pub fn is_offered(db: State, link: Link, terms: Terms) -> Bool {
  claim result == db.offers(link.pair, terms)

  terms.is_offered_by(marks_of(db, link, :upstairs), marks_of(db, link, :downstairs))
}
