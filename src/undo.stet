// Taking back a slip of the thumb.
import calls { Seen }
import server/backend { Now, User }
import ../share/pairs { Direction, Pair }
import ../share/terms { Terms }
import ../share/tower { Unit }
import ./access { Link, Member }
import ./state { State }
import ./talks { Step }
import ./trades

const time_to_undo = 10m

// A household's newest step with one neighbor, while that can be undone.
pub data Undoable { key neighbor: Unit, at: Moment, step: Step, terms: Terms }

// This takes `now`, so a screen that shows it asks again every few seconds. That's why it isn't
// part of `neighbors.home`, which has to search for suggestions.
export query available(user: User, db: State, now: Now) -> List<Undoable> {
  claim succeeds and every shown in result {
    access.link_to(db, user, shown.neighbor) returns link
      and undoable(db, link, now) returns step
      and identical(shown, step)
  }

  if not access.is_member(db, user) { return [] }
  member = access.member(db, user)
  above = available_toward(db, member, now, :above)
  below = available_toward(db, member, now, :below)
  [above, below].filter_map(it => it)
}

fn available_toward(db: State, member: Member, now: Now, direction: Direction) -> Undoable? {
  link = try access.link(db, member, direction)
  undoable(db, link, now) catch _ { return none }
}

// allow(mass-assignment): What was seen is only compared.
export mutation take_back(user: User, edit db: State, now: Now, seen: Seen<Undoable>) {
  // No household, agreement or notice changes.
  claim identical(db, State { ..old db, talks: db.talks })
  claim if succeeds and access.link_to(old db, user, seen.value.neighbor) returns link {
    is_undone(old db, db, link.pair, now)
  }

  claim if access.link_to(old db, user, seen.value.neighbor) returns link
      and undoable(old db, link, now) returns shown
      and identical(seen, Seen.of(shown)) {
    succeeds
  }

  link = access.link_to(db, user, seen.value.neighbor)
  seen.check_unchanged(
    undoable(db, link, now),
    "Your household has taken a newer step, so nothing was undone. Please look again.",
  )

  record_undo(edit db, link, now)
}

spec fn is_undone(before: State, after: State, pair: Pair, at: Moment) -> Bool {
  after.talks_between(pair).has_undone(before.talks_between(pair), at)
    and after.talks.differs_only_at(before.talks, pair.key())
}

fn record_undo(edit db: State, link: Link, at: Moment) {
  claim is_undone(old db, db, link.pair, at)

  var ours = access.talks_of(db, link)
  ours.undo(at)
  db.put_talks(link.pair, ours)
}

// Fails with the reason if this household has nothing to undo.
fn undoable(db: State, link: Link, now: Now) -> Undoable {
  claim if succeeds { result.neighbor == link.neighbor() }

  (ours, neighbor) = (access.talks_of(db, link), link.neighbor())
  newest = ours.history.last()
    else fail calls.invalid("There's nothing to undo with the household that's now in {neighbor}.")

  if newest.step is :lapsed {
    fail calls.invalid("That can't be undone, since the proposal has lapsed.")
  }

  if newest.step is :agreed {
    fail calls.invalid("That can't be undone, since both households have accepted.")
  }

  if newest.side != link.side {
    fail calls.invalid("That can't be undone, since {neighbor} has taken the newest step.")
  }

  if newest.step is :undid {
    fail calls.invalid("Your household has already undone its newest step.")
  }

  if now - newest.at >= time_to_undo {
    fail calls.invalid("That can't be undone, since 10 minutes have passed.")
  }

  before = ours.before_newest
    else fail calls.invalid("That can't be undone, since it's from before the app had Undo.")

  if before.proposal is some(proposal) and not trades.is_offered(db, link, proposal.terms) {
    fail calls.invalid(
      "That can't be undone, since it would reopen hours that are no longer offered."
    )
  }

  Undoable { neighbor, at: newest.at, step: newest.step, terms: newest.terms }
}
