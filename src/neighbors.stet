// What a household sees of the ones above and below it.
import calls { Seen }
import server/backend { User }
import ../share/marks { Marks }
import ../share/pairs { Direction, Pair, unit_toward }
import ../share/plan { plan_for }
import ../share/terms { Side, Terms }
import ../share/tower { Unit }
import ./access { Link, Member }
import ./matching
import ./state { State }
import ./talks { Step }

// What a household is deciding on when it accepts, declines or proposes. It leaves out who has
// accepted, so that two households who accept at the same time both succeed. `moved_in` tells the
// neighbor from an earlier household in the same unit.
pub data Situation { neighbor: Unit, moved_in: Moment, agreed: Terms, open: Terms? }

pub fn situation(db: State, link: Link) -> Situation {
  claim result.neighbor == link.neighbor()
  claim identical(result.agreed, db.agreement_between(link.pair))
  claim if db.talks_between(link.pair).proposal is some(open) {
    identical(result.open, some(open.terms))
  } else if result.open is some(suggested) {
    db.offers(link.pair, suggested) and may_suggest(db, link.pair, suggested)
  }

  claim if is_due_a_suggestion(db, link.pair) { result.open is not none }
  claim if plan_for(db.marks_in(link.pair.upstairs), db.marks_in(link.pair.downstairs))
        is some(plan)
      and is_open_to(db, link.pair, plan) {
    result.open == plan
  }

  Situation {
    neighbor: link.neighbor(),
    moved_in: access.household_in(db, link, link.side.other()).moved_in,
    agreed: access.agreement_of(db, link),
    open: open_terms(db, link),
  }
}

// Whether the pair's hours allow a trade, and they have no proposal or agreement, and have passed
// over none.
pub spec fn is_due_a_suggestion(db: State, pair: Pair) -> Bool {
  ours = db.talks_between(pair)
  matching.allow_a_trade(db.marks_in(pair.upstairs), db.marks_in(pair.downstairs))
    and ours.proposal is none
    and ours.passed.is_empty()
    and db.agreement_between(pair).is_empty()
}

// Whether the pair have no proposal or agreement, and haven't passed over these terms.
pub spec fn is_open_to(db: State, pair: Pair, terms: Terms) -> Bool {
  ours = db.talks_between(pair)
  ours.proposal is none and not ours.passed.has(terms) and db.agreement_between(pair).is_empty()
}

// What `matching.suggest` claims, of the pair's own hours and talks.
spec fn may_suggest(db: State, pair: Pair, terms: Terms) -> Bool {
  (upstairs, downstairs) = (db.marks_in(pair.upstairs), db.marks_in(pair.downstairs))
  matching.is_harmless(terms.for_upstairs, upstairs, downstairs)
    and matching.is_harmless(terms.for_downstairs, downstairs, upstairs)
    and matching.keeps_to_wishes(terms.for_upstairs, upstairs)
    and matching.keeps_to_wishes(terms.for_downstairs, downstairs)
    and not db.talks_between(pair).passed.has(terms)
    and db.agreement_between(pair).is_empty()
}

// The terms that await an answer. The app only suggests some while there's no agreement.
fn open_terms(db: State, link: Link) -> Terms? {
  ours = access.talks_of(db, link)
  if ours.proposal is some(proposal) { return proposal.terms }
  if not access.agreement_of(db, link).is_empty() { return none }
  matching.suggest(marks_of(db, link, :upstairs), marks_of(db, link, :downstairs), ours.passed)
}

pub fn marks_of(db: State, link: Link, side: Side) -> Marks {
  access.household_in(db, link, side).marks
}

// Who has yet to accept the open terms.
pub type Awaiting = both | us | them

pub data Neighbor {
  key unit: Unit,
  our_side: Side,
  names: List<Text>,
  introduction: Text,
  marks: Marks,
  situation: Situation,
  awaiting: Awaiting,
  note: Text,
}

fn neighbor(db: State, link: Link) -> Neighbor {
  theirs = access.household_in(db, link, link.side.other())
  proposal = access.talks_of(db, link).proposal
  Neighbor {
    unit: link.neighbor(),
    our_side: link.side,
    names: access.names_in(db, link.member, link.neighbor()),
    introduction: theirs.introduction,
    marks: theirs.marks,
    situation: situation(db, link),
    awaiting: match proposal {
      some(open) => if open.accepted_by == link.side { :them } else { :us }
      none => :both
    },
    note: proposal?.note else "",
  }
}

export query one(user: User, db: State, unit: Unit) -> Neighbor {
  claim if access.link_to(db, user, unit) returns link {
    succeeds and identical(result.situation, situation(db, link))
  }

  neighbor(db, access.link_to(db, user, unit))
}

// What's on the other side of a ceiling or a floor.
pub type Beyond = no_unit | empty(Unit) | lived_in(Neighbor)

// Says that the agreement with `unit` ended because its household moved out.
pub data Notice { key unit: Unit, at: Moment }

pub fn notices(db: State, member: Member) -> List<Notice> {
  [notice(db, member, :above), notice(db, member, :below)].filter_map(it => it)
}

fn notice(db: State, member: Member, direction: Direction) -> Notice? {
  unit = try unit_toward(member.unit, direction)
  Notice { unit, at: try access.notice_about(db, member, unit) }
}

// This is for the whole household, so another member may have done it already.
// allow(mass-assignment): What was seen is only compared.
export mutation dismiss(user: User, edit db: State, seen: Seen<Notice>) {
  (member, unit) = (access.member(db, user), seen.value.unit)
  at = access.notice_about(db, member, unit) else return
  seen.check_unchanged(Notice { unit, at }, "There's a newer notice. Please look again.")
  db.notices.remove((member.unit, unit))
}

pub data Home {
  unit: Unit,
  names: List<Text>,
  marks: Marks,
  has_newcomers: Bool,
  notices: List<Notice>,
  above: Beyond,
  below: Beyond,
}

// Returns none for someone who isn't part of a household yet.
export query home(user: User, db: State) -> Home? {
  if not access.is_member(db, user) { return none }
  member = access.member(db, user)
  Home {
    unit: member.unit,
    names: access.names_in(db, member, member.unit),
    marks: access.own_household(db, member).marks,
    has_newcomers: not access.newcomers(db, member).is_empty(),
    notices: notices(db, member),
    above: beyond(db, member, :above),
    below: beyond(db, member, :below),
  }
}

pub fn beyond(db: State, member: Member, direction: Direction) -> Beyond {
  if access.link(db, member, direction) is some(link) { return :lived_in(neighbor(db, link)) }
  unit = unit_toward(member.unit, direction) else return :no_unit
  if db.tower.has(unit) { :empty(unit) } else { :no_unit }
}

pub data Entry { at: Moment, is_ours: Bool, step: Step, terms: Terms, note: Text }

// The newest comes first.
export query history(user: User, db: State, unit: Unit) -> List<Entry> {
  link = access.link_to(db, user, unit)
  access.talks_of(db, link).history.reversed().map(event => Entry {
    at: event.at,
    is_ours: event.side == link.side,
    step: event.step,
    terms: event.terms,
    note: event.note,
  })
}
