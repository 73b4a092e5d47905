// The talks between two households, and the steps that they can take in them.
import ../share/terms { Side, Terms }
import ./matching

pub type Note = Text where it.char_count() <= 300, "Keep the note to 300 characters."

// Terms that one household has accepted, and the other hasn't answered. What the app suggests isn't
// saved until someone accepts it.
pub data Proposal { terms: Terms, accepted_by: Side, note: Note }

// A lapse is put down to the household whose change of hours caused it.
pub type Step = accepted | proposed | agreed | declined | withdrew | lapsed | undid

pub data Event { at: Moment, side: Side, step: Step, terms: Terms, note: Note = "" }

const events_kept = 50

// There's room for every suggestion, so that declining them all comes to an end, and for as many
// again, so that a plan or the households' own proposals don't soon push one out.
const passed_kept = 2 * matching.most_suggestions

// What an undo puts back.
pub data Snapshot { proposal: Proposal?, passed: List<Terms> }

pub data Talks {
  proposal: Proposal? = none,

  // The latest terms that were turned down or replaced, so that the app doesn't suggest them again.
  passed: List<Terms> = [],
  history: List<Event> = [],

  // How things stood just before the newest step. It's none unless that's a kind that can be
  // undone.
  before_newest: Snapshot? = none,
}

pub fn Talks.snapshot(self) -> Snapshot { Snapshot { proposal: @proposal, passed: @passed } }

// Records that the event's side accepts its terms, and returns true if the other side already has.
// Otherwise they become the open proposal.
pub fn Talks.accept(edit self, event: Event) -> Bool {
  claim result
    == (old @proposal is some(open)
      and open.terms == event.terms
      and open.accepted_by != event.side)
  claim result == (@proposal is none)
  claim if @proposal is some(made) {
    identical(made, Proposal { terms: event.terms, accepted_by: event.side, note: event.note })
  }

  claim identical(@before_newest, if result { none } else { some(old @snapshot()) })
  claim @has_added(if result { Event { ..event, step: :agreed } } else { event }, old self)

  Event { side, terms, note, .. } = event
  if @proposal is some(open) and open.terms == terms and open.accepted_by == side.other() {
    @before_newest = none  // It takes both households to change an agreement.
    @proposal = none
    @record(Event { ..event, step: :agreed })
    return true
  }

  @before_newest = @snapshot()
  @proposal = Proposal { terms, accepted_by: side, note }
  @record(event)
  false
}

// The talks after `accept`. If that ends in a new agreement, what was `agreed` is passed over.
pub fn Talks.after_accepting(self, event: Event, agreed: Terms) -> Talks {
  var next = copy self
  if next.accept(event) { next.pass_over(agreed) }
  next
}

// Either household can turn down the open terms, even one that had accepted them.
pub fn Talks.decline(edit self, side: Side, terms: Terms, at: Moment) {
  spec is_own = old @proposal?.accepted_by == side
  claim @proposal is none and identical(@before_newest, some(old @snapshot()))
  claim @has_added(
    Event { at, side, step: if is_own { :withdrew } else { :declined }, terms },
    old self,
  )

  step: Step = if @proposal?.accepted_by == side { :withdrew } else { :declined }
  @before_newest = @snapshot()
  @record(Event { at, side, step, terms })
  @pass_over(terms)
  @proposal = none
}

// Drops the open proposal, which nobody has turned down.
pub fn Talks.lapse(edit self, side: Side, at: Moment) {
  claim @proposal is none
  claim if old @proposal is some(open) {
    @has_added(Event { at, side, step: :lapsed, terms: open.terms }, old self)
      and @before_newest is none
  }

  proposal = @proposal.take() else return
  @before_newest = none
  @record(Event { at, side, step: :lapsed, terms: proposal.terms })
}

// Takes back the newest step, on behalf of the household that took it.
pub fn Talks.undo(edit self, at: Moment) {
  claim @has_undone(old self, at)

  Event { side, terms, .. } = copy @history.last() else panic("there's a step to undo")
  Snapshot { proposal, passed } = @before_newest.take() else panic("the step can be undone")
  @proposal = proposal
  @passed = passed
  @record(Event { at, side, step: :undid, terms })
}

// Whether things stand as they did before the newest step of `was`, and the history says so.
pub spec fn Talks.has_undone(self, was: Talks, at: Moment) -> Bool {
  identical(was.before_newest, some(@snapshot()))
    and @before_newest is none
    and was.history.last() is some(undone)
    and @has_added(Event { at, side: undone.side, step: :undid, terms: undone.terms }, was)
}

// Whether the newest step is one to mail the other household about. After a mail about `side`, it
// gets no other for a day, unless it answers. Mail isn't recorded, so this goes over the history.
pub fn Talks.is_news_from(self, side: Side) -> Bool {
  // A full history may have lost the last mail, so until an answer, any step might have been one.
  var is_unsure = @history.size >= events_kept
  var mailed_at = if is_unsure { some(@history[0].at) } else { none }, is_news = false
  for event in @history {
    if event.side != side and event.step is not :lapsed {
      is_unsure = false
      mailed_at = none
    }

    is_asking = event.side == side and event.step is :accepted | :proposed | :agreed
    is_news = is_asking and (mailed_at is not some(at) or event.at - at >= 24h)
    if is_news or (is_asking and is_unsure) { mailed_at = event.at }
  }

  is_news
}

// Whether the history is that of `was` and then `event`, less its oldest step if it was full.
pub spec fn Talks.has_added(self, event: Event, was: Talks) -> Bool {
  opaque

  claim if result { identical(@history.last(), some(event)) }

  kept = if was.history.size < events_kept { was.history[..] } else { was.history[1..] }
  identical(@history, kept + [event])
}

fn Talks.record(edit self, event: Event) {
  claim identical(self, Talks { ..old self, history: @history }) and @has_added(event, old self)

  @history.push(event)
  if @history.size > events_kept { _ = @history.remove(0) }
}

fn Talks.pass_over(edit self, terms: Terms) {
  claim identical(self, Talks { ..old self, passed: @passed })

  if terms.is_empty() { return }
  @passed.retain(earlier => earlier != terms)
  @passed.push(terms)
  if @passed.size > passed_kept { _ = @passed.remove(0) }
}
