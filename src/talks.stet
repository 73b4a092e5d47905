// The talks between two households, and the steps that they can take in them.
import ../share/terms { Side, Terms }
import ./matching

pub type Note = Text where it.char_count() <= 300, "Keep the note to 300 characters."

// Terms that one household has accepted, and the other hasn't answered. What the app suggests isn't
// saved until someone accepts it.
pub data Proposal { terms: Terms, accepted_by: Side, note: Note }

// `passed` has the latest terms that were turned down or replaced, so that the app doesn't suggest
// them again.
pub data Talks { proposal: Proposal? = none, passed: List<Terms> = [] }

// Records that `side` accepts these terms, and returns true if the other side already has.
// Otherwise they become the open proposal.
pub fn Talks.accept(edit self, side: Side, terms: Terms, note: Note) -> Bool {
  claim result == (old @proposal is some(open) and open.terms == terms and open.accepted_by != side)

  if @proposal is some(open) and open.terms == terms and open.accepted_by == side.other() {
    @proposal = none
    return true
  }

  @proposal = Proposal { terms, accepted_by: side, note }
  false
}

// Either household can turn down the open terms, even one that had accepted them.
pub fn Talks.decline(edit self, terms: Terms) {
  @pass_over(terms)
  @proposal = none
}

// Drops the open proposal, which nobody has turned down.
pub fn Talks.lapse(edit self) { @proposal = none }

pub fn Talks.pass_over(edit self, terms: Terms) {
  if terms.is_empty() or @passed.has(terms) { return }
  @passed.push(terms)
  if @passed.size > 2 * matching.most_suggestions { _ = @passed.remove(0) }
}
