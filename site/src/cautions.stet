// Noise carries both up and down, so a trade with one neighbor can sit badly with the other. Only
// the household in the middle can see both, so these are worked out on its own screen.
import ../../share/terms { Terms }
import ../../share/week { Hour, describe }
import ../../src/neighbors { Home, Neighbor }
import ./neighborhood { other_than }
import ./trade_summary { Part }

// For terms that aren't agreed yet. A proposal that we've made to the other neighbor counts too,
// since they can take it up without asking us again.
pub view ProposalCautions(home: Home, neighbor: Neighbor, terms: Terms) {
  other = other_than(neighbor, home) else return
  practice = hours_of(:our_practice, neighbor, terms)
  quiet_kept = hours_of(:their_quiet, neighbor, terms)
  promised = hours_of(:their_quiet, other, other.situation.agreed)
  offered = hours_of(:their_quiet, other, our_proposal_to(other)).difference(promised)
  granted = hours_of(:our_practice, other, other.situation.agreed)
  asked_for = hours_of(:our_practice, other, our_proposal_to(other)).difference(granted)

  <BrokenPromise other={other} practice={practice}/>
  <Caution
    text="You've offered {other.unit} quiet in some of your practice hours"
    hours={practice.intersection(offered)}
  />
  <Caution
    text="{other.unit} needs quiet in some of your practice hours"
    hours={practice.intersection(other.marks.need_quiet).difference(promised.union(offered))}
  />
  <Caution
    text="You'd keep quiet in practice hours that you have from {other.unit}"
    hours={quiet_kept.intersection(granted)}
  />
  <Caution
    text="You'd keep quiet in practice hours that you've asked {other.unit} for"
    hours={quiet_kept.intersection(asked_for)}
  />
}

// A conflict between the two agreements is shown once, with the one that gives the practice.
pub view AgreementCautions(home: Home, neighbor: Neighbor) {
  other = other_than(neighbor, home) else return

  <BrokenPromise
    other={other}
    practice={hours_of(:our_practice, neighbor, neighbor.situation.agreed)}
  />
}

view BrokenPromise(other: Neighbor, practice: Set<Hour>) {
  <Caution
    text="You've promised {other.unit} quiet in some of your practice hours"
    hours={practice.intersection(hours_of(:their_quiet, other, other.situation.agreed))}
  />
}

view Caution(text: Str, hours: Set<Hour>) {
  if not hours.is_empty() {
    <p class="alert warning caution">"{text}: {describe(hours).join(", ")}."</p>
  }
}

// The terms have no hours if nothing of ours awaits their answer.
fn our_proposal_to(neighbor: Neighbor) -> Terms {
  if neighbor.awaiting is :them and neighbor.situation.open is some(terms) { return terms }
  Terms {}
}

fn hours_of(part: Part, neighbor: Neighbor, terms: Terms) -> Set<Hour> {
  part.hours(terms, neighbor.our_side)
}
