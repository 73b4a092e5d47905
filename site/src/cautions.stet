// Noise carries both up and down, so a trade with one neighbor can sit badly with the other. Only
// the household in the middle can see both, so these are worked out on its own screen.
import ../../share/terms { Terms }
import ../../share/week { Hour, describe }
import ../../src/neighbors { Home, Neighbor }
import ./schedule { neighbors_of }
import ./trade_summary { Part }

pub view Cautions(home: Home, neighbor: Neighbor, terms: Terms) {
  for caution in cautions(home, neighbor, terms) { <p class="alert warning caution">{caution}</p> }
}

fn cautions(home: Home, neighbor: Neighbor, terms: Terms) -> List<Text> {
  other = neighbors_of(home).first_where(it => it.unit != neighbor.unit) else return []
  (practice, quiet_kept) =
    (hours_of(:our_practice, neighbor, terms), hours_of(:their_quiet, neighbor, terms))
  promised = hours_of(:their_quiet, other, other.situation.agreed)
  granted = hours_of(:our_practice, other, other.situation.agreed)
  [
    (
      practice.intersection(promised),
      "You've promised {other.unit} quiet in some of your practice hours",
    ),
    (
      practice.intersection(other.marks.need_quiet).difference(promised),
      "{other.unit} needs quiet in some of your practice hours",
    ),
    (
      quiet_kept.intersection(granted),
      "You'd keep quiet in practice hours that you have from {other.unit}",
    ),
  ].filter_map(((hours, warning)) => {
    if hours.is_empty() { none } else { some("{warning}: {describe(hours).join(", ")}.") }
  })
}

fn hours_of(part: Part, neighbor: Neighbor, terms: Terms) -> Set<Hour> {
  part.hours(terms, neighbor.our_side)
}
