// A household's week under both of its agreements.
import ../../share/tower { Unit }
import ../../share/week { Hour, hours_after, hours_in_week }
import ../../src/neighbors { Home, Neighbor }
import ./trade_summary { Part }

// One part of the agreement with one neighbor. It has at least one hour.
pub data Commitment { neighbor: Unit, is_above: Bool, part: Part, hours: Set<Hour> }

pub fn neighbors_of(home: Home) -> List<Neighbor> {
  [home.above, home.below].filter_map(beyond => {
    if beyond is :lived_in(neighbor) { some(copy neighbor) } else { none }
  })
}

pub fn other_than(neighbor: Neighbor, home: Home) -> Neighbor? {
  neighbors_of(home).first_where(it => it.unit != neighbor.unit)
}

pub fn commitments(home: Home) -> List<Commitment> {
  var found = List<Commitment>()
  for neighbor in neighbors_of(home) {
    is_above = neighbor.our_side is :downstairs
    for part in Part.all {
      hours = part.hours(neighbor.situation.agreed, neighbor.our_side)
      if not hours.is_empty() {
        found.push(Commitment { neighbor: neighbor.unit, is_above, part, hours })
      }
    }
  }

  found
}

pub fn Commitment.caption(self) -> Text { @part.caption(@neighbor) }

// How many hours after `now` this next starts or stops. That's none if it lasts all week.
pub fn Commitment.next_change(self, now: Hour) -> Size? {
  for wait in 1..hours_in_week {
    if @hours.has(hours_after(now, wait)) != @hours.has(now) { return wait }
  }

  none
}
