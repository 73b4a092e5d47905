// A household's week under both of its agreements.
import ../../share/pairs { Direction }
import ../../share/tower { Unit }
import ../../share/week { Hour, hours_after, hours_in_week }
import ../../src/neighbors { Home }
import ./neighborhood { direction_of, neighbors_of }
import ./trade_summary { Part }

// One part of the agreement with one neighbor. It has at least one hour.
pub data Commitment { neighbor: Unit, direction: Direction, part: Part, hours: Set<Hour> }

pub fn commitments(home: Home) -> List<Commitment> {
  var found = List<Commitment>()
  for neighbor in neighbors_of(home) {
    direction = direction_of(neighbor)
    for part in Part.all {
      hours = part.hours(neighbor.situation.agreed, neighbor.our_side)
      if not hours.is_empty() {
        found.push(Commitment { neighbor: neighbor.unit, direction, part, hours })
      }
    }
  }

  found
}

pub fn Commitment.caption(self) -> Text { @part.caption(@neighbor) }

// How many hours after `now` the stretch that's running stops. That's none if it lasts all week.
pub fn Commitment.stops_in(self, now: Hour) -> Size? {
  for wait in 1..hours_in_week {
    if not @hours.has(hours_after(now, wait)) { return wait }
  }

  none
}

// Whether a stretch of these hours starts `wait` hours after `now`. Midnight doesn't break one.
fn Commitment.starts_in(self, wait: Size, now: Hour) -> Bool {
  require wait > 0

  @hours.has(hours_after(now, wait)) and not @hours.has(hours_after(now, wait - 1))
}

// The commitments that have a stretch which starts in `wait` hours.
pub data Upcoming { wait: Size, starting: List<Commitment> }

// The soonest stretches that haven't begun. There are none if each commitment lasts all week.
pub fn upcoming(all: List<Commitment>, now: Hour) -> Upcoming? {
  // Until then, an hour is agreed only if it carries on from the one before.
  claim every it in all {
    every wait in 1..(result?.wait else hours_in_week + 1) {
      if it.hours.has((now + wait) % 168) { it.hours.has((now + wait - 1) % 168) }
    }
  }

  claim if result is some(next) {
    1 <= next.wait <= hours_in_week
      and not next.starting.is_empty()
      and next.starting == all.filter(it => {
        it.hours.has((now + next.wait) % 168) and not it.hours.has((now + next.wait - 1) % 168)
      })
  }

  for wait in 1..=hours_in_week {
    starting = all.filter(it => it.starts_in(wait, now))
    if not starting.is_empty() { return Upcoming { wait, starting } }
  }

  none
}
