// The households above and below ours.
import ../../share/pairs { Direction }
import ../../src/neighbors { Home, Neighbor }

pub fn neighbors_of(home: Home) -> List<Neighbor> {
  [home.above, home.below].filter_map(beyond => {
    if beyond is :lived_in(neighbor) { some(copy neighbor) } else { none }
  })
}

pub fn other_than(neighbor: Neighbor, home: Home) -> Neighbor? {
  neighbors_of(home).first_where(it => it.unit != neighbor.unit)
}

pub fn direction_of(neighbor: Neighbor) -> Direction { Direction.of_neighbor(neighbor.our_side) }
