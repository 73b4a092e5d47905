// Two units that share a floor and a ceiling. Only these can trade.
import ./terms { Side }
import ./tower { Unit, floor_of, line_of }

pub fn is_directly_above(upper: Unit, lower: Unit) -> Bool {
  claim result == (floor_of(upper) == floor_of(lower) + 1 and line_of(upper) == line_of(lower))

  upper == lower + 100
}

pub data Pair { upstairs: Unit, downstairs: Unit } where is_directly_above(upstairs, downstairs)

// The pair in which `unit` is on this side. There's none below the first floor.
pub fn pair_with(unit: Unit, side: Side) -> Pair? {
  // The rules and the code both find a unit's pairs by this, so it mustn't miss one.
  claim every pair: Pair { (result == pair) == (pair.unit(side) == unit) }

  if side is :upstairs {
    Pair { upstairs: unit, downstairs: try Unit.of(unit - 100) }
  } else {
    Pair { upstairs: try Unit.of(unit + 100), downstairs: unit }
  }
}

// The neighbor above or the neighbor below, and which side of that pair is ours. Outside the
// checks, only this table turns one into the other.
pub table Direction | our_side: Side {
  above             | :downstairs
  below             | :upstairs
}

pub fn Direction.of_neighbor(our_side: Side) -> Direction {
  claim result.our_side == our_side

  if our_side == Direction.above.our_side { :above } else { :below }
}

// The unit directly above or below this one, whether or not the tower has it.
pub fn unit_toward(unit: Unit, direction: Direction) -> Unit? {
  claim result == Unit.of(if direction is :above { unit + 100 } else { unit - 100 })

  (try pair_with(unit, direction.our_side)).unit(direction.our_side.other())
}

pub fn Pair.unit(self, side: Side) -> Unit {
  if side is :upstairs { @upstairs } else { @downstairs }
}

pub fn Pair.key(self) -> (Unit, Unit) { (@upstairs, @downstairs) }

expect pair_with(1203, :upstairs) == Pair { upstairs: 1203, downstairs: 1103 }
expect pair_with(903, :downstairs) == Pair { upstairs: 1003, downstairs: 903 }
expect pair_with(101, :upstairs) is none and pair_with(9901, :downstairs) is none
expect unit_toward(1203, :above) == 1303 and unit_toward(1203, :below) == 1103
expect unit_toward(9901, :above) is none and unit_toward(101, :below) is none
