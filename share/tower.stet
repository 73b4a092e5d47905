// The tower and its units. Unit 1203 is the third on floor 12, so 1303 is directly above it.
import json { Json }

pub type Unit = Int
  where 101 <= it <= 9999 and it % 100 != 0, "Enter a unit's number, such as 1203."

pub type TowerName = Text
  where not it.is_blank() and it.char_count() <= 60, "Enter a name of up to 60 characters."

pub type Floors = Int where 2 <= it <= 99, "Enter from 2 to 99 floors."
pub type UnitsPerFloor = Int where 1 <= it <= 12, "Enter from 1 to 12 units."

pub data Tower { name: TowerName, floors: Floors, units_per_floor: UnitsPerFloor }

pub Tower is Json

pub fn floor_of(unit: Unit) -> Int { unit / 100 }

// The units that have the same line are stacked on one another.
pub fn line_of(unit: Unit) -> Int { unit % 100 }

pub fn Tower.has(self, unit: Unit) -> Bool {
  // The rules and the code both ask this, so only this claim would notice a mistake in it.
  claim every floor in 1..=99 {
    every line in 1..=99 {
      if unit == 100 * floor + line { result == (floor <= @floors and line <= @units_per_floor) }
    }
  }

  floor_of(unit) <= @floors and line_of(unit) <= @units_per_floor
}

test "a tower has units up to its top floor and its last line" {
  tower = Tower { name: "Mapo", floors: 12, units_per_floor: 3 }
  expect tower.has(101) and tower.has(1203)
  expect not tower.has(1301) and not tower.has(104)
}
