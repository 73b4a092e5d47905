// The tower and its units. Unit 1203 is the third on floor 12, so 1303 is directly above it.

pub type Unit = Int
  where 101 <= it <= 9999 and it % 100 != 0, "Enter a unit's number, such as 1203."
