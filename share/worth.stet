// How much an hour is worth to the household that gets it. The plan and the other suggestions both
// prefer the hours that are worth most.
import ./week { Day }

// Quiet is worth most when the tower is otherwise noisy.
pub table quiet_worth(day: Day, of_day: Int) -> Int {
  :saturday or :sunday | 8..=11 => 8
  _                    | 7..=22 => 6
  _                    | _      => 4
}

// Any quiet hour is worth more than this, since a household may not have asked for practice.
pub const top_practice_worth = 3

// Most people practice after school or work.
pub table practice_worth(of_day: Int) -> Int {
  16..=18 => top_practice_worth
  11..=19 => 2
  else    => 1
}
