// The hours that the tests' households mark, and the trades that those allow.
import ../../share/marks { Marks }
import ../../share/terms { Share, Terms }
import ../../share/week { Day, Hour, HourOfDay, hours_on }

pub fn weekdays(from: HourOfDay, to: Int) -> Set<Hour> { hours_on(Day.all[..5], from, to) }

pub fn weekend(from: HourOfDay, to: Int) -> Set<Hour> { hours_on(Day.all[5..], from, to) }

pub fn nights() -> Set<Hour> { hours_on(Day.all, 0, 7).union(hours_on(Day.all, 22, 24)) }

pub fn practice_for_quiet(practice: Set<Hour>, quiet: Set<Hour>) -> Terms {
  Terms { for_upstairs: Share { practice }, for_downstairs: Share { quiet } }
}

// ## A Sunday morning for an afternoon

pub fn sunday_morning() -> Set<Hour> { hours_on([:sunday], 8, 11) }

// A family who practice the piano, and have no need of quiet themselves.
pub fn pianists() -> Marks {
  Marks { can_keep_quiet: hours_on([:saturday, :sunday], 6, 12) }
}

// A household that sleeps in on Sunday, and is out on Wednesday and Thursday.
pub fn sleepers() -> Marks {
  Marks { need_quiet: sunday_morning(), noise_is_fine: hours_on([:wednesday, :thursday], 9, 19) }
}

// What those two are offered, with the pianists upstairs.
pub fn sunday_for(day: Day) -> Terms {
  Terms {
    for_upstairs: Share { practice: hours_on([day], 16, 19) },
    for_downstairs: Share { quiet: sunday_morning() },
  }
}

// ## A week of practice

// Bo plays the piano, and Ann lives below him.
pub fn bos_hours() -> Marks {
  Marks {
    can_keep_quiet: nights().union(weekend(7, 12)),
    wishes: weekdays(15, 20),
    daily_number: 2,
  }
}

pub fn anns_hours() -> Marks {
  Marks { need_quiet: nights().union(weekend(7, 11)), noise_is_fine: weekdays(9, 19) }
}

pub fn their_plan() -> Terms {
  practice_for_quiet(weekdays(15, 17), weekend(8, 11).union(hours_on(Day.all[..4], 22, 23)))
}

pub fn small_trade() -> Terms {
  practice_for_quiet(hours_on([:monday], 15, 16), hours_on([:sunday], 8, 9))
}
