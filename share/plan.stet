// A week of practice for the households that wish for it. The server suggests it, and the screen
// for proposing can fill it in.
import ./marks { DailyNumber, Marks }
import ./terms { Share, Terms }
import ./week { Day, Hour, day_of, hours_on, time_of }
import ./worth { quiet_worth }

pub fn plan_for(upstairs: Marks, downstairs: Marks) -> Terms? {
  claim if result is some(terms) {
    is_wanted(terms.for_upstairs, upstairs, downstairs)
      and is_wanted(terms.for_downstairs, downstairs, upstairs)
  }

  claim if result is some(terms) {
    is_daily(terms.for_upstairs.practice, upstairs.daily_number)
      and is_daily(terms.for_downstairs.practice, downstairs.daily_number)
  }

  claim if result is some(terms) {
    not terms.for_upstairs.practice.is_empty() or not terms.for_downstairs.practice.is_empty()
  }

  claim (result is not none) == allow_a_plan(upstairs, downstairs)
  claim never panics

  (up, down) = (could_get(upstairs, downstairs), could_get(downstairs, upstairs))
  size = min(max(up.practice.size, down.practice.size), min(up.size(), down.size()))
  if size == 0 { return none }
  (for_upstairs, for_downstairs) = (top_of(up, size), top_of(down, size))
  proof compact_is_daily(for_upstairs.practice, upstairs.daily_number)
  proof compact_is_daily(for_downstairs.practice, downstairs.daily_number)

  // These are what Terms asks for. Nothing clashes, since a wish is never a quiet hour.
  prove for_upstairs.size() == for_downstairs.size()
  prove not for_upstairs.quiet.has_any(for_downstairs.practice)
  prove not for_downstairs.quiet.has_any(for_upstairs.practice)
  Terms { for_upstairs, for_downstairs }
}

// Whether one household could have a wished hour, and the other that or an hour of quiet.
pub spec fn allow_a_plan(a: Marks, b: Marks) -> Bool {
  (has_usable_wish(a, b) and (has_usable_wish(b, a) or has_usable_need(b, a)))
    or (has_usable_wish(b, a) and has_usable_need(a, b))
}

spec fn has_usable_wish(receiver: Marks, giver: Marks) -> Bool {
  any hour in receiver.wishes { giver.noise_is_fine.has(hour) }
}

spec fn has_usable_need(receiver: Marks, giver: Marks) -> Bool {
  any hour in receiver.need_quiet { giver.can_keep_quiet.has(hour) }
}

// Every hour was asked for and offered.
pub spec fn is_wanted(share: Share, receiver: Marks, giver: Marks) -> Bool {
  (every hour in share.quiet {
    receiver.need_quiet.has(hour) and giver.can_keep_quiet.has(hour)
  })
    and (every hour in share.practice {
      receiver.wishes.has(hour) and giver.noise_is_fine.has(hour)
    })
}

pub spec fn is_daily(hours: Set<Hour>, most: DailyNumber) -> Bool {
  every day in 0..7 { hours.count(hour => hour / 24 == day) <= most }
}

// Whether each day's hours fit in one stretch of this length. Unlike a count, that plainly stays
// true when some are left out.
spec fn is_compact(hours: Set<Hour>, most: Int) -> Bool {
  every a in hours {
    every b in hours {
      if a / 24 == b / 24 { b - a < most }
    }
  }
}

proof fn compact_is_daily(hours: Set<Hour>, most: DailyNumber) {
  require is_compact(hours, most)
  claim is_daily(hours, most)

  prove every day in 0..7 { hours.count(hour => hour / 24 == day) <= most } by {
    on_day = hours.keys().filter(hour => hour / 24 == day)
    if on_day.min() is some(first) {
      pigeonhole_in_range(on_day, hour => Int(hour), first, first + most)
    }
  }
}

// The hours on a household's list, in no order.
fn could_get(receiver: Marks, giver: Marks) -> Share {
  claim is_wanted(result, receiver, giver) and is_compact(result.practice, receiver.daily_number)
  claim result.practice.is_empty() != has_usable_wish(receiver, giver)
  claim result.quiet.is_empty() != has_usable_need(receiver, giver)

  usable = receiver.wishes.intersection(giver.noise_is_fine)
  var practice = Set<Hour>()
  for done, day in Day.all {
    invariant every hour in practice { usable.has(hour) and hour / 24 < done }
    invariant is_compact(practice, receiver.daily_number)
    invariant every hour in usable {
      if hour / 24 < done { not practice.is_empty() }
    }

    practice.add_all(longest_stretch(usable, day, receiver.daily_number))
  }

  Share { quiet: receiver.need_quiet.intersection(giver.can_keep_quiet), practice }
}

// The earliest wins a tie.
fn longest_stretch(usable: Set<Hour>, day: Day, most: DailyNumber) -> Set<Hour> {
  claim every hour in result { usable.has(hour) and day_of(hour) == day }
  claim is_compact(result, most)
  claim every hour in usable {
    if day_of(hour) == day { not result.is_empty() }
  }

  for length in reverse 1..=most {
    for from in 0..=24 - length {
      if not usable.has(day.at(from)) { continue }
      stretch = hours_on([day], from, from + length)
      if usable.has_all(stretch) { return stretch }
    }
  }

  Set()
}

// Practice comes first, and a short plan spreads it over the week.
fn top_of(listed: Share, size: Size) -> Share {
  require size <= listed.size()
  claim listed.covers(result) and result.size() == size
  claim result.practice.size == min(size, listed.practice.size)

  practice_size = min(size, listed.practice.size)
  Share {
    practice: first_by(listed.practice, practice_size, hour => place_in_day(hour, listed.practice)),
    quiet: first_by(
      listed.quiet,
      size - practice_size,
      hour => -quiet_worth(day_of(hour), time_of(hour)),
    ),
  }
}

// The lowest group comes first, and within a group, the earliest in the week.
fn first_by(hours: Set<Hour>, count: Size, group: fn(Hour) -> Int) -> Set<Hour> {
  require count <= hours.size
  claim hours.has_all(result) and result.size == count

  Set.of(hours.keys().sorted_by(hour => (group(hour), hour))[..count])
}

fn place_in_day(hour: Hour, hours: Set<Hour>) -> Int {
  hours.count(other => day_of(other) == day_of(hour) and other < hour)
}
