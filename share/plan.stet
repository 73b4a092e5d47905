// A week of practice for the households that wish for it. The server suggests it, and the screen
// for proposing can fill it in.
import ./marks { DailyNumber, Marks }
import ./terms { Share, Terms }
import ./week { Day, Hour, day_of, hours_on, time_of }

pub fn plan_for(upstairs: Marks, downstairs: Marks) -> Terms? {
  (up, down) = (could_get(upstairs, downstairs), could_get(downstairs, upstairs))
  size = min(max(up.practice.size, down.practice.size), min(up.size(), down.size()))
  if size == 0 { return none }
  Terms { for_upstairs: top_of(up, size), for_downstairs: top_of(down, size) }
}

// The hours on a household's list, in no order.
fn could_get(receiver: Marks, giver: Marks) -> Share {
  usable = receiver.wishes.intersection(giver.noise_is_fine)
  var practice = Set<Hour>()
  for day in Day.all {
    practice.add_all(longest_stretch(usable, day, receiver.daily_number))
  }

  Share { quiet: receiver.need_quiet.intersection(giver.can_keep_quiet), practice }
}

// The earliest wins a tie.
fn longest_stretch(usable: Set<Hour>, day: Day, most: DailyNumber) -> Set<Hour> {
  for length in reverse 1..=most {
    for from in 0..=24 - length {
      if not usable.has(day.at(from)) { continue }
      stretch = hours_on([day], from, from + length)
      if usable.has_all(stretch) { return stretch }
    }
  }

  Set()
}

// Practice comes first, and a short plan spreads it over the week.
fn top_of(listed: Share, size: Size) -> Share {
  require size <= listed.size()

  practice_size = min(size, listed.practice.size)
  Share {
    practice: first_by(listed.practice, practice_size, hour => place_in_day(hour, listed.practice)),
    quiet: first_by(
      listed.quiet,
      size - practice_size,
      hour => quiet_group(day_of(hour), time_of(hour)),
    ),
  }
}

// Within a group, the earliest in the week comes first.
fn first_by(hours: Set<Hour>, count: Size, group: fn(Hour) -> Int) -> Set<Hour> {
  require count <= hours.size

  Set.of(hours.keys().sorted_by(hour => (group(hour), hour))[..count])
}

fn place_in_day(hour: Hour, hours: Set<Hour>) -> Int {
  hours.count(other => day_of(other) == day_of(hour) and other < hour)
}

table quiet_group(day: Day, of_day: Int) -> Int {
  :saturday or :sunday | 8..=11 => 1
  _                    | 7..=22 => 2
  _                    | _      => 3
}
