// Finds a trade that two households would both welcome. Their practice plan comes first. Any other
// suggestion swaps one stretch of hours for another, since that's easy to read and to remember.
// They can add to it by hand.
import ../share/marks { Marks, is_practice_time }
import ../share/plan { is_daily, plan_for }
import ../share/terms { Share, Terms }
import ../share/week { Day, Hour, day_of, hours_on, time_of }
import ../share/worth { practice_worth, quiet_worth, top_practice_worth }

const max_length = 3  // of a stretch, in hours

type Length = Int where 1 <= it <= max_length

// How many stretches of each length are considered for each household.
const choices = 3

// This doesn't count the plan.
pub const most_suggestions = max_length * choices * choices

// Returns the best trade that isn't among those that they've `passed` over.
pub fn suggest(upstairs: Marks, downstairs: Marks, passed: [Terms]) -> Terms? {
  claim if result is some(terms) {
    terms.is_offered_by(upstairs, downstairs) and not terms.is_empty() and not passed.has(terms)
  }

  claim if result is some(terms) {
    is_harmless(terms.for_upstairs, upstairs, downstairs)
      and is_harmless(terms.for_downstairs, downstairs, upstairs)
  }

  claim if result is some(terms) {
    keeps_to_wishes(terms.for_upstairs, upstairs)
      and keeps_to_wishes(terms.for_downstairs, downstairs)
  }

  claim if passed.is_empty() and allow_a_trade(upstairs, downstairs) { result is not none }
  claim if plan_for(upstairs, downstairs) is some(plan) and not passed.has(plan) { result == plan }
  claim never panics

  if plan_for(upstairs, downstairs) is some(plan) and not passed.has(plan) { return plan }
  trades = possible_trades(welcome(upstairs, downstairs), welcome(downstairs, upstairs))
  trades
    .filter(terms => {
      has_quiet(terms)
        and fits_in_a_day(terms.for_upstairs, upstairs)
        and fits_in_a_day(terms.for_downstairs, downstairs)
        and not passed.has(terms)
    })
    .min_by(terms => -worth(terms.for_upstairs) - worth(terms.for_downstairs))
}

// Whether one household could have an hour of quiet, and the other an hour of quiet or of practice.
pub spec fn allow_a_trade(a: Marks, b: Marks) -> Bool {
  (could_have_quiet(a, b) and (could_have_quiet(b, a) or could_practice(b, a)))
    or (could_have_quiet(b, a) and could_practice(a, b))
}

spec fn could_have_quiet(receiver: Marks, giver: Marks) -> Bool {
  any hour in receiver.need_quiet { giver.can_keep_quiet.has(hour) }
}

spec fn could_practice(receiver: Marks, giver: Marks) -> Bool {
  any hour in giver.noise_is_fine {
    9 <= hour % 24 < 21
      and not receiver.need_quiet.has(hour)
      and not receiver.can_keep_quiet.has(hour)
      and (receiver.wishes.is_empty() or receiver.wishes.has(hour))
  }
}

// Nobody is paid in quiet that they didn't ask for, or told to practice when either household needs
// quiet, or at night.
pub spec fn is_harmless(share: Share, receiver: Marks, giver: Marks) -> Bool {
  (every hour in share.quiet { receiver.need_quiet.has(hour) })
    and (every hour in share.practice {
      not giver.need_quiet.has(hour) and not receiver.need_quiet.has(hour) and 9 <= hour % 24 < 21
    })
}

// A household that has wishes practices only in them, and on no day for more than its daily number.
pub spec fn keeps_to_wishes(share: Share, receiver: Marks) -> Bool {
  receiver.wishes.is_empty()
    or ((every hour in share.practice { receiver.wishes.has(hour) })
      and is_daily(share.practice, receiver.daily_number))
}

// All the hours that the giver has offered and the receiver could use. An hour that the receiver
// offers to keep quiet isn't one for practice, since they may have promised it to the other side.
fn welcome(receiver: Marks, giver: Marks) -> Share {
  claim result.is_offered_by(giver) and is_harmless(result, receiver, giver)
  claim receiver.wishes.is_empty() or receiver.wishes.has_all(result.practice)
  claim if could_have_quiet(receiver, giver) { not result.quiet.is_empty() }
  claim if could_practice(receiver, giver) { not result.practice.is_empty() }

  Share {
    quiet: receiver.need_quiet.intersection(giver.can_keep_quiet),
    practice: giver.noise_is_fine.filter(hour => {
      is_practice_time(hour)
        and not receiver.need_quiet.has(hour)
        and not receiver.can_keep_quiet.has(hour)
        and (not receiver.has_wishes() or receiver.wishes.has(hour))
    }),
  }
}

fn possible_trades(for_upstairs: Share, for_downstairs: Share) -> List<Terms> {
  claim every terms in result {
    for_upstairs.covers(terms.for_upstairs) and for_downstairs.covers(terms.for_downstairs)
  }

  // The first trade swaps each household's best single hour, which is a quiet one if it has any.
  claim if for_upstairs.size() > 0
      and for_downstairs.size() > 0
      and (for_upstairs.quiet.size > 0 or for_downstairs.quiet.size > 0) {
    result.size > 0 and has_quiet(result[0]) and result[0].for_upstairs.size() == 1
  }

  var trades = List<Terms>()
  for length in 1..=max_length {
    downstairs_choices = best_stretches(for_downstairs, length)
    for up in best_stretches(for_upstairs, length) {
      for down in downstairs_choices {
        trades.push(Terms { for_upstairs: up, for_downstairs: down })
      }
    }
  }

  trades
}

// No two are on the same day, so that a trade which is declined isn't followed by its near twin.
fn best_stretches(usable: Share, length: Length) -> List<Share> {
  claim every stretch in result { usable.covers(stretch) and stretch.size() == length }
  claim if length == 1 and usable.size() > 0 { result.size > 0 }
  claim if length == 1 and usable.quiet.size > 0 { result[0].quiet.size > 0 }

  var best = Day.all.filter_map(day => best_on(day, usable, length))
  prove if length == 1 and usable.quiet.size > 0 {
    best_on(day_of(usable.quiet.key_at(0)), usable, length) is some(stretch)
      and outranks_practice(stretch)
  }

  best.sort_by(stretch => -worth(stretch))
  prove if length == 1 and usable.quiet.size > 0 {
    any stretch in best { outranks_practice(stretch) }
  }

  prove every stretch in best { worth(stretch) <= worth(best[0]) }
  best.truncate(choices)
  best
}

// It's a stretch of quiet if the day has one, since that's worth more than any of practice.
fn best_on(day: Day, usable: Share, length: Length) -> Share? {
  claim if result is some(stretch) { usable.covers(stretch) and stretch.size() == length }
  claim every hour in usable.practice {
    if length == 1 and day_of(hour) == day { result is not none }
  }

  claim every hour in usable.quiet {
    if length == 1 and day_of(hour) == day { result is some(stretch) and stretch.quiet.size > 0 }
  }

  quiet = stretches_within(usable.quiet, day, length).map(hours => Share { quiet: hours })
  if not quiet.is_empty() { return quiet.min_by(stretch => -worth(stretch)) }
  practice = stretches_within(usable.practice, day, length).map(hours => Share { practice: hours })
  practice.min_by(stretch => -worth(stretch))
}

// The day's stretches of this length that have only `usable` hours, the earliest first.
fn stretches_within(usable: Set<Hour>, day: Day, length: Length) -> List<Set<Hour>> {
  claim every hours in result { hours.size == length and usable.has_all(hours) }
  claim every hour in usable {
    if length == 1 and day_of(hour) == day { not result.is_empty() }
  }

  var found = List<Set<Hour>>()
  for from in 0..=24 - length {
    invariant every hour in usable {
      if length == 1 and day_of(hour) == day and time_of(hour) < from { not found.is_empty() }
    }

    hours = hours_on([day], from, from + length)
    if usable.has_all(hours) { found.push(hours) }
  }

  found
}

// Outside a plan, two households that only swap practice hours may have met nobody's need.
fn has_quiet(terms: Terms) -> Bool {
  not terms.for_upstairs.quiet.is_empty() or not terms.for_downstairs.quiet.is_empty()
}

fn fits_in_a_day(stretch: Share, receiver: Marks) -> Bool {
  not receiver.has_wishes() or stretch.practice.size <= receiver.daily_number
}

fn worth(share: Share) -> Int {
  // Otherwise practice could crowd out the only quiet hours, and no trade would be suggested.
  claim if share.size() == 1 { (result > top_practice_worth) == (share.quiet.size > 0) }

  share.quiet.keys().sum(hour => quiet_worth(day_of(hour), time_of(hour)))
    + share.practice.keys().sum(hour => practice_worth(time_of(hour)))
}

spec fn outranks_practice(single_hour: Share) -> Bool { worth(single_hour) > top_practice_worth }
