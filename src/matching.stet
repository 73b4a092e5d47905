// Finds a trade that two households would both welcome. A suggestion swaps one stretch of hours for
// another, since that's easy to read and to remember. They can add to it by hand.
import ../share/marks { Marks }
import ../share/terms { Share, Terms }
import ../share/week { Day, Hour, day_of, hours_on, time_of }

const longest_stretch = 3  // in hours

// How many stretches of each length are considered for each household.
const choices = 3

pub const most_suggestions = longest_stretch * choices * choices

// Returns the best trade that isn't among those that they've `passed` over.
pub fn suggest(upstairs: Marks, downstairs: Marks, passed: [Terms]) -> Terms? {
  claim if result is some(terms) {
    terms.is_offered_by(upstairs, downstairs) and not terms.is_empty() and not passed.has(terms)
  }

  claim if result is some(terms) {
    is_harmless(terms.for_upstairs, upstairs, downstairs)
      and is_harmless(terms.for_downstairs, downstairs, upstairs)
  }

  trades = possible_trades(welcome(upstairs, downstairs), welcome(downstairs, upstairs))
  trades
    .filter(terms => has_quiet(terms) and not passed.has(terms))
    .min_by(terms => -worth(terms.for_upstairs) - worth(terms.for_downstairs))
}

// Nobody is paid in quiet that they didn't ask for, or told to practice when either household needs
// quiet, or at night.
spec fn is_harmless(share: Share, receiver: Marks, giver: Marks) -> Bool {
  (every hour in share.quiet { receiver.need_quiet.has(hour) })
    and (every hour in share.practice {
      not giver.need_quiet.has(hour) and not receiver.need_quiet.has(hour) and 9 <= hour % 24 < 21
    })
}

// All the hours that the giver has offered and the receiver could use. An hour that the receiver
// offers to keep quiet isn't one for practice, since they may have promised it to the other side.
fn welcome(receiver: Marks, giver: Marks) -> Share {
  claim result.is_offered_by(giver) and is_harmless(result, receiver, giver)

  Share {
    quiet: receiver.need_quiet.intersection(giver.can_keep_quiet),
    practice: giver.noise_is_fine.filter(hour => {
      9 <= time_of(hour) < 21
        and not receiver.need_quiet.has(hour)
        and not receiver.can_keep_quiet.has(hour)
    }),
  }
}

fn possible_trades(for_upstairs: Share, for_downstairs: Share) -> List<Terms> {
  claim every terms in result {
    for_upstairs.covers(terms.for_upstairs) and for_downstairs.covers(terms.for_downstairs)
  }

  var trades = List<Terms>()
  for length in 1..=longest_stretch {
    downstairs_choices = best_stretches(for_downstairs, length)
    for up in best_stretches(for_upstairs, length) {
      for down in downstairs_choices {
        trades.push(Terms { for_upstairs: up, for_downstairs: down })
      }
    }
  }

  trades
}

// No two are on the same day, so that a trade which is declined isn't followed by its near twin.
fn best_stretches(usable: Share, length: Int) -> List<Share> {
  claim every stretch in result { usable.covers(stretch) }

  var best = Day.all.filter_map(day => {
    stretches_on(day, length)
      .filter(stretch => usable.covers(stretch))
      .min_by(stretch => -worth(stretch))
  })

  best.sort_by(stretch => -worth(stretch))
  best.truncate(choices)
  best
}

fn stretches_on(day: Day, length: Int) -> List<Share> {
  var all = List<Share>()
  for from in 0..=24 - length {
    hours = hours_on([day], from, from + length)
    all.push(Share { quiet: hours })
    all.push(Share { practice: hours })
  }

  all
}

// Two households that only swap practice hours haven't met anyone's need.
fn has_quiet(terms: Terms) -> Bool {
  not terms.for_upstairs.quiet.is_empty() or not terms.for_downstairs.quiet.is_empty()
}

fn worth(share: Share) -> Int {
  share.quiet.keys().sum(hour => quiet_worth(day_of(hour), time_of(hour)))
    + share.practice.keys().sum(hour => practice_worth(time_of(hour)))
}

// Quiet is worth most when the tower is otherwise noisy. Any is worth more than a practice hour,
// which the household hasn't asked for.
table quiet_worth(day: Day, of_day: Int) -> Int {
  :saturday or :sunday | 8..=11 => 8
  _                    | 7..=22 => 6
  _                    | _      => 4
}

// Most people practice after school or work.
table practice_worth(of_day: Int) -> Int {
  16..=18 => 3
  11..=19 => 2
  else    => 1
}
