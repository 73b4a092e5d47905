import ./helpers/sample_hours { pianists, sleepers, sunday_for, sunday_morning }

test "a quiet Sunday morning is traded for an afternoon's practice" {
  expect suggest(pianists(), sleepers(), []) == sunday_for(:wednesday)
  expect suggest(pianists(), sleepers(), [sunday_for(:wednesday)]) == sunday_for(:thursday)
  expect suggest(sleepers(), pianists(), [])?.for_upstairs == Share { quiet: sunday_morning() }
}

test "quiet is traded for quiet where it can be, even in the same hours" {
  late = hours_on([:monday], 21, 24)
  both = Marks { need_quiet: late, can_keep_quiet: late, noise_is_fine: hours_on([:friday], 9, 21) }
  expect suggest(both, both, [])
    == Terms { for_upstairs: Share { quiet: late }, for_downstairs: Share { quiet: late } }
}

test "a trade is only as long as the shorter side allows" {
  one_hour = Marks { ..sleepers(), noise_is_fine: hours_on([:friday], 20, 24) }
  expect suggest(pianists(), one_hour, []) == Terms {
    for_upstairs: Share { practice: hours_on([:friday], 20, 21) },
    for_downstairs: Share { quiet: hours_on([:sunday], 8, 9) },
  }
}

test "nothing is suggested if only one household would gain, or neither needs quiet" {
  expect suggest(Marks {}, Marks {}, []) is none
  expect suggest(pianists(), Marks { need_quiet: sunday_morning() }, []) is none
  easygoing = Marks { noise_is_fine: hours_on(Day.all, 0, 24) }
  expect suggest(easygoing, easygoing, []) is none
}

test "declining every suggestion comes to an end" {
  always = Marks { need_quiet: hours_on(Day.all, 0, 24), can_keep_quiet: hours_on(Day.all, 0, 24) }
  var passed = List<Terms>()
  while suggest(always, always, passed) is some(terms) { passed.push(terms) }
  expect passed.size == most_suggestions
}

test "a plan that only swaps practice is suggested, and nothing follows it" {
  keen = Marks { wishes: hours_on([:monday], 9, 12), noise_is_fine: hours_on([:monday], 9, 12) }
  share = Share { practice: hours_on([:monday], 9, 10) }
  plan = Terms { for_upstairs: share, for_downstairs: share }
  expect suggest(keen, keen, []) == plan and suggest(keen, keen, [plan]) is none
}

test "a daily number limits wished practice, but not quiet or a household with no wishes" {
  expect suggest(Marks { ..pianists(), daily_number: each(1, 2, 4) }, sleepers(), [])
    == sunday_for(:wednesday)

  (wished, late) = (hours_on([:thursday], 10, 14), hours_on([:monday], 21, 24))
  wishing = Marks { ..pianists(), need_quiet: late, wishes: wished, daily_number: 2 }
  below = Marks { ..sleepers(), can_keep_quiet: late }
  var passed = List<Terms>()
  while suggest(wishing, below, passed) is some(terms) { passed.push(terms) }
  expect passed.any(terms => terms.for_upstairs.quiet == late)
  expect passed.map(terms => terms.for_upstairs.practice.size).max() == 2
  expect passed.all(terms => wished.has_all(terms.for_upstairs.practice))
}

test "a household with wishes isn't suggested other practice, even if that leaves no trade" {
  expect suggest(Marks { ..pianists(), wishes: hours_on([:friday], 9, 21) }, sleepers(), []) is none
}

// The hours are drawn from one day, so that two households' marks often meet.
data Stroke { is_upstairs: Bool, mark: marks.Mark, hour: week.HourOfDay }

test "a trade is found whenever one hour each way would make one" (strokes: List<Stroke>) {
  var upstairs = Marks {}, downstairs = Marks {}
  for stroke in strokes {
    edit side = if stroke.is_upstairs { upstairs } else { downstairs }
    hours = Set.of([Day.sunday.at(stroke.hour)])
    side = side.adding(stroke.mark, hours.intersection(stroke.mark.allowed_hours()))
  }

  (quiet_up, quiet_down) = (gets_quiet(upstairs, downstairs), gets_quiet(downstairs, upstairs))
  is_possible = (quiet_up and (quiet_down or gets_practice(downstairs, upstairs)))
    or (quiet_down and gets_practice(upstairs, downstairs))
  has_plan = plan_for(upstairs, downstairs) is not none
  expect (suggest(upstairs, downstairs, []) is not none) == (is_possible or has_plan)
}

fn gets_quiet(receiver: Marks, giver: Marks) -> Bool {
  receiver.need_quiet.any(hour => giver.can_keep_quiet.has(hour))
}

fn gets_practice(receiver: Marks, giver: Marks) -> Bool {
  usable = hours_on(Day.all, 9, 21).difference(receiver.need_quiet.union(receiver.can_keep_quiet))
  (if receiver.wishes.is_empty() { usable } else { receiver.wishes }).has_any(giver.noise_is_fine)
}
