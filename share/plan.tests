import random
import ../src/helpers/sample_hours {
  anns_hours, bos_hours, nights, practice_for_quiet, their_plan, weekdays, weekend,
}
import ./marks { Mark }
import ./week

test "daily practice is traded for weekend mornings, and then for evenings" {
  expect plan_for(bos_hours(), anns_hours()) == their_plan()
}

test "a plan that's cut short gives each day an hour before any gets a second" {
  expect plan_for(bos_hours(), Marks { ..anns_hours(), need_quiet: weekend(8, 11) })
    == practice_for_quiet(weekdays(15, 16).union(hours_on([:monday], 16, 17)), weekend(8, 11))
}

test "each day's longest stretch is taken, and the earliest wins a tie" {
  monday = hours_on([:monday], 15, 16).union(hours_on([:monday], 17, 19))
  tuesday = hours_on([:tuesday], 15, 17).union(hours_on([:tuesday], 18, 20))
  ann = Marks { ..anns_hours(), noise_is_fine: monday.union(tuesday) }
  expect plan_for(Marks { ..bos_hours(), daily_number: 3 }, ann) == practice_for_quiet(
    hours_on([:monday], 17, 19).union(hours_on([:tuesday], 15, 17)),
    hours_on([:saturday], 8, 11).union(hours_on([:sunday], 8, 9)),
  )

  // Hours beyond the daily number don't make a stretch longer.
  expect plan_for(Marks { ..bos_hours(), daily_number: 1 }, ann)?.for_upstairs
    == Share { practice: hours_on([:monday, :tuesday], 15, 16) }
}

test "when both practice, quiet makes up the difference, if there is one" {
  saturday = hours_on([:saturday], 14, 18)
  bo = Marks { ..bos_hours(), noise_is_fine: saturday }
  ann = Marks { ..anns_hours(), wishes: saturday, daily_number: 3 }
  practice = hours_on([:saturday], 14, 17)
  expect plan_for(bo, ann) == Terms {
    for_upstairs: Share { practice: weekdays(15, 17) },
    for_downstairs: Share { practice, quiet: weekend(8, 11).union(hours_on([:monday], 22, 23)) },
  }

  days: [Day] = [:monday, :wednesday, :friday]
  expect plan_for(Marks { ..bo, wishes: hours_on(days, 15, 20), daily_number: 1 }, ann) == Terms {
    for_upstairs: Share { practice: hours_on(days, 15, 16) },
    for_downstairs: Share { practice },
  }
}

test "there's no plan if nobody could practice, or one household would get nothing" {
  expect plan_for(
    Marks { ..bos_hours(), wishes: Set(), need_quiet: nights() },
    Marks { ..anns_hours(), can_keep_quiet: nights() },
  ) is none
  expect plan_for(bos_hours(), Marks { ..anns_hours(), noise_is_fine: weekdays(9, 15) }) is none
  expect plan_for(bos_hours(), Marks { ..anns_hours(), need_quiet: Set() }) is none
}

// ## A plain model, written from NOTES.md

// Each hour comes with whether it's for practice.
fn model_list(receiver: Marks, giver: Marks) -> List<(Hour, Bool)> {
  var stretches = List<List<Hour>>(), listed = List<(Hour, Bool)>()
  for day in 0..7 {
    var best = List<Hour>(), run = List<Hour>()
    for hour in 24 * day..24 * day + 24 {
      if receiver.wishes.has(hour) and giver.noise_is_fine.has(hour) {
        run.push(hour)
      } else {
        run.clear()
      }

      if best.size < run.size <= receiver.daily_number { best = copy run }
    }

    stretches.push(best)
  }

  for nth in 0..4 {
    for stretch in stretches {
      if nth < stretch.size { listed.push((stretch[nth], true)) }
    }
  }

  for group in [weekend(8, 12), hours_on(Day.all, 7, 23), hours_on(Day.all, 0, 24)] {
    for hour in 0..168 {
      is_on_offer = receiver.need_quiet.has(hour) and giver.can_keep_quiet.has(hour)
      if group.has(hour) and is_on_offer and not listed.has((hour, false)) {
        listed.push((hour, false))
      }
    }
  }

  listed
}

fn model_share(listed: [(Hour, Bool)]) -> Share {
  Share {
    practice: Set.of(listed.filter(it => it.1).map(it => it.0)),
    quiet: Set.of(listed.filter(it => not it.1).map(it => it.0)),
  }
}

fn model_plan(upstairs: Marks, downstairs: Marks) -> Terms? {
  (up, down) = (model_list(upstairs, downstairs), model_list(downstairs, upstairs))
  wanted = max(up.count(it => it.1), down.count(it => it.1))
  size = min(wanted, min(up.size, down.size))
  if size == 0 { return none }
  Terms { for_upstairs: model_share(up[..size]), for_downstairs: model_share(down[..size]) }
}

// Each mark is scattered over a share of the week, and is added in no order.
fn scattered(edit rng: random.Rng, daily_number: DailyNumber) -> Marks {
  var marks = Marks { daily_number }
  for mark in [Mark.can_keep_quiet, Mark.noise_is_fine, Mark.need_quiet, Mark.wish] {
    var hours = mark.allowed_hours().keys()
    rng.shuffle(edit hours)
    marks = marks.adding(mark, Set.of(hours[..rng.below(hours.size + 1) / (1 + rng.below(3))]))
  }

  marks
}

test "the plan follows a plain model" (
  seed: u64,
  up_number: DailyNumber,
  down_number: DailyNumber,
) {
  var rng = random.new(seed)
  (upstairs, downstairs) = (scattered(edit rng, up_number), scattered(edit rng, down_number))
  expect plan_for(upstairs, downstairs) == model_plan(upstairs, downstairs)
}

test "the largest plan has four hours of practice on every day" {
  (day, all) = (hours_on(Day.all, 9, 21), hours_on(Day.all, 0, 24))
  keen = Marks { wishes: day, noise_is_fine: all, daily_number: 4 }
  expect plan_for(keen, keen)?.for_downstairs == Share { practice: hours_on(Day.all, 9, 13) }
}

test "quiet is taken in the model's order, however little of it there is" {
  bo = Marks { wishes: hours_on(Day.all, 13, 17), daily_number: 4 }.adding(
    :can_keep_quiet,
    hours_on(Day.all, 0, 13).union(hours_on(Day.all, 17, 24)),
  )
  var ann = Marks { noise_is_fine: bo.wishes, need_quiet: bo.can_keep_quiet }
  while plan_for(bo, ann) is some(plan) {
    expect plan == model_plan(bo, ann)
    ann = ann.removing(:need_quiet, Set.of([model_list(ann, bo)[0].0]))
  }

  expect ann.need_quiet.is_empty()
}
