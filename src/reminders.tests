// "Right now" and "Next" on the first screen.
import test_tabs { css }
import server/scenarios { TestClient, becomes_true, wait }
import ../share/marks { Marks }
import ../share/terms { Share, Terms }
import ../share/week { Day, hours_in_week, hours_on }
import ./helpers/casts { ann_with_two_agreements, bo_and_ann }
import ./helpers/moving { moved_in }
import ./helpers/sample_hours { practice_for_quiet, their_plan }
import ./helpers/trading { agree_on, household, set_marks }
import ./main { play }

// Waits until this time next comes round in Seoul.
fn wait_until(day: Day, of_day: Int, past: Duration = 0s) {
  start = week.start_in_week_of(Clock.now(), day.at(of_day)) + past
  wait(start - Clock.now() + if start < Clock.now() { 1h * hours_in_week } else { 0s })
}

fn reminders(member: TestClient) -> List<Text> {
  tab = member.open_tab("/")
  shown = tab.texts(css(".reminder"))
  tab.close()
  shown
}

test "the reminder follows Seoul's clock, across midnight" with scenarios, test_tabs {
  play(() => {
    tab = ann_with_two_agreements().open_tab("/")
    expect tab.texts(css(".reminder")) == ["Next, today at 23:00 You keep quiet for 1103"]
    wait(5h + 1m)
    expect becomes_true(1m, () => tab.count(css(".reminder")) == 2)
    expect tab.texts(css(".reminder")) == [
      "Right now, until tomorrow at 01:00 You keep quiet for 1103",
      "Next, Wednesday at 16:00 1303 can make noise",
    ]
  })
}

test "on Saturday morning, what's next is Sunday morning's quiet" with scenarios, test_tabs {
  play(() => {
    (bo, ann) = bo_and_ann(:practice_plan)
    agree_on(their_plan(), bo, ann)
    wait_until(:saturday, 9)
    expect reminders(bo) == [
      "Right now, until today at 11:00 You keep quiet for 1203",
      "Next, tomorrow at 08:00 You keep quiet for 1203",
    ]
    expect reminders(ann) == [
      "Right now, until today at 11:00 1303 keeps quiet for you",
      "Next, tomorrow at 08:00 1303 keeps quiet for you",
    ]

    wait_until(:sunday, 9)
    expect reminders(bo)[1..] == ["Next, tomorrow at 15:00 You can make noise, and 1203 won't mind"]
  })
}

test "each night's quiet is next in turn, and midnight doesn't start another stretch"
    with scenarios, test_tabs {
  play(() => {
    (bo, ann) = bo_and_ann(:practice_plan)
    agree_on(practice_for_quiet(hours_on([:friday], 12, 19), hours_on(Day.all, 22, 23)), bo, ann)
    wait_until(:monday, 22, past: 30m)
    expect reminders(bo)[1..] == ["Next, tomorrow at 22:00 You keep quiet for 1203"]
    wait_until(:thursday, 22, past: 30m)
    expect reminders(bo)[1..] == ["Next, tomorrow at 12:00 You can make noise, and 1203 won't mind"]

    late = hours_on([:monday], 22, 24).union(hours_on([:tuesday], 0, 2))
    agree_on(practice_for_quiet(hours_on([:friday], 12, 16), late), bo, ann)
    wait_until(:monday, 23, past: 30m)
    expect reminders(bo) == [
      "Right now, until tomorrow at 02:00 You keep quiet for 1203",
      "Next, Friday at 12:00 You can make noise, and 1203 won't mind",
    ]
  })
}

test "stretches that start together are all next, even a week on and over the week's end"
    with scenarios, test_tabs {
  play(() => {
    (gus, bo, ann) = (moved_in("gus", 1403), moved_in("bo", 1303), moved_in("ann", 1203))
    late = hours_on([:sunday], 23, 24).union(hours_on([:monday], 0, 2))
    for member in [copy gus, copy bo, copy ann] {
      set_marks(member, Marks { can_keep_quiet: late })
    }

    both_quiet = Terms {
      for_upstairs: Share { quiet: late },
      for_downstairs: Share { quiet: late },
    }

    agree_on(both_quiet, bo, ann)
    agree_on(both_quiet, bo, gus)

    wait_until(:sunday, 23, past: 30m)
    expect reminders(bo)[4..] == [
      "Next, Sunday at 23:00 1403 keeps quiet for you",
      "Next, Sunday at 23:00 You keep quiet for 1403",
      "Next, Sunday at 23:00 1203 keeps quiet for you",
      "Next, Sunday at 23:00 You keep quiet for 1203",
    ]
  })
}

test "quiet that lasts all week has no end, and nothing is next" with scenarios, test_tabs {
  play(() => {
    always = hours_on(Day.all, 0, 24)
    (marks, share) = (Marks { can_keep_quiet: always }, Share { quiet: always })
    (bo, ann) = (household("bo", 1303, marks), household("ann", 1203, marks))
    agree_on(Terms { for_upstairs: share, for_downstairs: share }, bo, ann)
    expect reminders(bo)
      == ["Right now 1203 keeps quiet for you", "Right now You keep quiet for 1203"]
  })
}
