// Households that wish to practice. Bo in 1303 does, and Ann is below him in 1203.
import test_tabs { BrowserTab, css, wait }
import server/scenarios { TestClient }
import ../share/marks { Marks }
import ../share/terms { Share, Terms }
import ../share/week { Day, hours_on, spans }
import ./helpers/casts { bo_and_ann, gus_above }
import ./helpers/moving { move_away, moved_in }
import ./helpers/sample_hours {
  anns_hours, bos_hours, nights, practice_for_quiet, their_plan, weekdays, weekend,
}
import ./helpers/trading {
  accepts, agree_on, agreed, all_shown_of_bo, declines, household, looks_at, open, proposes,
  set_marks,
}
import ./main { play }
import ./neighbors

// ## Wishes

test "both neighbors read a household's wishes, and a daily number alone says nothing"
    with scenarios, test_tabs {
  play(() => {
    ((bo, ann), gus) =
      (bo_and_ann(:practice_plan), household("gus", 1403, Marks { daily_number: 3 }))
    expect ann.open_tab("/").texts(css(".above .wishes"))
      == ["They'd like to practice 2 hours a day, within these times: Mon–Fri 15:00–20:00."]
    tab = bo.open_tab("/")
    expect tab.count(css(".wishes")) == 0
    expect tab.has_text(css(".above"), "They haven't marked their hours yet.")

    set_marks(bo, Marks { wishes: weekend(9, 10).union(hours_on([:friday], 20, 21)) })
    expect gus.open_tab("/").texts(css(".below .wishes")) == [
      "They'd like to practice 1 hour a day, within these times: Friday 20:00–21:00; Sat, Sun 09:00–10:00.",
    ]
  })
}

test "each side's screen for proposing stars the wished hours that are on offer"
    with scenarios, test_tabs {
  play(() => {
    (bo, ann) = bo_and_ann(:practice_plan)
    set_marks(ann, Marks { noise_is_fine: weekdays(9, 19) })
    for (member, unit, part) in [(bo, 1203, "Practice you get"), (ann, 1303, "Practice you give")] {
      tab = member.open_tab("/propose/{unit}")
      tab.click(part)
      expect tab.count(css(".offered")) == 50 and tab.count(css(".offered svg")) == 20
      expect tab.count(css("[aria-label='Friday 18:00'] .offered svg")) == 1
      expect tab.has_text(css(".canvas"), "like to practice.")
    }
  })
}

// ## The plan as a suggestion

test "both households are suggested their plan, and accept it" with scenarios, test_tabs {
  play(() => {
    (bo, ann) = bo_and_ann(:practice_plan)
    (upper, lower) = (bo.open_tab("/"), ann.open_tab("/"))
    expect upper.texts(css(".below .gets"))
      == ["You get 10 hours Mon–Fri 15:00–17:00 You can make noise, and 1203 won't mind"]
    expect lower.texts(css(".above .gets"))
      == ["You get 10 hours Mon–Thu 22:00–23:00 Sat, Sun 08:00–11:00 1303 keeps quiet for you"]

    upper.click("Accept with 1203")
    lower.click("Accept with 1303")
    expect agreed(bo, 1203) == their_plan()
    expect untroubled(bo) == ["10 of your 10 practice hours a week are untroubled"]
    set_marks(bo, Marks { ..bos_hours(), daily_number: 1 })
    expect open(bo, 1203) is none
  })
}

test "after a plan is declined, suggestions keep to the wishes, and a proposal needn't"
    with scenarios {
  play(() => {
    (bo, ann) = bo_and_ann(:practice_plan)
    set_marks(ann, Marks { ..anns_hours(), need_quiet: weekend(8, 11) })
    plan = practice_for_quiet(weekdays(15, 16).union(hours_on([:monday], 16, 17)), weekend(8, 11))
    expect open(ann, 1303) == plan
    declines(ann, 1303)

    var later = 0
    while open(bo, 1203) is some(terms) {
      practice = terms.for_upstairs.practice
      expect spans(practice).size == 1 and practice.size <= 2 and weekdays(15, 20).has_all(practice)
      declines(ann, 1303)
      later += 1
    }

    // One hour or two, on any of three weekdays, for quiet on either morning.
    expect later == 12
    by_hand = practice_for_quiet(hours_on([:monday], 9, 12), hours_on([:sunday], 8, 11))
    proposes(bo, 1203, by_hand)
    expect open(ann, 1303) == by_hand
  })
}

test "a plan that's been withdrawn or ended isn't suggested again, but a new one is"
    with scenarios {
  play(() => {
    (bo, ann) = bo_and_ann(:practice_plan)
    accepts(bo, 1203)
    if each(true, false) {
      declines(bo, 1203)
    } else {
      accepts(ann, 1303)
      proposes(bo, 1203, Terms {})
      accepts(ann, 1303)
    }

    expect open(ann, 1303)?.for_upstairs.size() == 2
    set_marks(bo, Marks { ..bos_hours(), daily_number: 1 })
    expect open(ann, 1303)?.for_upstairs.practice == weekdays(15, 16)
  })
}

test "an accepted plan outlasts a wish that's removed, but not an offer that a wish replaces"
    with scenarios {
  is_agreed = each(false, true)
  play(() => {
    (bo, ann) = bo_and_ann(:practice_plan)
    accepts(ann, 1303)
    no_friday = bos_hours().removing(:wish, hours_on([:friday], 0, 24))
    set_marks(bo, no_friday)
    expect open(bo, 1203) == their_plan() and looks_at(bo, 1203).awaiting is :us

    if is_agreed { accepts(bo, 1203) }
    set_marks(bo, no_friday.adding(:wish, hours_on([:saturday], 10, 11)))
    step = ann.send(Server.neighbors.history(1303))[0].step
    if is_agreed {
      expect step is :agreed and agreed(ann, 1303) == their_plan()
    } else {
      expect step is :lapsed and looks_at(ann, 1303).awaiting is :both
    }
  })
}

// ## Both neighbors hear the piano

fn untroubled(member: TestClient) -> List<Text> { member.open_tab("/").texts(css(".untroubled")) }

fn untroubled_hours(member: TestClient) -> List<Text> {
  member.open_tab("/").texts(css(".untroubled-hours"))
}

test "an hour is untroubled once it's agreed with both neighbors, and only its household is told"
    with scenarios, test_tabs {
  play(() => {
    ((bo, ann), gus) = (bo_and_ann(:practice_plan), gus_above())
    expect open(ann, 1303) == their_plan()
    expect open(gus, 1303) == Terms {
      for_upstairs: Share { quiet: hours_on(Day.all, 22, 23).union(hours_on([:monday], 0, 1)) },
      for_downstairs: Share { practice: hours_on(Day.all[..4], 16, 18) },
    }

    accepts(bo, 1203)
    accepts(ann, 1303)
    accepts(bo, 1403)
    expect untroubled(bo) == ["0 of your 10 practice hours a week are untroubled"]
    accepts(gus, 1303)
    expect untroubled(bo) == ["4 of your 10 practice hours a week are untroubled"]
    expect untroubled(ann).is_empty() and untroubled(gus).is_empty()
  })
}

test "both figures count only wished hours, and at most the daily number of them each day"
    with scenarios, test_tabs {
  play(() => {
    bo = household("bo", 1303, bos_hours())
    expect untroubled(bo).is_empty()
    ann = household("ann", 1203, anns_hours())
    agreed_hours = hours_on([:monday], 15, 19).union(hours_on([:tuesday], 14, 16))
    agree_on(practice_for_quiet(agreed_hours, weekend(8, 11)), bo, ann)
    expect untroubled(bo) == ["3 of your 10 practice hours a week are untroubled"]

    wishes = hours_on([:tuesday], 15, 16).union(hours_on([:friday], 9, 14))
    set_marks(bo, Marks { wishes, daily_number: 3 })
    expect untroubled(bo) == ["1 of your 4 practice hours a week is untroubled"]

    // A neighbor who has marked nothing still hears it.
    _ = moved_in("gus", 1403)
    expect untroubled(bo) == ["0 of your 4 practice hours a week are untroubled"]
  })
}

test "every wished hour that's agreed with all the neighbors is named, even beyond the daily number"
    with scenarios, test_tabs {
  play(() => {
    (bo, ann) = bo_and_ann(:practice_plan)
    agreed_hours = hours_on([:monday], 15, 19).union(hours_on([:tuesday], 14, 16))
    proposes(bo, 1203, practice_for_quiet(agreed_hours, weekend(8, 11)))
    expect untroubled_hours(bo).is_empty()
    accepts(ann, 1303)
    expect untroubled_hours(bo) == ["Monday 15:00–19:00", "Tuesday 15:00–16:00"]
    expect untroubled_hours(ann).is_empty()

    gus = gus_above()
    expect untroubled_hours(bo).is_empty()
    accepts(bo, 1403)
    accepts(gus, 1303)
    expect untroubled_hours(bo) == ["Monday 16:00–18:00"]
  })
}

const fill_in = "Fill in our practice plan"

fn drawn(tab: BrowserTab) -> List<Text> { tab.texts(css(".brush small")) }

test "the button draws a plan that suits both neighbors, and neither sees it until it's sent"
    with scenarios, test_tabs {
  play(() => {
    ((bo, ann), gus) = (bo_and_ann(:practice_plan), gus_above())
    for (neighbor, unit) in [(copy ann, 1203), (copy gus, 1403)] {
      accepts(bo, unit)
      accepts(neighbor, 1303)
    }

    (anns_view, guss_view) = (all_shown_of_bo(ann), all_shown_of_bo(gus))
    tab = bo.open_tab("/propose/1203")
    tab.click(fill_in)
    wait(2s)
    tab.reload()
    expect drawn(tab)[1..3] == ["Mon–Thu 16:00–18:00", "Mon, Tue 22:00–23:00 Sat, Sun 08:00–11:00"]
    expect all_shown_of_bo(ann) == anns_view

    tab.click("Send to 1203")
    expect open(ann, 1303) == practice_for_quiet(
      hours_on(Day.all[..4], 16, 18),
      weekend(8, 11).union(hours_on(Day.all[..2], 22, 23)),
    )

    expect untroubled(bo) == ["4 of your 10 practice hours a week are untroubled"]
    accepts(ann, 1303)
    expect untroubled(bo) == ["8 of your 10 practice hours a week are untroubled"]
    expect all_shown_of_bo(gus) == guss_view
  })
}

test "if no practice hours fit, the button says so and keeps the drawing"
    with scenarios, test_tabs {
  play(() => {
    (bo, ann) = bo_and_ann(:practice_plan)
    _ = household("gus", 1403, Marks { need_quiet: nights() })
    expect open(ann, 1303) == their_plan()
    tab = bo.open_tab("/propose/1203")
    tab.click("Practice you get")
    tab.click("Monday 09:00")
    by_hand = drawn(tab)
    expect by_hand[1] == "Monday 09:00–10:00 Mon–Fri 15:00–17:00"
    expect not tab.has_text(css("main"), "No practice hours fit")
    tab.click(fill_in)
    expect tab.has_text(css("main"), "No practice hours fit") and drawn(tab) == by_hand

    move_away("gus")
    wait(5s)
    tab.click(fill_in)
    expect drawn(tab)[1..3] == ["Mon–Fri 15:00–17:00", "Mon–Thu 22:00–23:00 Sat, Sun 08:00–11:00"]
    expect not tab.has_text(css("main"), "No practice hours fit")
  })
}

test "a plan that gives only the neighbor practice isn't filled in" with scenarios, test_tabs {
  play(() => {
    (_, ann) = bo_and_ann(:practice_plan)
    tab = ann.open_tab("/propose/1303")
    expect not tab.is_visible(fill_in)
    set_marks(ann, anns_hours().adding(:wish, weekend(14, 15)))
    wait(5s)
    tab.click("Sunday 10:00")
    by_hand = drawn(tab)
    tab.click(fill_in)
    expect tab.has_text(css("main"), "No practice hours fit") and drawn(tab) == by_hand
  })
}

test "the button works upward, past a neighbor who has marked nothing, and its plan can be edited"
    with scenarios, test_tabs {
  play(() => {
    (bo, gus) = (household("bo", 1303, bos_hours()), gus_above())
    _ = household("ann", 1203, Marks { daily_number: each(1, 2) })
    declines(gus, 1303)
    tab = bo.open_tab("/propose/1403")
    tab.click(fill_in)
    tab.click("Practice you get")
    tab.click("Thursday 17:00")
    tab.click("Quiet you give")
    tab.click("Monday 00:00")
    tab.click("Send to 1403")
    expect open(gus, 1303) == Terms {
      for_upstairs: Share { quiet: hours_on(Day.all, 22, 23) },
      for_downstairs: Share {
        practice: hours_on(Day.all[..3], 16, 18).union(hours_on([:thursday], 16, 17)),
      },
    }
  })
}

test "a neighbor is shown the same while the other side moves in, trades and moves out"
    with scenarios {
  play(() => {
    (bo, ann) = bo_and_ann(:practice_plan)
    if each(false, true) { declines(ann, 1303) }
    before = all_shown_of_bo(ann)
    gus = gus_above()
    expect all_shown_of_bo(ann) == before
    accepts(bo, 1403)
    accepts(gus, 1303)
    expect all_shown_of_bo(ann) == before
    move_away("gus")
    expect all_shown_of_bo(ann) == before
  })
}
