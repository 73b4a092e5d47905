// What each household sees of its neighbors on the first screen.
import test_tabs { becomes_true, css, wait }
import server/scenarios
import ../share/terms
import ../share/week { hours_on }
import ./helpers/casts { ann_with_two_agreements, bo_and_ann, bo_and_ann_agreed }
import ./helpers/moving { housemate, moved_in }
import ./helpers/sample_hours { practice_for_quiet, sleepers, sunday_for, sunday_morning }
import ./helpers/trading { accepts, agreed, declines, household, open, proposes, set_marks }
import ./main { play }

test "each household reads the same trade from its own side, and accepts it"
    with scenarios, test_tabs {
  play(() => {
    (bo, ann) = bo_and_ann(:sunday_trade)
    _ = housemate("cy", bo)
    (upper, lower) = (bo.open_tab("/"), ann.open_tab("/"))
    expect lower.texts(css(".above hgroup")) == ["Upstairs, 1303 bo and cy"]
    expect lower.texts(css(".above .gets"))
      == ["You get 3 hours Sunday 08:00–11:00 1303 keeps quiet for you"]
    expect lower.texts(css(".above .gives"))
      == ["You give 3 hours Wednesday 16:00–19:00 1303 can make noise"]
    expect upper.texts(css(".below .gets"))
      == ["You get 3 hours Wednesday 16:00–19:00 You can make noise, and 1203 won't mind"]
    expect upper.texts(css(".below .gives"))
      == ["You give 3 hours Sunday 08:00–11:00 You keep quiet for 1203"]

    upper.click("Accept with 1203")
    expect upper.is_visible("Waiting for 1203") and not upper.is_visible("Accept with 1203")
    expect becomes_true(5s, () => lower.is_visible("1303 has accepted"))
    lower.click("Accept with 1303")
    expect becomes_true(5s, () => upper.is_visible("Your agreement, every week"))
    expect upper.count(css(".proposal")) == 0
  })
}

test "a revision is shown beside the agreement, which stands if it's declined"
    with scenarios, test_tabs {
  play(() => {
    (bo, ann) = bo_and_ann_agreed(:sunday_trade)
    proposes(bo, 1203, sunday_for(:thursday), "Lessons have moved.")
    tab = ann.open_tab("/")
    expect tab.texts(css(".agreement .gives b")) == ["Wednesday 16:00–19:00"]
    expect tab.texts(css(".proposal .gives b")) == ["Thursday 16:00–19:00"]
    expect tab.is_visible("A proposed revision") and tab.is_visible("“Lessons have moved.”")
    tab.click("Decline with 1303")
    expect tab.texts(css(".gives b")) == ["Wednesday 16:00–19:00"]
  })
}

test "Accept is stopped once if the terms changed while the screen was open"
    with scenarios, test_tabs {
  play(() => {
    (bo, ann) = bo_and_ann(:sunday_trade)
    tab = ann.open_tab("/")
    proposes(bo, 1203, sunday_for(:thursday))
    expect becomes_true(5s, () => tab.is_visible("Thursday 16:00–19:00"))
    tab.click("Accept with 1303")
    expect tab.has_text(css("body"), "has changed since") and agreed(ann, 1303).is_empty()
    tab.click("Accept with 1303")
    expect agreed(ann, 1303) == sunday_for(:thursday)
  })
}

test "an acceptance that arrives after a withdrawal is refused, in words"
    with scenarios, test_tabs {
  play(() => {
    (bo, ann) = bo_and_ann(:sunday_trade)
    accepts(bo, 1203)
    tab = ann.open_tab("/")
    tab.set_network(:late_request(2s))
    tab.click("Accept with 1303")
    declines(bo, 1203)
    expect becomes_true(
      9s,
      () => tab.has_text(css("body"), "This trade has changed since you saw it"),
    )
    expect agreed(ann, 1303).is_empty()
  })
}

test "one press of Decline turns down one trade, whatever the network does"
    with scenarios, test_tabs {
  play(() => {
    tab = bo_and_ann(:sunday_trade).1.open_tab("/")
    tab.set_network(each(:lost_request(1), :lost_reply(1), :repeat(5s)))
    tab.click("Decline with 1303")
    wait(45s)
    expect tab.texts(css(".proposal .gives b")) == ["Thursday 16:00–19:00"]
  })
}

test "an empty unit is shown, but none beyond the roof or the ground" with scenarios, test_tabs {
  play(() => {
    (top, bottom) = (moved_in("ann", 1501).open_tab("/"), moved_in("bo", 104).open_tab("/"))
    expect top.count(css(".above")) == 0 and top.has_text(css(".below"), "Nobody in 1401")
    expect bottom.count(css(".below")) == 0 and bottom.has_text(css(".above"), "Nobody in 204")
    expect top.is_visible("Mark your hours")
  })
}

test "a neighbor's hello is shown, with the reason that there's no trade yet"
    with scenarios, test_tabs {
  play(() => {
    (bo, ann) = (moved_in("bo", 1303), moved_in("ann", 1203))
    set_marks(ann, sleepers())
    upper = bo.open_tab("/hours")
    upper.type("A hello to your neighbors", "Sorry about the scales.")
    upper.click("Save our hours")
    upper.click("Home")
    expect upper.has_text(css(".below"), "Once you've marked your hours")

    lower = ann.open_tab("/")
    expect lower.is_visible("“Sorry about the scales.”")
    expect lower.has_text(css(".above"), "They haven't marked their hours yet.")
    set_marks(bo, sleepers())
    expect becomes_true(5s, () => lower.has_text(css(".above"), "We have no trade to suggest."))
    expect lower.is_visible("Propose your own with 1303")
  })
}

test "practice is suggested only from 09:00 to 21:00" with scenarios, test_tabs {
  play(() => {
    bo = household("bo", 1303, Marks { can_keep_quiet: sunday_morning() })
    hers = Marks { need_quiet: sunday_morning(), noise_is_fine: hours_on([:monday], 6, 10) }
    ann = household("ann", 1203, hers)
    expect bo.open_tab("/").texts(css(".proposal b"))
      == ["Monday 09:00–10:00", "Sunday 08:00–09:00"]
    expect open(ann, 1303)
      == practice_for_quiet(hours_on([:monday], 9, 10), hours_on([:sunday], 8, 9))

    early_and_late = hours_on([:monday], 6, 9).union(hours_on([:monday], 21, 24))
    set_marks(ann, Marks { ..hers, noise_is_fine: early_and_late })
    expect bo.open_tab("/").has_text(css(".below"), "We have no trade to suggest.")
  })
}

test "the calendar and its file have both agreements' hours" with scenarios, test_tabs {
  play(() => {
    tab = ann_with_two_agreements().open_tab("/")
    expect tab.count(css(".calendar .fill")) == 10

    // Each row of the calendar has eight elements, and the first row has the days' names.
    for (row, column, title) in [
      (23, 1, "Monday 23:00: You keep quiet for 1103"),
      (16, 3, "Wednesday 16:00: 1303 can make noise"),
      (10, 6, "Saturday 10:00: 1103 keeps quiet for you"),
      (8, 7, "Sunday 08:00: 1303 keeps quiet for you"),
    ] {
      cell = css(".calendar > :nth-child({(row + 1) * 8 + column + 1}) .fill")
      expect tab.attribute(cell, "title") == title
    }

    expect tab.count(css(".calendar > :nth-child({19 * 8 + 2}).now")) == 1
    expect tab.texts(css(".legend li:has(.up)"))
      == ["1303 keeps quiet for you", "1303 can make noise"]

    tab.click("Add to your calendar")
    file = tab.downloads()[0].text()
    expect file.lines().count(line => line.starts_with("BEGIN:VEVENT")) == 5
    expect file.contains(
      "DTSTART:20270306T230000Z\r\nDURATION:PT3H\r\nRRULE:FREQ=WEEKLY\r\nSUMMARY:1303 keeps quiet"
    )
  })
}

test "the history lists each step, newest first" with scenarios, test_tabs {
  play(() => {
    (bo, ann) = bo_and_ann_agreed(:sunday_trade)
    proposes(bo, 1203, Terms {})
    declines(ann, 1303)
    tab = ann.open_tab("/")
    tab.click("History with 1303")
    expect tab.texts(css(".entry summary b")) == [
      "You declined",
      "1303 proposed an end",
      "You accepted, and it took effect",
      "1303 accepted a suggestion",
    ]

    tab.click(css(".entry:last-of-type summary"))
    expect tab.texts(css(".entry:last-of-type .gets b")) == ["Sunday 08:00–11:00"]
  })
}
