// The first screen, and the one for proposing, as each household sees them.
import test_tabs { becomes_true, css, wait }
import server/scenarios { TestClient }
import ../share/terms { Share }
import ../share/week { Hour, hours_on }
import ./helpers/casts { ann_with_two_agreements, bo_and_ann, bo_and_ann_agreed }
import ./helpers/moving { housemate, moved_in }
import ./helpers/sample_hours { pianists, sleepers, sunday_for }
import ./helpers/trading { accepts, agreed, declines, looks_at, proposes, set_marks }
import ./main { play }

test "each household reads the same trade from its own side, and accepts it"
    with scenarios, test_tabs {
  play(() => {
    (bo, ann) = bo_and_ann(:sunday_trade)
    _ = housemate("cy", bo)
    (upper, lower) = (bo.open_tab("/"), ann.open_tab("/"))
    expect lower.texts(css(".above hgroup")) == ["Upstairs, 1303 bo and cy"]
    expect lower.texts(css(".above .gets"))
      == ["You get 3 hours Sunday 08:00–11:00 1303 keeps quiet for you"]
    expect lower.texts(css(".above .gives"))
      == ["You give 3 hours Wednesday 16:00–19:00 1303 can make noise"]
    expect upper.texts(css(".below .gets"))
      == ["You get 3 hours Wednesday 16:00–19:00 You can make noise, and 1203 won't mind"]
    expect upper.texts(css(".below .gives"))
      == ["You give 3 hours Sunday 08:00–11:00 You keep quiet for 1203"]

    upper.click("Accept with 1203")
    expect upper.is_visible("Waiting for 1203") and not upper.is_visible("Accept with 1203")
    expect becomes_true(5s, () => lower.is_visible("1303 has accepted"))
    lower.click("Accept with 1303")
    expect becomes_true(5s, () => upper.is_visible("Your agreement, every week"))
    expect upper.count(css(".proposal")) == 0
  })
}

test "a revision is shown beside the agreement, which stands if it's declined"
    with scenarios, test_tabs {
  play(() => {
    (bo, ann) = bo_and_ann_agreed(:sunday_trade)
    proposes(bo, 1203, sunday_for(:thursday), "Lessons have moved.")
    tab = ann.open_tab("/")
    expect tab.texts(css(".agreement .gives b")) == ["Wednesday 16:00–19:00"]
    expect tab.texts(css(".proposal .gives b")) == ["Thursday 16:00–19:00"]
    expect tab.is_visible("A proposed revision") and tab.is_visible("“Lessons have moved.”")
    tab.click("Decline with 1303")
    expect tab.texts(css(".gives b")) == ["Wednesday 16:00–19:00"]
  })
}

test "Accept is stopped once if the terms changed while the screen was open"
    with scenarios, test_tabs {
  play(() => {
    (bo, ann) = bo_and_ann(:sunday_trade)
    tab = ann.open_tab("/")
    proposes(bo, 1203, sunday_for(:thursday))
    expect becomes_true(5s, () => tab.is_visible("Thursday 16:00–19:00"))
    tab.click("Accept with 1303")
    expect tab.has_text(css("body"), "has changed since") and agreed(ann, 1303).is_empty()
    tab.click("Accept with 1303")
    expect agreed(ann, 1303) == sunday_for(:thursday)
  })
}

test "an acceptance that arrives after a withdrawal is refused, in words"
    with scenarios, test_tabs {
  play(() => {
    (bo, ann) = bo_and_ann(:sunday_trade)
    accepts(bo, 1203)
    tab = ann.open_tab("/")
    tab.set_network(:late_request(2s))
    tab.click("Accept with 1303")
    declines(bo, 1203)
    expect becomes_true(
      9s,
      () => tab.has_text(css("body"), "This trade has changed since you saw it"),
    )
    expect agreed(ann, 1303).is_empty()
  })
}

test "one press of Decline turns down one trade, whatever the network does"
    with scenarios, test_tabs {
  play(() => {
    tab = bo_and_ann(:sunday_trade).1.open_tab("/")
    tab.set_network(each(:lost_request(1), :lost_reply(1), :repeat(5s)))
    tab.click("Decline with 1303")
    wait(45s)
    expect tab.texts(css(".proposal .gives b")) == ["Thursday 16:00–19:00"]
  })
}

test "an empty unit is shown, but none beyond the roof or the ground" with scenarios, test_tabs {
  play(() => {
    (top, bottom) = (moved_in("ann", 1501).open_tab("/"), moved_in("bo", 104).open_tab("/"))
    expect top.count(css(".above")) == 0 and top.has_text(css(".below"), "Nobody in 1401")
    expect bottom.count(css(".below")) == 0 and bottom.has_text(css(".above"), "Nobody in 204")
    expect top.is_visible("Mark your hours")
  })
}

test "a neighbor's hello is shown, with the reason that there's no trade yet"
    with scenarios, test_tabs {
  play(() => {
    (bo, ann) = (moved_in("bo", 1303), moved_in("ann", 1203))
    set_marks(ann, sleepers())
    upper = bo.open_tab("/hours")
    upper.type("A hello to your neighbors", "Sorry about the scales.")
    upper.click("Save our hours")
    upper.click("Home")
    expect upper.has_text(css(".below"), "Once you've marked your hours")

    lower = ann.open_tab("/")
    expect lower.is_visible("“Sorry about the scales.”")
    expect lower.has_text(css(".above"), "They haven't marked their hours yet.")
    set_marks(bo, sleepers())
    expect becomes_true(5s, () => lower.has_text(css(".above"), "We have no trade to suggest."))
    expect lower.is_visible("Propose your own with 1303")
  })
}

// ## The agreed week

test "the reminder follows Seoul's clock, across midnight" with scenarios, test_tabs {
  play(() => {
    tab = ann_with_two_agreements().open_tab("/")
    expect tab.texts(css(".reminder")) == ["Next, today at 23:00 You keep quiet for 1103"]
    wait(5h + 1m)
    expect becomes_true(1m, () => tab.count(css(".reminder")) == 2)
    expect tab.texts(css(".reminder")) == [
      "Right now, until tomorrow at 01:00 You keep quiet for 1103",
      "Next, Wednesday at 16:00 1303 can make noise",
    ]
  })
}

test "the calendar and its file have both agreements' hours" with scenarios, test_tabs {
  play(() => {
    tab = ann_with_two_agreements().open_tab("/")
    expect tab.count(css(".calendar .fill")) == 10

    // Each row of the calendar has eight elements, and the first row has the days' names.
    for (row, column, title) in [
      (23, 1, "Monday 23:00: You keep quiet for 1103"),
      (16, 3, "Wednesday 16:00: 1303 can make noise"),
      (10, 6, "Saturday 10:00: 1103 keeps quiet for you"),
      (8, 7, "Sunday 08:00: 1303 keeps quiet for you"),
    ] {
      cell = css(".calendar > :nth-child({(row + 1) * 8 + column + 1}) .fill")
      expect tab.attribute(cell, "title") == title
    }

    expect tab.count(css(".calendar > :nth-child({19 * 8 + 2}).now")) == 1
    expect tab.texts(css(".legend li:has(.up)"))
      == ["1303 keeps quiet for you", "1303 can make noise"]

    tab.click("Add to your calendar")
    file = tab.downloads()[0].text()
    expect file.lines().count(line => line.starts_with("BEGIN:VEVENT")) == 5
    expect file.contains(
      "DTSTART:20270306T230000Z\r\nDURATION:PT3H\r\nRRULE:FREQ=WEEKLY\r\nSUMMARY:1303 keeps quiet"
    )
  })
}

test "a household is warned, and nobody else, when its two neighbors' hours conflict"
    with scenarios, test_tabs {
  play(() => {
    ((bo, ann), cy) = (bo_and_ann_agreed(:sunday_trade), moved_in("cy", 1403))
    set_marks(bo, pianists().adding(:can_keep_quiet, hours_on([:wednesday], 17, 18)))
    set_marks(cy, Marks {
      need_quiet: hours_on([:wednesday], 17, 19),
      noise_is_fine: hours_on([:friday], 9, 10),
    })

    tab = bo.open_tab("/")
    expect tab.texts(css(".caution"))
      == ["You'd keep quiet in practice hours that you have from 1203: Wednesday 17:00–18:00."]
    expect cy.open_tab("/").count(css(".caution")) == 0

    tab.click("Accept with 1403")
    accepts(cy, 1303)
    tab.visit("/propose/1203")
    expect tab.texts(css(".caution")) == [
      "You've promised 1403 quiet in some of your practice hours: Wednesday 17:00–18:00.",
      "1403 needs quiet in some of your practice hours: Wednesday 18:00–19:00.",
    ]

    set_marks(ann, Marks {})
    expect ann.open_tab("/").has_text(css(".caution"), "Your hours no longer offer all of this.")
  })
}

test "a household that accepts two conflicting trades before either neighbor has is warned"
    with scenarios, test_tabs {
  play(() => {
    ((bo, ann), cy) = (bo_and_ann(:sunday_trade), moved_in("cy", 1403))
    set_marks(bo, pianists().adding(:can_keep_quiet, hours_on([:wednesday], 17, 18)))
    set_marks(cy, Marks {
      need_quiet: hours_on([:wednesday], 17, 18),
      noise_is_fine: hours_on([:friday], 9, 10),
    })

    proposes(bo, 1203, sunday_for(:wednesday))
    tab = bo.open_tab("/")
    expect tab.texts(css(".above .caution"))
      == ["You'd keep quiet in practice hours that you've asked 1203 for: Wednesday 17:00–18:00."]

    tab.click("Accept with 1403")
    expect tab.texts(css(".below .caution"))
      == ["You've offered 1403 quiet in some of your practice hours: Wednesday 17:00–18:00."]

    accepts(ann, 1303)
    accepts(cy, 1303)
    expect becomes_true(5s, () => tab.count(css(".agreement")) == 2)
    expect tab.texts(css(".caution"))
      == ["You've promised 1403 quiet in some of your practice hours: Wednesday 17:00–18:00."]
  })
}

test "the history lists each step, newest first" with scenarios, test_tabs {
  play(() => {
    (bo, ann) = bo_and_ann_agreed(:sunday_trade)
    proposes(bo, 1203, Terms {})
    declines(ann, 1303)
    tab = ann.open_tab("/")
    tab.click("History with 1303")
    expect tab.texts(css(".entry summary b")) == [
      "You declined",
      "1303 proposed an end",
      "You accepted, and it took effect",
      "1303 accepted a suggestion",
    ]

    tab.click(css(".entry:last-of-type summary"))
    expect tab.texts(css(".entry:last-of-type .gets b")) == ["Sunday 08:00–11:00"]
  })
}

// ## Proposing

test "a household picks other hours, and can't send them until both sides are even"
    with scenarios, test_tabs {
  play(() => {
    (bo, ann) = bo_and_ann(:sunday_trade)
    tab = bo.open_tab("/")
    tab.click("Choose other hours with 1203")
    expect tab.texts(css(".brush .count")) == ["0 hours", "3 hours", "3 hours", "0 hours"]
    tab.click("Practice you get")
    tab.click("Thursday 18:00")
    expect tab.has_text(css(".balance"), "You get 4 hours and give 3.")
    expect tab.is_disabled("Send to 1203") and tab.is_disabled("Friday 18:00")

    tab.click("Quiet you give")
    expect tab.count(css(".offered")) == 9
    tab.click("Sunday 11:00")
    expect tab.is_visible("An even trade: 4 hours each.")
    tab.type("A note, if you like", "There's a recital soon.")
    tab.click("Send to 1203")

    received = looks_at(ann, 1303)
    expect tab.address() == "/" and received.note == "There's a recital soon."
    expect received.situation.open == Terms {
      for_upstairs: Share {
        practice: hours_on([:wednesday], 16, 19).union(hours_on([:thursday], 18, 19)),
      },
      for_downstairs: Share { quiet: hours_on([:sunday], 8, 12) },
    }
  })
}

test "the household downstairs sees stars where it needs quiet, and sends a shorter trade"
    with scenarios, test_tabs {
  play(() => {
    (bo, ann) = bo_and_ann(:sunday_trade)
    tab = ann.open_tab("/propose/1303")
    tab.click("Sunday 10:00")
    expect tab.count(css(".offered svg")) == 1
    expect tab.count(css("[aria-label='Sunday 10:00'] .offered svg")) == 1
    tab.click("Practice you give")
    tab.click("Wednesday 18:00")
    tab.click("Send to 1303")
    expect looks_at(bo, 1203).situation.open == Terms {
      for_upstairs: Share { practice: hours_on([:wednesday], 16, 18) },
      for_downstairs: Share { quiet: hours_on([:sunday], 8, 10) },
    }
  })
}

test "an hour that's chosen for practice can't be chosen for quiet too" with scenarios, test_tabs {
  play(() => {
    (bo, _) = bo_and_ann_agreed(:sunday_trade)
    set_marks(bo, pianists().adding(:can_keep_quiet, hours_on([:wednesday], 15, 17)))
    tab = bo.open_tab("/propose/1203")
    tab.click("Quiet you give")
    expect tab.is_enabled("Wednesday 15:00") and tab.is_disabled("Wednesday 16:00")
  })
}

test "a revision starts without the hours that are no longer offered" with scenarios, test_tabs {
  play(() => {
    (bo, ann) = bo_and_ann_agreed(:sunday_trade)
    set_marks(bo, pianists().removing(:can_keep_quiet, hours_on([:sunday], 10, 12)))
    tab = ann.open_tab("/")
    tab.click("Propose a change with 1303")
    expect tab.is_visible("Some hours are no longer offered, so they've been left out.")
    expect tab.has_text(css(".balance"), "You get 2 hours and give 3.")
  })
}

test "one household proposes an end, and the other accepts it" with scenarios, test_tabs {
  play(() => {
    (bo, ann) = bo_and_ann_agreed(:sunday_trade)
    upper = bo.open_tab("/propose/1203")
    upper.click("Propose ending it")
    upper.click("Propose it")
    lower = ann.open_tab("/")
    expect lower.is_visible("A proposal to end your agreement") and not agreed(bo, 1203).is_empty()
    lower.click("Accept with 1303")
    expect lower.count(css(".agreement")) == 0 and agreed(bo, 1203).is_empty()
    lower.visit("/propose/1204")
    expect lower.is_visible("There's no household in 1204 that's directly above or below you.")
  })
}

test "terms that the neighbor has accepted are offered to accept, and not to send"
    with scenarios, test_tabs {
  play(() => {
    (bo, ann) = bo_and_ann(:sunday_trade)
    accepts(bo, 1203)
    tab = ann.open_tab("/")
    tab.click("Choose other hours with 1303")
    expect not tab.has_text(css("main"), "Nothing changes until 1303 accepts.")
    expect tab.is_visible("1303 has accepted these hours, so they take effect as soon as you do.")
    tab.click("Accept")
    expect tab.is_visible("You've accepted.") and agreed(bo, 1203) == sunday_for(:wednesday)
  })
}

// What's open when Ann comes to the screen, and what she does there.
type Waiting = nothing | her_terms | his_terms | his_end
type Press = same_hours | fewer_hours | ending

test "the propose screen says beforehand whether a press will change the agreement"
    with scenarios, test_tabs {
  set_time_limit(2m)
  (has_agreement, waiting, press) = (each(true, false), each(Waiting.all), each(Press.all))
  if not has_agreement and (waiting is :his_end or press is :ending) { return }
  play(() => {
    (bo, ann) = if has_agreement {
      bo_and_ann_agreed(:sunday_trade)
    } else {
      bo_and_ann(:sunday_trade)
    }

    match waiting {
      :nothing => {}
      :her_terms => proposes(ann, 1303, sunday_for(:thursday))
      :his_terms => proposes(bo, 1203, sunday_for(:thursday))
      :his_end => proposes(bo, 1203, Terms {})
    }

    (tab, before) = (ann.open_tab("/propose/1303"), agreed(ann, 1303))
    if press is :fewer_hours {
      tab.click("Sunday 10:00")
      tab.click("Practice you give")
      tab.click(css(".hour[aria-pressed=true][aria-label$='18:00']"))
    }

    if press is :ending { tab.click(css("main > header button")) }
    (place, button) = if press is :ending {
      ("dialog.confirm", "dialog.confirm button.primary")
    } else {
      ("main", ".finish button.primary")
    }

    says_it_waits = tab.has_text(css(place), "until 1303 accepts")
    says_accept = tab.has_text(css(button), "Accept")
    tab.click(css(button))
    is_changed = agreed(ann, 1303) != before
    expect says_it_waits != is_changed and says_accept == is_changed
  })
}
