// The screen for proposing. Its note is tested in notes.tests, and its draft in drafts.tests.
import test_tabs { css }
import server/scenarios
import ../share/terms { Share, Terms }
import ../share/week { hours_on }
import ./helpers/casts { bo_and_ann, bo_and_ann_agreed }
import ./helpers/sample_hours { pianists, sunday_for }
import ./helpers/trading { accepts, agreed, looks_at, proposes, set_marks }
import ./main { play }

test "a household picks other hours, and can't send them until both sides are even"
    with scenarios, test_tabs {
  play(() => {
    (bo, ann) = bo_and_ann(:sunday_trade)
    tab = bo.open_tab("/")
    tab.click("Choose other hours with 1203")
    expect tab.texts(css(".brush .count")) == ["0 hours", "3 hours", "3 hours", "0 hours"]
    tab.click("Practice you get")
    tab.click("Thursday 18:00")
    expect tab.has_text(css(".balance"), "You get 4 hours and give 3.")
    expect tab.is_disabled("Send to 1203") and tab.is_disabled("Friday 18:00")

    tab.click("Quiet you give")
    expect tab.count(css(".offered")) == 9
    tab.click("Sunday 11:00")
    expect tab.is_visible("An even trade: 4 hours each.")
    tab.type("A note, if you like", "There's a recital soon.")
    tab.click("Send to 1203")

    received = looks_at(ann, 1303)
    expect tab.address() == "/" and received.note == "There's a recital soon."
    expect received.situation.open == Terms {
      for_upstairs: Share {
        practice: hours_on([:wednesday], 16, 19).union(hours_on([:thursday], 18, 19)),
      },
      for_downstairs: Share { quiet: hours_on([:sunday], 8, 12) },
    }
  })
}

test "the household downstairs sees stars where it needs quiet, and sends a shorter trade"
    with scenarios, test_tabs {
  play(() => {
    (bo, ann) = bo_and_ann(:sunday_trade)
    tab = ann.open_tab("/propose/1303")
    tab.click("Sunday 10:00")
    expect tab.count(css(".offered svg")) == 1
    expect tab.count(css("[aria-label='Sunday 10:00'] .offered svg")) == 1
    tab.click("Practice you give")
    tab.click("Wednesday 18:00")
    tab.click("Send to 1303")
    expect looks_at(bo, 1203).situation.open == Terms {
      for_upstairs: Share { practice: hours_on([:wednesday], 16, 18) },
      for_downstairs: Share { quiet: hours_on([:sunday], 8, 10) },
    }
  })
}

test "an hour that's chosen for practice can't be chosen for quiet too" with scenarios, test_tabs {
  play(() => {
    (bo, _) = bo_and_ann_agreed(:sunday_trade)
    set_marks(bo, pianists().adding(:can_keep_quiet, hours_on([:wednesday], 15, 17)))
    tab = bo.open_tab("/propose/1203")
    tab.click("Quiet you give")
    expect tab.is_enabled("Wednesday 15:00") and tab.is_disabled("Wednesday 16:00")
  })
}

test "a revision starts without the hours that are no longer offered" with scenarios, test_tabs {
  play(() => {
    (bo, ann) = bo_and_ann_agreed(:sunday_trade)
    set_marks(bo, pianists().removing(:can_keep_quiet, hours_on([:sunday], 10, 12)))
    tab = ann.open_tab("/")
    tab.click("Propose a change with 1303")
    expect tab.is_visible("Some hours are no longer offered, so they've been left out.")
    expect tab.has_text(css(".balance"), "You get 2 hours and give 3.")
  })
}

test "one household proposes an end, and the other accepts it" with scenarios, test_tabs {
  play(() => {
    (bo, ann) = bo_and_ann_agreed(:sunday_trade)
    upper = bo.open_tab("/propose/1203")
    upper.click("Propose ending it")
    upper.click("Propose it")
    lower = ann.open_tab("/")
    expect lower.is_visible("A proposal to end your agreement") and not agreed(bo, 1203).is_empty()
    lower.click("Accept with 1303")
    expect lower.count(css(".agreement")) == 0 and agreed(bo, 1203).is_empty()
    lower.visit("/propose/1204")
    expect lower.is_visible("There's no household in 1204 that's directly above or below you.")
  })
}

test "terms that the neighbor has accepted are offered to accept, and not to send"
    with scenarios, test_tabs {
  play(() => {
    (bo, ann) = bo_and_ann(:sunday_trade)
    accepts(bo, 1203)
    tab = ann.open_tab("/")
    tab.click("Choose other hours with 1303")
    expect not tab.has_text(css("main"), "Nothing changes until 1303 accepts.")
    expect tab.is_visible("1303 has accepted these hours, so they take effect as soon as you do.")
    tab.click("Accept")
    expect tab.is_visible("You've accepted.") and agreed(bo, 1203) == sunday_for(:wednesday)
  })
}

// What's open when Ann comes to the screen, and what she does there.
type Waiting = nothing | her_terms | his_terms | his_end
type Press = same_hours | fewer_hours | ending

test "the propose screen says beforehand whether a press will change the agreement"
    with scenarios, test_tabs {
  set_time_limit(2m)
  (has_agreement, waiting, press) = (each(true, false), each(Waiting.all), each(Press.all))
  if not has_agreement and (waiting is :his_end or press is :ending) { return }
  play(() => {
    (bo, ann) = if has_agreement {
      bo_and_ann_agreed(:sunday_trade)
    } else {
      bo_and_ann(:sunday_trade)
    }

    match waiting {
      :nothing => {}
      :her_terms => proposes(ann, 1303, sunday_for(:thursday))
      :his_terms => proposes(bo, 1203, sunday_for(:thursday))
      :his_end => proposes(bo, 1203, Terms {})
    }

    (tab, before) = (ann.open_tab("/propose/1303"), agreed(ann, 1303))
    if press is :fewer_hours {
      tab.click("Sunday 10:00")
      tab.click("Practice you give")
      tab.click(css(".hour[aria-pressed=true][aria-label$='18:00']"))
    }

    if press is :ending { tab.click(css("main > header button")) }
    (place, button) = if press is :ending {
      ("dialog.confirm", "dialog.confirm button.primary")
    } else {
      ("main", ".finish button.primary")
    }

    says_it_waits = tab.has_text(css(place), "until 1303 accepts")
    says_accept = tab.has_text(css(button), "Accept")
    tab.click(css(button))
    is_changed = agreed(ann, 1303) != before
    expect says_it_waits != is_changed and says_accept == is_changed
  })
}
