// Bo in 1303 wishes to practice, and Ann is below him in 1203.
import tasks
import test_tabs { BrowserTab, becomes_true, css }
import server/scenarios { TestClient, checkpoint, kill, start, wait }
import ../share/marks { Marks }
import ../share/week { hours_on }
import ./helpers/accounts { mails_to, signed_in }
import ./helpers/casts { bo_and_ann, bo_and_ann_agreed, gus_above }
import ./helpers/moving { housemate, move_away, moved_in }
import ./helpers/sample_hours { anns_hours, bos_hours, practice_for_quiet, small_trade, their_plan }
import ./helpers/trading {
  accepts, agreed, all_shown_of_bo, declines, headlines, looks_at, open, proposes, sees, sees_undo,
  set_marks, undoable_with, undoes,
}
import ./main { play }
import ./neighbors { Awaiting }
import ./office
import ./talks { Note }
import ./trades

fn on_the_table(member: TestClient, unit: Unit) -> (Terms?, Awaiting, Note) {
  shown = looks_at(member, unit)
  (shown.situation.open, shown.awaiting, shown.note)
}

// The newest comes first.
fn steps(member: TestClient, unit: Unit) -> List<Step> {
  member.send(Server.neighbors.history(unit)).map(it => it.step)
}

// Expects there to be no button, and one that's still shown to be refused and to change nothing.
fn is_refused(member: TestClient, seen: Seen<Undoable>, reason: Str) {
  unit = seen.value.neighbor
  before = (looks_at(member, unit), steps(member, unit))
  expect undoable_with(member, unit) is none
  expect member.send(Server.undo.take_back(seen)) fails e and e.message.contains(reason)
  expect (looks_at(member, unit), steps(member, unit)) == before
}

test "only the newest of two declines is undone, and only once" with scenarios {
  play(() => {
    (_, ann) = bo_and_ann(:practice_plan)
    declines(ann, 1303)
    first = sees_undo(ann, 1303)
    saturday = practice_for_quiet(hours_on([:monday], 16, 18), hours_on([:saturday], 8, 10))
    expect open(ann, 1303) == saturday
    declines(ann, 1303)
    expect ann.send(Server.undo.take_back(first)) fails e and e.message.contains("a newer step")

    second = sees_undo(ann, 1303)
    undoes(ann, 1303)
    expect open(ann, 1303) == saturday
    for seen in [first, second] { is_refused(ann, seen, "already undone") }
  })
}

test "a withdrawn proposal is open again with its note, and can be accepted" with scenarios {
  play(() => {
    (bo, ann) = bo_and_ann(:practice_plan)
    proposes(bo, 1203, small_trade(), "Just scales")
    declines(bo, 1203)
    undoes(bo, 1203)
    expect on_the_table(ann, 1303) == (some(small_trade()), Awaiting.us, "Just scales")
    accepts(ann, 1303)
    expect agreed(bo, 1203) == small_trade()
  })
}

test "a neighbor's proposal waits for us again, after we decline it or propose another"
    with scenarios {
  play(() => {
    (bo, ann) = bo_and_ann(:practice_plan)
    proposes(bo, 1203, small_trade(), "Just scales")
    if each(true, false) { declines(ann, 1303) } else { proposes(ann, 1303, their_plan(), "All?") }
    undoes(ann, 1303)
    expect on_the_table(ann, 1303) == (some(small_trade()), Awaiting.us, "Just scales")
  })
}

test "a revision comes back when the proposal that replaced it is undone" with scenarios {
  play(() => {
    (bo, ann) = bo_and_ann_agreed(:practice_plan)
    wait(24h)
    proposes(bo, 1203, small_trade(), "Just scales")
    proposes(bo, 1203, Terms {})
    undoes(bo, 1203)
    expect on_the_table(ann, 1303) == (some(small_trade()), Awaiting.us, "Just scales")
    expect agreed(ann, 1303) == their_plan()
  })
}

test "terms that an earlier step passed over stay passed over" with scenarios {
  play(() => {
    (bo, ann) = bo_and_ann(:practice_plan)
    declines(ann, 1303)
    next = open(ann, 1303)
    proposes(bo, 1203, their_plan())
    declines(ann, 1303)
    undoes(ann, 1303)

    // A lapse clears the table, and passes nothing over.
    set_marks(ann, Marks {})
    set_marks(ann, anns_hours())
    expect open(ann, 1303) == next
  })
}

test "an acceptance that makes, revises or ends an agreement can't be undone" with scenarios {
  play(() => {
    (bo, ann) = bo_and_ann(:practice_plan)
    is_by_proposing = each(true, false)
    for terms in [their_plan(), small_trade(), Terms {}] {
      proposes(bo, 1203, terms)
      his = sees_undo(bo, 1203)
      if is_by_proposing { proposes(ann, 1303, terms) } else { accepts(ann, 1303) }
      at = ann.send(Server.neighbors.history(1303))[0].at
      hers = Seen.of(Undoable { neighbor: 1303, at, step: :agreed, terms })
      is_refused(ann, hers, "both households have accepted")
      is_refused(bo, his, "both households have accepted")
      expect agreed(bo, 1203) == terms
    }
  })
}

test "an undo doesn't reopen a proposal while one of its hours isn't offered" with scenarios {
  play(() => {
    (bo, ann) = bo_and_ann(:practice_plan)
    proposes(bo, 1203, small_trade())
    declines(ann, 1303)
    seen = sees_undo(ann, 1303)
    (member, marks) = each((copy bo, bos_hours()), (copy ann, anns_hours()))
    set_marks(member, Marks {})
    is_refused(ann, seen, "no longer offered")
    set_marks(member, marks)
    undoes(ann, 1303)
    expect open(ann, 1303) == small_trade()
  })
}

test "a lapse takes Undo away, and any other change of hours leaves it" with scenarios {
  play(() => {
    (bo, ann) = bo_and_ann(:practice_plan)
    accepts(ann, 1303)
    seen = sees_undo(ann, 1303)
    set_marks(bo, Marks { ..bos_hours(), daily_number: 1 })
    expect undoable_with(ann, 1303) == seen.value
    set_marks(each(copy bo, copy ann), Marks {})
    is_refused(ann, seen, "has lapsed")
    expect undoable_with(bo, 1203) is none
  })
}

test "a move takes Undo away, and the next household has none" with scenarios {
  play(() => {
    (bo, ann) = bo_and_ann(:practice_plan)
    declines(ann, 1303)
    seen = sees_undo(ann, 1303)
    is_ann_leaving = each(true, false)
    move_away(if is_ann_leaving { "ann" } else { "bo" })
    expect ann.send(Server.undo.available()).is_empty()
    expect ann.send(Server.undo.take_back(seen)) fails e and e.message.contains("household")

    next = moved_in("cy", if is_ann_leaving { 1203 } else { 1303 })
    is_refused(if is_ann_leaving { next } else { ann }, seen, "nothing to undo")
    expect bo.send(Server.undo.available()).is_empty()
  })
}

test "nobody outside the household can undo its step" with scenarios {
  play(() => {
    (_, ann) = bo_and_ann(:practice_plan)
    declines(ann, 1303)
    seen = sees_undo(ann, 1303)
    for outsider in [moved_in("gus", 1403), moved_in("di", 1203), signed_in("admin")] {
      expect outsider.send(Server.undo.available()).is_empty()
      expect outsider.post_call(Server.undo.take_back(seen)).status() != 200
    }

    expect steps(ann, 1303) == [:declined]
  })
}

test "accepting and undoing over and over mails the neighbor once" with scenarios {
  play(() => {
    ((bo, _), since) = (bo_and_ann(:practice_plan), checkpoint())
    for _ in 0..3 {
      accepts(bo, 1203)
      undoes(bo, 1203)
      expect mails_to("ann", since) == 1 and mails_to("bo", since) == 0
    }
  })
}

test "of an undo and the neighbor's acceptance or a housemate's undo that cross, exactly one counts"
    with scenarios {
  play(() => {
    (bo, ann) = bo_and_ann(:practice_plan)
    cy = housemate("cy", bo)
    proposes(bo, 1203, small_trade())
    (undo, is_housemate) = (Server.undo.take_back(sees_undo(bo, 1203)), each(true, false))
    other = if is_housemate {
      (cy, copy undo)
    } else {
      (copy ann, Server.trades.accept(sees(ann, 1303)))
    }

    presses = [(copy bo, undo), other]
    worked = simulate(only: [], () => {
      tasks.map_index(2, i => presses[i].0.post_call(presses[i].1).status() == 200)
    })

    is_agreed = worked[1] and not is_housemate
    expect worked[0] != worked[1] and agreed(bo, 1203).is_empty() != is_agreed
    expect steps(bo, 1203) == [if is_agreed { Step.agreed } else { Step.undid }, :proposed]
  })
}

test "an undo is saved once, even if the server crashes or its disk fails" with scenarios {
  play(() => {
    (_, ann) = bo_and_ann(:practice_plan)
    declines(ann, 1303)
    (same_call, seen) = (ann.with_header("idempotency-key", "oops"), sees_undo(ann, 1303))
    _ = simulate(() => same_call.post_call(Server.undo.take_back(seen)))
    same_call.send(Server.undo.take_back(seen))
    expect open(ann, 1303) == their_plan() and steps(ann, 1303) == [:undid, :declined]
  })
}

// ## On the first screen

fn offers(tab: BrowserTab) -> List<Text> { tab.texts(css(".undo p")) }

test "a declined plan comes back nine minutes later, with no mail" with scenarios, test_tabs {
  play(() => {
    ((bo, ann), since) = (bo_and_ann(:practice_plan), checkpoint())
    (upper, lower) = (bo.open_tab("/"), ann.open_tab("/"))
    expect offers(lower).is_empty()
    lower.click("Decline with 1303")
    expect offers(lower) == ["You declined a trade of 10 hours each."]
    wait(9m)
    expect offers(upper).is_empty()
    lower.click("Undo with 1303")
    wait(5s)
    for tab in [upper, lower] {
      expect tab.texts(css(".proposal .gets h4")) == ["You get 10 hours"]
      expect tab.is_visible("Neither has answered") and offers(tab).is_empty()
    }

    expect open(bo, 1203) == their_plan()
    expect headlines(bo, 1203) == ["1203 undid that", "1203 declined"]
    expect headlines(ann, 1303) == ["You undid that", "You declined"]
    expect bo.send(Server.neighbors.history(1203)).all(it => it.terms == their_plan())
    expect mails_to("bo", since) == 0 and mails_to("ann", since) == 0
  })
}

test "Undo works straight after a second decline, and isn't offered again"
    with scenarios, test_tabs {
  play(() => {
    tab = bo_and_ann(:practice_plan).1.open_tab("/")
    tab.click("Decline with 1303")
    wait(1s)
    tab.click("Decline with 1303")
    expect offers(tab) == ["You declined a trade of 2 hours each."]
    tab.set_network(
      each(:ok, :lost_request(1), :lost_reply(1), :repeat(5s)),
      only: "/_calls/undo/take_back",
    )
    tab.click("Undo with 1303")
    wait(45s)
    expect tab.texts(css(".proposal b")) == ["Saturday 08:00–10:00", "Monday 16:00–18:00"]
    expect offers(tab).is_empty() and not tab.has_text(css("body"), "already undone")
  })
}

test "a housemate undoes an acceptance after a restart, and the neighbor can't"
    with scenarios, test_tabs {
  play(() => {
    (bo, ann) = bo_and_ann(:practice_plan)
    cy = housemate("cy", ann)
    accepts(ann, 1303)
    expect offers(bo.open_tab("/")).is_empty()
    hers = sees_undo(ann, 1303).value
    is_refused(bo, Seen.of(Undoable { ..hers, neighbor: 1203 }), "1203 has taken the newest step")

    kill()
    start([])
    wait(2m)
    tab = cy.open_tab("/")
    expect offers(tab) == ["You accepted a trade of 10 hours each."]
    tab.click("Undo with 1303")
    expect on_the_table(bo, 1203) == (some(their_plan()), Awaiting.both, "")
    accepts(bo, 1203)
    expect agreed(bo, 1203).is_empty()
    accepts(ann, 1303)
    expect agreed(bo, 1203) == their_plan()
  })
}

test "the first screen says what Undo would take back, and has none for an agreement"
    with scenarios, test_tabs {
  play(() => {
    (bo, ann) = bo_and_ann(:practice_plan)
    proposes(bo, 1203, small_trade())
    expect offers(bo.open_tab("/")) == ["You proposed a trade of 1 hour each."]
    declines(bo, 1203)
    expect offers(bo.open_tab("/")) == ["You withdrew from a trade of 1 hour each."]
    undoes(bo, 1203)
    accepts(ann, 1303)
    expect offers(ann.open_tab("/")).is_empty()

    proposes(bo, 1203, Terms {})
    expect offers(bo.open_tab("/")) == ["You proposed ending your agreement."]
    declines(bo, 1203)
    expect offers(bo.open_tab("/")) == ["You withdrew your proposal to end your agreement."]
    undoes(bo, 1203)
    declines(ann, 1303)
    expect offers(ann.open_tab("/")) == ["You declined to end your agreement."]
  })
}

test "Undo goes from an open screen after 10 minutes" with scenarios, test_tabs {
  play(() => {
    (_, ann) = bo_and_ann(:practice_plan)
    tab = ann.open_tab("/")
    tab.click("Decline with 1303")
    seen = sees_undo(ann, 1303)
    wait(seen.value.at + 10m - 1s - Clock.now())
    expect tab.is_visible("Undo with 1303") and undoable_with(ann, 1303) == seen.value
    wait(1s)
    is_refused(ann, seen, "10 minutes have passed")
    expect becomes_true(2s, () => not tab.is_visible("Undo with 1303"))
    expect tab.texts(css(".proposal .gets h4")) == ["You get 2 hours"]
  })
}

test "an Undo that arrives after the neighbor's step is refused, in words"
    with scenarios, test_tabs {
  play(() => {
    (bo, ann) = bo_and_ann(:practice_plan)
    tab = ann.open_tab("/")
    tab.click("Accept with 1303")
    tab.set_network(:late_request(2s))
    tab.click("Undo with 1303")
    proposes(bo, 1203, small_trade(), "Just scales")
    reason = "That can't be undone, since 1303 has taken the newest step."
    expect becomes_true(9s, () => tab.has_text(css("body"), reason))
    wait(3s)
    expect tab.has_text(css("body"), reason) and offers(tab).is_empty()
    expect on_the_table(ann, 1303) == (some(small_trade()), Awaiting.us, "Just scales")
    expect steps(ann, 1303) == [:proposed, :accepted]
  })
}

test "one save lapses the proposals to both neighbors, and takes away both Undos"
    with scenarios, test_tabs {
  play(() => {
    ((bo, ann), gus) = (bo_and_ann(:practice_plan), gus_above())
    for unit in [1203, 1403] { accepts(bo, unit) }
    expect offers(bo.open_tab("/")).size == 2
    tab = bo.open_tab("/hours")
    tab.click("We could keep quiet")
    tab.click("Monday 22:00")
    tab.click("Save our hours")

    for neighbor in [ann, gus] {
      expect looks_at(neighbor, 1303).awaiting is :both
      expect headlines(neighbor, 1303)[0] == "1303 changed hours, so the proposal lapsed"
    }

    expect offers(bo.open_tab("/")).is_empty()
  })
}

test "each neighbor has its own Undo, which the other and the office don't notice"
    with scenarios, test_tabs {
  play(() => {
    ((bo, ann), gus, admin) = (bo_and_ann(:practice_plan), gus_above(), signed_in("admin"))
    tab = bo.open_tab("/")
    tab.click("Decline with 1203")
    wait(1s)
    tab.click("Decline with 1403")
    expect tab.texts(css(".above .undo p")) == ["You declined a trade of 8 hours each."]
    expect tab.texts(css(".below .undo p")) == ["You declined a trade of 10 hours each."]

    before = (all_shown_of_bo(gus), admin.send(Server.office.directory()))
    tab.click("Undo with 1203")
    expect (all_shown_of_bo(gus), admin.send(Server.office.directory())) == before
    wait(1s)
    tab.click("Undo with 1403")
    for (neighbor, unit) in [(ann, 1203), (gus, 1403)] {
      wait(1s)
      tab.click("Accept with {unit}")
      accepts(neighbor, 1303)
    }

    wait(5s)
    expect tab.texts(css(".untroubled, .untroubled-hours"))
      == ["4 of your 10 practice hours a week are untroubled", "Mon–Thu 16:00–17:00"]
  })
}
