import tasks
import server/scenarios { kill, start }
import ../share/marks { Marks }
import ../share/terms { Share }
import ../share/week { hours_on }
import ./helpers/accounts { signed_in }
import ./helpers/casts { bo_and_ann, bo_and_ann_agreed }
import ./helpers/moving { housemate, move_away, moved_in }
import ./helpers/sample_hours { pianists, sleepers, sunday_for }
import ./helpers/trading { accepts, agreed, declines, looks_at, open, proposes, sees, set_marks }
import ./main { play }
import ./neighbors

test "a suggestion becomes an agreement once both households accept" with scenarios {
  play(() => {
    (bo, ann) = bo_and_ann(:sunday_trade)
    expect open(bo, 1203) == sunday_for(:wednesday) and open(ann, 1303) == sunday_for(:wednesday)
    accepts(bo, 1203)
    expect looks_at(bo, 1203).awaiting is :them and looks_at(ann, 1303).awaiting is :us
    expect agreed(bo, 1203).is_empty()
    kill()
    start([])
    accepts(ann, 1303)
    expect agreed(bo, 1203) == sunday_for(:wednesday) and open(bo, 1203) is none
    expect ann.send(Server.trades.decline(sees(ann, 1303))) fails e
      and e.message == "There's no proposal to answer."
  })
}

test "two members of one household don't count as both households" with scenarios {
  play(() => {
    (bo, ann) = bo_and_ann(:sunday_trade)
    accepts(bo, 1203)
    accepts(bo, 1203)
    accepts(housemate("cy", bo), 1203)
    expect agreed(ann, 1303).is_empty()
  })
}

test "declining or withdrawing brings the next suggestion, to both households" with scenarios {
  play(() => {
    (bo, ann) = bo_and_ann(:sunday_trade)
    accepts(bo, 1203)
    as_it_was = sees(ann, 1303)
    if each(true, false) { declines(ann, 1303) } else { declines(bo, 1203) }
    expect open(bo, 1203) == sunday_for(:thursday) and looks_at(bo, 1203).awaiting is :both
    expect ann.send(Server.trades.accept(as_it_was)) fails e and e.message.contains("has changed")
    expect agreed(ann, 1303).is_empty()
  })
}

test "a trade that's just been declined again isn't suggested, however long ago the first time was"
    with scenarios {
  play(() => {
    (bo, ann) = bo_and_ann(:sunday_trade)
    for terms in [sunday_for(:wednesday)] + one_hour_trades()[..53] {
      proposes(bo, 1203, terms)
      declines(ann, 1303)
    }

    for terms in [sunday_for(:wednesday), one_hour_trades()[53]] {
      proposes(bo, 1203, terms)
      declines(ann, 1303)
    }

    expect open(ann, 1303) == sunday_for(:thursday)
  })
}

fn one_hour_trades() -> List<Terms> {
  pianists().can_keep_quiet.keys().flat_map(quiet => {
    sleepers().noise_is_fine.keys().map(practice => Terms {
      for_upstairs: Share { practice: Set.of([practice]) },
      for_downstairs: Share { quiet: Set.of([quiet]) },
    })
  })
}

test "two households who accept at the same moment reach an agreement" with scenarios {
  play(() => {
    (bo, ann) = bo_and_ann(:sunday_trade)
    presses = [(copy bo, sees(bo, 1203)), (copy ann, sees(ann, 1303))]
    simulate(only: [], () => {
      _ = tasks.map_index(2, i => presses[i].0.send(Server.trades.accept(presses[i].1)))
    })

    expect agreed(bo, 1203) == sunday_for(:wednesday)
  })
}

test "of an acceptance and a withdrawal that cross, exactly one counts" with scenarios {
  play(() => {
    (bo, ann) = bo_and_ann(:sunday_trade)
    accepts(bo, 1203)
    presses = [
      (copy ann, Server.trades.accept(sees(ann, 1303))),
      (copy bo, Server.trades.decline(sees(bo, 1203))),
    ]
    worked = simulate(only: [], () => {
      tasks.map_index(2, i => presses[i].0.post_call(presses[i].1).status() == 200)
    })

    expect worked[0] != worked[1] and agreed(bo, 1203).is_empty() == worked[1]
  })
}

test "an acceptance is saved once, even if the server crashes or its disk fails" with scenarios {
  play(() => {
    (bo, ann) = bo_and_ann(:sunday_trade)
    accepts(bo, 1203)
    (same_call, seen) = (ann.with_header("idempotency-key", "yes"), sees(ann, 1303))
    _ = simulate(() => same_call.post_call(Server.trades.accept(seen)))
    same_call.send(Server.trades.accept(seen))
    expect agreed(bo, 1203) == sunday_for(:wednesday) and open(bo, 1203) is none
  })
}

test "a proposal lapses once either household stops offering one of its hours" with scenarios {
  play(() => {
    (bo, ann) = bo_and_ann(:sunday_trade)
    accepts(bo, 1203)
    as_it_was = sees(ann, 1303)
    set_marks(bo, pianists().removing(:can_keep_quiet, hours_on([:saturday], 0, 24)))
    expect looks_at(ann, 1303).awaiting is :us

    if each(true, false) {
      set_marks(bo, pianists().removing(:can_keep_quiet, hours_on([:sunday], 10, 11)))
    } else {
      set_marks(ann, sleepers().removing(:noise_is_fine, hours_on([:wednesday], 18, 19)))
    }

    expect looks_at(ann, 1303).awaiting is :both
    expect ann.send(Server.trades.accept(as_it_was)) fails e and e.message.contains("has changed")
  })
}

test "an agreement outlasts a change of hours, but not a move" with scenarios {
  play(() => {
    (bo, ann) = bo_and_ann_agreed(:sunday_trade)
    set_marks(bo, Marks {})
    expect agreed(ann, 1303) == sunday_for(:wednesday)

    (leaver, unit, other_unit, stayer) = if each(true, false) {
      ("bo", 1303, 1203, ann)
    } else {
      ("ann", 1203, 1303, bo)
    }

    move_away(leaver)
    expect looks_at(signed_in(leaver), other_unit) fails e and e.kind is :forbidden
    expect looks_at(stayer, unit) fails e and e.kind is :not_found
    expect agreed(moved_in("cy", unit), other_unit).is_empty() and agreed(stayer, unit).is_empty()
  })
}

test "a household that's beside, diagonal or two floors away can't see or answer" with scenarios {
  play(() => {
    (bo, _) = bo_and_ann(:sunday_trade)
    seen = sees(bo, 1203)
    for i, unit in [1202, 1304, 1403, 1003] {
      stranger = moved_in("stranger{i}", unit)
      expect looks_at(stranger, 1203) fails e and e.kind is :not_found
      expect stranger.send(Server.trades.accept(seen)) fails e and e.kind is :not_found
      expect stranger.send(Server.neighbors.history(1203)) fails e and e.kind is :not_found
      expect stranger.send(Server.trades.propose(seen, sunday_for(:thursday), "")) fails e
        and e.kind is :not_found
      expect stranger.send(Server.trades.decline(seen)) fails e and e.kind is :not_found
    }

    expect signed_in("admin").send(Server.trades.accept(seen)) fails e and e.kind is :forbidden
  })
}

// ## Proposing and revising

test "a revision, or an end, takes effect only when the other household accepts" with scenarios {
  play(() => {
    (bo, ann) = bo_and_ann_agreed(:sunday_trade)
    revised = each(sunday_for(:thursday), Terms {})
    proposes(bo, 1203, revised)
    proposes(bo, 1203, revised)
    expect agreed(ann, 1303) == sunday_for(:wednesday)
    declines(ann, 1303)
    expect agreed(ann, 1303) == sunday_for(:wednesday) and open(ann, 1303) is none
    proposes(bo, 1203, revised)
    accepts(ann, 1303)
    expect agreed(bo, 1203) == revised and open(bo, 1203) != sunday_for(:wednesday)
  })
}

test "an acceptance doesn't carry over to terms that have replaced it" with scenarios {
  play(() => {
    (bo, ann) = bo_and_ann(:sunday_trade)
    accepts(bo, 1203)
    as_it_was = sees(bo, 1203)
    proposes(ann, 1303, sunday_for(:thursday))
    expect agreed(bo, 1203).is_empty() and looks_at(bo, 1203).awaiting is :us
    expect bo.send(Server.trades.accept(as_it_was)) fails e and e.message.contains("has changed")
    expect bo.send(Server.trades.propose(as_it_was, sunday_for(:wednesday), "")) fails e
      and e.message.contains("has changed")
  })
}

test "a proposal is refused if it's unequal, not offered, or changes nothing" with scenarios {
  play(() => {
    (bo, ann) = bo_and_ann(:sunday_trade)
    expect proposes(bo, 1203, Terms {}) fails e and e.message == "Choose some hours first."
    expect proposes(bo, 1203, sunday_for(:friday)) fails e and e.message.contains("has offered")

    // Hour 88 is Thursday at 16:00. Terms can't be unequal, so this edits the request.
    call = Server.trades.propose(sees(bo, 1203), sunday_for(:thursday), "")
    expect bo.post(call.path, call.body.replace("[88,", each("[87,88,", "["))).status() == 400
    expect bo.post(call.path, call.body).status() == 200

    accepts(ann, 1303)
    expect proposes(ann, 1303, sunday_for(:thursday)) fails e
      and e.message.contains("already agreed")
  })
}

test "the history tells each household who did what" with scenarios {
  play(() => {
    (bo, ann) = bo_and_ann(:sunday_trade)
    declines(ann, 1303)
    accepts(bo, 1203)
    declines(bo, 1203)
    proposes(bo, 1203, sunday_for(:wednesday), "Please?")
    accepts(ann, 1303)
    proposes(bo, 1203, sunday_for(:thursday))
    set_marks(ann, Marks {})

    history = ann.send(Server.neighbors.history(1303))
    expect history.map(it => it.step)
      == [:lapsed, :proposed, :agreed, :proposed, :withdrew, :accepted, :declined]
    expect history.map(it => it.is_ours) == [true, false, true, false, false, false, true]
    expect history[3].note == "Please?"
  })
}
