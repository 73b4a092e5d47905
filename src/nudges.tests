import server/scenarios { checkpoint, last_as_reply, set_peer, wait }
import ../share/week { hours_on }
import ./helpers/accounts { mails_to }
import ./helpers/casts { bo_and_ann }
import ./helpers/moving { housemate, move_away, moved_in }
import ./helpers/sample_hours { pianists, sleepers, sunday_for }
import ./helpers/trading { accepts, declines, proposes, set_marks }
import ./main { play }

test "each member of the other household is mailed, with no unit or hours" with scenarios {
  play(() => {
    (bo, ann) = bo_and_ann(:sunday_trade)
    _ = housemate("cy", ann)
    since = checkpoint()
    accepts(bo, 1203)
    expect mails_to("ann", since) == 1 and mails_to("cy", since) == 1 and mails_to("bo", since) == 0
    expect last_as_reply(since.outgoing_calls("MAIL ann@example.com")).body.words().list().join(" ")
      == "A neighbor has something for your household to see. https://app.example"
    accepts(ann, 1303)
    expect mails_to("bo", since) == 1
  })
}

test "a household that keeps proposing doesn't flood its neighbor" with scenarios {
  play(() => {
    (bo, ann) = bo_and_ann(:sunday_trade)
    since = checkpoint()
    for _ in 0..3 {
      proposes(bo, 1203, sunday_for(:thursday))
      declines(bo, 1203)
      expect mails_to("ann", since) == 1
    }

    wait(25h)
    proposes(bo, 1203, sunday_for(:thursday))
    expect mails_to("ann", since) == 2
    declines(ann, 1303)
    proposes(bo, 1203, sunday_for(:wednesday))
    expect mails_to("ann", since) == 3
  })
}

test "a revision isn't mailed within a day of the mail about the agreement" with scenarios {
  play(() => {
    (bo, ann) = bo_and_ann(:sunday_trade)
    accepts(ann, 1303)
    since = checkpoint()
    accepts(bo, 1203)
    expect mails_to("ann", since) == 1
    proposes(bo, 1203, sunday_for(:thursday))
    expect mails_to("ann", since) == 1
  })
}

test "the day is counted from the last mail, and not from the last proposal" with scenarios {
  play(() => {
    ((bo, _), since) = (bo_and_ann(:sunday_trade), checkpoint())
    for expected in [1, 1, 2] {
      proposes(bo, 1203, sunday_for(:thursday))
      expect mails_to("ann", since) == expected
      wait(13h)
    }
  })
}

test "a change of hours that makes a proposal lapse isn't an answer" with scenarios {
  play(() => {
    ((bo, ann), since) = (bo_and_ann(:sunday_trade), checkpoint())
    proposes(bo, 1203, sunday_for(:thursday))
    expect mails_to("ann", since) == 1
    set_marks(ann, sleepers().removing(:noise_is_fine, hours_on([:thursday], 0, 24)))
    proposes(bo, 1203, sunday_for(:wednesday))
    expect mails_to("ann", since) == 1
  })
}

test "a household is mailed when a move ends its agreement, even within a day of its last mail"
    with scenarios {
  play(() => {
    (bo, ann) = bo_and_ann(:sunday_trade)
    (_, gus) = (housemate("fay", bo), moved_in("gus", 1103))
    set_marks(gus, pianists())
    accepts(gus, 1203)
    accepts(bo, 1203)
    since = checkpoint()
    accepts(ann, 1303)
    wait(1h)
    expect mails_to("bo", since) == 1 and mails_to("fay", since) == 1

    move_away("ann")
    expect mails_to("bo", since) == 2 and mails_to("fay", since) == 2
    expect mails_to("gus", since) == 0
    mails = since.outgoing_calls("MAIL bo@example.com")
    expect last_as_reply(mails).body == last_as_reply(mails[..1]).body
  })
}

test "a move is mailed even while the relay has yet to confirm the mail before it" with scenarios {
  play(() => {
    (bo, ann) = bo_and_ann(:sunday_trade)
    accepts(bo, 1203)
    wait(10s)
    since = checkpoint()
    set_peer("smtp", :slow(5s))
    accepts(ann, 1303)
    wait(1s)
    move_away("ann")
    wait(2m)
    expect mails_to("bo", since) == 2
  })
}
