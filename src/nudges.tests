import server/scenarios { Checkpoint, checkpoint, last_as_reply, wait }
import ./main { play }
import ./matching { sunday_for }
import ./office { housemate }
import ./trades { accepts, bo_and_ann, declines, proposes }

// Gives the queue time to run first.
fn mails_to(name: Str, since: Checkpoint) -> Int {
  wait(10s)
  since.outgoing_calls("MAIL {name}@example.com").size
}

test "each member of the other household is mailed, with no unit or hours" with scenarios {
  play(() => {
    (bo, ann) = bo_and_ann()
    _ = housemate("cy", ann)
    since = checkpoint()
    accepts(bo, 1203)
    expect mails_to("ann", since) == 1 and mails_to("cy", since) == 1 and mails_to("bo", since) == 0
    expect last_as_reply(since.outgoing_calls("MAIL ann@example.com")).body.words().list().join(" ")
      == "A neighbor has something for your household to see. https://app.example"
    accepts(ann, 1303)
    expect mails_to("bo", since) == 1
  })
}

test "a household that keeps proposing doesn't flood its neighbor" with scenarios {
  play(() => {
    (bo, ann) = bo_and_ann()
    since = checkpoint()
    for _ in 0..3 {
      proposes(bo, 1203, sunday_for(:thursday))
      declines(bo, 1203)
      expect mails_to("ann", since) == 1
    }

    wait(25h)
    proposes(bo, 1203, sunday_for(:thursday))
    expect mails_to("ann", since) == 2
    declines(ann, 1303)
    proposes(bo, 1203, sunday_for(:wednesday))
    expect mails_to("ann", since) == 3
  })
}
