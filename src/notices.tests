// What a household's first screen says once a move has ended its agreement.
import calls { Seen }
import test_tabs { becomes_true, css }
import time
import server/scenarios { TestClient, checkpoint, kill, move_clock, start, wait }
import ../share/tower { Unit }
import ./helpers/accounts { mails_to }
import ./helpers/casts { bo_and_ann_agreed }
import ./helpers/moving { housemate, move_away, moved_in }
import ./helpers/sample_hours { pianists, sleepers, sunday_for }
import ./helpers/trading { accepts, agreed, set_marks }
import ./main { play }
import ./neighbors { Notice }

fn notices(member: TestClient) -> List<Notice> {
  (member.send(Server.neighbors.home()) else panic("not a member")).notices
}

fn told_of(member: TestClient) -> List<Unit> { notices(member).map(it => it.unit) }

test "a notice gives the unit and Seoul's date, and stays until any member dismisses it"
    with scenarios, test_tabs {
  play(() => {
    move_clock((time.parse("2028-01-09T15:00:00Z") else panic("that's a time")) - Clock.now())
    (bo, _) = bo_and_ann_agreed(:sunday_trade)
    (fay, gus) = (housemate("fay", bo), moved_in("gus", 1103))
    set_marks(gus, pianists())
    accepts(gus, 1203)
    wait(1h)
    move_away("ann")
    expect told_of(gus).is_empty()

    di = moved_in("di", 1203)
    kill()
    start([])
    tabs = [bo.open_tab("/"), fay.open_tab("/")]
    for tab in tabs {
      expect tab.texts(css(".notice p"))
        == ["Your agreement with 1203 ended on January 10, 2028, because that household moved out."]
    }

    expect told_of(di).is_empty() and di.send(Server.neighbors.history(1303)).is_empty()
    tabs[1].click("Dismiss the notice about 1203")
    expect becomes_true(5s, () => tabs.all(tab => tab.count(css(".notice")) == 0))
  })
}

test "only the last member's move is told of, and a notice goes with its household" with scenarios {
  play(() => {
    (bo, ann) = bo_and_ann_agreed(:sunday_trade)
    _ = housemate("cy", ann)
    wait(10s)
    since = checkpoint()
    move_away("ann")
    expect agreed(bo, 1203) == sunday_for(:wednesday)
    expect mails_to("bo", since) == 0 and told_of(bo).is_empty()
    move_away("cy")
    expect mails_to("bo", since) == 1 and told_of(bo) == [1203]
    move_away("bo")
    expect told_of(moved_in("di", 1303)).is_empty()
  })
}

test "only a later agreement's end replaces a notice, and a screen that's behind can't dismiss it"
    with scenarios {
  play(() => {
    (bo, _) = bo_and_ann_agreed(:sunday_trade)
    move_away("ann")
    first = notices(bo)[0]
    wait(1h)
    _ = moved_in("cy", 1203)
    move_away("cy")
    expect notices(bo) == [first]

    di = moved_in("di", 1203)
    set_marks(di, sleepers())
    accepts(di, 1303)
    accepts(bo, 1203)
    move_away("di")
    [latest] = notices(bo) else panic("there's one for each unit")
    expect latest.at - first.at >= 1h
    expect bo.send(Server.neighbors.dismiss(Seen.of(first))) fails e
      and e.code == "changed_elsewhere"
    for _ in 0..2 { bo.send(Server.neighbors.dismiss(Seen.of(latest))) }
    expect told_of(bo).is_empty()
  })
}

test "a household dismisses one notice at a time, and only its own" with scenarios {
  play(() => {
    ((_, ann), cy) = (bo_and_ann_agreed(:sunday_trade), moved_in("cy", 1103))
    set_marks(cy, pianists())
    accepts(cy, 1203)
    accepts(ann, 1103)
    for name in ["cy", "bo"] { move_away(name) }
    dismissing = Server.neighbors.dismiss(Seen.of(notices(ann)[0]))
    moved_in("di", each(1303, 1403)).send(dismissing)
    expect told_of(ann) == [1303, 1103]
    ann.send(dismissing)
    expect told_of(ann) == [1103]
  })
}
