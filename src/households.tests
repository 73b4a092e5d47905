import test_tabs { css }
import server/scenarios { TestClient, kill, start, wait }
import ../share/week { hours_on }
import ./account { joined }
import ./main { play }
import ./office { housemate, move_away, moved_in }
import ./residents

pub fn set_marks(member: TestClient, marks: Marks) {
  was = member.send(Server.households.profile())
  _ = member.send(Server.households.save(Edit.of(was, Profile { ..was, marks })))
}

pub fn marks_of(member: TestClient) -> Marks { member.send(Server.households.profile()).marks }

fn sleeping_in() -> Marks { Marks { need_quiet: hours_on([:sunday], 8, 11) } }

test "a household shares its hours, which last through a restart but not a move" with scenarios {
  play(() => {
    ann = moved_in("ann", 1203)
    bo = housemate("bo", ann)
    set_marks(ann, sleeping_in())
    kill()
    start([])
    move_away("ann")
    expect marks_of(bo) == sleeping_in()
    move_away("bo")
    expect marks_of(moved_in("cy", 1203)).is_empty()
  })
}

test "only its members read or change a household's hours" with scenarios {
  play(() => {
    (_, waiting, asking) = (moved_in("ann", 1203), moved_in("bo", 1203), joined("cy"))
    asking.send(Server.residents.ask_for(1203))
    blank = Profile { introduction: "", marks: Marks {} }
    for outsider in [waiting, asking] {
      expect outsider.send(Server.households.profile()) fails e and e.kind is :forbidden
      expect outsider.send(Server.households.save(Edit.of(blank, blank))) fails e
        and e.message == "You aren't part of a household yet."
    }
  })
}

test "hours that contradict each other, or aren't in a week, are refused" with scenarios {
  play(() => {
    ann = moved_in("ann", 1203)
    blank = ann.send(Server.households.profile())
    valid = Marks { need_quiet: Set.of([77]), noise_is_fine: Set.of([99]) }
    call = Server.households.save(Edit.of(blank, Profile { ..blank, marks: valid }))
    expect ann.post(call.path, call.body.replace("99", each("77", "168", "-1"))).status() == 400
    expect ann.post(call.path, call.body).status() == 200
  })
}

// ## Through the page

test "a member draws the week by dragging, clicking and the keys, and saves it"
    with scenarios, test_tabs {
  play(() => {
    ann = moved_in("ann", 1203)
    tab = ann.open_tab("/hours")
    tab.drag("Saturday 08:00", "Sunday 10:00")
    tab.click("Saturday 08:00")
    tab.click("Noise is fine")
    tab.click("Office hours")
    tab.drag("Friday 09:00", "Friday 17:00")
    tab.click("Saturday 09:00")
    tab.press("down")
    tab.press("space")
    tab.click("We could keep quiet")
    tab.click("23:00 every day")
    expect tab.texts(css(".brush .count")) == ["3 hours", "7 hours", "38 hours"]
    expect tab.texts(css(".brush small"))
      == ["Sunday 08:00–11:00", "Every day 23:00–24:00", "Mon–Thu 09:00–18:00 Saturday 09:00–11:00"]
    expect tab.count(css(".hour .tone-practice")) == 38 and tab.is_visible("Not saved yet")

    tab.click("Save our hours")
    expect not tab.is_visible("Not saved yet")
    expect marks_of(ann) == Marks {
      need_quiet: hours_on([:sunday], 8, 11),
      can_keep_quiet: Set.of([23, 47, 71, 95, 119, 143, 167]),
      noise_is_fine: hours_on([:monday, :tuesday, :wednesday, :thursday], 9, 18)
        .union(hours_on([:saturday], 9, 11)),
    }
  })
}

test "a save doesn't overwrite a housemate's hours without asking" with scenarios, test_tabs {
  play(() => {
    ann = moved_in("ann", 1203)
    (bo, tab) = (housemate("bo", ann), ann.open_tab("/hours"))
    tab.click("Sunday 07:00")
    set_marks(bo, sleeping_in())
    tab.click("Save our hours")
    expect marks_of(ann) == sleeping_in()
    expect tab.is_visible("Keep mine")
  })
}

test "a housemate's save that contradicts the draft doesn't blank the week"
    with scenarios, test_tabs {
  play(() => {
    ann = moved_in("ann", 1203)
    (bo, tab) = (housemate("bo", ann), ann.open_tab("/hours"))
    tab.click("Sunday 07:00")
    set_marks(bo, Marks { noise_is_fine: hours_on([:sunday], 7, 10) })
    wait(5s)
    expect tab.texts(css(".brush .count")) == ["1 hour", "0 hours", "2 hours"]

    // The first press only asks whose hours to keep.
    tab.click("Save our hours")
    tab.click("Keep mine")
    tab.click("Save our hours")
    expect marks_of(ann)
      == Marks { need_quiet: hours_on([:sunday], 7, 8), noise_is_fine: hours_on([:sunday], 8, 10) }
  })
}
