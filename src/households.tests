import test_tabs { css }
import server/scenarios { TestClient, kill, start, wait }
import ../share/marks { Mark }
import ../share/week { hours_on }
import ./helpers/accounts { joined }
import ./helpers/moving { housemate, move_away, moved_in }
import ./helpers/trading { set_marks }
import ./main { play }
import ./residents

fn marks_of(member: TestClient) -> Marks { member.send(Server.households.profile()).marks }

fn sleeping_in() -> Marks { Marks { need_quiet: hours_on([:sunday], 8, 11) } }

test "a household shares its hours, which last through a restart but not a move" with scenarios {
  play(() => {
    ann = moved_in("ann", 1203)
    bo = housemate("bo", ann)
    set_marks(ann, sleeping_in())
    kill()
    start([])
    move_away("ann")
    expect marks_of(bo) == sleeping_in()
    move_away("bo")
    expect marks_of(moved_in("cy", 1203)).is_empty()
  })
}

test "only its members read or change a household's hours" with scenarios {
  play(() => {
    (_, waiting, asking) = (moved_in("ann", 1203), moved_in("bo", 1203), joined("cy"))
    asking.send(Server.residents.ask_for(1203))
    blank = Profile { introduction: "", marks: Marks {} }
    for outsider in [waiting, asking] {
      expect outsider.send(Server.households.profile()) fails e and e.kind is :forbidden
      expect outsider.send(Server.households.save(Edit.of(blank, blank))) fails e
        and e.message == "You aren't part of a household yet."
    }
  })
}

test "hours that contradict each other, or aren't in a week, are refused" with scenarios {
  play(() => {
    ann = moved_in("ann", 1203)
    blank = ann.send(Server.households.profile())
    valid = Marks { need_quiet: Set.of([77]), noise_is_fine: Set.of([99]) }
    call = Server.households.save(Edit.of(blank, Profile { ..blank, marks: valid }))
    expect ann.post(call.path, call.body.replace("99", each("77", "168", "-1"))).status() == 400
    expect ann.post(call.path, call.body).status() == 200
  })
}

test "wishes and the daily number last through a restart, but not a move" with scenarios {
  play(() => {
    (ann, wishing) = (moved_in("ann", 1203), Marks { wishes: Set.of([9, 20]), daily_number: 4 })
    expect marks_of(ann).daily_number == 1
    set_marks(ann, wishing)
    kill()
    start([])
    expect marks_of(ann) == wishing
    move_away("ann")
    expect marks_of(moved_in("cy", 1203)) == Marks {}
  })
}

// Hour 87 is Thursday at 15:00, so 80 is at 08:00 and 93 at 21:00.
test "a wish at night or in a quiet hour is refused, and so is a daily number of 0 or 5"
    with scenarios {
  play(() => {
    ann = moved_in("ann", 1203)
    blank = ann.send(Server.households.profile())
    valid = Marks {
      need_quiet: Set.of([82]),
      can_keep_quiet: Set.of([83]),
      noise_is_fine: Set.of([84]),
      wishes: Set.of([87]),
      daily_number: 3,
    }

    call = Server.households.save(Edit.of(blank, Profile { ..blank, marks: valid }))
    for wish in [80, 93, 82, 83] {
      expect ann.post(call.path, call.body.replace("87", "{wish}")).status() == 400
    }

    for number in [0, 5] {
      expect ann.post(call.path, call.body.replace(":3", ":{number}")).status() == 400
    }

    expect ann.post(call.path, call.body.replace("87", "81,84,92")).status() == 200
    expect marks_of(ann) == Marks { ..valid, wishes: Set.of([81, 84, 92]) }
  })
}

// ## Through the page

test "a member draws the week by dragging, clicking and the keys, and saves it"
    with scenarios, test_tabs {
  play(() => {
    ann = moved_in("ann", 1203)
    tab = ann.open_tab("/hours")
    tab.drag("Saturday 08:00", "Sunday 10:00")
    tab.click("Saturday 08:00")
    tab.click("Noise is fine")
    tab.click("Office hours")
    tab.drag("Friday 09:00", "Friday 17:00")
    tab.click("Saturday 09:00")
    tab.press("down")
    tab.press("space")
    tab.click("We could keep quiet")
    tab.click("23:00 every day")
    expect tab.texts(css(".brush .count")) == ["3 hours", "7 hours", "38 hours", "0 hours"]
    expect tab.texts(css(".brush small")) == [
      "Sunday 08:00–11:00",
      "Every day 23:00–24:00",
      "Mon–Thu 09:00–18:00 Saturday 09:00–11:00",
      "Any hours from 09:00 to 21:00",
    ]
    expect tab.count(css(".hour .tone-practice")) == 38 and tab.is_visible("Not saved yet")

    tab.click("Save our hours")
    expect not tab.is_visible("Not saved yet")
    expect marks_of(ann) == Marks {
      need_quiet: hours_on([:sunday], 8, 11),
      can_keep_quiet: Set.of([23, 47, 71, 95, 119, 143, 167]),
      noise_is_fine: hours_on([:monday, :tuesday, :wednesday, :thursday], 9, 18)
        .union(hours_on([:saturday], 9, 11)),
    }
  })
}

test "a save doesn't overwrite a housemate's hours without asking" with scenarios, test_tabs {
  play(() => {
    ann = moved_in("ann", 1203)
    (bo, tab) = (housemate("bo", ann), ann.open_tab("/hours"))
    tab.click("Sunday 07:00")
    set_marks(bo, sleeping_in())
    tab.click("Save our hours")
    expect marks_of(ann) == sleeping_in()
    expect tab.is_visible("Keep mine")
  })
}

test "a housemate's save that contradicts the draft doesn't blank the week"
    with scenarios, test_tabs {
  play(() => {
    ann = moved_in("ann", 1203)
    (bo, tab) = (housemate("bo", ann), ann.open_tab("/hours"))
    tab.click("Sunday 07:00")
    set_marks(bo, Marks { noise_is_fine: hours_on([:sunday], 7, 10) })
    wait(5s)
    expect tab.texts(css(".brush .count")) == ["1 hour", "0 hours", "2 hours", "0 hours"]

    // The first press only asks whose hours to keep.
    tab.click("Save our hours")
    tab.click("Keep mine")
    tab.click("Save our hours")
    expect marks_of(ann)
      == Marks { need_quiet: hours_on([:sunday], 7, 8), noise_is_fine: hours_on([:sunday], 8, 10) }
  })
}

test "a member wishes for daytime hours only, in place of quiet, and picks a daily number"
    with scenarios, test_tabs {
  play(() => {
    ann = moved_in("ann", 1203)
    set_marks(ann, Marks { ..sleeping_in(), noise_is_fine: hours_on([:monday], 20, 22) })
    tab = ann.open_tab("/hours")
    expect tab.value(css("select")) == "1"
    tab.type(css("select"), "3")
    tab.click("We'd like to practice")
    expect tab.is_disabled("Monday 08:00") and tab.is_disabled("Monday 21:00")
    expect not tab.is_visible("Nights")
    tab.click("Weekend mornings")
    tab.click("All of Monday")
    tab.click("22:00 every day")
    expect tab.attribute("Weekend mornings", "aria-pressed") == "true"
    expect tab.count(css("[aria-label='Monday 20:00'] .fill")) == 2
    tab.click("We could keep quiet")
    tab.click("Saturday 10:00")
    expect tab.count(css(".hour .tone-wish")) == 15

    wait(2s)
    tab.set_allowed(:dialogs, true)
    tab.reload()
    tab.click("Save our hours")
    expect marks_of(ann) == Marks {
      need_quiet: hours_on([:sunday], 8, 9),
      can_keep_quiet: hours_on([:saturday], 10, 11),
      noise_is_fine: hours_on([:monday], 20, 22),
      wishes: hours_on([:monday], 9, 21)
        .union(hours_on([:saturday], 9, 10))
        .union(hours_on([:sunday], 9, 11)),
      daily_number: 3,
    }
  })
}

test "a housemate's quiet wins over a wish that isn't saved yet, and the rest is kept"
    with scenarios, test_tabs {
  quiet = Marks {}.adding(each(Mark.need_quiet, Mark.can_keep_quiet), hours_on([:sunday], 10, 11))
  play(() => {
    ann = moved_in("ann", 1203)
    (bo, tab) = (housemate("bo", ann), ann.open_tab("/hours"))
    tab.click("We'd like to practice")
    tab.click("Sunday 10:00")
    tab.click("Sunday 11:00")
    tab.type(css("select"), "2")
    set_marks(bo, quiet)
    wait(5s)
    expect tab.texts(css(".brush small"))[3] == "Sunday 11:00–12:00"

    // The first press only points out the housemate's change.
    tab.click("Save our hours")
    tab.click("Save our hours")
    expect marks_of(ann) == Marks { ..quiet, wishes: hours_on([:sunday], 11, 12), daily_number: 2 }
  })
}
