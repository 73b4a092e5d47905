import test_tabs { becomes_true, css, open_tab }
import server/scenarios
import ./account { join_by_form }
import ./main { play }
import ./office { moved_in }
import ./people { id_of, invited }
import ./neighbors

test "a manager can't put a resident in her own household unasked" with scenarios {
  play(() => {
    (mia, mia_id) = invited("mia", :manager)
    _ = mia.send(Server.office.assign(mia_id, 1203))
    ann = moved_in("ann", 1203)
    mia.send(Server.residents.let_in(id_of(mia, "ann")))
    expect ann.send(Server.neighbors.home()) is none
    expect mia.send(Server.neighbors.home())?.names == ["mia"]
  })
}

test "a newcomer joins, and tells the office where they live" with scenarios, test_tabs {
  play(() => {
    tab = open_tab("/")
    join_by_form(tab, "ann")
    tab.type("Your unit", "1200")
    tab.click("Tell the office")
    expect tab.is_visible("Enter a unit's number, such as 1203.")
    tab.type("Your unit", "1203")
    tab.click("Tell the office")
    expect tab.has_text(css("main"), "You've told the office that you live in 1203.")
  })
}

test "a household lets one newcomer in, and turns another away" with scenarios, test_tabs {
  play(() => {
    ann = moved_in("ann", 1203).open_tab("/")
    (bo, cy) = (moved_in("bo", 1203).open_tab("/"), moved_in("cy", 1203).open_tab("/"))
    expect bo.has_text(css("main"), "Someone who already lives there now has to let you in.")
    expect becomes_true(5s, () => ann.is_visible("Let cy in"))
    expect ann.has_text(css(".knock"), "Does bo (bo@example.com) live with you?")
    ann.click("Let bo in")
    ann.click("cy doesn't live here")
    ann.click("Turn away")
    expect becomes_true(5s, () => bo.is_visible("Yes, I live with them"))
    bo.click("Yes, I live with them")
    expect becomes_true(5s, () => bo.texts(css("h1")) == ["Unit 1203"])
    expect becomes_true(
      5s,
      () => cy.has_text(css("main"), "Which unit of Our tower do you live in?"),
    )
  })
}
