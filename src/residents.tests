import tasks
import test_tabs { becomes_true, css, open_tab }
import server/scenarios { TestClient, kill, start, wait }
import ./helpers/accounts { id_of, invited, join_by_form, signed_in }
import ./helpers/casts { bo_and_ann_agreed }
import ./helpers/moving {
  as_listed, assigns, housemate, let_in_by, lets_in, move_away, moved_in, names_in_queue,
  sees_hosts, standing_of, turns_away,
}
import ./helpers/sample_hours { sunday_for }
import ./helpers/trading { agreed, looks_at, sees }
import ./households
import ./main { play }
import ./neighbors
import ./trades

// Everyone in these tests lives in 1203, or is waiting to.
fn hosts_shown_to(newcomer: TestClient) -> List<Text> {
  newcomer.send(Server.residents.hosts(1203)).members.map(it => "{it.name} {it.email}")
}

fn names_at_home(member: TestClient) -> List<Text>? { member.send(Server.neighbors.home())?.names }

test "a manager can't put a resident in her own household unasked" with scenarios {
  play(() => {
    (mia, _) = invited("mia", :manager)
    _ = assigns(mia, "mia", 1203)
    ann = moved_in("ann", 1203)
    lets_in(mia, "ann")
    expect ann.send(Server.neighbors.home()) is none
    expect mia.send(Server.neighbors.home())?.names == ["mia"]
  })
}

test "a newcomer sees the members only once let in, and a no uses up the household's yes"
    with scenarios {
  play(() => {
    (mia, _) = invited("mia", :manager)
    _ = assigns(mia, "mia", 1203)
    (ann, _) = (moved_in("ann", 1203), moved_in("bo", 1303))
    expect hosts_shown_to(ann) fails e and e.kind is :not_found
    lets_in(mia, "ann")
    expect hosts_shown_to(ann) == ["mia mia@example.com"]
    expect ann.send(Server.households.profile()) fails e and e.kind is :forbidden
    expect looks_at(ann, 1303) fails e and e.kind is :forbidden

    seen = sees_hosts(ann)
    ann.send(Server.residents.say_no(1203))
    expect names_in_queue() == ["ann"] and names_at_home(mia) == ["mia"]
    expect assigns(mia, "ann", 1203) is :assigned
    expect ann.send(Server.residents.say_yes(seen)) fails e and e.kind is :not_found
    lets_in(mia, "ann")
    ann.send(Server.residents.say_yes(seen))
    expect names_at_home(ann) == ["mia", "ann"]
  })
}

test "someone who has been let in isn't a member until they say yes themselves" with scenarios {
  play(() => {
    ((bo, ann), admin) = (bo_and_ann_agreed(:sunday_trade), signed_in("admin"))
    cy = let_in_by("cy", ann)
    expect agreed(cy, 1303) fails e and e.kind is :forbidden
    expect cy.send(Server.trades.decline(sees(ann, 1303))) fails e and e.kind is :forbidden
    expect each(ann, admin).send(Server.residents.say_yes(sees_hosts(cy))) fails e
      and e.kind is :not_found
    lets_in(ann, "cy")
    expect assigns(admin, "cy", 1203) is :let_in
    expect looks_at(bo, 1203).names == ["ann"]

    kill()
    start([])
    cy.send(Server.residents.say_yes(sees_hosts(cy)))
    expect agreed(cy, 1303) == sunday_for(:wednesday) and looks_at(bo, 1203).names == ["ann", "cy"]
  })
}

test "a yes is refused once another has joined, or the household has turned them away"
    with scenarios {
  play(() => {
    ann = moved_in("ann", 1203)
    (cy, di) = (let_in_by("cy", ann), let_in_by("di", ann))
    expect hosts_shown_to(cy) == ["ann ann@example.com"]
      and hosts_shown_to(di) == ["ann ann@example.com"]
    ann_alone = sees_hosts(cy)
    di.send(Server.residents.say_yes(sees_hosts(di)))
    expect cy.send(Server.residents.say_yes(ann_alone)) fails e and e.code == "changed_elsewhere"
    expect hosts_shown_to(cy) == ["ann ann@example.com", "di di@example.com"]

    both = sees_hosts(cy)
    turns_away(di, "cy")
    expect hosts_shown_to(cy) fails e and e.kind is :not_found
    expect cy.send(Server.residents.say_yes(both)) fails e and e.kind is :not_found
  })
}

test "a yes is refused once a member has left, or been replaced, but a no still counts"
    with scenarios {
  play(() => {
    ann = moved_in("ann", 1203)
    (_, cy) = (housemate("bo", ann), let_in_by("cy", ann))
    seen = sees_hosts(cy)
    move_away("bo")
    if each(true, false) { _ = housemate("di", ann) }
    expect cy.send(Server.residents.say_yes(seen)) fails e and e.code == "changed_elsewhere"
    expect cy.send(Server.residents.say_no(1303)) fails e and e.kind is :not_found
    cy.send(Server.residents.say_no(1203))
    expect names_in_queue() == ["cy"]
  })
}

test "someone who has been moved out can't see the members, or say yes again" with scenarios {
  play(() => {
    cy = let_in_by("cy", moved_in("ann", 1203))
    seen = sees_hosts(cy)
    if each(true, false) { cy.send(Server.residents.say_yes(seen)) }
    move_away("cy")
    expect hosts_shown_to(cy) fails e and e.kind is :not_found
    expect cy.send(Server.residents.say_yes(seen)) fails e and e.kind is :not_found
  })
}

test "of a yes that crosses another yes or a turning away, exactly one counts" with scenarios {
  play(() => {
    ann = moved_in("ann", 1203)
    (cy, di) = (let_in_by("cy", ann), let_in_by("di", ann))
    presses = [
      cy.new_call(Server.residents.say_yes(sees_hosts(cy))),
      each(
        di.new_call(Server.residents.say_yes(sees_hosts(di))),
        ann.new_call(Server.residents.turn_away(id_of(signed_in("admin"), "cy"))),
      ),
    ]
    worked = simulate(only: [], () => tasks.map_index(2, i => presses[i].send().status() == 200))
    expect worked[0] != worked[1] and (standing_of(cy) == :settled) == worked[0]
  })
}

test "those who waited on one household aren't handed to the next" with scenarios {
  play(() => {
    ann = moved_in("ann", 1203)
    (cy, ed) = (moved_in("cy", 1203), let_in_by("ed", ann))
    ann_alone = sees_hosts(ed)
    expect as_listed("ann").value.is_last
    move_away("ann")
    expect names_in_queue() == ["cy", "ed"]
    expect ed.send(Server.residents.say_yes(ann_alone)) fails e and e.kind is :not_found

    di = moved_in("di", 1203)
    expect di.send(Server.residents.newcomers()).is_empty()
    expect lets_in(di, each("cy", "ed")) fails e and e.kind is :not_found
    expect names_in_queue() == ["cy", "ed"] and standing_of(cy) == :sent_back
    expect hosts_shown_to(ed) fails e and e.kind is :not_found

    _ = assigns(signed_in("admin"), "cy", 1203)
    expect di.send(Server.residents.newcomers()).map(it => (it.contact.name, it.is_let_in))
      == [("cy", false)]
  })
}

// ## Through the page

test "a newcomer joins, and tells the office where they live" with scenarios, test_tabs {
  play(() => {
    tab = open_tab("/")
    join_by_form(tab, "ann")
    tab.type("Your unit", "1200")
    tab.click("Tell the office")
    expect tab.is_visible("Enter a unit's number, such as 1203.")
    tab.type("Your unit", "1203")
    tab.click("Tell the office")
    expect tab.has_text(css("main"), "You've told the office that you live in 1203.")
  })
}

test "a household lets one newcomer in, and turns another away" with scenarios, test_tabs {
  play(() => {
    ann = moved_in("ann", 1203).open_tab("/")
    (bo, cy) = (moved_in("bo", 1203).open_tab("/"), moved_in("cy", 1203).open_tab("/"))
    expect bo.has_text(css("main"), "Someone who already lives there now has to let you in.")
    expect becomes_true(5s, () => ann.is_visible("Let cy in"))
    expect ann.has_text(css(".knock"), "Does bo (bo@example.com) live with you?")
    ann.click("Let bo in")
    ann.click("cy doesn't live here")
    ann.click("Turn away")
    expect becomes_true(5s, () => bo.is_visible("Yes, I live with them"))
    bo.click("Yes, I live with them")
    expect becomes_true(5s, () => bo.texts(css("h1")) == ["Unit 1203"])
    expect becomes_true(
      5s,
      () => cy.has_text(css("main"), "Which unit of Our tower do you live in?"),
    )
  })
}

test "a newcomer is shown who they'd live with, and is stopped once if that changes"
    with scenarios, test_tabs {
  play(() => {
    ann = moved_in("ann", 1203)
    (tab, is_behind) = (let_in_by("cy", ann).open_tab("/"), each(true, false))
    expect tab.texts(css(".hosts li")) == ["ann ann@example.com"]
    expect tab.has_text(
      css(".hosts"),
      "these people will see your agreements and can answer for you",
    )
    if is_behind { tab.set_network(:offline) }
    _ = housemate("di", ann)
    wait(5s)
    tab.set_network(:ok)
    tab.click("Yes, I live with them")
    expect tab.texts(css(".hosts li")) == ["ann ann@example.com", "di di@example.com"]
    expect names_at_home(ann) == ["ann", "di"]
    tab.click("Yes, I live with them")
    expect tab.has_text(css(".ours"), "ann, cy, and di")
  })
}

test "the household and the office see who has yet to answer, until either side says no"
    with scenarios, test_tabs {
  play(() => {
    member = moved_in("ann", 1203)
    (cy, ann) = (let_in_by("cy", member).open_tab("/"), member.open_tab("/"))
    expect ann.has_text(css(".knock"), "Waiting for cy (cy@example.com) to answer.")
    expect not ann.is_visible("Let cy in")
    office = signed_in("admin").open_tab("/office")
    expect office.texts(css(".stats dd")) == ["1 of 60", "1", "1"]
    office.click("Unit 1203, ann")
    expect office.texts(css("dialog .list small")) == ["Let in, and has yet to answer"]

    if each(true, false) {
      cy.click("No, I don't")
      expect becomes_true(5s, () => office.count(css(".queue li")) == 1)
    } else {
      ann.click("Turn cy away")
      ann.click("Turn away")
    }

    expect becomes_true(5s, () => ann.count(css(".knock")) == 0)
    expect becomes_true(5s, () => not cy.screen().contains("ann@example.com"))
  })
}
