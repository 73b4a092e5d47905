import tasks
import test_tabs { css }
import server/scenarios
import ./helpers/accounts { id_of, joined, signed_in }
import ./helpers/moving {
  as_listed, asking, assigns, housemate, move_away, moved_in, names_in_queue, sees_hosts,
  standing_of,
}
import ./main { play }
import ./people

test "the first person in a unit is settled, and the next waits to be let in" with scenarios {
  play(() => {
    (ann, bo, cy) = (moved_in("ann", 1203), moved_in("bo", 1203), moved_in("cy", 1303))
    expect standing_of(ann) == :settled and standing_of(bo) == :assigned
    [newcomer] = ann.send(Server.residents.newcomers()) else panic("only Bo is waiting")
    waiting = newcomer.contact
    expect bo.send(Server.residents.let_in(waiting.id)) fails e and e.kind is :forbidden
    expect cy.send(Server.residents.let_in(waiting.id)) fails e and e.kind is :not_found
    expect cy.send(Server.residents.turn_away(waiting.id)) fails e and e.kind is :not_found
    ann.send(Server.residents.let_in(waiting.id))
    expect standing_of(bo) == :let_in
    bo.send(Server.residents.say_yes(sees_hosts(bo)))
    expect standing_of(bo) == :settled
    expect ann.send(Server.residents.turn_away(waiting.id)) fails e and e.kind is :not_found
  })
}

test "nobody lives in two units, or in one that the tower doesn't have" with scenarios {
  play(() => {
    (ann, _, admin) = (moved_in("ann", 1203), joined("bo"), signed_in("admin"))
    expect assigns(admin, "ann", 1303) fails e
      and e.message == "ann already lives in 1203. Move them out first."
    expect ann.send(Server.residents.ask_for(1303)) fails e
      and e.message.contains("You live in 1203")
    expect assigns(admin, "bo", 1205) fails e and e.message == "The tower has no unit 1205."

    was = admin.send(Server.office.directory()).tower
    expect admin.send(Server.office.set_tower(Edit.of(was, Tower { ..was, floors: 11 }))) fails e
      and e.message == "That would leave out unit 1203, where someone lives."
    _ = admin.send(Server.office.set_tower(Edit.of(was, Tower { ..was, floors: 12 })))
  })
}

test "two people who are assigned an empty unit at once don't both start a household"
    with scenarios {
  play(() => {
    simulate(only: [], () => {
      (_, _, admin) = (joined("ann"), joined("bo"), signed_in("admin"))
      ids = [id_of(admin, "ann"), id_of(admin, "bo")]
      standings = tasks.map_index(2, i => admin.send(Server.office.assign(ids[i], 1203)))
      expect standings.has(:settled) and standings.has(:assigned)
    })
  })
}

test "a screen that's behind can't move out someone who has become the last member" with scenarios {
  play(() => {
    ann = moved_in("ann", 1203)
    _ = housemate("bo", ann)
    one_of_two = as_listed("ann")
    move_away("bo")
    expect signed_in("admin").send(Server.office.move_out(one_of_two)) fails e
      and e.code == "changed_elsewhere"
    expect standing_of(ann) == :settled
  })
}

test "someone who was waiting on a household that has left is back in the queue" with scenarios {
  play(() => {
    (_, bo, admin) = (moved_in("ann", 1203), moved_in("bo", 1203), signed_in("admin"))
    move_away("ann")
    expect names_in_queue() == ["bo"] and standing_of(bo) == :sent_back
    _ = assigns(admin, "bo", 1203)
    expect standing_of(bo) == :settled
  })
}

test "withdrawing an invitation frees the unit that it was assigned" with scenarios {
  play(() => {
    admin = signed_in("admin")
    admin.send(Server.people.invite("ann", "ann@example.com", :resident))
    _ = assigns(admin, "ann", 1203)
    admin.send(Server.people.withdraw(id_of(admin, "ann")))
    expect standing_of(moved_in("bo", 1203)) == :settled
  })
}

// ## Through the page

test "a manager sizes the tower, assigns the queue, and sees who lives where"
    with scenarios, test_tabs {
  play(() => {
    _ = (asking("ann", 201), asking("bo", 202))
    tab = signed_in("admin").open_tab("/office")
    tab.click("Edit the tower")
    tab.type("Floors", "2")
    tab.type("Units on each floor", "3")
    tab.click("Save")
    tab.click("Assign ann")
    tab.type("Unit for bo", "301")
    tab.click("Assign bo")
    expect tab.is_visible("The tower has no unit 301.")
    tab.type("Unit for bo", "201")
    tab.click("Assign bo")

    expect tab.texts(css(".window")) == ["201 ann +1", "202", "203", "101", "102", "103"]
    expect tab.texts(css(".stats dd")) == ["1 of 6", "1", "1"]
    expect tab.count(css(".queue li")) == 0
  })
}

test "two people in one unit count as one household" with scenarios, test_tabs {
  play(() => {
    _ = housemate("bo", moved_in("ann", 1203))
    tab = signed_in("admin").open_tab("/office")
    expect tab.texts(css(".stats dd")) == ["1 of 60", "2", "0"]
    expect tab.texts(css(".lit")) == ["1203 ann, bo"]
  })
}

test "a manager moves a household out of a unit, and another in" with scenarios, test_tabs {
  play(() => {
    (ann, bo) = (moved_in("ann", 1203), joined("bo"))
    tab = signed_in("admin").open_tab("/office")
    tab.click("Unit 1203, ann")
    tab.click("Move ann out")
    expect tab.has_text(css("dialog.confirm"), "its hours and any agreements will be erased")
    tab.click(css("dialog.confirm button", text: "Move out"))
    tab.type("Add someone", "bo (bo@example.com)")
    tab.click("Assign")
    expect standing_of(ann) is none and standing_of(bo) == :settled
    expect not bo.open_tab("/office").is_visible("Edit the tower")
  })
}
