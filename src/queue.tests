// "Waiting for a unit", as a manager sees it and works through it.
import calls { Edit }
import tasks
import test_tabs { BrowserTab, css, wait }
import server/scenarios { TestClient, kill, start }
import ../share/tower { Tower, Unit }
import ./helpers/accounts { id_of, invited, joined, signed_in }
import ./helpers/moving {
  asking, assigns, let_in_by, lets_in, move_away, moved_in, sees_hosts, standing_of, turns_away,
}
import ./main { play }
import ./neighbors
import ./office
import ./residents
import ./people

fn open_office() -> BrowserTab { signed_in("admin").open_tab("/office") }

fn home_of(person: TestClient) -> Unit? { person.send(Server.neighbors.home())?.unit }

// ## Reading a row

// Whether nothing in this part of the page is cut off, or has to be scrolled to sideways.
fn is_whole(tab: BrowserTab, part: Str) -> Bool {
  not tab.overflows_horizontally(css("html, {part}, {part} *"))
}

test "a manager reads each unit, name and address whole, and is told which unit she assigned"
    with scenarios, test_tabs {
  set_time_limit(2m)
  play(() => {
    _ = (asking("di", 901), asking("kim.minsu", 1103))
    tab = open_office()
    expect tab.texts(css(".queue small")) == ["di@example.com", "kim.minsu@example.com"]
    expect tab.value("Unit for di") == "901" and tab.value("Unit for kim.minsu") == "1103"
    for width in [320, 390, 768, 1024, 1280, 1920] {
      tab.resize(width, 800)
      expect is_whole(tab, ".queue")
    }

    tab.click("Assign kim.minsu")
    expect tab.is_visible("kim.minsu has moved into 1103.")
  })
}

// The longest name, with nowhere to break it, and one of words.
table Stranger | name: Str    | mailbox: Str {
  short        | "Di"         | "di"
  korean       | "남궁민수 (Namgoong Min-su, the piano teacher)" | "namgoong.minsu.piano.lessons"
  longest      | longest_name | longest_mailbox
}

const longest_name: Text = "W".repeat(100)
const longest_mailbox: Text = "w".repeat(64)

test "whoever is decided on can be read whole, at any width" with scenarios, test_tabs {
  set_time_limit(5m)
  (stranger, units_per_floor) =
    each((Stranger.short, 4), (Stranger.korean, 8), (Stranger.longest, 12))
  play(() => {
    (admin, (client, _)) = (signed_in("admin"), invited(stranger.mailbox, called: stranger.name))
    was = admin.send(Server.office.directory()).tower
    _ = admin.send(Server.office.set_tower(Edit.of(was, Tower {
      ..was,
      floors: 88,
      units_per_floor,
    })))

    client.send(Server.residents.ask_for(8804))
    tab = open_office()
    expect_whole(tab, ".queue")
    tab.type("Unit for {stranger.name}", "9904")
    tab.click("Assign {stranger.name}")
    expect tab.is_visible("The tower has no unit 9904.")
    expect_whole(tab, ".queue")

    _ = assigns(admin, stranger.mailbox, 8804)
    newcomer = let_in_by("cy", client).open_tab("/")
    expect_whole(newcomer, ".hosts")
    tab.click("Unit 8804, {stranger.name}")
    expect_whole(tab, "dialog .list")
  })
}

fn expect_whole(tab: BrowserTab, part: Str) {
  expect tab.is_visible(css(part))
  var cut_at = List<Int>()
  for width in 320..=1920 by 64 {
    tab.resize(width, 800)
    if not is_whole(tab, part) { cut_at.push(width) }
  }

  expect cut_at == []
}

test "the message names the unit of someone who has to wait, or is added from the tower"
    with scenarios, test_tabs {
  play(() => {
    _ = (moved_in("ann", 1203), asking("bo", 1202), asking("cy", 1202))
    tab = open_office()
    tab.type("Unit for bo", "1203")
    tab.click("Assign bo")
    expect tab.is_visible("bo is assigned to 1203, and now waits for the household to let them in.")
    tab.click("Unit 1104, empty")
    tab.type("Add someone", "cy (cy@example.com)")
    tab.click(css("dialog button", text: "Assign"))
    expect tab.is_visible("cy has moved into 1104.")
  })
}

// ## Going back to the queue

test "someone who says no is back in the queue with the unit that he asked for"
    with scenarios, test_tabs {
  play(() => {
    (ann, cy) = (moved_in("ann", 1203), asking("cy", 1202))
    _ = assigns(signed_in("admin"), "cy", 1203)
    lets_in(ann, "cy")
    kill()
    start([])
    (his, seen) = (cy.open_tab("/"), sees_hosts(cy))
    his.click("No, I don't")
    expect his.has_text(css("main"), "You've told the office that you live in 1202.")
    expect open_office().value("Unit for cy") == "1202"

    _ = assigns(signed_in("admin"), "cy", 1203)
    expect cy.send(Server.residents.say_yes(seen)) fails e and e.kind is :not_found
    lets_in(ann, "cy")
    cy.send(Server.residents.say_yes(seen))
  })
}

test "when a household goes, those who waited on it have their own units again, or none"
    with scenarios, test_tabs {
  play(() => {
    (_, _, ed) = (moved_in("ann", 1203), asking("cy", 1202), joined("ed"))
    for name in ["cy", "ed"] { _ = assigns(signed_in("admin"), name, 1203) }
    move_away("ann")
    if each(false, true) { _ = moved_in("di", 1203) }
    tab = open_office()
    expect tab.value("Unit for cy") == "1202" and tab.value("Unit for ed") == ""
    his = ed.open_tab("/")
    expect his.has_text(css("main"), "You're waiting for the office to assign you a unit.")
    expect not his.screen().contains("1203") and his.count(css("[placeholder]")) == 0

    tab.type("Unit for ed", "1104")
    tab.click("Assign ed")
    expect ed.send(Server.neighbors.home())?.unit == 1104
  })
}

test "someone who is assigned two units in turn still goes back with his own request"
    with scenarios, test_tabs {
  play(() => {
    (ann, bo, cy) = (moved_in("ann", 1203), moved_in("bo", 1303), asking("cy", 1202))
    _ = assigns(signed_in("admin"), "cy", 1203)
    lets_in(ann, "cy")
    expect ann.open_tab("/").has_text(css(".knock"), "Waiting for cy")
    _ = assigns(signed_in("admin"), "cy", 1303)
    expect ann.open_tab("/").count(css(".knock")) == 0
    expect ann.send(Server.residents.newcomers()).is_empty()

    lets_in(bo, "cy")
    his = cy.open_tab("/")
    his.click("No, I don't")
    expect his.has_text(css("main"), "You've told the office that you live in 1202.")
    expect open_office().value("Unit for cy") == "1202"
  })
}

test "a request outlasts a disabled account, and a tower that no longer has its unit"
    with scenarios, test_tabs {
  play(() => {
    (_, admin) = (asking("cy", 1504), signed_in("admin"))
    admin.send(Server.people.set_disabled(id_of(admin, "cy"), true))
    expect open_office().count(css(".queue li")) == 0
    admin.send(Server.people.set_disabled(id_of(admin, "cy"), false))
    tab = open_office()
    expect tab.value("Unit for cy") == "1504"

    tab.click("Edit the tower")
    tab.type("Floors", "14")
    tab.click("Save")
    tab.click("Assign cy")
    expect tab.is_visible("The tower has no unit 1504.") and tab.value("Unit for cy") == "1504"
    tab.type("Unit for cy", "1404")
    tab.click("Assign cy")
    expect home_of(signed_in("cy")) == 1404
  })
}

// ## A request that changes

test "Assign is stopped once for someone whose request has changed, and keeps what she typed"
    with scenarios, test_tabs {
  (typed, expected) = each((none, 1103), (some("102"), 102), (some("101"), 101))
  play(() => {
    (_, zed, di) = (moved_in("ann", 1203), asking("zed", 101), asking("di", 901))
    tab = open_office()
    if typed is some(text) { tab.type("Unit for zed", text) }
    zed.send(Server.residents.ask_for(1103))
    wait(5s)
    tab.click("Assign di")
    expect home_of(di) == 901

    tab.click("Assign zed")
    expect home_of(zed) is none
    expect zed.send(Server.neighbors.one(1203)) fails e and e.kind is :forbidden
    expect tab.has_text(css("body"), "zed now asks for 1103")
    expect tab.value("Unit for zed") == "{expected}"
    tab.click("Assign zed")
    expect home_of(zed) == expected
  })
}

test "an empty field has to be filled in, and a first request stops one press too"
    with scenarios, test_tabs {
  play(() => {
    (_, ed) = (moved_in("ann", 1203), moved_in("ed", 1203))
    move_away("ann")
    tab = open_office()
    tab.click("Assign ed")
    expect tab.is_visible("This is required.")
    ed.send(Server.residents.ask_for(1104))
    wait(5s)
    expect tab.value("Unit for ed") == "1104"

    tab.click("Assign ed")
    expect home_of(ed) is none and tab.has_text(css(".queue"), "ed now asks for 1104")
    tab.click("Assign ed")
    expect home_of(ed) == 1104
  })
}

test "a double click, or a reply that's lost, doesn't get past the stop" with scenarios, test_tabs {
  is_double = each(true, false)
  play(() => {
    zed = asking("zed", 101)
    tab = open_office()
    zed.send(Server.residents.ask_for(1103))
    wait(5s)
    if is_double {
      tab.double_click("Assign zed")
    } else {
      tab.set_network(:lost_reply(1))
      tab.click("Assign zed")
    }

    wait(10s)
    expect home_of(zed) is none and tab.has_text(css(".queue"), "zed now asks for 1103")
  })
}

test "a press that arrives late can't assign someone who has since been turned away"
    with scenarios, test_tabs {
  play(() => {
    (ann, zed) = (moved_in("ann", 1203), asking("zed", 1203))
    tab = open_office()
    tab.set_network(:late_request(5s))
    tab.click("Assign zed")
    _ = assigns(signed_in("admin"), "zed", 1203)
    turns_away(ann, "zed")
    wait(6s)
    expect tab.has_text(css("body"), "zed no longer asks for a unit")
    expect standing_of(zed) is none
  })
}

test "of an assignment and a change of request that cross, exactly one counts" with scenarios {
  play(() => {
    (zed, admin) = (asking("zed", 101), signed_in("admin"))
    known = office.Request { id: id_of(admin, "zed"), asked_for: 101, request_changes: 1 }
    presses = [
      zed.new_call(Server.residents.ask_for(1103)),
      admin.new_call(Server.office.confirm(known, 101)),
    ]
    worked = simulate(only: [], () => tasks.map_index(2, i => presses[i].send().status() == 200))
    expect home_of(zed) == if worked[0] { none } else { some(101) }
  })
}

// Each has a line of the tower to themselves, so whoever is assigned is settled.
table Asker | line: Int {
  zed       | 1
  di        | 2
}

type Floor = Int where 1 <= it <= 3

fn Asker.unit_on(self, floor: Floor) -> Unit { floor * 100 + @line }

type Step =
  | ask(Asker, Floor)
  | ask_unseen(Asker, Floor)  // while the manager's screen is offline
  | enter(Asker, Floor)
  | press(Asker)
  | press_and_ask(Asker, Floor)  // The change overtakes the press.
  | save_tower
  | leave_open

type Steps = List<Step> where it.size <= 8

// `is_news` says that the request has changed since she saw the row appear, or was last told.
data ModelRow { client: TestClient, asked: Unit, typed: Unit? = none, is_news: Bool = false }

data Desk { tab: BrowserTab, rows: Map<Asker, ModelRow> }

fn Desk.act(edit self, step: Step) {
  match step {
    :ask(who, floor) => {
      @ask(who, floor)
      wait(5s)
    }
    :ask_unseen(who, floor) => {
      @tab.set_network(:offline)
      @ask(who, floor)
      wait(1s)
      @tab.set_network(:ok)
    }
    :enter(who, floor) => if edit @rows.get(who) is some(row) {
      @tab.type("Unit for {who.name}", "{who.unit_on(floor)}")
      row.typed = who.unit_on(floor)
    }
    :press(who) => @press(who)
    :press_and_ask(who, floor) => if @rows.has(who) {
      @tab.set_network(:late_request(2s))
      @tab.click("Assign {who.name}")
      @ask(who, floor)
      @tab.set_network(:ok)
      wait(4s)
      @expect_answer(who)
    }
    :save_tower => {
      @tab.click("Edit the tower")
      @tab.click("Save")
    }
    :leave_open => wait(11m)
  }
}

fn Desk.ask(edit self, who: Asker, floor: Floor) {
  edit row = @rows.get(who) else return
  row.client.send(Server.residents.ask_for(who.unit_on(floor)))
  if row.asked != who.unit_on(floor) { row.is_news = true }
  row.asked = who.unit_on(floor)
}

fn Desk.press(edit self, who: Asker) {
  if not @rows.has(who) { return }
  @tab.click("Assign {who.name}")
  @expect_answer(who)
}

fn Desk.expect_answer(edit self, who: Asker) {
  row = copy @rows[who]
  unit = row.typed else row.asked
  if row.is_news {
    expect home_of(row.client) is none
    expect @tab.has_text(css("body"), "{who.name} now asks for {row.asked}")
    expect @tab.value("Unit for {who.name}") == "{unit}"
    @rows[who].is_news = false
  } else {
    expect home_of(row.client) == unit and @tab.is_visible("{who.name} has moved into {unit}.")
    _ = @rows.swap_remove(who)
  }
}

// Takes the steps, and then has the manager press until everyone is assigned.
fn work_through(steps: [Step]) {
  play(() => {
    rows = Map.of(Asker.all, who => {
      (who, ModelRow { client: asking(who.name, who.unit_on(1)), asked: who.unit_on(1) })
    })

    var desk = Desk { tab: open_office(), rows }
    for step in steps { desk.act(step) }
    for who in [Asker.di, Asker.zed] {
      while desk.rows.has(who) { desk.press(who) }
    }
  })
}

test "nobody is assigned a unit but the one that the manager typed, or was last shown or told of" (
  steps: Steps,
) with scenarios, test_tabs {
  set_time_limit(5m)
  work_through(steps)
}

test "a change stops one press, whatever comes before or after it" with scenarios, test_tabs {
  set_time_limit(2m)
  change: Step = each(:ask(:zed, 2), :ask_unseen(:zed, 2), :press_and_ask(:zed, 2))
  other: Step =
    each(:ask(:zed, 1), :ask(:zed, 2), :enter(:zed, 3), :press(:zed), :save_tower, :leave_open)
  work_through(each([other, change], [change, other], [change, other, :ask(:zed, 3)]))
}
