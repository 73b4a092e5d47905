import calls { Edit }
import server/access_test { Customer }
import server/scenarios { TestClient, anonymous, checkpoint }
import server/two_worlds
import ../share/marks { Marks }
import ../share/tower { Unit }
import ./account
import ./helpers/accounts { id_of, invited, joined, mailed_code, signed_in }
import ./helpers/casts { bo_and_ann }
import ./helpers/moving { as_listed, assigns, housemate, let_in_by, lets_in, moved_in }
import ./helpers/sample_hours { pianists, sleepers, sunday_for }
import ./helpers/trading { accepts, declines, proposes, sees, set_marks, undoes }
import ./households { Profile }
import ./main { play }
import ./neighbors
import ./office
import ./people
import ./reset
import ./residents
import ./trades

// This fails if a user can see or change what's another's, or use what's only for managers. It
// finds each export by itself. Here a "customer" is a pair of neighbors, far from the other pair.
test "each route keeps users apart" with scenarios {
  set_time_limit(5m)
  access_test.run(play, set_up_users, [
    :shared("/_calls/account/join"),
    :shared("/_calls/reset/*"),
    :outlives_removal("/_calls/residents/ask_for"),  // Anyone with no unit may ask for any.
  ])
}

// Each of the next six plays a scene twice, changing only a secret, and fails if any route then
// sends an outsider something different.
test "only a manager can tell what a resident's email address is" with scenarios {
  set_time_limit(5m)
  two_worlds.run(play, worlds => {
    (admin, (bo, _)) = (signed_in("admin"), invited("bo"))
    bo.send(Server.residents.ask_for(1203))
    outsiders = [bo, anonymous()]
    _ = worlds.secretly_either(
      owner: admin,
      outsiders,
      () => admin.post_call(Server.people.invite("Ann", "ann@example.com", :resident)),
      () => admin.post_call(Server.people.invite("Ann", "amy@example.com", :resident)),
    )

    // The test can't make up valid hours by itself.
    blank = Profile { introduction: "", marks: Marks {} }
    for outsider in outsiders {
      _ = outsider.post_call(Server.households.save(Edit.of(blank, blank)))
    }
  })
}

test "only the household that someone is waiting to join is shown their address" with scenarios {
  set_time_limit(5m)
  two_worlds.run(play, worlds => {
    (ann, above, also_waiting) = (moved_in("ann", 1203), moved_in("bo", 1303), moved_in("cy", 1203))
    (asking, admin) = (joined("ed"), signed_in("admin"))
    outsiders = [above, also_waiting, copy asking]
    _ = worlds.secretly_either(
      owner: ann,
      outsiders,
      () => admin.post_call(Server.people.invite("Di", "di@example.com", :resident)),
      () => admin.post_call(Server.people.invite("Di", "dee@example.com", :resident)),
    )

    queue = admin.send(Server.office.directory()).applicants
    di = queue.first_where(it => it.name == "Di") else panic("Di was invited")
    _ = admin.send(Server.office.assign(di.id, 1203))
    asking.send(Server.residents.ask_for(1203))
    reset_passwords(outsiders, housemates_of: ann)
  })
}

test "a member's address is kept from newcomers whom their household hasn't let in" with scenarios {
  set_time_limit(5m)
  two_worlds.run(play, worlds => {
    (above, waiting, admin) = (moved_in("bo", 1303), joined("cy"), signed_in("admin"))
    asking = joined("fay")
    outsiders = [copy above, waiting, let_in_by("ed", above), copy asking]
    _ = worlds.secretly_either(
      owner: admin,
      outsiders,
      () => admin.post_call(Server.people.invite("Di", "di@example.com", :resident)),
      () => admin.post_call(Server.people.invite("Di", "dee@example.com", :resident)),
    )

    queue = admin.send(Server.office.directory()).applicants
    di = queue.first_where(it => it.name == "Di") else panic("Di was invited")
    for id in [copy di.id, id_of(admin, "cy")] { _ = admin.send(Server.office.assign(id, 1203)) }
    asking.send(Server.residents.ask_for(1203))
    reset_passwords(outsiders, housemates_of: above)
  })
}

test "neither the office nor the next household can tell that a move ended an agreement"
    with scenarios {
  set_time_limit(5m)
  two_worlds.run(play, worlds => {
    ((bo, ann), next, admin) = (bo_and_ann(:sunday_trade), joined("di"), signed_in("admin"))
    outsiders = [copy next, copy admin]
    _ = worlds.secretly(owner: bo, outsiders, () => {
      accepts(ann, 1303)
      bo.post_call(Server.trades.accept(sees(bo, 1203)))
    })

    admin.send(Server.office.move_out(as_listed("ann")))
    _ = assigns(admin, "di", 1203)
    _ = next.send(Server.neighbors.history(1303))
    reset_passwords(outsiders, housemates_of: bo)
    admin.send(Server.residents.ask_for(1303))
  })
}

test "nobody else can tell that two households have an agreement" with scenarios {
  set_time_limit(5m)
  two_worlds.run(play, worlds => {
    (bo, ann) = bo_and_ann(:sunday_trade)
    (below, waiting, admin) = (moved_in("cy", 1103), moved_in("di", 1203), signed_in("admin"))
    set_marks(below, pianists())
    outsiders = [copy below, waiting, copy admin]
    _ = worlds.secretly(owner: ann, outsiders, () => {
      proposes(bo, 1203, sunday_for(:thursday), "Between us")
      ann.post_call(Server.trades.accept(sees(ann, 1303)))
    })

    declines(below, 1203)
    accepts(below, 1203)
    undoes(below, 1203)
    accepts(below, 1203)
    reset_passwords(outsiders, housemates_of: ann)
    admin.send(Server.office.move_out(as_listed("di")))
    admin.send(Server.residents.ask_for(1203))
  })
}

test "nobody but its vertical neighbors can tell what a household has marked" with scenarios {
  set_time_limit(5m)
  two_worlds.run(play, worlds => {
    (ann, beside, further) = (moved_in("ann", 1203), moved_in("bo", 1202), moved_in("cy", 1403))
    set_marks(moved_in("di", 1303), pianists())
    set_marks(further, sleepers())
    blank = ann.send(Server.households.profile())
    marks = Marks { ..sleepers(), wishes: Set.of([15, 16]), daily_number: 2 }
    change = Edit.of(blank, Profile { introduction: "We sleep late.", marks })
    admin = signed_in("admin")
    outsiders = [beside, further, copy admin]
    _ = worlds.secretly(owner: ann, outsiders, () => ann.post_call(Server.households.save(change)))
    reset_passwords(outsiders, housemates_of: ann)
    admin.send(Server.residents.ask_for(1203))
  })
}

// Each outsider uses a real link, for someone who is in on the secret. Resetting their own password
// would sign them out, and they'd then be refused everything in both worlds.
fn reset_passwords(outsiders: [TestClient], housemates_of: TestClient) {
  for i, outsider in outsiders {
    _ = housemate("forgetful{i}", housemates_of)
    since = checkpoint()
    outsider.send(Server.reset.send_link("forgetful{i}@example.com"))
    outsider.send(Server.reset.set_password(mailed_code("forgetful{i}", since), "another-password"))
  }
}

// List what a lower role may use after `except`, so that a route that's added later is refused too.
const only_for_admins = """
  /_calls/people/* except /_calls/people/list /_calls/people/invite /_calls/people/withdraw
  /_calls/people/set_disabled
  """

const not_for_visitors = """
  /_calls/* except /_calls/account/join /_calls/account/sign_in /_calls/reset/* /_calls/session
  /_calls/sign_out
  """

// This is called for each of two users, on one server. If the test can't make an export work, it
// prints a line to add here, and a release waits for that.
fn set_up_users(name: Str) -> Customer {
  unit: Unit = if name == access_test.names[0] { 301 } else { 902 }
  leaver = moved_in("left-{name}", unit)
  housemate(name, leaver).send(Server.account.change_password("a-password", "a-password"))
  (user, signed_out, admin) = (signed_in(name), joined("old-{name}"), signed_in("admin"))
  signed_out.send(Server.residents.ask_for(unit))
  expect signed_out.post("/_calls/sign_out", "").status() == 204
  _ = moved_in("new-{name}", unit)
  undecided = let_in_by("undecided-{name}", user)
  undecided.send(Server.residents.say_no(unit))
  undecided.send(Server.residents.ask_for(unit))
  _ = assigns(admin, "undecided-{name}", unit)
  lets_in(user, "undecided-{name}")
  above = moved_in("above-{name}", unit + 100)
  set_marks(above, pianists())
  set_marks(user, Marks { ..sleepers(), wishes: Set.of([15, 16]) })
  declines(user, unit + 100)
  undoes(user, unit + 100)
  declines(user, unit + 100)

  // The test only tries a leaver on what has worked for them before they leave.
  guest = housemate("guest-{name}", leaver)
  _ = leaver.send(Server.neighbors.history(unit + 100))
  declines(leaver, unit + 100)
  undoes(leaver, unit + 100)
  declines(leaver, unit + 100)
  proposes(above, unit, sunday_for(:wednesday), "From {name}")
  (clerk, _) = invited("clerk-{name}", :manager)
  Customer {
    people: [user, above, guest, undecided],
    staff: [copy admin, copy clerk],
    staff_only: ["/_calls/people/*", "/_calls/office/*"],
    refused: [
      (signed_out, "/_calls/residents/me"),
      (anonymous(), not_for_visitors),
      (clerk, only_for_admins),
    ],
    leavers: [(leaver, admin.new_call(Server.office.move_out(as_listed("left-{name}"))))],
  }
}
