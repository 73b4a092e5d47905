import calls { Edit }
import server/access_test { Customer }
import server/scenarios { anonymous }
import server/two_worlds
import ../share/tower { Unit }
import ./account { joined, signed_in }
import ./households { Profile, set_marks }
import ./main { play }
import ./matching { pianists, sleepers, sunday_for }
import ./office { as_listed, housemate, moved_in }
import ./people { invited }
import ./residents
import ./trades { accepts, bo_and_ann, declines, proposes, sees }

// This fails if a user can see or change what's another's, or use what's only for managers. It
// finds each export by itself. Here a "customer" is a pair of neighbors, far from the other pair.
test "each route keeps users apart" with scenarios {
  set_time_limit(5m)
  access_test.run(play, set_up_users, [
    :shared("/_calls/account/join"),
    :shared("/_calls/reset/*"),
  ])
}

// Each of the next three plays a scene twice, changing only a secret, and fails if any route then
// sends an outsider something different.
test "only a manager can tell what a resident's email address is" with scenarios {
  set_time_limit(5m)
  two_worlds.run(play, worlds => {
    (admin, (bo, _)) = (signed_in("admin"), invited("bo"))
    bo.send(Server.residents.ask_for(1203))
    _ = worlds.secretly_either(
      owner: admin,
      outsiders: [bo, anonymous()],
      () => admin.post_call(Server.people.invite("Ann", "ann@example.com", :resident)),
      () => admin.post_call(Server.people.invite("Ann", "amy@example.com", :resident)),
    )
  })
}

test "nobody else can tell that two households have an agreement" with scenarios {
  set_time_limit(5m)
  two_worlds.run(play, worlds => {
    (bo, ann) = bo_and_ann()
    (below, waiting, admin) = (moved_in("cy", 1103), moved_in("di", 1203), signed_in("admin"))
    set_marks(below, pianists())
    _ = worlds.secretly(owner: ann, outsiders: [copy below, waiting, copy admin], () => {
      proposes(bo, 1203, sunday_for(:thursday), "Between us")
      ann.post_call(Server.trades.accept(sees(ann, 1303)))
    })

    declines(below, 1203)
    accepts(below, 1203)
    admin.send(Server.office.move_out(as_listed("di")))
    admin.send(Server.residents.ask_for(1203))
  })
}

test "nobody but its vertical neighbors can tell what a household has marked" with scenarios {
  set_time_limit(5m)
  two_worlds.run(play, worlds => {
    (ann, beside, further) = (moved_in("ann", 1203), moved_in("bo", 1202), moved_in("cy", 1403))
    set_marks(moved_in("di", 1303), pianists())
    set_marks(further, sleepers())
    blank = ann.send(Server.households.profile())
    change = Edit.of(blank, Profile { introduction: "We sleep late.", marks: sleepers() })
    admin = signed_in("admin")
    _ = worlds.secretly(owner: ann, outsiders: [beside, further, copy admin], () => {
      ann.post_call(Server.households.save(change))
    })

    admin.send(Server.residents.ask_for(1203))
  })
}

// List what a lower role may use after `except`, so that a route that's added later is refused too.
const only_for_admins = """
  /_calls/people/* except /_calls/people/list /_calls/people/invite /_calls/people/withdraw
  /_calls/people/set_disabled
  """

// This is called for each of two users, on one server. If the test can't make an export work, it
// prints a line to add here, and a release waits for that.
fn set_up_users(name: Str) -> Customer {
  unit: Unit = if name == access_test.names[0] { 301 } else { 902 }
  moved_in(name, unit).send(Server.account.change_password("a-password", "a-password"))
  (user, signed_out, admin) = (signed_in(name), joined("old-{name}"), signed_in("admin"))
  signed_out.send(Server.residents.ask_for(unit))
  expect signed_out.post("/_calls/sign_out", "").status() == 204
  (clerk, _) = invited("clerk-{name}", :manager)
  leaver = housemate("left-{name}", user)
  _ = moved_in("new-{name}", unit)
  above = moved_in("above-{name}", unit + 100)
  set_marks(above, pianists())
  set_marks(user, sleepers())
  declines(user, unit + 100)
  proposes(above, unit, sunday_for(:wednesday), "From {name}")
  Customer {
    people: [user, above],
    staff: [copy admin, copy clerk],
    staff_only: ["/_calls/people/*", "/_calls/office/*"],
    refused: [(signed_out, "/_calls/residents/me"), (clerk, only_for_admins)],
    leavers: [(leaver, admin.new_call(Server.office.move_out(as_listed("left-{name}"))))],
  }
}
