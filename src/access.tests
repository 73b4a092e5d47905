import server/access_test { Customer }
import server/scenarios { anonymous }
import server/two_worlds
import ../share/tower { Unit }
import ./account { joined, signed_in }
import ./households { set_marks }
import ./main { play }
import ./matching { pianists, sleepers, sunday_for }
import ./office { as_listed, housemate, moved_in }
import ./people { invited }
import ./residents
import ./trades { declines, proposes }

// This fails if a user can see or change what's another's, or use what's only for staff. It finds
// each export by itself, so keep it when you replace the example. If the app is meant to share
// something, list that here.
test "each route keeps users apart" with scenarios {
  set_time_limit(5m)
  access_test.run(play, set_up_users, [
    :shared("/_calls/account/join"),
    :shared("/_calls/reset/*"),
  ])
}

// The test above lets a `:shared` route send anything. This one plays a scene twice, changing only
// a secret, and fails if any route then sends an outsider something different. Copy it for each
// thing that your app hides, such as a private title or a bid.
test "only staff can tell what a member's email address is" with scenarios {
  set_time_limit(5m)
  two_worlds.run(play, worlds => {
    (admin, (bo, _)) = (signed_in("admin"), invited("bo"))
    bo.send(Server.residents.ask_for(1203))
    _ = worlds.secretly_either(
      owner: admin,
      outsiders: [bo, anonymous()],
      () => admin.post_call(Server.people.invite("Ann", "ann@example.com", :resident)),
      () => admin.post_call(Server.people.invite("Ann", "amy@example.com", :resident)),
    )
  })
}

// List what a lower role may use after `except`, so that a route that's added later is refused too.
const only_for_admins = """
  /_calls/people/* except /_calls/people/list /_calls/people/invite /_calls/people/withdraw
  /_calls/people/set_disabled
  """

// This is called for each of two users, on one server. If the test can't make an export work, it
// prints a line to add here, and a release waits for that.
fn set_up_users(name: Str) -> Customer {
  unit: Unit = if name == access_test.names[0] { 301 } else { 902 }
  moved_in(name, unit).send(Server.account.change_password("a-password", "a-password"))
  (user, signed_out, admin) = (signed_in(name), joined("old-{name}"), signed_in("admin"))
  signed_out.send(Server.residents.ask_for(unit))
  expect signed_out.post("/_calls/sign_out", "").status() == 204
  (clerk, _) = invited("clerk-{name}", :manager)
  leaver = housemate("left-{name}", user)
  _ = moved_in("new-{name}", unit)
  above = moved_in("above-{name}", unit + 100)
  set_marks(above, pianists())
  set_marks(user, sleepers())
  declines(user, unit + 100)
  proposes(above, unit, sunday_for(:wednesday), "From {name}")
  Customer {
    people: [user, above],
    staff: [copy admin, copy clerk],
    staff_only: ["/_calls/people/*", "/_calls/office/*"],
    refused: [(signed_out, "/_calls/residents/me"), (clerk, only_for_admins)],
    leavers: [(leaver, admin.new_call(Server.office.move_out(as_listed("left-{name}"))))],
  }
}
