import calls { Seen }
import server/access_test { Customer }
import server/scenarios { TestClient, anonymous }
import server/two_worlds
import ./account { joined, signed_in }
import ./introductions { introducing }
import ./main { play }
import ./people { invited }
import ./check_ins { choose, choosing }
import ./connections { Family, connected }

// This fails if a user can see or change what's another's, or use what's only for staff. It finds
// each export by itself, including any that's added later.
test "each route keeps users apart" with scenarios {
  set_time_limit(5m)
  access_test.run(play, set_up_users, [
    :shared("/_calls/account/join"),
    :shared("/_calls/reset/*"),
  ])
}

// The test above lets a `:shared` route send anything. Each of these plays a scene twice, changing
// only a secret, and fails if any route then sends an outsider something different.
test "only staff can tell what a member's email address is" with scenarios {
  set_time_limit(5m)
  two_worlds.run(play, worlds => {
    (admin, (bo, _)) = (signed_in("admin"), invited("bo"))
    _ = worlds.secretly_either(
      owner: admin,
      outsiders: [bo, anonymous()],
      () => admin.post_call(Server.people.invite("Ann", "ann@example.com", :member)),
      () => admin.post_call(Server.people.invite("Ann", "amy@example.com", :member)),
    )
    try_staff_decisions([bo, anonymous()], "none")
  })
}

test "a relative can't tell that the adoptee has another connection" with scenarios {
  set_time_limit(5m)
  two_worlds.run(play, worlds => {
    Family { ines, ada, ruth, id } = connected()
    sam = joined("Sam")
    choose(ada, id, :letters)
    _ = worlds.secretly(owner: ada, outsiders: [ruth, anonymous()], () => {
      sams_id = ines.send(introducing("Ada", "Sam"))
      sam.send(Server.connections.agree(sams_id))
      ada.post_call(choosing(ada, sams_id, :meeting, :week, "Dear Sam"))
    })

    choose(ruth, id, :meeting)
    try_staff_decisions([ruth, anonymous()], id)
  })
}

test "nobody else can tell how far above the shared level a choice is" with scenarios {
  set_time_limit(5m)
  two_worlds.run(play, worlds => {
    Family { ines, ada, ruth, id } = connected()
    choose(ada, id, :letters)
    _ = worlds.secretly_either(
      owner: ruth,
      outsiders: [ada, ines],
      () => ruth.post_call(choosing(ruth, id, :letters)),
      () => ruth.post_call(choosing(ruth, id, :meeting)),
    )
    try_staff_decisions([ada, ines], id)
  })
}

// two_worlds can't make up the arguments for this by itself.
fn try_staff_decisions(outsiders: [TestClient], id: Str) {
  for outsider in outsiders {
    _ = outsider.post_call(Server.caseload.note_conversation(id, :relative, Seen.of(none)))
  }
}

// List what a lower role may use after `except`, so that a route that's added later is refused too.
const only_for_admins = """
  /_calls/people/* except /_calls/people/list /_calls/people/invite /_calls/people/withdraw
  /_calls/people/set_disabled
  """

// This is called for each of two users, on one server. If the test can't make an export work, it
// prints a line to add here, and a release waits for that.
fn set_up_users(name: Str) -> Customer {
  (user, signed_out, admin) = (joined(name), joined("old-{name}"), signed_in("admin"))
  expect signed_out.post("/_calls/sign_out", "").status() == 204
  ((clerk, _), (leaver, leaver_id)) =
    (invited("clerk-{name}", :intermediary), invited("left-{name}", :intermediary))
  relative = joined("kin-{name}")
  relative.send(Server.connections.agree(clerk.send(introducing(name, "kin-{name}"))))
  Customer {
    people: [user, relative],
    staff: [copy admin, copy clerk],  // They may see every user's data.
    staff_only: ["/_calls/people/*", "/_calls/introductions/*", "/_calls/caseload/*"],
    refused: [(signed_out, "/_calls/account/my_name"), (clerk, only_for_admins)],
    leavers: [(leaver, admin.new_call(Server.people.set_disabled(leaver_id, true)))],
  }
}
