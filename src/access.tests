import calls { Seen }
import server/access_test { Customer }
import server/scenarios { anonymous }
import server/two_worlds
import ./helpers {
  Family, choose, choosing, connected, introducing, invited, renaming, saving, signed_in,
  try_unguessed_calls, write,
}
import ./main { play }

// This fails if a user can see or change what's another's, or use what's only for staff. It finds
// each export by itself, including any that's added later.
test "each route keeps users apart" with scenarios {
  set_time_limit(5m)
  access_test.run(play, set_up_users, [:shared("/_calls/reset/*")])
}

// The test above lets a `:shared` route send anything. Each of these plays a scene twice, changing
// only a secret, and fails if any route then sends an outsider something different.
test "only staff can tell what a member's email address is" with scenarios {
  set_time_limit(5m)
  two_worlds.run(play, worlds => {
    (admin, (bo, _)) = (signed_in("admin"), invited("bo"))
    _ = worlds.secretly_either(
      owner: admin,
      outsiders: [bo, anonymous()],
      () => admin.post_call(Server.people.invite("Ann", "ann@example.com", :member)),
      () => admin.post_call(Server.people.invite("Ann", "amy@example.com", :member)),
    )
    try_unguessed_calls([bo, anonymous()], "none")
  })
}

test "a relative can't tell that the adoptee has another connection" with scenarios {
  set_time_limit(5m)
  two_worlds.run(play, worlds => {
    Family { ines, ada, ruth, id } = connected()
    sam = invited("Sam").0
    choose(ada, id, :letters)
    _ = worlds.secretly(owner: ada, outsiders: [ruth, anonymous()], () => {
      sams_id = ines.send(introducing("Ada", "Sam"))
      sam.send(Server.connections.agree(sams_id))
      ada.post_call(choosing(ada, sams_id, :meeting, :week, "Dear Sam"))
    })

    choose(ruth, id, :meeting)
    try_unguessed_calls([ruth, anonymous()], id)
  })
}

test "nobody else can tell how far above the shared level a choice is" with scenarios {
  set_time_limit(5m)
  two_worlds.run(play, worlds => {
    Family { ines, ada, ruth, id } = connected()
    choose(ada, id, :letters)
    _ = worlds.secretly_either(
      owner: ruth,
      outsiders: [ada, ines],
      () => ruth.post_call(choosing(ruth, id, :letters)),
      () => ruth.post_call(choosing(ruth, id, :meeting)),
    )
    try_unguessed_calls([ada, ines], id)
  })
}

// What an adoptee or a relative may use comes after `except`, so that a route that's added later is
// refused too.
const only_for_staff = """
  /_calls/* except /_calls/account/* /_calls/reset/* /_calls/nudges/* /_calls/connections/*
  /_calls/check_ins/* /_calls/letters/* /_calls/session /_calls/sign_out
  """

// This is called twice on one server, each time for an intermediary and the people that they look
// after. If the test can't make an export work, it prints a line to add here.
fn set_up_users(name: Str) -> Customer {
  (adoptee, relative, signed_out) =
    (invited(name).0, invited("kin-{name}").0, invited("old-{name}").0)
  expect signed_out.post("/_calls/sign_out", "").status() == 204
  (admin, (clerk, _)) = (signed_in("admin"), invited("clerk-{name}", :intermediary))
  id = clerk.send(introducing(name, "kin-{name}"))
  relative.send(Server.connections.agree(id))

  (leaver, leaver_id) = invited("left-{name}", :intermediary)
  _ = leaver.send(introducing(name, "old-{name}"))
  spare_id = invited("spare-{name}").1
  for role in [Role.admin, :intermediary] { admin.send(Server.people.set_role(spare_id, role)) }
  for level in Level.all { choose(relative, id, level) }
  for interval in Interval.all { choose(relative, id, :calls, interval, "Dear {name}") }
  _ = adoptee.send(renaming(adoptee, "Ms {name}"))
  choose(adoptee, id, :letters)
  write(adoptee, id, "From {name}")
  write(relative, id, "To {name}")
  for person in [copy adoptee, copy relative] { person.send(saving(person, id, "Draft of {name}")) }
  clerk.send(Server.caseload.note_conversation(id, :relative, Seen.of([])))
  Customer {
    people: [copy adoptee, relative, clerk],
    staff: [copy admin],
    staff_only: ["/_calls/people/*"],
    refused: [(signed_out, "/_calls/account/my_name"), (adoptee, only_for_staff)],
    leavers: [(leaver, admin.new_call(Server.people.set_disabled(leaver_id, true)))],
  }
}
