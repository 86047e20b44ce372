import calls { Edit }
import server/access_test { Customer }
import server/scenarios { anonymous }
import server/two_worlds
import ./account { joined, signed_in }
import ./entry { Entry }
import ./main { play }
import ./people { invited }
import ./quay { aurora, written }
import ./ships { Details }
import ./stoppages

// This fails if a user can see or change what's another's, or use what's only for staff. It finds
// each export by itself.
test "each route keeps users apart" with scenarios {
  set_time_limit(5m)
  access_test.run(play, set_up_users, [
    :shared("/_calls/account/join"),
    :shared("/_calls/reset/*"),
  ])
}

// The test above lets a `:shared` route send anything. This one plays a scene twice, changing only
// a secret, and fails if any route then sends an outsider something different.
test "only staff can tell what an agent's email address is" with scenarios {
  set_time_limit(5m)
  two_worlds.run(play, worlds => {
    (admin, (bo, _)) = (signed_in("admin"), invited("bo"))
    _ = worlds.secretly_either(
      owner: admin,
      outsiders: [bo, anonymous()],
      () => admin.post_call(Server.people.invite("Ann", "ann@example.com", :agent)),
      () => admin.post_call(Server.people.invite("Ann", "amy@example.com", :agent)),
    )
  })
}

// List what a lower role may use after `except`, so that a route that's added later is refused too.
const only_for_managers = """
  /_calls/people/* except /_calls/people/list /_calls/people/invite /_calls/people/withdraw
  /_calls/people/set_disabled
  """

// This is called for each of two users, on one server. If the test can't make an export work, it
// prints a line to add here, and a release waits for that.
fn set_up_users(name: Str) -> Customer {
  ((user, user_id), signed_out, admin) = (invited(name), joined("old-{name}"), signed_in("admin"))
  expect signed_out.post("/_calls/sign_out", "").status() == 204
  ((foreman, _), (leaver, leaver_id)) =
    (invited("foreman-{name}", :foreman), invited("left-{name}", :foreman))
  id = admin.send(Server.ships.add(Details { ..aurora(user_id), name: "MS {name}" }))
  hatch = Entry { ..written(:closed_hatch, "10:00", "11:00"), note: "Seen by {name}" }
  admin.send(Server.stoppages.record(id, hatch))
  _ = admin.send(Server.stoppages.correct(id, 1, Edit.of(hatch, Entry {
    ..hatch,
    cause: :other_ship,
  })))

  Customer {
    people: [user],
    staff: [copy admin, copy foreman],  // They may see every user's data.
    staff_only: [
      "/_calls/people/*", "/_calls/ships/*", "/_calls/stoppages/*", "/_calls/stopwatch/*",
    ],
    refused: [(signed_out, "/_calls/account/me"), (foreman, only_for_managers)],
    leavers: [(leaver, admin.new_call(Server.people.set_disabled(leaver_id, true)))],
  }
}
