import server/access_test { Customer }
import server/scenarios { anonymous }
import server/two_worlds
import ./main { play }
import ./people
import ./write_ups
import ./testing/accounts { invited, signed_in }
import ./testing/samples { recall }

// This fails if a user can see or change what's another's, or use what's only for staff. It finds
// each export by itself. The whole team works on the same repairs, so those are listed as shared.
test "each route keeps users apart" with scenarios {
  set_time_limit(5m)
  access_test.run(play, set_up_users, [
    :shared("/_calls/approvals/*"),
    :shared("/_calls/comments/*"),
    :shared("/_calls/desk/*"),
    :shared("/_calls/handovers/*"),
    :shared("/_calls/history/*"),
    :shared("/_calls/known_versions/*"),
    :shared("/_calls/repair_log/*"),
    :shared("/_calls/repairs/*"),
    :shared("/_calls/reset/*"),
    :shared("/_calls/runs/*"),
    :shared("/_calls/tables/*"),
    :shared("/_calls/trials/*"),
    :shared("/_calls/write_ups/*"),
    :shared("/downloads/*"),
  ])
}

// The test above lets a `:shared` route send anything. This one plays a scene twice, changing only
// a secret, and fails if any route then sends an outsider something different.
test "only leads can tell what a developer's email address is" with scenarios {
  set_time_limit(5m)
  two_worlds.run(play, worlds => {
    (admin, (bo, _)) = (signed_in("admin"), invited("bo"))
    _ = worlds.secretly_either(
      owner: admin,
      outsiders: [bo, anonymous()],
      () => admin.post_call(Server.people.invite("Ann", "ann@example.com", :developer)),
      () => admin.post_call(Server.people.invite("Ann", "amy@example.com", :developer)),
    )
  })
}

test "a visitor or someone who has left can't tell what's in the log" with scenarios {
  set_time_limit(5m)
  two_worlds.run(play, worlds => {
    ((ann, _), (leaver, leaver_id)) = (invited("ann"), invited("bo", :lead))
    signed_in("admin").send(Server.people.set_disabled(leaver_id, true))
    _ = worlds.secretly(
      owner: ann,
      outsiders: [leaver, anonymous()],
      () => ann.post_call(Server.write_ups.add(recall())),
    )
  })
}

// List what a lower role may use after `except`, so that a route that's added later is refused too.
const only_for_admins = "/_calls/people/* except /_calls/people/list /_calls/people/set_disabled"

// This is called for each of two users, on one server. If the test can't make an export work, it
// prints a line to add here, and a release waits for that.
fn set_up_users(name: Str) -> Customer {
  (user, signed_out, admin) = (invited(name).0, invited("old-{name}").0, signed_in("admin"))
  expect signed_out.post("/_calls/sign_out", "").status() == 204
  ((lead, _), (leaver, leaver_id)) = (invited("lead-{name}", :lead), invited("left-{name}", :lead))
  _ = user.send(Server.write_ups.add(recall()))
  _ = leaver.send(Server.write_ups.add(recall()))
  Customer {
    people: [user],
    staff: [copy admin, copy lead],  // They may see every user's data.
    staff_only: ["/_calls/people/*"],
    refused: [(signed_out, "/_calls/account/me"), (lead, only_for_admins)],
    leavers: [(leaver, admin.new_call(Server.people.set_disabled(leaver_id, true)))],
  }
}
