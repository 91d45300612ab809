import server/access_test { Customer }
import server/scenarios { anonymous }
import server/two_worlds
import ./main { play }
import ./network
import ./people
import ./reports
import ./sample
import ./helpers/accounts { invited, joined, signed_in }
import ./helpers/actions { new_device }

// The whole school shares one board, so this tests the roles. It finds each export by itself, and
// fails if one of them serves someone whom `set_up_users` says it should refuse.
test "each role is refused what isn't for it" with scenarios {
  set_time_limit(5m)
  access_test.run(play, set_up_users, [:shared("/*")])
}

// The test above lets a `:shared` route send anything. This one plays a scene twice, changing only
// a secret, and fails if any route then sends an outsider something different.
test "only technicians can tell what a teacher's email address is" with scenarios {
  set_time_limit(5m)
  two_worlds.run(play, worlds => {
    (admin, (bo, _)) = (signed_in("admin"), invited("bo"))
    _ = worlds.secretly_either(
      owner: admin,
      outsiders: [copy bo, anonymous()],
      () => admin.post_call(Server.people.invite("Ann", "ann@example.com", :teacher)),
      () => admin.post_call(Server.people.invite("Ann", "amy@example.com", :teacher)),
    )
    for outsider in [bo, anonymous()] { expect outsider.send(Server.sample.load()) fails _ }
  })
}

// Each list has what a role may use after `except`, so that a route that's added later is refused.
const for_anyone = "/_calls/account/* /_calls/reset/* /_calls/session /_calls/sign_out"
const not_for_newcomers = "/_calls/* except {for_anyone}"

const not_for_teachers = """
  /_calls/* except {for_anyone} /_calls/board/* /_calls/history/* /_calls/reports/*
  /_calls/rooms/* /_calls/thread/*
  """

const not_for_technicians = """
  /_calls/people/* except /_calls/people/list /_calls/people/invite /_calls/people/withdraw
  /_calls/people/set_disabled /_calls/people/let_in /_calls/people/waiting_count
  """

// This is called for each of two users, on one server. If the test can't make an export work, it
// prints a line to add here.
fn set_up_users(name: Str) -> Customer {
  (newcomer, signed_out, admin) = (joined("new-{name}"), joined("old-{name}"), signed_in("admin"))
  expect signed_out.post("/_calls/sign_out", "").status() == 204
  ((teacher, _), (technician, _)) = (invited(name), invited("tech-{name}", :technician))
  (leaver, leaver_id) = invited("left-{name}", :technician)
  admin.send(Server.people.set_disabled(leaver_id, true))
  device = new_device(admin, "Switch {name}", none)
  admin.send(Server.network.add_rooms(device, "Room {name}"))
  for client in [copy admin, copy teacher] { _ = client.send(Server.reports.down(device + 1, "")) }
  Customer {
    people: [admin, copy technician, copy teacher],
    refused: [
      (copy signed_out, "/_calls/account/me"),
      (signed_out, not_for_newcomers),
      (copy leaver, "/_calls/account/me"),
      (leaver, not_for_newcomers),
      (newcomer, not_for_newcomers),
      (teacher, not_for_teachers),
      (technician, not_for_technicians),
    ],
  }
}
