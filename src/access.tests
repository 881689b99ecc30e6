import server/access_test { Customer }
import server/scenarios { anonymous }
import server/two_worlds
import ./helpers { change_reply, invited, leaver, officer, reply_of, send_reply, signed_in }
import ./main { play }
import ./people

// This fails if a user can see or change what's another's, or use what's only for another role. It
// finds each export by itself.
test "each route keeps users apart" with scenarios {
  set_time_limit(5m)
  access_test.run(play, set_up_users, [:shared("/_calls/reset/*")])
}

// This plays a scene twice, changing only a secret, and fails if any route then sends an outsider
// something different.
test "only an admin can tell what a leaver's email address is" with scenarios {
  set_time_limit(5m)
  two_worlds.run(play, worlds => {
    (admin, (bo, _)) = (signed_in("admin"), invited("bo"))
    _ = worlds.secretly_either(
      owner: admin,
      outsiders: [bo, anonymous()],
      () => admin.post_call(Server.people.invite("Ann", "ann@example.com", :leaver)),
      () => admin.post_call(Server.people.invite("Ann", "amy@example.com", :leaver)),
    )

    send_reply(bo, reply_of())
    change_reply(bo, reply_of(), reply_of([:work]))
    for person in admin.send(Server.people.list()) {
      expect bo.send(Server.people.send_new_link(person.id)) fails e and e.kind is :forbidden
      expect anonymous().send(Server.people.send_new_link(person.id)) fails e
        and e.kind is :signed_out
    }
  })
}

// Each role's list says what it may use, so that a route that's added later is refused too.
const for_everyone = "/_calls/account/* /_calls/reset/* /_calls/session /_calls/sign_out"
const not_for_officers = "/_calls/* except {for_everyone} /_calls/batches/*"

const not_for_admins =
  "/_calls/* except {for_everyone} /_calls/people/* /_calls/company/* /_calls/departments/*"

// This is called for each of two leavers, on one server.
fn set_up_users(name: Str) -> Customer {
  (user, signed_out, admin) = (leaver(name), leaver("old-{name}"), signed_in("admin"))
  expect signed_out.post("/_calls/sign_out", "").status() == 204
  (clerk, (former, former_id)) = (officer("clerk-{name}"), invited("left-{name}", :admin))
  send_reply(user, reply_of())

  // The test can't make up a change that has a pick. The date tells the two leavers' replies apart.
  change_reply(user, reply_of(), reply_of([:pay, :work], :no, day: 10 + Int(name[0]) % 20))
  Customer {
    people: [user],
    staff: [copy admin, copy clerk],
    staff_only: [
      "/_calls/people/*", "/_calls/company/*", "/_calls/departments/*", "/_calls/batches/*",
    ],
    refused: [
      (signed_out, "/_calls/account/profile"),
      (clerk, not_for_officers),
      (copy admin, not_for_admins),
    ],
    leavers: [(former, admin.new_call(Server.people.set_disabled(former_id, true)))],
  }
}
