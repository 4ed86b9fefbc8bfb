import server/access_test { Customer }
import server/scenarios
import ./account { joined }
import ./circles { id_of, invited }
import ./main { play }
import ./membership

// This fails if a user can see or change what's in a circle that they aren't in. It finds each
// export by itself.
test "each route keeps circles apart" with scenarios {
  set_time_limit(5m)
  access_test.run(play, set_up_circle, [
    :shared("/_calls/account/join"),
    :shared("/_calls/reset/*"),
    // An invitation works for whoever has it.
    :shared_input("/_calls/membership/peek /_calls/membership/join", "invitation"),
    // That includes someone who was removed from another circle, if they're handed this one's link.
    // membership.tests checks that the link they had stops working.
    :outlives_removal("/_calls/membership/peek /_calls/membership/join"),
  ])
}

// This is called for each of two circles, on one server.
fn set_up_circle(name: Str) -> Customer {
  (host, signed_out) = (joined(name), joined("old-{name}"))
  expect signed_out.post("/_calls/sign_out", "").status() == 204
  id = host.send(Server.circles.create("{name} circle"))
  (friend, leaver) = (invited(host, id, "friend-{name}"), invited(host, id, "left-{name}"))
  removal = host.new_call(Server.membership.remove(id, id_of(leaver, id)))
  Customer {
    people: [host, friend],
    refused: [(signed_out, "/_calls/account/my_name")],
    leavers: [(leaver, removal)],
  }
}
