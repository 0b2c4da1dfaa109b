import server/access_test { Customer }
import server/scenarios
import ./account { joined }
import ./helpers { helper_id, helper_of }
import ./main { play }
import ./patios
import ./pots { add_pot, pot }

// This fails if a user can see or change what's another's. It finds each export by itself.
test "each route keeps users apart" with scenarios {
  set_time_limit(5m)
  access_test.run(play, set_up_users, [:shared("/_calls/account/join"), :shared("/_calls/reset/*")])
}

// This is called for each of two gardeners, on one server.
fn set_up_users(name: Str) -> Customer {
  (gardener, signed_out) = (joined(name), joined("old-{name}"))
  expect signed_out.post("/_calls/sign_out", "").status() == 204
  patio = gardener.send(Server.patios.set_up("UTC", 8))
  _ = add_pot(gardener, patio, pot("{name}'s basil"))
  helper = helper_of(gardener, patio, "helper-{name}")
  leaver = helper_of(gardener, patio, "left-{name}")
  removing = Server.helpers.remove(patio, helper_id(gardener, patio, "left-{name}"))
  Customer {
    people: [copy gardener, copy helper],
    refused: [(signed_out, "/_calls/account/my_name"), (helper, only_for_the_gardener)],
    leavers: [(leaver, gardener.new_call(removing))],
  }
}

// This lists what a helper may use, so that an export that's added later has to refuse them.
const only_for_the_gardener = """
  /_calls/* except /_calls/account/* /_calls/reset/* /_calls/session /_calls/sign_out
  /_calls/patios/set_up /_calls/patios/mine /_calls/patios/overview /_calls/patios/settings
  /_calls/pots/list /_calls/pots/one /_calls/pots/status /_calls/watering/* /_calls/calendar/marks
  /_calls/plans/*
  /_calls/helpers/team /_calls/helpers/link_status /_calls/helpers/accept /_calls/helpers/leave
  """
