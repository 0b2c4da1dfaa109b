import server/access_test { Customer }
import server/request_search
import server/scenarios { anonymous }
import server/two_worlds
import ./calendar
import ./helpers
import ./main { play }
import ./patios
import ./watering
import ./wilting
import ./testing/people { helper_id, helper_of, joined }
import ./testing/samples { day, pot }
import ./testing/steps { add_pot, enter_visit }

// This fails if a user can see or change what's another's. It finds each export by itself.
test "each route keeps users apart" with scenarios {
  set_time_limit(5m)
  access_test.run(play, set_up_users, [:shared("/_calls/account/join"), :shared("/_calls/reset/*")])
}

test "no request panics, or gets as far as breaking a rule" (seed: request_search.Seed)
    with scenarios {
  set_time_limit(5m)
  request_search.run(play, seed, set_up_users)
}

// Each of these plays a scene twice, changing only a secret, and fails if any route then sends an
// outsider something different.
test "a stranger can't tell her limit, or when a helper is coming" with scenarios {
  set_time_limit(5m)
  two_worlds.run(play, worlds => {
    ((maya, patio), mal) = (people.gardener(), joined("Mal"))
    _ = mal.send(Server.patios.set_up("UTC", 8))
    _ = worlds.secretly(owner: maya, outsiders: [mal, anonymous()], () => {
      maya.send(Server.patios.set_todays_limit(patio, 0))
      maya.send(Server.calendar.set_limits(patio, day(3), day(5), 1))
      maya.post_call(Server.calendar.set_visit(patio, day(2), true))
    })
  })
}

test "nobody outside can tell her pots, ticks or rain, even if they used to help" with scenarios {
  set_time_limit(5m)
  two_worlds.run(play, worlds => {
    ((maya, patio), mal) = (people.gardener(), joined("Mal"))
    _ = mal.send(Server.patios.set_up("UTC", 8))
    (removed, left) = (helper_of(maya, patio, "Sam"), helper_of(maya, patio, "Bo"))
    maya.send(Server.helpers.remove(patio, helper_id(maya, patio, "Sam")))
    left.send(Server.helpers.leave(patio))
    _ = worlds.secretly(owner: maya, outsiders: [mal, removed, left], () => {
      maya.send(Server.watering.record(patio, add_pot(maya, patio, pot("Basil"))))
      maya.post_call(Server.calendar.set_rain(patio, day(0), true))
    })
  })
}

test "a helper can't tell that there's an invitation" with scenarios {
  set_time_limit(5m)
  two_worlds.run(play, worlds => {
    (maya, patio) = people.gardener()
    sam = helper_of(maya, patio)
    _ = worlds.secretly(
      owner: maya,
      outsiders: [sam],
      () => maya.post_call(Server.helpers.invite(patio)),
    )
  })
}

// This is called for each of two gardeners, on one server.
fn set_up_users(name: Str) -> Customer {
  (owner, signed_out) = (joined(name), joined("old-{name}"))
  expect signed_out.post("/_calls/sign_out", "").status() == 204
  patio = owner.send(Server.patios.set_up("UTC", 8))
  owner.send(Server.watering.record(patio, add_pot(owner, patio, pot("{name}'s basil"))))
  fern = add_pot(owner, patio, pot("{name}'s fern"))
  owner.send(Server.wilting.set(patio, fern, true))
  owner.send(Server.watering.record(patio, fern))
  owner.send(Server.watering.take_back(patio, watering.TickId {
    day: day(0),
    pot_id: fern,
    recorder_id: patio,
  }))

  enter_visit(owner, patio, on: name.size)
  owner.send(Server.calendar.set_limits(patio, day(1), day(name.size), 3))
  helper = helper_of(owner, patio, "helper-{name}")
  leaver = helper_of(owner, patio, "left-{name}")
  removing = Server.helpers.remove(patio, helper_id(owner, patio, "left-{name}"))
  Customer {
    people: [copy owner, copy helper],
    refused: [(signed_out, "/_calls/account/my_name"), (helper, only_for_the_gardener)],
    leavers: [(leaver, owner.new_call(removing))],
  }
}

// This lists what a helper may use, so that an export that's added later has to refuse them.
const only_for_the_gardener = """
  /_calls/* except /_calls/account/* /_calls/reset/* /_calls/session /_calls/sign_out
  /_calls/patios/set_up /_calls/patios/mine /_calls/patios/overview /_calls/patios/settings
  /_calls/pots/list /_calls/pots/one /_calls/pots/status /_calls/watering/* /_calls/calendar/marks
  /_calls/plans/*
  /_calls/helpers/team /_calls/helpers/link_status /_calls/helpers/accept /_calls/helpers/leave
  """
