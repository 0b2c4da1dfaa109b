// Scenes run the real main on a simulated network, disk and clock.
import test_tabs { css }
import server/scenarios
import ./garden
import ./watering
import ./wilting
import ./testing/gardens { planted_patio }
import ./testing/people { gardener, helper_of, joined }  // `joined` is for stet eval.
import ./testing/samples { day, pot }
import ./testing/steps { add_pot, plan_limits }

// Starts the server and runs a scene.
pub fn play(scene: fn()) {
  settings: [Str] = [
    "SMTP={scenarios.mail_relay_address("smtp")}",
    "MAIL_FROM=app@example.com",
    "SITE_URL=https://app.example",
  ]

  scenarios.run(main, settings: settings, scene)
}

test "every screen fits a small phone, even with the longest names" with scenarios, test_tabs {
  set_time_limit(2m)
  play(() => {
    (maya, patio) = planted_patio()
    _ = helper_of(maya, patio, "W".repeat(40))
    var long = pot("W".repeat(40), effort: 1)
    (long.place, long.note) = ("W".repeat(60), "W".repeat(200))
    id = add_pot(maya, patio, long, watered: -9)
    maya.send(Server.watering.record(patio, id, day(-5)))
    maya.send(Server.wilting.set(patio, id, true))
    tab = maya.open_tab("/")
    tab.resize(340, 700)
    for path in [
      "",
      "/helper",
      "/pots",
      "/pots/{id}",
      "/pots/{id}/edit",
      "/calendar",
      "/diary",
      "/settings",
    ] {
      tab.visit("/patios/{patio}{path}")
      expect not tab.overflows_horizontally(css("html"))
    }
  })
}

test "her first pot's button shows whole on a phone, without scrolling" with scenarios, test_tabs {
  set_time_limit(2m)
  play(() => {
    (maya, patio) = gardener(usual_limit: 99)
    var first = pot("Tomato", moist_days: 5)
    if each(false, true) {
      first = garden.PotDetails {
        name: "W".repeat(40),
        place: "W".repeat(60),
        note: "W".repeat(200),
      }
    }

    // It's dry, or to be watered early before a rest day, or wilting.
    (dries_on, is_wilting) = each((0, false), (1, false), (-2, true))
    id = add_pot(maya, patio, first, watered: dries_on - first.moist_days)
    maya.send(Server.wilting.set(patio, id, is_wilting))
    plan_limits(maya, patio, 1, 1, 0)
    tab = maya.open_tab("/")
    tab.resize(375, 667)
    button = tab.bounding_box("Mark watered: {first.name}")
    expect button.y > tab.bounding_box(css(".round .name")).y and button.height >= 48.0
    expect button.y + button.height <= tab.bounding_box(css("nav")).y
    expect tab.bounding_box(css("nav")).y < 667.0
  })
}

test "no screen panics or hangs under random presses" with scenarios, test_tabs {
  set_time_limit(2m)
  play(() => {
    (maya, patio) = planted_patio()
    person = if each(true, false) { maya } else { helper_of(maya, patio) }
    person.open_tab("/").run_random_steps(80)
  })
}
