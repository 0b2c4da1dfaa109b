// Scenes run the real main on a simulated network, disk and clock.
import test_tabs { css }
import server/scenarios
import ./account { joined }  // so that stet eval has it
import ./helpers { helper_of }
import ./plans { planted_patio }
import ./pots { add_pot, pot }
import ./watering

// Starts the server and runs a scene.
pub fn play(scene: fn()) {
  settings: [Str] = [
    "SMTP={scenarios.mail_relay_address("smtp")}",
    "MAIL_FROM=app@example.com",
    "SITE_URL=https://app.example",
  ]

  scenarios.run(main, settings: settings, scene)
}

test "every screen fits a small phone, even with the longest names" with scenarios, test_tabs {
  set_time_limit(2m)
  play(() => {
    (maya, patio) = planted_patio()
    _ = helper_of(maya, patio, "W".repeat(40))
    var long = pot("W".repeat(40), effort: 1)
    (long.place, long.note) = ("W".repeat(60), "W".repeat(200))
    id = add_pot(maya, patio, long, watered: -9)
    maya.send(Server.watering.record(patio, id, pots.day(-5)))
    tab = maya.open_tab("/")
    tab.resize(340, 700)
    for path in [
      "",
      "/helper",
      "/pots",
      "/pots/{id}",
      "/pots/{id}/edit",
      "/calendar",
      "/diary",
      "/settings",
    ] {
      tab.visit("/patios/{patio}{path}")
      expect not tab.overflows_horizontally(css("html"))
    }
  })
}

test "no screen panics or hangs under random presses" with scenarios, test_tabs {
  set_time_limit(2m)
  play(() => {
    (maya, patio) = planted_patio()
    person = if each(true, false) { maya } else { helper_of(maya, patio) }
    person.open_tab("/").run_random_steps(80)
  })
}
