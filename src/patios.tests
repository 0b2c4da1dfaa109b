import test_tabs { open_tab }
import server/scenarios { TestClient, anonymous }
import ./account { join_by_form, joined }
import ./main { play }

with scenarios

// Returns Maya, and the id of the patio that she has set up.
pub fn gardener(usual_limit: Int = 8, zone: Str = "UTC") -> (TestClient, Text) {
  maya = joined("Maya")
  patio = maya.send(Server.patios.set_up(zone, usual_limit))
  (maya, patio)
}

test "a newcomer sets up a patio, and lands on it from then on" with test_tabs {
  play(() => {
    tab = open_tab("/")
    join_by_form(tab, "Maya")
    tab.type("Your usual daily limit", "100")
    tab.click("Set up my patio")
    expect tab.is_visible("Choose a limit from 0 to 99 points.")
    tab.type("Your usual daily limit", "6")
    tab.click("Set up my patio")
    expect tab.is_visible("Maya's patio")
    tab.visit("/")
    expect tab.is_visible("Today's round") and tab.is_visible("Monday, March 1, 2027")
  })
}

test "setting up a second time doesn't replace the patio" {
  play(() => {
    (maya, _) = gardener()
    expect maya.send(Server.patios.set_up("UTC", 3)) fails e
      and e.message == "You've already set up your patio."
  })
}

test "a patio's days follow its own time zone, which has to be a real one" {
  play(() => {
    (maya, patio) = gardener(zone: "Pacific/Honolulu")
    expect "{maya.send(Server.patios.overview(patio)).today}" == "2027-02-28"
    expect joined("Bo").send(Server.patios.set_up("Mars/Olympus", 8)) fails e and e.kind is :invalid
  })
}

test "a stranger or a visitor can't open a patio" {
  play(() => {
    (_, patio) = gardener()
    expect joined("Mal").send(Server.patios.overview(patio)) fails e and e.kind is :not_found
    expect anonymous().send(Server.patios.overview(patio)) fails e and e.kind is :signed_out
  })
}
