import test_tabs { css, open_tab }
import server/scenarios { anonymous, wait }
import ./main { play }
import ./plans
import ./testing/gardens { planted_patio }
import ./testing/people { gardener, helper_of, join_by_form, joined }
import ./testing/readings { legend_on, round_of, round_on, weeks_limits }
import ./testing/samples { pot }
import ./testing/steps { add_pot, move_to }

with scenarios

test "a newcomer sets up a patio, and lands on it from then on" with test_tabs {
  play(() => {
    tab = open_tab("/")
    join_by_form(tab, "Maya")
    tab.type("Your usual daily limit", "100")
    tab.click("Set up my patio")
    expect tab.is_visible("Choose a limit from 0 to 99 points.")
    tab.type("Your usual daily limit", "6")
    tab.click("Set up my patio")
    expect tab.is_visible("Maya's patio")
    tab.visit("/")
    expect tab.is_visible("Today's round") and tab.is_visible("Monday, March 1, 2027")
  })
}

test "a welcome screen that's left open moves on once she has set up elsewhere" with test_tabs {
  play(() => {
    maya = joined("Maya")
    tab = maya.open_tab("/")
    tab.hide()
    _ = maya.send(Server.patios.set_up("UTC", 8))
    tab.show()
    expect tab.is_visible("Today's round")
  })
}

test "setting up a second time doesn't replace the patio" {
  play(() => {
    (maya, _) = gardener()
    expect maya.send(Server.patios.set_up("UTC", 3)) fails e
      and e.message == "You've already set up your patio."
  })
}

test "a stranger or a visitor can't open a patio" {
  play(() => {
    (_, patio) = gardener()
    expect joined("Mal").send(Server.patios.overview(patio)) fails e and e.kind is :not_found
    expect anonymous().send(Server.patios.overview(patio)) fails e and e.kind is :signed_out
  })
}

// ## Her limit

test "the round follows today's limit, and tomorrow's is the usual one again" with test_tabs {
  play(() => {
    (maya, patio) = planted_patio()
    tab = maya.open_tab("/")
    tab.click("Raise today's limit")
    expect round_on(tab) == ["Tomato", "Lemon"] and tab.texts(css(".limit strong")) == ["7 points"]
    tab.click("Gentle: 3")
    expect round_on(tab) == ["Tomato"]
    tab.click("Lower today's limit")
    expect round_on(tab) == ["Mint"] and legend_on(tab) == ["0 done", "2 to go", "0 spare"]
    tab.click("Rest day")
    expect tab.is_visible("It's a rest day") and tab.is_disabled("Lower today's limit")

    tab.close()
    maya.send(Server.patios.nudge_todays_limit(patio, :down))
    expect maya.send(Server.plans.today(patio)).plan.limit == 0
    wait(24h)
    expect round_of(maya, patio) == ["Tomato", "Mint"]
  })
}

test "quick presses on a slow connection all count" with test_tabs {
  play(() => {
    tab = planted_patio().0.open_tab("/")
    tab.set_network(:late_request(2s))
    for _ in 0..3 { tab.click("Lower today's limit") }
    wait(30s)
    expect tab.texts(css(".limit strong")) == ["3 points"]
  })
}

test "a rest day isn't undone by presses that she made before it" with test_tabs {
  play(() => {
    tab = planted_patio().0.open_tab("/")
    tab.set_network(:late_request(2s))
    for _ in 0..3 { tab.click("Raise today's limit") }
    tab.click("Rest day")
    wait(30s)
    expect tab.texts(css(".limit strong")) == ["0 points"] and round_on(tab) == []
  })
}

table LimitButton | label: Str {
  lower           | "Lower today's limit"
  raise           | "Raise today's limit"
  rest            | "Rest day"
  gentle          | "Gentle: 3"
  usual           | "Usual: 6"
}

type TenthsOfASecond = Int where 0 <= it <= 15

test "her presses take effect in order, however quick" (
  presses: List<(LimitButton, TenthsOfASecond)>,
) with test_tabs {
  set_time_limit(2m)
  play(() => {
    (maya, patio) = planted_patio()
    tab = maya.open_tab("/")
    tab.set_network(:late_request(2s), optional: true)
    var wanted = 6
    for (button, pause) in presses[..min(presses.size, 8)] {
      if tab.is_disabled(button.label) { continue }
      tab.click(button.label)
      wanted = match button {
        :lower => max(0, wanted - 1)
        :raise => wanted + 1
        :rest => 0
        :gentle => 3
        :usual => 6
      }

      wait(100ms * pause)
    }

    wait(30s)
    expect maya.send(Server.plans.today(patio)).plan.limit == wanted
  })
}

test "a new usual limit applies at once, unless she has chosen another for today" with test_tabs {
  play(() => {
    (maya, patio) = planted_patio()
    maya.send(Server.patios.set_todays_limit(patio, 6))
    tab = maya.open_tab("/patios/{patio}/settings")
    tab.type("Your usual daily limit", "9")
    tab.click("Save limit")
    expect round_of(maya, patio) == ["Tomato", "Lemon", "Mint"]

    maya.send(Server.patios.set_todays_limit(patio, 0))
    _ = maya.send(Server.patios.set_usual_limit(patio, Edit.of(9, 12)))
    expect round_of(maya, patio).is_empty()
    expect maya.send(Server.patios.set_usual_limit(patio, Edit.of(9, 20))) fails e
      and e.code == "changed_elsewhere"
  })
}

test "a rest day that she chooses for today outlasts a usual limit of 0" with test_tabs {
  play(() => {
    (maya, patio) = gardener(usual_limit: 0)
    _ = add_pot(maya, patio, pot("Mint"))
    tab = maya.open_tab("/")
    if each(false, true) {
      tab.click("Rest day")
    } else {
      tab.click("Raise today's limit")
      tab.click("Lower today's limit")
    }

    _ = maya.send(Server.patios.set_usual_limit(patio, Edit.of(0, 8)))
    expect weeks_limits(maya, patio)[..2] == [0, 8] and round_of(maya, patio) == []
  })
}

test "a helper sees her limit and her round, but can't change the limit" with test_tabs {
  play(() => {
    (maya, patio) = planted_patio()
    sam = helper_of(maya, patio)
    expect sam.send(Server.patios.set_todays_limit(patio, 20)) fails e and e.kind is :forbidden
    expect sam.send(Server.patios.nudge_todays_limit(patio, :up)) fails e and e.kind is :forbidden
    expect sam.send(Server.patios.set_usual_limit(patio, Edit.of(6, 20))) fails e
      and e.kind is :forbidden
    expect move_to(sam, patio, "Asia/Tokyo") fails e and e.kind is :forbidden

    tab = sam.open_tab("/patios/{patio}")
    expect round_on(tab) == ["Tomato", "Mint"] and not tab.is_visible("Raise today's limit")
    tab.click("Settings")
    expect tab.is_visible("Maya has chosen 6 points a day.")
  })
}
