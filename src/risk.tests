import test_tabs { css }
import server/scenarios { TestClient, wait }
import ./main { play }
import ./patios
import ./watering
import ./testing/gardens { patio_with, resting_wednesday_to_friday }
import ./testing/people { helper_of }
import ./testing/readings { helpers_early, id_of, legend_on, round_of, round_on }
import ./testing/samples { pot, sheltered }
import ./testing/steps { enter_rain, enter_visit, plan_limits }

with scenarios

fn three_dry_tomorrow() -> (TestClient, Text) {
  patio_with([
    (pot("Thyme", 5, 1), 1),
    (pot("Fern", 4, 2), 1),
    (sheltered(pot("Mint", 3, 2)), 1),
    (pot("Tomato", 2, 3), 0),
  ])
}

test "before a rest day she waters early what fits, and the helper gets the rest" {
  play(() => {
    (maya, patio) = three_dry_tomorrow()
    expect round_of(maya, patio) == ["Tomato"] and helpers_early(maya, patio) == []
    plan_limits(maya, patio, 1, 1, 0)
    expect round_of(maya, patio) == ["Tomato", "Mint", "Thyme"]
    expect helpers_early(maya, patio) == ["Fern"]
    maya.send(Server.watering.record(patio, id_of(maya, patio, "Mint")))
    expect round_of(maya, patio) == ["Tomato", "Thyme"] and helpers_early(maya, patio) == ["Fern"]
  })
}

test "an early pot never takes a dry one's place, and a visit in time ends the risk" {
  play(() => {
    (maya, patio) = three_dry_tomorrow()
    plan_limits(maya, patio, 1, 1, 0)
    maya.send(Server.patios.set_todays_limit(patio, 3))
    expect round_of(maya, patio) == ["Tomato"]
    expect helpers_early(maya, patio) == ["Mint", "Fern", "Thyme"]
    maya.send(Server.patios.set_todays_limit(patio, 6))
    enter_visit(maya, patio, on: 1)
    expect round_of(maya, patio) == ["Tomato"] and helpers_early(maya, patio) == []
  })
}

test "today's rain ends the risk, apart from under shelter" {
  play(() => {
    (maya, patio) = three_dry_tomorrow()
    plan_limits(maya, patio, 1, 9, 0)
    enter_rain(maya, patio, on: 0)
    expect round_of(maya, patio) == ["Mint"] and helpers_early(maya, patio) == []
  })
}

test "a pot that wouldn't fit tomorrow's round is watered today" {
  play(() => {
    (maya, patio) =
      patio_with([(pot("Basil", 2, 3), 1), (pot("Rose", 3, 3), 1), (pot("Lemon", 5, 4), 1)])
    expect round_of(maya, patio) == ["Lemon"]
    plan_limits(maya, patio, 1, 1, 10)
    expect round_of(maya, patio) == []
  })
}

test "a pot is watered days ahead only if that gets it past her rest, or it's her last chance" {
  play(() => {
    (maya, patio) = resting_wednesday_to_friday()
    expect round_of(maya, patio) == ["Rose"]
    maya.send(Server.watering.record(patio, id_of(maya, patio, "Rose")))
    wait(24h)
    expect round_of(maya, patio) == ["Basil", "Bay"]
  })
}

test "early pots are marked on her round, and cost her the usual effort" with test_tabs {
  play(() => {
    (maya, patio) = three_dry_tomorrow()
    plan_limits(maya, patio, 1, 1, 0)
    tab = maya.open_tab("/")
    expect tab.texts(css(".round .moisture")) == ["Dry today", "Dries tomorrow", "Dries tomorrow"]
    expect tab.texts(css(".round .badge")) == ["Water early", "Water early"]
    expect tab.count(css(".round li:first-child .badge")) == 0
    expect tab.texts(css(".week .figure"))[..3] == ["6 of 6", "0 of 0", "5 of 6"]
    tab.click("Mark watered: Mint")
    expect round_on(tab) == ["Tomato", "Thyme"]
    expect legend_on(tab) == ["2 done", "4 to go", "0 spare"]
    expect tab.texts(css(".for-helper li a")) == ["Fern"]
    expect helper_of(maya, patio).open_tab("/").texts(css(".early .name")) == ["Fern"]
  })
}

test "while she's away, the helper is asked for a pot that dries over a week from now"
    with test_tabs {
  play(() => {
    (maya, patio) = patio_with([(pot("Aloe", 14, 1), 9)])
    plan_limits(maya, patio, 0, 9, 0)
    tab = helper_of(maya, patio).open_tab("/")
    expect tab.texts(css(".early .name")) == ["Aloe"] and not tab.screen().contains("within a week")
    plan_limits(maya, patio, 8, 8, 1)
    expect helpers_early(maya, patio) == []
  })
}
