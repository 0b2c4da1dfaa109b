import test_tabs { css }
import server/scenarios { TestClient, becomes_true, wait }
import ./main { play }
import ./patios
import ./testing/gardens { planted_patio }
import ./testing/people { gardener, helper_of }
import ./testing/readings { id_of, legend_on, round_of, round_on }
import ./testing/samples { out_of_reach, pot }
import ./testing/steps {
  add_pot, change_pot, enter_visit, plan_limits, remove_pot, take_back_visit,
}

with scenarios

test "the round shows what fits, driest first, and says why the rest is left" with test_tabs {
  play(() => {
    tab = planted_patio().0.open_tab("/")
    expect round_on(tab) == ["Tomato", "Mint"]
    expect tab.texts(css(".round .moisture")) == ["Dry for 2 days", "Dry today"]
    expect tab.texts(css(".round .effort")) == ["3 points", "2 points"]
    expect legend_on(tab) == ["0 done", "5 to go", "1 spare"]
    expect tab.texts(css(".for-helper li a")) == ["Basket", "Lemon"]
    expect tab.texts(css(".for-helper li small"))
      == ["Dry for 3 days · Out of reach", "Dry for 1 day · Over today's limit"]
  })
}

test "ticking off the round doesn't make room for more, and a tick can be undone" with test_tabs {
  play(() => {
    tab = planted_patio().0.open_tab("/")
    tab.click("Mark watered: Tomato")
    expect round_on(tab) == ["Mint"] and legend_on(tab) == ["3 done", "2 to go", "1 spare"]
    expect [css(".meter .done"), css(".meter .planned"), css(".meter .spare")].map(
      it => tab.count(it)
    ) == [3, 2, 1]
    tab.click("Mark watered: Mint")
    expect round_on(tab).is_empty() and tab.is_visible("That's the round done")
    expect tab.texts(css(".done-today small")) == ["Maya · 2 points", "Maya · 3 points"]

    tab.click("Undo Tomato, Maya, Today")
    expect round_on(tab) == ["Tomato"] and legend_on(tab) == ["2 done", "3 to go", "1 spare"]
  })
}

test "a helper's tick shows on her screen, and costs her nothing" with test_tabs {
  play(() => {
    (maya, patio) = planted_patio()
    (tab, sam) = (maya.open_tab("/"), helper_of(maya, patio))
    sam.open_tab("/patios/{patio}").click("Mark watered: Tomato")
    expect becomes_true(5s, () => round_on(tab) == ["Lemon", "Mint"])
    expect legend_on(tab) == ["0 done", "6 to go", "0 spare"]
  })
}

test "today's rain leaves only the sheltered pot on the round" with test_tabs {
  play(() => {
    tab = planted_patio().0.open_tab("/")
    tab.click("It rained today")
    expect round_on(tab) == ["Mint"] and tab.is_visible("No pot is kept waiting.")
    expect tab.attribute("It rained today", "aria-pressed") == "true"
    tab.click("It rained today")
    expect round_on(tab) == ["Tomato", "Mint"]
  })
}

test "a pot leaves the round as soon as she marks it out of reach" {
  play(() => {
    (maya, patio) = planted_patio()
    change_pot(maya, patio, id_of(maya, patio, "Tomato"), out_of_reach(pot("Tomato")))
    expect round_of(maya, patio) == ["Lemon", "Mint"]
  })
}

test "effort that she has spent still counts once the pot is removed" {
  play(() => {
    (maya, patio) = planted_patio()
    tomato = id_of(maya, patio, "Tomato")
    maya.send(Server.watering.record(patio, tomato))
    remove_pot(maya, patio, tomato)
    expect round_of(maya, patio) == ["Mint"]
  })
}

test "she may water past her limit, and is then asked for nothing more" with test_tabs {
  play(() => {
    (maya, patio) = planted_patio()
    for name in ["Tomato", "Lemon"] {
      maya.send(Server.watering.record(patio, id_of(maya, patio, name)))
    }

    tab = maya.open_tab("/")
    expect round_on(tab).is_empty() and legend_on(tab) == ["7 done", "0 to go", "1 over"]
  })
}

test "the next day has a fresh round, led by the pot that had to wait" with test_tabs {
  play(() => {
    tab = planted_patio().0.open_tab("/")
    tab.click("Mark watered: Tomato")
    tab.hide()
    wait(16h)
    tab.show()
    expect round_on(tab) == ["Lemon", "Mint"] and legend_on(tab) == ["0 done", "6 to go", "0 spare"]
  })
}

test "a pot is drawn with the water that it has left, and wilts once it's dry" with test_tabs {
  play(() => {
    (maya, patio) = gardener()
    _ = add_pot(maya, patio, pot("Aloe", moist_days: 4), watered: -1)
    _ = add_pot(maya, patio, pot("Basil", moist_days: 2), watered: -3)
    tab = maya.open_tab("/patios/{patio}/pots")
    expect tab.attribute(css(".pot-card:nth-child(1) .wilt-0 .water"), "height") == "15"
    expect tab.attribute(css(".pot-card:nth-child(2) .wilt-2 .water"), "height") == "0"
  })
}

test "a tick is saved once, whatever the network does" with test_tabs {
  play(() => {
    tab = planted_patio().0.open_tab("/")
    tab.set_network(each(:lost_request(1), :lost_reply(1), :repeat(5s)))
    tab.click("Mark watered: Tomato")
    wait(45s)
    expect round_on(tab) == ["Mint"] and legend_on(tab) == ["3 done", "2 to go", "1 spare"]
  })
}

test "an empty round says why it's empty" with test_tabs {
  play(() => {
    (maya, patio) = gardener(usual_limit: 1)
    tab = maya.open_tab("/")
    expect tab.is_visible("Add your first pot")
    _ = add_pot(maya, patio, pot("Aloe"), watered: 0)
    expect becomes_true(5s, () => tab.is_visible("Nothing needs water today"))
    _ = add_pot(maya, patio, pot("Lemon", effort: 4))
    expect becomes_true(5s, () => tab.is_visible("There's no round today"))
  })
}

test "a rest day promises a round tomorrow only if her usual limit allows one" with test_tabs {
  play(() => {
    usual_limit = each(0, 1, 99)
    (maya, patio) = gardener(usual_limit: usual_limit)
    _ = add_pot(maya, patio, pot("Aloe", effort: 1))
    maya.send(Server.patios.set_todays_limit(patio, 0))
    tab = maya.open_tab("/")
    is_promised = tab.is_visible("The round starts again tomorrow.")
    expect is_promised != tab.is_visible("So is every day, while the usual limit is 0.")
    tab.close()
    wait(24h)
    expect is_promised == (round_of(maya, patio) == ["Aloe"])
  })
}

test "a rest day says when the round starts again, by the limits that she has planned"
    with test_tabs {
  play(() => {
    (usual_limit, first, last, limit) = each((6, 0, 8, 0), (0, 9, 10, 4))
    (maya, patio) = gardener(usual_limit: usual_limit)
    _ = add_pot(maya, patio, pot("Aloe"))
    plan_limits(maya, patio, first, last, limit)
    expect maya.open_tab("/").is_visible("The round starts again on Wednesday, Mar 10.")
  })
}

// ## The helper's list

// This adds two moist pots that are out of reach. Ivy dries on day 2, and Rose on day 5.
fn add_high_pots(maya: TestClient, patio: Str) {
  _ = add_pot(maya, patio, out_of_reach(pot("Ivy", moist_days: 6)), watered: -4)
  _ = add_pot(maya, patio, out_of_reach(pot("Rose", moist_days: 7)), watered: -2)
}

test "a helper waters what's dry and what won't last until their next visit" with test_tabs {
  play(() => {
    (maya, patio) = planted_patio()
    add_high_pots(maya, patio)
    for offset in [0, 4] { enter_visit(maya, patio, on: offset) }
    tab = helper_of(maya, patio).open_tab("/")
    expect tab.is_visible("Today's visit") and tab.is_visible("Next visit: Fri, Mar 5")
    expect tab.texts(css(".dry .name")) == ["Basket", "Lemon"]
    expect tab.texts(css(".early .name")) == ["Ivy"]
    expect tab.is_visible("Still moist, but they'd dry out before the visit on Friday, Mar 5.")

    for name in ["Basket", "Lemon", "Ivy"] { tab.click("Mark watered: {name}") }
    expect tab.is_visible("Nothing needs a helper today")
    expect round_of(maya, patio) == ["Tomato", "Mint"]
  })
}

test "with no visit entered, the helper waters for a week, and she's asked for one" with test_tabs {
  play(() => {
    (maya, patio) = planted_patio()
    add_high_pots(maya, patio)
    tab = maya.open_tab("/")
    expect tab.texts(css(".next-visit")) == ["No visit is entered. Enter one"]
    expect tab.texts(css(".for-helper li a")) == ["Basket", "Lemon", "Ivy", "Rose"]
    expect tab.is_visible("Dries in 2 days · Before any visit")

    enter_visit(maya, patio, on: 1)
    expect becomes_true(5s, () => tab.is_visible("The next visit is tomorrow."))
    expect tab.texts(css(".for-helper li a")) == ["Basket", "Lemon"]
  })
}

test "a raised limit gives her a heavy pot that's dry, and leaves a moist one to the helper"
    with test_tabs {
  play(() => {
    (maya, patio) = gardener(usual_limit: 3)
    _ = add_pot(maya, patio, pot("Lemon", 10, 5))
    _ = add_pot(maya, patio, pot("Olive", 10, 4), watered: -8)
    tab = maya.open_tab("/")
    expect tab.is_visible("There's no round today")
    expect tab.texts(css(".for-helper li a")) == ["Lemon", "Olive"]
    maya.send(Server.patios.set_todays_limit(patio, 9))
    tab.reload()
    expect round_on(tab) == ["Lemon"] and legend_on(tab) == ["0 done", "5 to go", "4 spare"]
    tab.click("Helper")
    expect tab.texts(css(".dry .name")) == [] and tab.texts(css(".early .name")) == ["Olive"]
    expect tab.is_visible(
      "Still moist, but they'd dry out within a week, and no later visit is entered."
    )
  })
}

test "the panel says that no pot is kept waiting only when it has no pots" with test_tabs {
  play(() => {
    (maya, patio) = gardener(usual_limit: 10)
    basket = add_pot(maya, patio, out_of_reach(pot("Basket", 3, 1)), watered: -2)
    tab = maya.open_tab("/")
    expect tab.texts(css(".for-helper li a")) == ["Basket"]
    expect not tab.is_visible("No pot is kept waiting.")

    helper_of(maya, patio).send(Server.watering.record(patio, basket))
    expect becomes_true(5s, () => tab.is_visible("No pot is kept waiting."))
    expect tab.count(css(".for-helper li")) == 0
  })
}

test "she ticks a pot for her helper, at no cost to her round" with test_tabs {
  play(() => {
    tab = planted_patio().0.open_tab("/")
    tab.click("Helper")
    tab.click("Helper did it: Lemon")
    expect tab.texts(css(".dry .name")) == ["Basket"]
    expect tab.texts(css(".done-today small")) == ["Someone else"]
    tab.click("Round")
    expect legend_on(tab) == ["0 done", "5 to go", "1 spare"]
  })
}

// ## The days ahead

// Mint is due on days 0, 2, 4 and 6, and so is Tomato, which it shares the limit of 6 with. Lemon
// waits until day 1, and wouldn't fit on day 6 either, so it's watered early on day 5. Basket is
// dry until the visit on day 3, and again on day 6.
test "the week ahead shows each day's effort, and the pots that will be left dry" with test_tabs {
  play(() => {
    (maya, patio) = planted_patio()
    enter_visit(maya, patio, on: 3)
    tab = maya.open_tab("/")
    tab.click("Mark watered: Tomato")
    expect tab.texts(css(".week .day-name")) == ["Today", "Tue", "Wed", "Thu", "Fri", "Sat", "Sun"]
    expect tab.texts(css(".week .figure"))
      == ["5 of 6", "4 of 6", "5 of 6", "0 of 6", "5 of 6", "4 of 6", "5 of 6"]
    expect tab.texts(css(".week .remark")).filter(it => not it.is_empty())
      == ["2 left dry", "1 left dry", "1 left dry", "Visit", "1 left dry"]
    expect tab.attribute(css(".week li:nth-child(2) .bar"), "style")?.contains("66%") == true
    expect tab.attribute(css(".week li:nth-child(2) .track"), "style")?.contains("100%") == true
  })
}

test "the helper sees what to expect on their next visit, however far off" with test_tabs {
  play(() => {
    (maya, patio) = planted_patio()
    add_high_pots(maya, patio)
    tab = helper_of(maya, patio).open_tab("/")
    expect tab.is_visible("Tell Maya when you can next come.")

    enter_visit(maya, patio, on: 41)
    expect becomes_true(5s, () => tab.is_visible("Next visit: Sun, Apr 11"))
    enter_visit(maya, patio, on: 2)
    expect becomes_true(5s, () => tab.is_visible("Next visit: Wed, Mar 3"))
    expect tab.texts(css(".visit-preview li a")) == ["Basket", "Ivy", "Rose"]
    expect tab.texts(css(".visit-preview li small"))
      == ["Dry for 5 days by then", "Dries that day", "Water early, 3 days before it dries"]
  })
}

test "the preview of the next visit counts on today's only while it's entered" with test_tabs {
  play(() => {
    (maya, patio) = gardener()
    _ = add_pot(maya, patio, out_of_reach(pot("Basket", 30, 1)))
    for offset in [0, 3] { enter_visit(maya, patio, on: offset) }
    tab = helper_of(maya, patio).open_tab("/")
    expect tab.is_visible("Next visit: Thu, Mar 4")
      and tab.is_visible("Nothing should need a helper.")
    take_back_visit(maya, patio, on: 0)
    expect becomes_true(5s, () => tab.is_visible("If a helper comes today"))
    expect tab.texts(css(".visit-preview li :is(a, small)")) == ["Basket", "Dry for 3 days by then"]
  })
}
