import tasks
import test_tabs { css }
import server/scenarios { kill, start, wait }
import ./main { play }
import ./plans
import ./watering
import ./testing/gardens { four_pots }
import ./testing/people { gardener, helper_of }
import ./testing/readings { how_is, id_of, legend_on, round_of, round_on }
import ./testing/samples { day, names, out_of_reach, pot, sheltered }
import ./testing/steps {
  add_pot, change_pot, enter_rain, enter_visit, mark, plan_limits, take_back_rain, water,
}

with scenarios

test "a marked pot is dry today and leads her round, and her helper can't change that" {
  play(() => {
    (maya, patio) = four_pots()
    sam = helper_of(maya, patio)
    mark(maya, patio, "Fern")
    expect mark(sam, patio, "Aloe") fails e and e.kind is :forbidden
    expect mark(sam, patio, "Fern", false) fails e and e.kind is :forbidden
    expect round_of(sam, patio) == ["Fern", "Tomato", "Mint"]
    expect how_is(sam, patio, "Fern") == (true, 0) and how_is(sam, patio, "Aloe") == (false, 9)
  })
}

test "wilting pots are ordered as dry pots are, whichever was marked first" {
  play(() => {
    (maya, patio) = four_pots()
    for name in ["Aloe", "Fern", "Mint"] { mark(maya, patio, name) }
    expect round_of(maya, patio) == ["Mint", "Fern", "Aloe", "Tomato"]
    mark(maya, patio, "Tomato")
    expect round_of(maya, patio) == ["Tomato", "Mint", "Fern", "Aloe"]
    expect how_is(maya, patio, "Tomato") == (true, -2)
  })
}

test "a tick ends the mark, and taking the tick back brings it back" {
  play(() => {
    (maya, patio) = four_pots()
    mark(maya, patio, "Fern")
    tick = water(maya, patio, "Fern", on: 0)
    expect maya.send(Server.plans.today(patio)).plan.spent == 2
    expect how_is(maya, patio, "Fern") == (false, 5)
    expect mark(maya, patio, "Fern") fails e
      and e.message == "It was watered today, so it can't be marked as wilting."
    maya.send(Server.watering.take_back(patio, tick))
    expect how_is(maya, patio, "Fern") == (true, 0)
    expect round_of(maya, patio) == ["Fern", "Tomato", "Mint"]
  })
}

test "a mark outlasts its day and an earlier day's watering, but not its own day's rain" {
  play(() => {
    (maya, patio) = four_pots()
    mark(maya, patio, "Fern")
    wait(24h)
    expect round_of(maya, patio) == ["Fern", "Tomato", "Mint"]
    expect how_is(maya, patio, "Fern") == (true, -1)
    _ = water(maya, patio, "Fern", on: -1)
    expect round_of(maya, patio) == ["Fern", "Tomato", "Mint"]
    expect how_is(maya, patio, "Fern") == (true, -1)
    enter_rain(maya, patio, on: 0)
    expect how_is(maya, patio, "Fern") == (false, 4)
    take_back_rain(maya, patio, on: 0)
    expect how_is(maya, patio, "Fern") == (true, -1)
  })
}

test "a mark that's taken off might never have been made" {
  play(() => {
    (maya, patio) = four_pots()
    mark(maya, patio, "Fern")
    mark(maya, patio, "Fern", false)
    expect round_of(maya, patio) == ["Tomato", "Mint"] and how_is(maya, patio, "Fern") == (false, 3)
  })
}

test "the week ahead follows a mark" {
  play(() => {
    (maya, patio) = gardener(usual_limit: 10)
    _ = add_pot(maya, patio, pot("Fern", 5, 2), watered: -2)
    expect maya.send(Server.plans.ahead(patio)).week.map(it => it.effort) == [0, 0, 0, 2, 0, 0, 0]
    mark(maya, patio, "Fern")
    expect maya.send(Server.plans.ahead(patio)).week.map(it => it.effort) == [2, 0, 0, 0, 0, 2, 0]
  })
}

test "a wilting pot that she can't reach leads the helper's list, and is in the warning" {
  play(() => {
    (maya, patio) = gardener()
    _ = add_pot(maya, patio, out_of_reach(pot("Basket")), watered: -9)
    _ = add_pot(maya, patio, out_of_reach(pot("Agave", moist_days: 30)), watered: -1)
    mark(maya, patio, "Agave")
    plan = maya.send(Server.plans.today(patio)).plan
    expect plan.round.is_empty() and names(plan.for_helper.dry) == ["Agave", "Basket"]
    expect maya.send(Server.plans.warning(patio)).pots.map(it => (it.name, it.first_day, it.days))
      == [("Agave", day(0), 14), ("Basket", day(0), 14)]
  })
}

test "marking a wilting pot again, or renaming it, leaves its mark as it was" {
  play(() => {
    (maya, patio) = four_pots()
    mark(maya, patio, "Fern")
    wait(24h)
    mark(maya, patio, "Fern")
    change_pot(maya, patio, id_of(maya, patio, "Fern"), pot("Big fern", 5, 2))
    expect how_is(maya, patio, "Big fern") == (true, -1)
    _ = water(maya, patio, "Big fern", on: 0)
    expect how_is(maya, patio, "Big fern") == (false, 4)
  })
}

test "a mark comes back with its own day, even if she has made another or taken that off" {
  play(() => {
    (maya, patio) = four_pots()
    mark(maya, patio, "Aloe")
    tick = water(maya, patio, "Aloe", on: 0)
    wait(48h)
    mark(maya, patio, "Aloe")
    expect how_is(maya, patio, "Aloe") == (true, 0)
    if each(false, true) { mark(maya, patio, "Aloe", false) }
    maya.send(Server.watering.take_back(patio, tick))
    expect how_is(maya, patio, "Aloe") == (true, -2)
    mark(maya, patio, "Aloe", false)
    expect how_is(maya, patio, "Aloe") == (false, 7)
  })
}

test "today's rain stops a mark, and ends one, only if it reached the pot" {
  play(() => {
    (maya, patio) = four_pots()
    mark(maya, patio, "Fern")
    enter_rain(maya, patio, on: 0)
    expect mark(maya, patio, "Mint") fails e
      and e.message == "It was rained on today, so it can't be marked as wilting."

    for name in ["Mint", "Fern"] {
      change_pot(maya, patio, id_of(maya, patio, name), sheltered(pot(name, 5, 2)))
    }

    mark(maya, patio, "Mint")
    expect how_is(maya, patio, "Mint") == (true, 0) and how_is(maya, patio, "Fern") == (true, 0)
  })
}

test "when she marks a pot as her helper ticks it, it ends up watered, whichever is first" {
  play(() => {
    (maya, patio) = four_pots()
    (sam, fern, his_turn) = (helper_of(maya, patio), id_of(maya, patio, "Fern"), each(0, 1, 2))
    _ = tasks.map_index(3, i => {
      if i == his_turn { return sam.post_call(Server.watering.record(patio, fern)) }
      maya.post_call(Server.wilting.set(patio, fern, true))
    })

    expect how_is(maya, patio, "Fern") == (false, 5)
  })
}

test "a mark that's sent again after a crash is kept, and one press takes it off" {
  play(() => {
    (maya, patio) = gardener()
    marking = Server.wilting.set(patio, add_pot(maya, patio, pot("Fern", 5, 2), watered: -2), true)
    _ = simulate(() => maya.post_call(marking))
    maya.send(marking)
    kill()
    start([])
    expect how_is(maya, patio, "Fern") == (true, 0)
    mark(maya, patio, "Fern", false)
    expect how_is(maya, patio, "Fern") == (false, 3)
  })
}

// ## The page

test "she marks a pot on its screen, and both see it, but only she has the buttons" with test_tabs {
  play(() => {
    (maya, patio) = four_pots()
    ferns_screen = "/patios/{patio}/pots/{id_of(maya, patio, "Fern")}"
    (hers, his) = (maya.open_tab(ferns_screen), helper_of(maya, patio).open_tab(ferns_screen))
    expect not hers.is_visible("Wilting") and not hers.is_visible("Not wilting")
    expect his.is_visible("Dries in 3 days") and not his.is_visible("It's wilting")
    hers.click("It's wilting")
    expect not hers.is_visible("It's wilting")
    his.reload()
    expect not his.is_visible("It's wilting") and not his.is_visible("Not wilting")
    for tab in [copy hers, his] {
      expect tab.is_visible("Wilting") and tab.is_visible("Dry today")
      tab.visit("/patios/{patio}/pots")
      expect tab.texts(css(".pot-card:has(.badge) h2")) == ["Fern"] and tab.is_visible("Wilting")
      tab.visit("/patios/{patio}")
      expect round_on(tab) == ["Fern", "Tomato", "Mint"]
      expect legend_on(tab) == ["0 done", "7 to go", "3 spare"]
      expect tab.texts(css(".round li:has(.badge) .name")) == ["Fern"] and tab.is_visible("Wilting")
    }

    hers.visit(ferns_screen)
    hers.click("Not wilting")
    expect not hers.is_visible("Wilting") and hers.is_visible("Dries in 3 days")
  })
}

test "the helper's lists show a wilting pot that doesn't fit her round" with test_tabs {
  play(() => {
    (maya, patio) = four_pots()
    plan_limits(maya, patio, 0, 1, 0)
    enter_visit(maya, patio, on: 1)
    mark(maya, patio, "Fern")
    tab = maya.open_tab("/")
    expect tab.texts(css(".for-helper li a")) == ["Fern", "Tomato", "Mint"]
    expect tab.texts(css(".for-helper li:has(.badge) a")) == ["Fern"] and tab.is_visible("Wilting")

    his = helper_of(maya, patio).open_tab("/")
    expect his.texts(css(".dry .name")) == ["Fern", "Tomato", "Mint"]
    expect his.texts(css(".dry li:has(.badge) .name")) == ["Fern"]
    expect his.texts(css(".visit-preview li:has(.badge) a")) == ["Fern"]
    his.click("Mark watered: Fern")
    expect not his.is_visible("Wilting")
  })
}

test "she's told why a pot that was watered today can't be marked" with test_tabs {
  play(() => {
    (maya, patio) = gardener()
    tab = maya.open_tab("/patios/{patio}/pots/{add_pot(maya, patio, pot("Fern"), watered: 0)}")
    tab.click("It's wilting")
    expect tab.is_visible("It was watered today, so it can't be marked as wilting.")
    expect not tab.is_visible("Wilting")
  })
}
