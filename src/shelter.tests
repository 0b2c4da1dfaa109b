// Sheltering a pot, and putting it back in the open.
import test_tabs { css }
import server/scenarios { kill, start, wait }
import ./main { play }
import ./testing/gardens { rained_on_ivy }
import ./testing/people { gardener }
import ./testing/readings { how_is, id_of }
import ./testing/samples { pot, sheltered }
import ./testing/steps { add_pot, change_pot, enter_rain, mark, set_shelter }

with scenarios

test "a rainy day waters the pots in the open, and not the sheltered ones" with test_tabs {
  play(() => {
    (maya, patio) = gardener()
    _ = add_pot(maya, patio, pot("Basil", moist_days: 3), watered: -4)
    _ = add_pot(maya, patio, sheltered(pot("Fern", moist_days: 3)), watered: -4)
    tab = maya.open_tab("/patios/{patio}/calendar")
    expect tab.count(css(".rain button")) == 14
    tab.click("Rain on Sunday, Feb 28")
    expect tab.texts(css(".rain [aria-pressed=true]")) == ["28"]
    tab.click("Pots")
    expect tab.texts(css(".moisture")) == ["Dries in 2 days", "Dry for 1 day"]

    tab.click("Calendar")
    tab.click("Rain on Sunday, Feb 28")
    tab.click("Pots")
    expect tab.texts(css(".moisture")) == ["Dry for 1 day", "Dry for 1 day"]
  })
}

test "a pot that's moved into the open gets only the rain that falls afterward" {
  play(() => {
    (maya, patio) = gardener()
    fern = add_pot(maya, patio, sheltered(pot("Fern", moist_days: 3)), watered: -4)
    change_pot(maya, patio, fern, pot("Fern", moist_days: 3))
    change_pot(maya, patio, fern, pot("Big fern", moist_days: 3))
    for offset in [-1, 0] { enter_rain(maya, patio, on: offset) }
    expect how_is(maya, patio, "Big fern") == (false, -1)

    wait(24h)
    enter_rain(maya, patio, on: 1)
    expect how_is(maya, patio, "Big fern") == (false, 3)
  })
}

test "a pot keeps its rain if it's put back on the day that she sheltered it, and not later" {
  play(() => {
    (pause, expected) = each((0h, (false, 5)), (24h, (true, -5)))
    (maya, patio) = gardener(usual_limit: 10)
    _ = add_pot(maya, patio, pot("Fern", 5, 2), watered: -2)
    mark(maya, patio, "Fern")
    enter_rain(maya, patio, on: 0)
    wait(96h)
    enter_rain(maya, patio, on: 4)
    set_shelter(maya, patio, "Fern", true)
    expect how_is(maya, patio, "Fern") == (true, -4)
    wait(pause)
    set_shelter(maya, patio, "Fern", false)
    expect how_is(maya, patio, "Fern") == expected
  })
}

test "a pot that's put back misses the rain meanwhile, and one added as sheltered misses it all" {
  play(() => {
    (maya, patio) = gardener(usual_limit: 10)
    _ = add_pot(maya, patio, pot("Ivy", 4, 2), watered: -20)
    _ = add_pot(maya, patio, sheltered(pot("Aloe", 4, 2)), watered: -20)
    enter_rain(maya, patio, on: -1)
    set_shelter(maya, patio, "Ivy", true)
    enter_rain(maya, patio, on: 0)
    for name in ["Ivy", "Aloe"] { set_shelter(maya, patio, name, false) }
    expect how_is(maya, patio, "Ivy") == (false, 3) and how_is(maya, patio, "Aloe") == (false, -16)
  })
}

test "a pot that's put back keeps its rain, though she edited it meanwhile or shelters it twice" {
  play(() => {
    (maya, patio) = rained_on_ivy()
    set_shelter(maya, patio, "Ivy", true)
    change_pot(maya, patio, id_of(maya, patio, "Ivy"), sheltered(pot("Ivy", 4, 3)))
    set_shelter(maya, patio, "Ivy", false)
    enter_rain(maya, patio, on: 0)
    for is_sheltered in [true, false] { set_shelter(maya, patio, "Ivy", is_sheltered) }
    expect how_is(maya, patio, "Ivy") == (false, 1)
    enter_rain(maya, patio, on: -1)
    expect how_is(maya, patio, "Ivy") == (false, 3)
  })
}

test "a pot's screen follows its rain in and out of shelter, and then its tick" with test_tabs {
  play(() => {
    (maya, patio) = gardener()
    ivy = add_pot(maya, patio, pot("Ivy", 4, 2))
    (tab, summary) = (maya.open_tab("/patios/{patio}/pots/{ivy}"), css(".moisture, .last-soaking"))
    expect tab.texts(summary) == ["Dry today", "It hasn't been watered since it was added."]
    enter_rain(maya, patio, on: 0)
    tab.reload()
    expect tab.texts(summary) == ["Dries in 4 days", "Last rained on today."]
    set_shelter(maya, patio, "Ivy", true)
    tab.reload()
    expect tab.texts(summary) == ["Dry today", "It hasn't been watered since it was added."]
    set_shelter(maya, patio, "Ivy", false)
    tab.reload()
    expect tab.texts(summary) == ["Dries in 4 days", "Last rained on today."]
    tab.click("Record watering")
    expect tab.texts(summary) == ["Dries in 4 days", "Last watered today."]
  })
}

test "a restart forgets neither the rain that a pot missed, nor when it was sheltered" {
  play(() => {
    (maya, patio) = gardener()
    _ = add_pot(maya, patio, pot("Ivy", 4, 2), watered: -20)
    for is_sheltered in [true, false] { set_shelter(maya, patio, "Ivy", is_sheltered) }
    kill()
    start([])
    enter_rain(maya, patio, on: 0)
    expect how_is(maya, patio, "Ivy") == (false, -16)
    enter_rain(maya, patio, on: -1)
    expect how_is(maya, patio, "Ivy") == (false, 3)

    set_shelter(maya, patio, "Ivy", true)
    kill()
    start([])
    set_shelter(maya, patio, "Ivy", false)
    expect how_is(maya, patio, "Ivy") == (false, 3)
  })
}
