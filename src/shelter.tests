// Sheltering a pot, and putting it back in the open.
import test_tabs { css }
import server/scenarios { kill, start, wait }
import ./main { play }
import ./testing/gardens { rained_on_ivy }
import ./testing/people { gardener }
import ./testing/readings { how_is, id_of }
import ./testing/samples { pot, sheltered }
import ./testing/steps { add_pot, change_pot, enter_rain, mark, move_to, set_shelter }

with scenarios

test "a pot keeps its rain if it's put back on the day that she sheltered it, and not later" {
  play(() => {
    (pause, expected) = each((0h, (false, 5)), (24h, (true, -5)))
    (maya, patio) = gardener(usual_limit: 10)
    _ = add_pot(maya, patio, pot("Fern", 5, 2), watered: -2)
    mark(maya, patio, "Fern")
    enter_rain(maya, patio, on: 0)
    wait(96h)
    enter_rain(maya, patio, on: 4)
    set_shelter(maya, patio, "Fern", true)
    expect how_is(maya, patio, "Fern") == (true, -4)
    wait(pause)
    set_shelter(maya, patio, "Fern", false)
    expect how_is(maya, patio, "Fern") == expected
  })
}

test "it doesn't get the rain that fell meanwhile, and one that was added as sheltered gets none" {
  play(() => {
    (maya, patio) = gardener(usual_limit: 10)
    _ = add_pot(maya, patio, pot("Ivy", 4, 2), watered: -20)
    _ = add_pot(maya, patio, sheltered(pot("Aloe", 4, 2)), watered: -20)
    enter_rain(maya, patio, on: -1)
    set_shelter(maya, patio, "Ivy", true)
    enter_rain(maya, patio, on: 0)
    for name in ["Ivy", "Aloe"] { set_shelter(maya, patio, name, false) }
    expect how_is(maya, patio, "Ivy") == (false, 3) and how_is(maya, patio, "Aloe") == (false, -16)
  })
}

test "neither another edit nor a second slip changes which rain counts" {
  play(() => {
    (maya, patio) = rained_on_ivy()
    set_shelter(maya, patio, "Ivy", true)
    change_pot(maya, patio, id_of(maya, patio, "Ivy"), sheltered(pot("Ivy", 4, 3)))
    set_shelter(maya, patio, "Ivy", false)
    enter_rain(maya, patio, on: 0)
    for is_sheltered in [true, false] { set_shelter(maya, patio, "Ivy", is_sheltered) }
    expect how_is(maya, patio, "Ivy") == (false, 1)
    enter_rain(maya, patio, on: -1)
    expect how_is(maya, patio, "Ivy") == (false, 3)
  })
}

test "a pot's screen follows its rain in and out of shelter, and then its tick" with test_tabs {
  play(() => {
    (maya, patio) = gardener()
    ivy = add_pot(maya, patio, pot("Ivy", 4, 2))
    (tab, summary) = (maya.open_tab("/patios/{patio}/pots/{ivy}"), css(".moisture, .last-soaking"))
    expect tab.texts(summary) == ["Dry today", "It hasn't been watered since it was added."]
    enter_rain(maya, patio, on: 0)
    tab.reload()
    expect tab.texts(summary) == ["Dries in 4 days", "Last rained on today."]
    set_shelter(maya, patio, "Ivy", true)
    tab.reload()
    expect tab.texts(summary) == ["Dry today", "It hasn't been watered since it was added."]
    set_shelter(maya, patio, "Ivy", false)
    tab.reload()
    expect tab.texts(summary) == ["Dries in 4 days", "Last rained on today."]
    tab.click("Record watering")
    expect tab.texts(summary) == ["Dries in 4 days", "Last watered today."]
  })
}

test "a restart forgets neither the rain that a pot missed, nor when it was sheltered" {
  play(() => {
    (maya, patio) = gardener()
    _ = add_pot(maya, patio, pot("Ivy", 4, 2), watered: -20)
    for is_sheltered in [true, false] { set_shelter(maya, patio, "Ivy", is_sheltered) }
    kill()
    start([])
    enter_rain(maya, patio, on: 0)
    expect how_is(maya, patio, "Ivy") == (false, -16)
    enter_rain(maya, patio, on: -1)
    expect how_is(maya, patio, "Ivy") == (false, 3)

    set_shelter(maya, patio, "Ivy", true)
    kill()
    start([])
    set_shelter(maya, patio, "Ivy", false)
    expect how_is(maya, patio, "Ivy") == (false, 3)
  })
}

// ## Time zones. For a scene's first hour, it's still Sunday in Honolulu.

test "a move to an earlier date, before or during a slip, loses none of the rain that it had" {
  play(() => {
    (maya, patio) = rained_on_ivy()
    enter_rain(maya, patio, on: 0)
    if each(false, true) { move_to(maya, patio, "Pacific/Honolulu") }
    set_shelter(maya, patio, "Ivy", true)
    move_to(maya, patio, "Pacific/Honolulu")
    enter_rain(maya, patio, on: -1)
    set_shelter(maya, patio, "Ivy", false)
    expect how_is(maya, patio, "Ivy") == (false, 2)
    wait(1h)
    expect how_is(maya, patio, "Ivy") == (false, 4)
  })
}

test "a move back to the day that she sheltered it doesn't give it the next day's rain" {
  play(() => {
    (maya, patio) = rained_on_ivy()
    set_shelter(maya, patio, "Ivy", true)
    wait(17h)
    enter_rain(maya, patio, on: 1)
    move_to(maya, patio, "America/New_York")
    set_shelter(maya, patio, "Ivy", false)
    wait(4h)
    expect how_is(maya, patio, "Ivy") == (false, 0)
  })
}
