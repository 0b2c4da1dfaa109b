import test_tabs { css }
import server/scenarios
import ./main { play }
import ./testing/people { gardener, helper_of }
import ./testing/readings { how_is }
import ./testing/samples { day, out_of_reach, pot }
import ./testing/steps { add_pot, change_pot, enter_rain, remove_pot }

with scenarios

test "the gardener adds a pot, edits it and removes it" with test_tabs {
  play(() => {
    (maya, patio) = gardener()
    tab = maya.open_tab("/patios/{patio}/pots")
    expect tab.is_visible("There are no pots here yet.")
    tab.click("Add a pot")
    tab.type("Name", "Fern")
    tab.type("Days it stays moist", "5")
    tab.click("4 Hard")
    tab.click("Sheltered")
    tab.click("Add this pot")
    expect tab.texts(css(".pot-card .facts")) == ["4 points · every 5 days"]
    expect tab.texts(css(".pot-card .badge")) == ["Sheltered"]

    tab.click("Fern")
    tab.click("Edit")
    tab.click("Out of reach")
    tab.click("Save")
    expect tab.texts(css(".pot-summary .badge")) == ["Sheltered", "Out of reach"]

    tab.click("Edit")
    tab.click("Remove this pot")
    tab.click("Remove")
    expect tab.is_visible("There are no pots here yet.")
  })
}

test "a mistake in a new pot is explained, and what was typed stays" with test_tabs {
  play(() => {
    (maya, patio) = gardener()
    _ = add_pot(maya, patio, pot("Basil"))
    tab = maya.open_tab("/patios/{patio}/new-pot")
    tab.type("Name", "basil ")
    tab.type("Days it stays moist", "0")
    tab.click("Add this pot")
    expect tab.is_visible("Choose from 1 to 60 days.")
    tab.type("Days it stays moist", "2")
    tab.click("Add this pot")
    expect tab.is_visible("Another pot has that name. Add a word to tell them apart.")
    expect tab.value("Days it stays moist") == "2"
    expect maya.send(Server.pots.add(patio, pot("Mint"), day(1))) fails e
      and e.message == "That day hasn't come yet."
    expect maya.send(Server.pots.add(patio, pot("Mint"), day(-366))) fails e
      and e.message.contains("over a year ago")
  })
}

test "a pot that's added as dry is watered only by rain that may have fallen since" {
  play(() => {
    (maya, patio) = gardener()
    enter_rain(maya, patio, on: -2)
    _ = add_pot(maya, patio, pot("Basil"))
    _ = add_pot(maya, patio, pot("Mint"), watered: -9)
    expect how_is(maya, patio, "Basil") == (false, 0) and how_is(maya, patio, "Mint") == (false, 1)

    enter_rain(maya, patio, on: -1)
    expect how_is(maya, patio, "Basil") == (false, 0) and how_is(maya, patio, "Mint") == (false, 2)
    enter_rain(maya, patio, on: 0)
    expect how_is(maya, patio, "Basil") == (false, 3)
  })
}

test "a pot that needs water now still does once she has entered the rain of earlier days" {
  play(() => {
    (maya, patio) = gardener()
    _ = add_pot(maya, patio, pot("Fern", moist_days: 5))
    enter_rain(maya, patio, on: each(-1, -13))
    expect how_is(maya, patio, "Fern") == (false, 0)
  })
}

test "two pots can't have names that differ only in their spacing" {
  play(() => {
    (maya, patio) = gardener()
    _ = add_pot(maya, patio, pot("Big fern"))
    expect add_pot(maya, patio, pot(each("Big  fern", "Big\u{a0}fern", "Big\nfern"))) fails e
      and e.message.contains("Another pot has that name")
  })
}

test "a helper can't add, change or remove a pot, or decide what she can reach" with test_tabs {
  play(() => {
    (maya, patio) = gardener()
    (sam, id) = (helper_of(maya, patio), add_pot(maya, patio, out_of_reach(pot("Fuchsia"))))
    expect add_pot(sam, patio, pot("Mint")) fails e and e.kind is :forbidden
    expect change_pot(sam, patio, id, pot("Fuchsia")) fails e
      and e.message == "Only the gardener can change that."
    expect remove_pot(sam, patio, id) fails e and e.kind is :forbidden

    tab = sam.open_tab("/patios/{patio}/pots")
    expect tab.is_visible("Out of reach") and not tab.is_visible("Add a pot")
    tab.visit("/patios/{patio}/pots/{id}/edit")
    expect tab.is_visible("Only Maya can change a pot.")
  })
}

test "a screen that's behind can't put a pot back within reach, or remove it" {
  play(() => {
    (maya, patio) = gardener()
    id = add_pot(maya, patio, pot("Fern"))
    stale = maya.send(Server.pots.one(patio, id))
    change_pot(maya, patio, id, out_of_reach(pot("Fern")))
    renaming = Server.pots.update(patio, id, Edit.of(stale.details, pot("Big fern")))
    expect maya.send(renaming) fails e and e.code == "changed_elsewhere"
    expect maya.send(Server.pots.remove(patio, Seen.of(stale))) fails e
      and e.code == "changed_elsewhere"
  })
}

test "a patio holds 200 pots" {
  set_time_limit(120s)
  play(() => {
    (maya, patio) = gardener()
    for number in 1..=200 { _ = add_pot(maya, patio, pot("Pot {number}")) }
    expect add_pot(maya, patio, pot("One more")) fails e and e.message.contains("up to 200 pots")
  })
}
