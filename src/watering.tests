import tasks
import test_tabs { css }
import server/scenarios { TestClient, kill, start, wait }
import ./helpers
import ./main { play }
import ./testing/people { gardener, helper_id, helper_of, joined }
import ./testing/readings { how_is }
import ./testing/samples { day, out_of_reach, pot }
import ./testing/steps { add_pot, change_pot }

with scenarios

fn ticks(client: TestClient, patio: Str) -> List<Tick> {
  client.send(Server.watering.recent(patio))
}

test "a helper records yesterday's watering on the pot's screen, and undoes it" with test_tabs {
  play(() => {
    (maya, patio) = gardener()
    basil = add_pot(maya, patio, pot("Basil", moist_days: 3), watered: -5)
    maya.send(Server.watering.record(patio, add_pot(maya, patio, pot("Mint"))))
    tab = helper_of(maya, patio).open_tab("/patios/{patio}/pots/{basil}")
    expect tab.texts(css(".moisture, .last-soaking"))
      == ["Dry for 2 days", "Last watered 5 days ago."]
    expect tab.texts(css(".stats dd")) == ["3 days", "2 points"]

    tab.type("When", "Yesterday")
    tab.click("Record watering")
    expect tab.texts(css(".moisture, .last-soaking"))
      == ["Dries in 2 days", "Last watered yesterday."]
    expect tab.texts(css(".ticks small")) == ["Sam"]

    tab.click("Undo Basil, Sam, Yesterday")
    expect tab.texts(css(".moisture")) == ["Dry for 2 days"]
  })
}

test "an earlier day that's entered late doesn't replace a later one" {
  play(() => {
    (maya, patio) = gardener()
    basil = add_pot(maya, patio, pot("Basil", moist_days: 3))
    for offset in [-1, -6] { maya.send(Server.watering.record(patio, basil, day(offset))) }
    expect how_is(maya, patio, "Basil") == (false, 2)
  })
}

test "watering is recorded and taken back only for the last 14 days" {
  play(() => {
    (maya, patio) = gardener()
    basil = add_pot(maya, patio, pot("Basil"))
    expect maya.send(Server.watering.record(patio, basil, day(1))) fails e
      and e.message == "That day hasn't come yet."
    expect maya.send(Server.watering.record(patio, basil, day(-14))) fails e
      and e.message == "Only the last 14 days can be changed."

    maya.send(Server.watering.record(patio, basil, day(-13)))
    oldest = copy ticks(maya, patio)[0].id
    wait(24h)
    expect ticks(maya, patio).is_empty()
    expect maya.send(Server.watering.take_back(patio, oldest)) fails e and e.kind is :invalid
  })
}

test "she can tick a pot that's out of reach only as someone else's work" with test_tabs {
  play(() => {
    (maya, patio) = gardener()
    basket = add_pot(maya, patio, out_of_reach(pot("Basket")))
    expect maya.send(Server.watering.record(patio, basket)) fails e
      and e.message.contains("out of your reach")

    maya.open_tab("/patios/{patio}/pots/{basket}").click("Record watering")
    expect ticks(maya, patio).map(tick => (tick.who, tick.her_effort)) == [("Someone else", 0)]
    expect helper_of(maya, patio).send(Server.watering.record(patio, basket, none, true)) fails e
      and e.kind is :forbidden
  })
}

test "a helper can take back only their own tick, and the gardener anyone's" {
  play(() => {
    (maya, patio) = gardener()
    (sam, basil) = (helper_of(maya, patio), add_pot(maya, patio, pot("Basil")))
    maya.send(Server.watering.record(patio, basil))
    sam.send(Server.watering.record(patio, basil, day(-1)))
    [hers, his] = ticks(sam, patio) else panic("there are two")
    expect not hers.may_take_back and his.may_take_back
    expect sam.send(Server.watering.take_back(patio, hers.id)) fails e and e.kind is :forbidden
    maya.send(Server.watering.take_back(patio, his.id))
    expect ticks(maya, patio).map(tick => tick.who) == ["Maya"]
  })
}

test "when both tick one pot at once, each tick is kept once, and only hers costs her effort" {
  play(() => {
    (maya, patio) = gardener()
    basil = add_pot(maya, patio, pot("Basil", effort: 3))
    people = [copy maya, helper_of(maya, patio)]
    _ = tasks.map_index(4, i => people[i % 2].post_call(Server.watering.record(patio, basil)))
    expect ticks(maya, patio).map(tick => (tick.who, tick.her_effort)).sorted()
      == [("Maya", 3), ("Sam", 0)]
  })
}

test "a tick keeps its effort through an edit, a second tick and a restart" {
  play(() => {
    (maya, patio) = gardener()
    basil = add_pot(maya, patio, pot("Basil", effort: 4))
    maya.send(Server.watering.record(patio, basil))
    change_pot(maya, patio, basil, pot("Basil", effort: 1))
    maya.send(Server.watering.record(patio, basil))
    expect maya.send(Server.watering.record(patio, basil, none, true)) fails e
      and e.message.contains("Undo that tick")
    kill()
    start([])
    expect ticks(maya, patio).map(tick => tick.her_effort) == [4]
  })
}

test "a stranger can't record watering, and nor can a helper who has been removed" {
  play(() => {
    (maya, patio) = gardener()
    (sam, basil) = (helper_of(maya, patio), add_pot(maya, patio, pot("Basil")))
    maya.send(Server.helpers.remove(patio, helper_id(maya, patio, "Sam")))
    for outsider in [sam, joined("Mal")] {
      expect outsider.send(Server.watering.record(patio, basil)) fails e and e.kind is :not_found
    }
  })
}

test "the diary lists the newest watering first, and can be searched and corrected" with test_tabs {
  play(() => {
    (maya, patio) = gardener()
    (basil, mint) =
      (add_pot(maya, patio, pot("Basil", effort: 3)), add_pot(maya, patio, pot("Mint")))
    sam = helper_of(maya, patio)
    tab = sam.open_tab("/patios/{patio}/diary")
    expect tab.is_visible("Nothing has been ticked off lately.")

    sam.send(Server.watering.record(patio, mint, day(-1)))
    maya.send(Server.watering.record(patio, basil))
    maya.send(Server.watering.record(patio, basil, day(-3)))
    tab.reload()
    expect tab.texts(css("tbody td")).filter(it => not it.is_empty()) == [
      "Basil", "Today", "Maya", "3 points",
      "Mint", "Yesterday", "Sam", "None", "Undo",
      "Basil", "Fri, Feb 26", "Maya", "3 points",
    ]

    tab.type("Find a pot or a person", "sam")
    wait(1s)
    expect tab.count(css("tbody tr")) == 1
    tab.click("Undo Mint, Sam, Yesterday")
    expect ticks(maya, patio).map(tick => tick.pot_name) == ["Basil", "Basil"]
  })
}

test "a tick is counted once, even if the server crashes or its disk fails" {
  play(() => {
    (maya, patio) = gardener()
    ticking = Server.watering.record(patio, add_pot(maya, patio, pot("Basil", effort: 3)))
    _ = simulate(() => maya.post_call(ticking))
    maya.send(ticking)
    expect ticks(maya, patio).map(tick => tick.her_effort) == [3]
  })
}
