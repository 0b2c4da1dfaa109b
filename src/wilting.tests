import tasks
import server/scenarios { TestClient, kill, start, wait }
import ./calendar
import ./helpers { helper_of }
import ./main { play }
import ./patios { gardener }
import ./plans { id_of, round_of }
import ./pots { add_pot, change_pot, day, out_of_reach, pot, sheltered }
import ./round { names }
import ./watering { TickId }

with scenarios

// Tomato has been dry since Saturday. Mint dries today, Fern on Thursday, and Aloe on March 10.
fn four_pots() -> (TestClient, Text) {
  (maya, patio) = gardener(usual_limit: 10)
  _ = add_pot(maya, patio, pot("Tomato", 2, 3), watered: -4)
  _ = add_pot(maya, patio, pot("Mint", 3, 2), watered: -3)
  _ = add_pot(maya, patio, pot("Fern", 5, 2), watered: -2)
  _ = add_pot(maya, patio, pot("Aloe", 14, 1), watered: -5)
  expect round_of(maya, patio) == ["Tomato", "Mint"]
  (maya, patio)
}

pub fn mark(client: TestClient, patio: Str, name: Str, is_wilting: Bool = true) {
  client.send(Server.wilting.set(patio, id_of(client, patio, name), is_wilting))
}

// Whether the pot is wilting, and the days that it has left.
fn how_is(client: TestClient, patio: Str, name: Str) -> (Bool, Int) {
  state = client.send(Server.pots.status(patio, id_of(client, patio, name)))
  (state.is_wilting, state.days_left)
}

// Returns the tick, which is for `day(on)`.
fn water(maya: TestClient, patio: Str, name: Str, on: Int) -> TickId {
  pot_id = id_of(maya, patio, name)
  maya.send(Server.watering.record(patio, pot_id, day(on)))
  TickId { day: day(on), pot_id, recorder_id: patio }
}

test "a marked pot is dry today and leads her round, and her helper can't change that" {
  play(() => {
    (maya, patio) = four_pots()
    sam = helper_of(maya, patio)
    mark(maya, patio, "Fern")
    expect mark(sam, patio, "Aloe") fails e and e.kind is :forbidden
    expect mark(sam, patio, "Fern", false) fails e and e.kind is :forbidden
    expect round_of(sam, patio) == ["Fern", "Tomato", "Mint"]
    expect how_is(sam, patio, "Fern") == (true, 0) and how_is(sam, patio, "Aloe") == (false, 9)
  })
}

test "wilting pots are ordered as dry pots are, whichever was marked first" {
  play(() => {
    (maya, patio) = four_pots()
    for name in ["Aloe", "Fern", "Mint"] { mark(maya, patio, name) }
    expect round_of(maya, patio) == ["Mint", "Fern", "Aloe", "Tomato"]
    mark(maya, patio, "Tomato")
    expect round_of(maya, patio) == ["Tomato", "Mint", "Fern", "Aloe"]
    expect how_is(maya, patio, "Tomato") == (true, -2)
  })
}

test "a tick ends the mark, and taking the tick back brings it back" {
  play(() => {
    (maya, patio) = four_pots()
    mark(maya, patio, "Fern")
    tick = water(maya, patio, "Fern", on: 0)
    expect maya.send(Server.plans.today(patio)).plan.spent == 2
    expect how_is(maya, patio, "Fern") == (false, 5)
    expect mark(maya, patio, "Fern") fails e
      and e.message == "It was watered today, so it can't be marked as wilting."
    maya.send(Server.watering.take_back(patio, tick))
    expect how_is(maya, patio, "Fern") == (true, 0)
    expect round_of(maya, patio) == ["Fern", "Tomato", "Mint"]
  })
}

test "a mark outlasts its day and an earlier day's watering, but not its own day's rain" {
  play(() => {
    (maya, patio) = four_pots()
    mark(maya, patio, "Fern")
    wait(24h)
    expect round_of(maya, patio) == ["Fern", "Tomato", "Mint"]
    expect how_is(maya, patio, "Fern") == (true, -1)
    _ = water(maya, patio, "Fern", on: -1)
    expect round_of(maya, patio) == ["Fern", "Tomato", "Mint"]
    expect how_is(maya, patio, "Fern") == (true, -1)
    maya.send(Server.calendar.set_rain(patio, day(0), true))
    expect how_is(maya, patio, "Fern") == (false, 4)
    maya.send(Server.calendar.set_rain(patio, day(0), false))
    expect how_is(maya, patio, "Fern") == (true, -1)
  })
}

test "a mark that's taken off might never have been made" {
  play(() => {
    (maya, patio) = four_pots()
    mark(maya, patio, "Fern")
    mark(maya, patio, "Fern", false)
    expect round_of(maya, patio) == ["Tomato", "Mint"] and how_is(maya, patio, "Fern") == (false, 3)
  })
}

test "the week ahead follows a mark" {
  play(() => {
    (maya, patio) = gardener(usual_limit: 10)
    _ = add_pot(maya, patio, pot("Fern", 5, 2), watered: -2)
    expect maya.send(Server.plans.ahead(patio)).week.map(it => it.effort) == [0, 0, 0, 2, 0, 0, 0]
    mark(maya, patio, "Fern")
    expect maya.send(Server.plans.ahead(patio)).week.map(it => it.effort) == [2, 0, 0, 0, 0, 2, 0]
  })
}

test "a wilting pot that she can't reach leads the helper's list, and is in the warning" {
  play(() => {
    (maya, patio) = gardener()
    _ = add_pot(maya, patio, out_of_reach(pot("Basket")), watered: -9)
    _ = add_pot(maya, patio, out_of_reach(pot("Agave", moist_days: 30)), watered: -1)
    mark(maya, patio, "Agave")
    plan = maya.send(Server.plans.today(patio)).plan
    expect plan.round.is_empty() and names(plan.for_helper.dry) == ["Agave", "Basket"]
    expect maya.send(Server.plans.warning(patio)).pots.map(it => (it.name, it.first_day, it.days))
      == [("Agave", day(0), 14), ("Basket", day(0), 14)]
  })
}

test "marking a wilting pot again, or renaming it, leaves its mark as it was" {
  play(() => {
    (maya, patio) = four_pots()
    mark(maya, patio, "Fern")
    wait(24h)
    mark(maya, patio, "Fern")
    change_pot(maya, patio, id_of(maya, patio, "Fern"), pot("Big fern", 5, 2))
    expect how_is(maya, patio, "Big fern") == (true, -1)
    _ = water(maya, patio, "Big fern", on: 0)
    expect how_is(maya, patio, "Big fern") == (false, 4)
  })
}

test "a mark comes back with its own day, even if she has made another or taken that off" {
  play(() => {
    (maya, patio) = four_pots()
    mark(maya, patio, "Aloe")
    tick = water(maya, patio, "Aloe", on: 0)
    wait(48h)
    mark(maya, patio, "Aloe")
    expect how_is(maya, patio, "Aloe") == (true, 0)
    if each(false, true) { mark(maya, patio, "Aloe", false) }
    maya.send(Server.watering.take_back(patio, tick))
    expect how_is(maya, patio, "Aloe") == (true, -2)
    mark(maya, patio, "Aloe", false)
    expect how_is(maya, patio, "Aloe") == (false, 7)
  })
}

test "today's rain stops a mark, and ends one, only if it reached the pot" {
  play(() => {
    (maya, patio) = four_pots()
    mark(maya, patio, "Fern")
    maya.send(Server.calendar.set_rain(patio, day(0), true))
    expect mark(maya, patio, "Mint") fails e
      and e.message == "It was rained on today, so it can't be marked as wilting."

    for name in ["Mint", "Fern"] {
      change_pot(maya, patio, id_of(maya, patio, name), sheltered(pot(name, 5, 2)))
    }

    mark(maya, patio, "Mint")
    expect how_is(maya, patio, "Mint") == (true, 0) and how_is(maya, patio, "Fern") == (true, 0)
  })
}

test "when she marks a pot as her helper ticks it, it ends up watered, whichever is first" {
  play(() => {
    (maya, patio) = four_pots()
    (sam, fern, his_turn) = (helper_of(maya, patio), id_of(maya, patio, "Fern"), each(0, 1, 2))
    _ = tasks.map_index(3, i => {
      if i == his_turn { return sam.post_call(Server.watering.record(patio, fern)) }
      maya.post_call(Server.wilting.set(patio, fern, true))
    })

    expect how_is(maya, patio, "Fern") == (false, 5)
  })
}

test "a mark that's sent again after a crash is kept, and one press takes it off" {
  play(() => {
    (maya, patio) = gardener()
    marking = Server.wilting.set(patio, add_pot(maya, patio, pot("Fern", 5, 2), watered: -2), true)
    _ = simulate(() => maya.post_call(marking))
    maya.send(marking)
    kill()
    start([])
    expect how_is(maya, patio, "Fern") == (true, 0)
    mark(maya, patio, "Fern", false)
    expect how_is(maya, patio, "Fern") == (false, 3)
  })
}
