// What people do in a scene. A day is given as a number, as `day` counts them.
import calls { Edit, Seen }
import server/scenarios { TestClient }
import ../calendar
import ../garden { PotDetails }
import ../patios
import ../pots
import ../watering { TickId }
import ../wilting
import ./readings { id_of }
import ./samples { day }

// Adds a pot that was last watered on `day(watered)`, or else is dry, and returns its id.
pub fn add_pot(maya: TestClient, patio: Str, details: PotDetails, watered: Int? = none) -> Text {
  maya.send(Server.pots.add(patio, details, watered.map(offset => day(offset))))
}

pub fn change_pot(maya: TestClient, patio: Str, id: Str, details: PotDetails) {
  saved = maya.send(Server.pots.one(patio, id)).details
  _ = maya.send(Server.pots.update(patio, id, Edit.of(saved, details)))
}

pub fn remove_pot(maya: TestClient, patio: Str, id: Str) {
  maya.send(Server.pots.remove(patio, Seen.of(maya.send(Server.pots.one(patio, id)))))
}

pub fn set_shelter(maya: TestClient, patio: Str, name: Str, is_sheltered: Bool) {
  id = id_of(maya, patio, name)
  details = maya.send(Server.pots.one(patio, id)).details
  change_pot(maya, patio, id, PotDetails { ..details, is_sheltered })
}

pub fn mark(client: TestClient, patio: Str, name: Str, is_wilting: Bool = true) {
  client.send(Server.wilting.set(patio, id_of(client, patio, name), is_wilting))
}

// Returns the tick, which is for `day(on)`.
pub fn water(maya: TestClient, patio: Str, name: Str, on: Int) -> TickId {
  pot_id = id_of(maya, patio, name)
  maya.send(Server.watering.record(patio, pot_id, day(on)))
  TickId { day: day(on), pot_id, recorder_id: patio }
}

pub fn plan_limits(client: TestClient, patio: Str, first: Int, last: Int, limit: Int) {
  client.send(Server.calendar.set_limits(patio, day(first), day(last), limit))
}

pub fn enter_rain(client: TestClient, patio: Str, on: Int) {
  client.send(Server.calendar.set_rain(patio, day(on), true))
}

pub fn take_back_rain(client: TestClient, patio: Str, on: Int) {
  client.send(Server.calendar.set_rain(patio, day(on), false))
}

pub fn enter_visit(client: TestClient, patio: Str, on: Int) {
  client.send(Server.calendar.set_visit(patio, day(on), true))
}

pub fn take_back_visit(client: TestClient, patio: Str, on: Int) {
  client.send(Server.calendar.set_visit(patio, day(on), false))
}

pub fn move_to(client: TestClient, patio: Str, zone: Str) {
  client.send(Server.patios.set_zone(patio, zone))
}
