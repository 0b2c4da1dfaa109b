// Setting up a patio, and finding the ones that a user looks after.
import calls
import time { Date }
import server/backend { Now, Tx, User }
import server/private_rows { Private }
import ./access
import ./account
import ./garden
import ./garden { Limit, Patio }
import ./state { State }

// What every screen of a patio needs to know.
pub data Overview { key id: Text, gardener: Text, is_gardener: Bool, today: Date }

export query overview(user: User, db: State, now: Now, patio_id: Text) -> Overview {
  overview_of(db, access.viewer(db, user, patio_id), now)
}

export query mine(user: User, db: State, now: Now) -> List<Overview> {
  access.patio_ids(db, user).map(id => overview_of(db, access.viewer(db, user, id), now))
}

fn overview_of(db: State, viewer: access.Viewer, now: Moment) -> Overview {
  Overview {
    id: viewer.patio_id,
    gardener: account.name_of(db, viewer.patio_id),
    is_gardener: viewer.is_gardener,
    today: viewer.today(db, now),
  }
}

// Returns the new patio's id.
export mutation set_up(edit db: State, edit tx: Tx, zone: Text, usual_limit: Limit) -> Text {
  if db.patios.has(tx.user_id) { fail calls.invalid("You've already set up your patio.") }
  check_zone(zone)
  db.patios.insert(tx.user_id, Private(tx.user_id, Patio { zone, usual_limit }))
  tx.user_id
}

fn check_zone(zone: Str) {
  if not garden.is_known_zone(zone) {
    fail calls.invalid("We don't know your device's time zone. Check its date and time settings.")
  }
}
