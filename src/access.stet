// Who may see and do what. Queries and mutations get a patio's rows through a Viewer, and don't
// test the user themselves.
import calls
import server/backend { User }
import server/private_rows { Private, Reader }
import ./garden { Patio }
import ./state { State }

// Someone who may see one patio. Only this module can make one.
pub check Viewer { reader: Reader, pub readonly patio_id: Text, pub readonly is_gardener: Bool }

// A stranger gets the same answer whether or not the patio exists.
pub fn viewer(db: State, user: User, patio_id: Str) -> Viewer {
  claim succeeds == (db.patios.has(patio_id) and user.id == patio_id)
  claim if succeeds {
    result.reader.owner == patio_id and result.patio_id == patio_id
  }

  claim if succeeds { result.is_gardener == (user.id == patio_id) }

  is_gardener = user.id == patio_id
  if not (db.patios.has(patio_id) and is_gardener) {
    fail calls.not_found("That isn't a patio that you look after.")
  }

  Viewer { reader: private_rows.read_as(patio_id), patio_id, is_gardener }
}

fn Viewer.open<T: Copy>(self, stored: Private<T>) -> T {
  stored.read(@reader) else panic("a row that's under a patio's key belongs to that patio")
}

pub fn Viewer.patio(self, db: State) -> Patio {
  @open(db.patios.get(@patio_id) else panic("a Viewer is only made for a patio that exists"))
}

// The patios that the user may see.
pub fn patio_ids(db: State, user: User) -> List<Text> {
  if db.patios.has(user.id) { [user.id] } else { [] }
}
