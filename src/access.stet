// Who may see and do what. Queries and mutations get a patio's rows through a Viewer, and don't
// test the user themselves.
import calls
import time { Date }
import server/backend { User }
import server/private_rows { Private, Reader }
import ./as_saved
import ./garden { Patio, Pot, PotDetails, Watering }
import ./state { Invitation, State, WateringKey }

// Someone who may see one patio. Only this module can make one.
pub check Viewer {
  reader: Reader,
  user_id: Text,
  pub readonly patio_id: Text,
  pub readonly is_gardener: Bool,
} where reader.owner == patio_id and is_gardener == (user_id == patio_id)

// A stranger gets the same answer whether or not the patio exists.
pub fn viewer(db: State, user: User, patio_id: Str) -> Viewer {
  spec is_helper = db.helpers.has((patio_id, user.id))
  claim succeeds == (db.patios.has(patio_id) and (user.id == patio_id or is_helper))
  claim if succeeds {
    result.reader.owner == patio_id and result.patio_id == patio_id
  }

  claim if succeeds { result.is_gardener == (user.id == patio_id) }

  if not db.looks_after(user.id, patio_id) {
    fail calls.not_found("That isn't a patio that you look after.")
  }

  Viewer {
    reader: private_rows.read_as(patio_id),
    user_id: user.id,
    patio_id,
    is_gardener: user.id == patio_id,
  }
}

// For all that a helper may not do.
pub fn gardener(db: State, user: User, patio_id: Str) -> Viewer {
  claim succeeds == (db.patios.has(patio_id) and user.id == patio_id)

  asking = viewer(db, user, patio_id)
  if not asking.is_gardener { fail calls.forbidden("Only the gardener can change that.") }
  asking
}

// The patios that the user may see, with their own first.
pub fn patio_ids(db: State, user: User) -> List<Text> {
  helped = db.helpers.all_with_key(it => it.helper, user.id).keys().map(key => key.0)
  if db.patios.has(user.id) { [user.id] + helped } else { helped }
}

// Someone who isn't a helper yet has no Viewer, so this tells them only whether their code works.
pub fn is_invited(db: State, patio_id: Str, code: Str, now: Moment) -> Bool {
  claim result == as_saved.link_works(db, patio_id, code, now)

  stored = db.invitations.get(patio_id) else return false
  invitation = stored.read(private_rows.read_as(patio_id)) else return false
  invitation.code == code and now < invitation.expires
}

// ## Ticks

pub fn Viewer.check_may_record(self, pot: PotDetails, by_someone_else: Bool) {
  if by_someone_else and not @is_gardener {
    fail calls.forbidden("Only the gardener can record someone else's watering.")
  }

  if @is_gardener and pot.is_out_of_reach and not by_someone_else {
    fail calls.invalid("That pot is marked as out of your reach, so it's left for your helper.")
  }
}

pub fn Viewer.may_take_back(self, recorder_id: Str) -> Bool {
  @is_gardener or recorder_id == @user_id
}

// ## What a Viewer can read

fn Viewer.open<T: Copy>(self, stored: Private<T>) -> T {
  stored.read(@reader) else panic("a row that's under a patio's key belongs to that patio")
}

pub fn Viewer.patio(self, db: State) -> Patio {
  claim identical(as_saved.patio(db, @patio_id), some(result))

  @open(db.patios.get(@patio_id) else panic("a Viewer is only made for a patio that exists"))
}

pub fn Viewer.today(self, db: State, now: Moment) -> Date { @patio(db).today(now) }

// Each pot comes with its id.
pub fn Viewer.pots(self, db: State) -> List<(Text, Pot)> {
  claim result.all_distinct(row => row.0)
  claim every (id, pot) in result { as_saved.pot(db, @patio_id, id) == pot }
  claim every id: Text {
    if as_saved.pot(db, @patio_id, id) is some(pot) { result.has((id, pot)) }
  }

  db.pots.all().under(@patio_id).to_list().map(((key, stored)) => (key.1, @open(stored)))
}

pub fn Viewer.pot(self, db: State, pot_id: Str) -> Pot {
  claim succeeds == db.pots.has((@patio_id, pot_id))
  claim if succeeds { as_saved.pot(db, @patio_id, pot_id) == result }

  @open(db.pots.get((@patio_id, pot_id)) else fail calls.not_found("That pot has been removed."))
}

pub fn Viewer.watering(self, db: State, key: WateringKey) -> Watering? {
  @open(try db.waterings.get(key))
}

// This walks back from the newest, since a proof can't tell where a walk `from` a day would start.
pub fn Viewer.waterings_since(self, db: State, first_day: Date) -> List<(WateringKey, Watering)> {
  claim result.map(row => row.0) == as_saved.tick_keys(db, @patio_id, first_day)
  claim every (key, watering) in result { as_saved.tick(db, key) == watering }

  var found = List<(WateringKey, Watering)>()
  for row in db.waterings.all().under(@patio_id).reversed() {
    // Each tick has been found or is still to come, and those found are newer than all the rest.
    invariant every key: WateringKey {
      if key.0 == @patio_id and db.waterings.row(key) is not none {
        found.any(it => it.0 == key) or _rest.rows_left().has(key)
      }
    }

    invariant every (key, watering) in found {
      key.0 == @patio_id and key.1 >= first_day and as_saved.tick(db, key) == watering
    }

    invariant every (key, _) in found {
      every left: WateringKey {
        if _rest.rows_left().has(left) { left < key }
      }
    }

    invariant found.map(it => it.0).strictly_sorted((a, b) => a > b)

    if row.key().1 < first_day { break }
    found.push((row.key(), @open(row.value())))
  }

  found.reverse()
  proof as_saved.these_are_the_tick_keys(db, @patio_id, first_day, found.map(it => it.0))
  found
}

pub fn Viewer.last_ticked(self, db: State, pot_id: Str) -> Date? {
  claim if result is some(day) { as_saved.was_ticked(db, @patio_id, pot_id, day) }
  claim every day: Date {
    if as_saved.was_ticked(db, @patio_id, pot_id, day) { result is some(last) and day <= last }
  }

  newest = db.waterings.all_with_key(it => it.pot, (@patio_id, pot_id)).reversed().limit(1).keys()
  newest.first()?.1
}

pub fn Viewer.helper_ids(self, db: State) -> List<Text> {
  db.helpers.all().under(@patio_id).keys().map(key => key.1)
}

// A helper could pass the link on, or keep it for after they're removed, so they never see it.
pub fn Viewer.open_invitation(self, db: State, now: Moment) -> Invitation? {
  claim if result is not none { @is_gardener }

  if not @is_gardener { return none }
  invitation = @open(try db.invitations.get(@patio_id))
  if now < invitation.expires { invitation } else { none }
}
