// Ticking off watering, which the gardener and her helpers all do.
import calls
import time { Date }
import server/backend { Now, Tx, User }
import server/private_rows { Private }
import ../share/limits { max_ticks_a_day }
import ./access { Viewer }
import ./account
import ./as_saved
import ./dates
import ./garden { Watering }
import ./spending { Spending }
import ./state { State, WateringKey }

pub data TickId { day: Date, pot_id: Text, recorder_id: Text }

// `her_effort` is what the watering cost the gardener, which is 0 if someone else did it.
pub data Tick { key id: TickId, pot_name: Text, who: Text, her_effort: Int, may_take_back: Bool }

// The ticks that can still be taken back, newest day first.
export query recent(user: User, db: State, now: Now, patio_id: Text) -> List<Tick> {
  viewer = access.viewer(db, user, patio_id)
  ticks_since(db, viewer, dates.first_day_on_record(viewer.today(db, now))).reversed()
}

pub fn ticks_since(db: State, viewer: Viewer, first_day: Date) -> List<Tick> {
  spec keys = as_saved.tick_keys(db, viewer.patio_id, first_day)
  claim result.map(tick => tick.id)
    == keys.map(key => TickId { day: key.1, pot_id: key.2, recorder_id: key.3 })
  claim result.map(tick => tick.her_effort) == keys.map(key => as_saved.her_effort(db, key))

  viewer.waterings_since(db, first_day).map(((key, watering)) => tick_of(db, viewer, key, watering))
}

// A tick counts against the limit of each day from today through its own.
pub fn her_spending(db: State, viewer: Viewer, today: Date) -> Spending {
  claim as_saved.is_her_spending(db, viewer.patio_id, today, result)

  last_ticked = viewer.waterings_since(db, today).map(((key, _)) => key.1).max() else today
  prove every key in as_saved.tick_keys(db, viewer.patio_id, today) { key.1 <= last_ticked }
  prove every day: Date {
    day <= last_ticked or as_saved.tick_keys(db, viewer.patio_id, day).is_empty()
  }

  var spending = Spending {}
  for at, day in today.through(last_ticked) {
    invariant every other: Date {
      is_done = 0 <= time.days_between(today, other) < at
      spending.on(other)
        == (if is_done { as_saved.effort_spent(db, viewer.patio_id, other) } else { 0 })
    }

    spending.by_day[day] = Size(ticks_since(db, viewer, day).sum(tick => tick.her_effort))
  }

  spending
}

fn tick_of(db: State, viewer: Viewer, key: WateringKey, watering: Watering) -> Tick {
  (patio_id, day, pot_id, recorder_id) = key
  is_hers = recorder_id == patio_id and not watering.by_someone_else
  Tick {
    id: TickId { day, pot_id, recorder_id },
    pot_name: watering.pot_name,
    who: if watering.by_someone_else { "Someone else" } else { account.name_of(db, recorder_id) },
    her_effort: if is_hers { watering.effort } else { 0 },
    may_take_back: viewer.may_take_back(recorder_id),
  }
}

// With no `day`, it's today on the patio, even if the screen still shows yesterday.
export mutation record(
  user: User,
  edit db: State,
  edit tx: Tx,
  patio_id: Text,
  pot_id: Text,
  day: Date? = none,
  by_someone_else: Bool = false,
) {
  // The tick is saved for that day and that pot, and no other tick changes.
  claim if succeeds and as_saved.date(old db, patio_id, old tx.now) is some(today) {
    key = (patio_id, day else today, pot_id, old tx.user_id)
    as_saved.tick(db, key)?.by_someone_else == by_someone_else
      and db.waterings.differs_only_at(old db.waterings, key)
      and if (old db).waterings.has(key) {
        identical(db, old db)
      } else {
        as_saved.tick(db, key)?.effort == as_saved.pot(db, patio_id, pot_id)?.details.effort
      }
  }

  viewer = access.viewer(db, user, patio_id)
  (details, today) = (viewer.pot(db, pot_id).details, viewer.today(db, tx.now))
  watered_on = day else today
  dates.check_on_record(watered_on, today)
  viewer.check_may_record(details, by_someone_else)

  // A second tick, as from another device, mustn't change the effort that the first one counted.
  key = (patio_id, watered_on, pot_id, tx.user_id)
  if viewer.watering(db, key) is some(first) {
    if first.by_someone_else == by_someone_else { return }
    fail calls.invalid("You've already said who watered it that day. Undo that tick to change it.")
  }

  made = db.waterings.count_by(it => it.days_work, (patio_id, watered_on, tx.user_id))
  if made >= max_ticks_a_day {
    fail calls.invalid("You can tick off up to {max_ticks_a_day} pots for one day.")
  }

  watering = Watering { pot_name: details.name, effort: details.effort, by_someone_else }
  db.waterings.put(key, Private(patio_id, watering))
}

export mutation take_back(user: User, edit db: State, edit tx: Tx, patio_id: Text, tick: TickId) {
  spec key = (patio_id, tick.day, tick.pot_id, tick.recorder_id)
  claim if succeeds {
    not db.waterings.has(key) and db.waterings.differs_only_at(old db.waterings, key)
  }

  viewer = access.viewer(db, user, patio_id)
  if not viewer.may_take_back(tick.recorder_id) {
    fail calls.forbidden("Only the gardener can take back someone else's tick.")
  }

  dates.check_not_too_old(tick.day, viewer.today(db, tx.now))
  db.waterings.remove((patio_id, tick.day, tick.pot_id, tick.recorder_id))
}
