// What the server saves, and the rules that every change has to follow. Rows are held in memory,
// and each change is synced to a log on disk before the reply is sent.
import time { Date }
import server/members
import server/private_rows
import server/private_rows { Private }
import server/saved_state
import server/store
import ../share/limits { max_ticks_a_day }
import ./garden { Patio, Pot, Watering }
import ./missed_rain { MissedRain, Sheltering }

pub type UserName = Text
  where not it.is_blank() and it.char_count() <= 100, "Enter a name of up to 100 characters."

pub data Helper { since: Moment }
pub data HelperIndexes { helper: store.Index<Text> }

pub HelperIndexes is store.Indexes<(Text, Text), Helper> {
  fn add_keys(edit self, key: (Text, Text), _helper: Helper) { @helper.add(key.1) }
}

pub data Invitation { code: Text, expires: Moment }

// The patio, the day, the pot, and the user who recorded it.
pub type WateringKey = (Text, Date, Text, Text)

pub data WateringIndexes {
  pot: store.Index<(Text, Text)>,
  days_work: store.Index<(Text, Date, Text)>,  // by patio, day and recorder
}

pub WateringIndexes is store.Indexes<WateringKey, Private<Watering>> {
  fn add_keys(edit self, key: WateringKey, _watering: Private<Watering>) {
    @pot.add((key.0, key.2))
    @days_work.add((key.0, key.1, key.3))
  }
}

// A patio's id is its gardener's user id. That's also the owner of each of its private rows.
pub type State {
  // By user id. Show these to others, and not email addresses.
  pub names: store.Table<Text, UserName> = store.Table(),
  pub patios: store.Table<Text, Private<Patio>> = store.Table(),
  pub pots: store.Table<(Text, Text), Private<Pot>> = store.Table(),  // by patio and id
  pub waterings: store.Table<WateringKey, Private<Watering>, store.InMemory, WateringIndexes> =
    store.Table(),
  pub invitations: store.Table<Text, Private<Invitation>> = store.Table(),  // by patio

  // By patio and the helper's user id.
  pub helpers: store.Table<(Text, Text), Helper, store.InMemory, HelperIndexes> = store.Table(),
}

pub State is store.Tables

// Whether the user is this patio's gardener or one of its helpers.
pub fn State.looks_after(self, user_id: Str, patio_id: Str) -> Bool {
  @patios.has(patio_id) and (user_id == patio_id or @helpers.has((patio_id, user_id)))
}

pub const database = saved_state.Database<State>.new()

// Users sign in with an email address that they've shown is theirs. Their session is in a cookie.
pub const store_options: saved_state.Options = saved_state.Options {
  members: members.Options { token_transport: :cookie, names: :confirmed_emails },
}

pub State is saved_state.Stored {
  keeps_members = true
  keeps_jobs = true

  // This runs after every change, and nothing is saved if a rule is broken. `stet prove` shows that
  // no mutation can break one that has a `proved require`.
  fn rules(before: State, after: State, edit tx: saved_state.Tx) {
    State { names, patios, pots, waterings, invitations: _, helpers } = after

    only_own_name = names.all_changes(before.names, (id, _, _) => id == tx.user_id)
    tx.guard_rule("nobody sets someone else's name", only_own_name)

    only_own_patio = patios.all_changes(before.patios, (id, _, _) => id == tx.user_id)
    kept_patios = tx.keeps_rule("only the gardener sets her limit, rain and visits", only_own_patio)
    proved require kept_patios

    only_own_pots = pots.all_changes(before.pots, ((patio_id, _), _, _) => patio_id == tx.user_id)
    kept_pots = tx.keeps_rule("only the gardener says what she can reach", only_own_pots)
    proved require kept_pots

    only_own_ticks = waterings.all_changes(before.waterings, (key, _, tick) => {
      may_change_tick(before, tx.user_id, key, is_undo: tick is none)
    })

    kept_ticks =
      tx.keeps_rule("people tick only in their own name, where they help", only_own_ticks)
    proved require kept_ticks

    no_ticks_ahead = none_watered_ahead(before, after, tx.now)
    kept_tick_days = tx.keeps_rule("nothing is watered on a day that hasn't come", no_ticks_ahead)
    proved require kept_tick_days

    no_rain_ahead = none_rained_on_ahead(before, after, tx.now)
    kept_rain_days = tx.keeps_rule("no rain is entered for a day that hasn't come", no_rain_ahead)
    proved require kept_rain_days

    ticks_are_true = ticks_match_pots(before, after)
    kept_efforts = tx.keeps_rule("a tick keeps the effort that its pot had then", ticks_are_true)
    proved require kept_efforts

    credit_is_due = ticks_credit_who_could_water(before, after)
    kept_credit = tx.keeps_rule("a tick credits someone who could have watered", credit_is_due)
    proved require kept_credit

    ticks_are_few = none_tick_too_much(before, after)
    kept_ticks_few = tx.keeps_rule("nobody piles up ticks without end", ticks_are_few)
    proved require kept_ticks_few

    stays_missed = missed_rain_stays_missed(before, after, tx.now)
    kept_shelter = tx.keeps_rule("a pot never gets the rain that it missed", stays_missed)
    proved require kept_shelter

    shelterings_are_true = shelterings_match_patios(before, after, tx.now)
    kept_shelterings = tx.keeps_rule("a sheltering has its own day and rain", shelterings_are_true)
    proved require kept_shelterings

    only_she_invites = only_gardener_invites(before, after, tx.user_id)
    kept_invitations = tx.keeps_rule("only the gardener invites a helper", only_she_invites)
    proved require kept_invitations

    only_invited = only_invited_join(before, after, tx.user_id)
    kept_joining = tx.keeps_rule("a helper joins by using up an invitation", only_invited)
    proved require kept_joining

    only_they_part = helpers.all_changes(before.helpers, ((patio_id, helper_id), _, _) => {
      tx.user_id == patio_id or tx.user_id == helper_id
    })

    kept_parting = tx.keeps_rule("only the gardener removes another helper", only_they_part)
    proved require kept_parting
  }
}

fn may_change_tick(before: State, user_id: Str, key: WateringKey, is_undo: Bool) -> Bool {
  (patio_id, _, _, recorder_id) = key
  (is_undo and user_id == patio_id)
    or (user_id == recorder_id and before.looks_after(user_id, patio_id))
}

// Returns none if there's no row, or if it isn't that patio's.
fn opened<T: Copy>(stored: Private<T>?, patio_id: Str) -> T? {
  (try stored).read(private_rows.read_as(patio_id))
}

fn has_come(day: Date, db: State, patio_id: Str, now: Moment) -> Bool {
  opened(db.patios.get(patio_id), patio_id) is some(patio) and day <= patio.today(now)
}

// That goes for a tick, and for the last watering that's given with a new pot.
fn none_watered_ahead(before: State, after: State, now: Moment) -> Bool {
  for_ticks = after.waterings.all_changes(before.waterings, ((patio_id, day, _, _), _, tick) => {
    tick is none or has_come(day, after, patio_id, now)
  })

  for_ticks and after.pots.all_changes(before.pots, ((patio_id, _), was, stored) => {
    day = opened(stored, patio_id)?.watered_before_adding else return true
    opened(was, patio_id)?.watered_before_adding == day or has_come(day, after, patio_id, now)
  })
}

// A move to an earlier time zone can put rain that's already saved a day ahead.
fn none_rained_on_ahead(before: State, after: State, now: Moment) -> Bool {
  after.patios.all_changes(before.patios, (id, was, stored) => {
    patio = opened(stored, id) else return stored is none
    known = opened(was, id)?.rainy_days else []
    today = patio.today(now)
    patio.rainy_days.all(day => day <= today or known.has(day))
  })
}

// A tick can be taken back, but never edited, so what she has spent can't shrink in any other way.
fn ticks_match_pots(before: State, after: State) -> Bool {
  after.waterings.all_changes(before.waterings, ((patio_id, _, pot_id, _), was, stored) => {
    tick = opened(stored, patio_id) else return stored is none
    pot = opened(before.pots.get((patio_id, pot_id)), patio_id) else return false
    was is none and tick.effort == pot.details.effort
  })
}

// Only she can say that someone else watered a pot, and she has to if it's out of her reach.
fn ticks_credit_who_could_water(before: State, after: State) -> Bool {
  after.waterings.all_changes(before.waterings, ((patio_id, _, pot_id, recorder_id), _, stored) => {
    tick = opened(stored, patio_id) else return stored is none
    pot = opened(before.pots.get((patio_id, pot_id)), patio_id) else return false
    is_hers = recorder_id == patio_id
    if tick.by_someone_else { is_hers } else { not (is_hers and pot.details.is_out_of_reach) }
  })
}

fn none_tick_too_much(before: State, after: State) -> Bool {
  after.waterings.all_changes(before.waterings, ((patio_id, day, _, recorder_id), _, tick) => {
    made = after.waterings.count_by(it => it.days_work, (patio_id, day, recorder_id))
    tick is none or made <= max_ticks_a_day
  })
}

// A pot that leaves its shelter has missed the rain up to that day, and any that has been entered.
// If it was sheltered that same day, it keeps the earlier days' rain, and any that it already had.
fn missed_rain_stays_missed(before: State, after: State, now: Moment) -> Bool {
  after.pots.all_changes(before.pots, ((patio_id, _), old_row, new_row) => {
    was = opened(old_row, patio_id) else return true
    pot = opened(new_row, patio_id) else return new_row is none
    (before_edit, missed) = (was.missed_rain, pot.missed_rain)
    if before_edit.up_to is some(day) and not is_missed_up_to(missed, day) { return false }
    if not before_edit.single_days.all(day => missed.single_days.has(day)) { return false }
    if not was.details.is_sheltered or pot.details.is_sheltered { return true }
    patio = opened(before.patios.get(patio_id), patio_id) else return false
    today = patio.today(now)
    if before_edit.sheltering is some(it) and today <= it.day {
      return today.through(it.day).all(day => had_or_missed(it, missed, day))
        and patio.rainy_days.all(day => day < today or had_or_missed(it, missed, day))
    }

    is_missed_up_to(missed, today) and patio.rainy_days.all(day => is_missed_up_to(missed, day))
  })
}

// Whether the rain of that day, and of every day before it, is missed.
fn is_missed_up_to(missed: MissedRain, day: Date) -> Bool {
  missed.up_to is some(last) and day <= last
}

fn had_or_missed(sheltering: Sheltering, missed: MissedRain, day: Date) -> Bool {
  sheltering.rainy_days.has(day) or missed.single_days.has(day)
}

// The rule above trusts a pot's sheltering, so one can be made only as the pot leaves the open.
fn shelterings_match_patios(before: State, after: State, now: Moment) -> Bool {
  after.pots.all_changes(before.pots, ((patio_id, _), old_row, new_row) => {
    pot = opened(new_row, patio_id) else return true
    sheltering = pot.missed_rain.sheltering else return true
    was = opened(old_row, patio_id) else return false
    leaves_the_open = pot.details.is_sheltered and not was.details.is_sheltered
    if not leaves_the_open { return was.missed_rain.sheltering == sheltering }
    patio = opened(before.patios.get(patio_id), patio_id) else return false
    sheltering == Sheltering { day: patio.today(now), rainy_days: patio.rainy_days }
  })
}

// Anyone but the gardener can only use an invitation up, by joining.
fn only_gardener_invites(before: State, after: State, user_id: Str) -> Bool {
  after.invitations.all_changes(before.invitations, (patio_id, _, invitation) => {
    patio_id == user_id or (invitation is none and after.helpers.has((patio_id, user_id)))
  })
}

fn only_invited_join(before: State, after: State, user_id: Str) -> Bool {
  after.helpers.all_changes(before.helpers, ((patio_id, helper_id), _, helper) => {
    uses_invitation = before.invitations.has(patio_id) and not after.invitations.has(patio_id)
    helper is none or (helper_id == user_id and uses_invitation)
  })
}
