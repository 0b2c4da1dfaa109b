// These tests break each rule in `State.rules` on purpose. The mutations never do, so nothing else
// would notice if a rule were weakened or removed.

import ./garden { PotDetails }
import ./testing/samples { day }

fn patio_of(owner: Str, usual_limit: Int) -> Private<Patio> {
  Private(owner, Patio { zone: "UTC", usual_limit })
}

fn new_pot(
  details: PotDetails,
  watered: Date = day(-9),
  missed: MissedRain = MissedRain {},
) -> Pot {
  Pot { details, added_on: day(0), watered_before_adding: watered, missed_rain: missed }
}

fn put_pot(edit db: State, pot: Pot) {
  db.pots.put(("maya", pot.details.name.lower_ascii()), Private("maya", pot))
}

fn put_fern(edit db: State, is_out_of_reach: Bool) {
  put_pot(edit db, new_pot(PotDetails { name: "Fern", is_out_of_reach }))
}

// The fern is out of Maya's reach, so her tick is for someone else's work.
fn tick_as(edit db: State, recorder_id: Str, on_day: Int = 0, effort: Int = 2) {
  watering = Watering { pot_name: "Fern", effort, by_someone_else: recorder_id == "maya" }
  db.waterings.put(("maya", day(on_day), "fern", recorder_id), Private("maya", watering))
}

fn invite_to(edit db: State, patio_id: Str) {
  db.invitations.put(patio_id, Private(patio_id, Invitation { code: "x", expires: Moment.epoch() }))
}

fn add_helper(edit db: State, helper_id: Str) {
  db.helpers.put(("maya", helper_id), Helper { since: Moment.epoch() })
}

// Maya has a patio, with a fern that's out of reach, and an open invitation. Sam and Bo help her,
// and Bo has watered the fern.
fn sample_state() -> State {
  var sample = State {}
  sample.patios.insert("maya", patio_of("maya", 8))
  put_fern(edit sample, is_out_of_reach: true)
  invite_to(edit sample, "maya")
  for id in ["sam", "bo"] { add_helper(edit sample, id) }
  tick_as(edit sample, "bo")
  sample
}

fn is_allowed(user_id: Str, make_edit: fn(edit State)) -> Bool {
  is_allowed_after(_ => {}, user_id, make_edit)
}

fn is_allowed_after(prepare: fn(edit State), user_id: Str, make_edit: fn(edit State)) -> Bool {
  var before = sample_state()
  prepare(edit before)
  var after = copy before, tx = saved_state.fake_tx(user_id, day(0).start_of_day())
  make_edit(edit after)
  saved_state.run_rules(before, after, edit tx)
  tx.broken_rule is none
}

test "nobody sets someone else's name" {
  expect is_allowed("maya", db => db.names.put("maya", "Maya"))
  expect not is_allowed("sam", db => db.names.put("maya", "Maya"))
}

test "only the gardener sets her limit, rain and visits" {
  expect is_allowed("maya", db => db.patios.put("maya", patio_of("maya", 20)))
  expect not is_allowed("sam", db => db.patios.put("maya", patio_of(each("maya", "sam"), 20)))
  expect not is_allowed("sam", db => db.patios.remove("maya"))
}

test "only the gardener says what she can reach" {
  expect is_allowed("maya", db => put_fern(edit db, is_out_of_reach: false))
  expect not is_allowed("sam", db => put_fern(edit db, is_out_of_reach: false))
  expect not is_allowed("sam", db => db.pots.remove(("maya", "fern")))
}

test "only the gardener marks a pot as wilting, or takes a mark off" {
  (user, fern) = (each("maya", "sam"), new_pot(PotDetails { name: "Fern" }))
  marked = Pot { ..fern, wilting_marks: [day(0)] }
  for (was, now) in [(copy fern, copy marked), (marked, fern)] {
    expect (user == "maya")
      == is_allowed_after(db => put_pot(edit db, was), user, db => put_pot(edit db, now))
  }
}

test "people tick only in their own name, where they help" {
  for user in ["maya", "sam"] { expect is_allowed(user, db => tick_as(edit db, user)) }
  expect not is_allowed("mal", db => tick_as(edit db, "mal"))
  expect not is_allowed("sam", db => tick_as(edit db, "maya"))
  expect not is_allowed("maya", db => tick_as(edit db, "sam"))

  bos_tick = ("maya", day(0), "fern", "bo")
  expect is_allowed(each("maya", "bo"), db => db.waterings.remove(bos_tick))
  expect not is_allowed("sam", db => db.waterings.remove(bos_tick))
}

test "nothing is watered or rained on for a day that hasn't come" {
  for offset in [0, 1] {
    rained = Private("maya", Patio { zone: "UTC", usual_limit: 8, rainy_days: [day(offset)] })
    expect is_allowed("maya", db => db.patios.put("maya", rained)) == (offset == 0)
    expect is_allowed("sam", db => tick_as(edit db, "sam", offset)) == (offset == 0)
    mint = new_pot(PotDetails { name: "Mint" }, watered: day(offset))
    expect is_allowed("maya", db => put_pot(edit db, mint)) == (offset == 0)
  }
}

test "a tick keeps the effort that its pot had then" {
  expect not is_allowed("maya", db => tick_as(edit db, "maya", effort: each(1, 3)))

  // Bo's tick was for 2 points, and can't follow the fern down to 1.
  lighter = new_pot(PotDetails { name: "Fern", effort: 1 })
  for user in ["sam", "bo"] {
    expect (user == "sam") == is_allowed_after(
      db => put_pot(edit db, lighter),
      user,
      db => tick_as(edit db, user, effort: 1),
    )
  }
}

test "a tick credits someone who could have watered" {
  (user, is_out_of_reach, by_someone_else) =
    (each("maya", "sam"), each(true, false), each(true, false))
  watering = Watering { pot_name: "Fern", effort: 2, by_someone_else }
  is_refused = not is_allowed_after(
    db => put_fern(edit db, is_out_of_reach),
    user,
    db => db.waterings.put(("maya", day(0), "fern", user), Private("maya", watering)),
  )

  expect is_refused
    == ((user, is_out_of_reach, by_someone_else) is ("sam", _, true) | ("maya", true, false))
}

test "nobody piles up ticks without end, or uses up another person's or another day's" {
  (made, user, on_day) = (each(399, 400), each("maya", "sam"), each(0, -1))
  watering = Watering { pot_name: "Gone", effort: 1, by_someone_else: false }
  expect ((made, user, on_day) != (400, "sam", 0)) == is_allowed_after(
    db => {
      for number in 0..made {
        db.waterings.put(("maya", day(0), "pot {number}", "sam"), Private("maya", watering))
      }
    },
    user,
    db => tick_as(edit db, user, on_day),
  )
}

// Whether Maya may move her sheltered mint into the open, saying that it missed the rain up to
// `missed`.
fn may_move_mint(missed: Date?, rainy_days: [Date] = [], missed_before: Date? = none) -> Bool {
  in_shelter = PotDetails { name: "Mint", is_sheltered: true }
  was = new_pot(in_shelter, missed: MissedRain { up_to: missed_before })
  now = new_pot(PotDetails { name: "Mint" }, missed: MissedRain { up_to: missed })
  may_change_mint(was, now, rainy_days)
}

test "a pot never gets the rain that it missed" {
  expect [none, some(day(-1)), some(day(0))].map(missed => may_move_mint(missed))
    == [false, false, true]
  for offset in [0, 1] {
    expect may_move_mint(day(offset), rainy_days: [day(1)]) == (offset == 1)
    expect may_move_mint(day(offset), missed_before: day(1)) == (offset == 1)
  }
}

// Whether Maya may save her mint as `now`, on a patio that has that rain.
fn may_change_mint(was: Pot, now: Pot, rainy_days: [Date] = []) -> Bool {
  is_allowed_after(
    db => {
      db.patios.put("maya", Private("maya", Patio { zone: "UTC", usual_limit: 8, rainy_days }))
      put_pot(edit db, was)
    },
    "maya",
    db => put_pot(edit db, now),
  )
}

fn open_mint(single_days: [Date] = []) -> Pot {
  new_pot(PotDetails { name: "Mint" }, missed: MissedRain { single_days })
}

fn mint_sheltered_on(offset: Int, rainy_days: [Date] = []) -> Pot {
  sheltering = Sheltering { day: day(offset), rainy_days }
  new_pot(PotDetails { name: "Mint", is_sheltered: true }, missed: MissedRain { sheltering })
}

test "a pot that's put back on the same day keeps only earlier rain, and any that it had" {
  rain = [day(-1), day(0)]
  expect may_change_mint(mint_sheltered_on(0, rain), open_mint(), rain)
  expect not may_change_mint(mint_sheltered_on(-1, rain), open_mint(), rain)
  expect may_change_mint(mint_sheltered_on(0), open_mint([day(0)]), rain)
  expect not may_change_mint(mint_sheltered_on(0), open_mint(), rain)
  expect not may_change_mint(mint_sheltered_on(0), open_mint([day(0)]), [day(1)])
  expect not may_change_mint(open_mint([day(0)]), open_mint())
}

test "a sheltering has its own day and rain" {
  expect may_change_mint(open_mint(), mint_sheltered_on(0, [day(-1)]), [day(-1)])
  expect may_change_mint(mint_sheltered_on(-1), mint_sheltered_on(-1))
  expect not may_change_mint(open_mint(), mint_sheltered_on(1))
  expect not may_change_mint(open_mint(), mint_sheltered_on(0, [day(0)]))
  expect not may_change_mint(mint_sheltered_on(-1), mint_sheltered_on(0))
  expect not is_allowed("maya", db => put_pot(edit db, mint_sheltered_on(0)))
}

test "only the gardener invites a helper" {
  expect is_allowed("maya", db => db.invitations.remove("maya"))
  expect is_allowed("ann", db => invite_to(edit db, "ann"))
  expect not is_allowed("sam", db => invite_to(edit db, "ann"))
  expect not is_allowed("mal", db => db.invitations.remove("maya"))
}

test "a helper joins by using up an invitation" {
  expect not is_allowed("cy", db => add_helper(edit db, "cy"))
  for user in ["cy", "maya"] {
    expect (user == "cy") == is_allowed(user, db => {
      db.invitations.remove("maya")
      add_helper(edit db, "cy")
    })
  }
}

test "only the gardener removes another helper" {
  expect is_allowed(each("maya", "sam"), db => db.helpers.remove(("maya", "sam")))
  expect not is_allowed("bo", db => db.helpers.remove(("maya", "sam")))
}
