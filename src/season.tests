// Plays generated weeks against the real server, and compares all that it plans with a plain model.
// The model is written from NOTES.md. It keeps every event, ages each pot a day at a time, and
// calls none of the planner.
import calls { Edit }
import random
import server/scenarios { TestClient, wait }
import ./calendar
import ./drought { DryPot, ExtraVisit, WaitingPot, Warning }
import ./garden { Effort, Patio, PotDetails }
import ./helpers
import ./main { play }
import ./moisture { PotState }
import ./outlook { DayPlan }
import ./patios
import ./plans
import ./pots
import ./spending { Spending }
import ./watering
import ./wilting
import ./testing/people { gardener, helper_of }
import ./testing/samples { day, out_of_reach, pot, sheltered }
import ./testing/steps { add_pot, change_pot, mark, plan_limits, remove_pot, water }

with scenarios

// ## The model, in which a day is a number, counted from the first

// Who a tick says did the watering. It's the gardener who records `someone_else`.
type Waterer = gardener | helper | someone_else

data ModelTick { day: Int, pot_id: Text, who: Waterer, effort: Int }

data ModelPot {
  id: Text,
  details: PotDetails,
  added_on: Int = 0,
  watered_before: Int? = none,
  missed_up_to: List<Int> = [-1],  // It missed each of these days' rain, and all before.
  // It missed these days' own, in a shelter that she took back.
  missed_single_days: List<Int> = [],
  sheltered_on: Int? = none,    // when she last moved it under shelter
  had_rain_then: Bool = false,  // whether that day's rain had already reached it
  marks: List<Int> = [],        // the days on which she said that it was wilting
}

data Model {
  pots: List<ModelPot>,  // in the order that they were added
  today: Int = 0,
  usual_limit: Int = 5,
  choices: List<(Int, Int?)> = [],  // each day that she set a limit for, in the order that she did
  ticks: List<ModelTick> = [],
  rain: List<Int> = [],
  visits: List<Int> = [],
}

// A pot, the days that it has left, and whether it's wilting.
type Listed = (Text, Int, Bool)

data Lists { round: List<Listed>, dry: List<Listed>, early: List<Listed> }

const most_days_ago = 4

fn Model.was_rained_on(self, it: ModelPot, on: Int) -> Bool {
  was_in_the_open = not it.details.is_sheltered and it.missed_up_to.all(missed => missed < on)
  was_in_the_open and not it.missed_single_days.has(on) and @rain.has(on)
}

fn Model.was_soaked(self, it: ModelPot, on: Int) -> Bool {
  it.watered_before == on
    or @ticks.any(tick => tick.pot_id == it.id and tick.day == on)
    or @was_rained_on(it, on)
}

fn Model.days_left(self, it: ModelPot) -> Int {
  var left = it.added_on + most_days_ago + 1
  for on in -most_days_ago..=@today {
    left -= 1
    if it.marks.has(on) { left = min(left, 0) }
    if @was_soaked(it, on) { left = it.details.moist_days }
  }

  left
}

fn Model.has_ended(self, it: ModelPot, mark: Int) -> Bool {
  for on in mark..=@today {
    if @was_soaked(it, on) { return true }
  }

  false
}

fn Model.is_wilting(self, it: ModelPot) -> Bool { it.marks.any(mark => not @has_ended(it, mark)) }

// A tick that a change of zone has put ahead counts on every day until its own has passed.
fn Model.spent_on(self, on: Int) -> Int {
  @ticks.filter(tick => tick.day >= on and tick.who is :gardener).sum(tick => tick.effort)
}

fn Model.spent(self) -> Int { @spent_on(@today) }

fn Model.limit_on(self, on: Int) -> Int {
  (_, chosen) = @choices.last_where(choice => choice.0 == on) else return @usual_limit
  chosen else @usual_limit
}

fn Model.choose(edit self, on: Int, limit: Int) {
  @choices.push((on, if 0 < limit == @usual_limit { none } else { limit }))
}

fn Model.limit(self) -> Int { @limit_on(@today) }
fn Model.next_visit(self) -> Int? { @visits.filter(visit => visit > @today).min() }

// Each pot comes with the days that it has left.
fn Model.driest_first(self) -> List<(ModelPot, Int)> {
  @by_dryness(@pots.filter(it => @is_wilting(it)))
    + @by_dryness(@pots.filter(it => not @is_wilting(it)))
}

fn Model.by_dryness(self, pots: [ModelPot]) -> List<(ModelPot, Int)> {
  var waiting = pots.map(it => (copy it, @days_left(it))), in_order = List<(ModelPot, Int)>()
  while not waiting.is_empty() {
    driest = waiting.find_where(((it, left)) => waiting.all(((other, others_left)) => {
      (left, it.details.moist_days) <= (others_left, other.details.moist_days)
    }))

    in_order.push(waiting.remove(driest else panic("one of them is the driest")))
  }

  in_order
}

// The lists with no early pots, and what that leaves of her limit.
fn Model.dry_lists(self) -> (Lists, Int) {
  var lists = Lists { round: [], dry: [], early: [] }, room = @limit() - @spent()
  for (it, left) in @driest_first() {
    if left > 0 { break }
    if it.details.is_out_of_reach or it.details.effort > room {
      lists.dry.push((it.id, left, @is_wilting(it)))
    } else {
      lists.round.push((it.id, left, @is_wilting(it)))
      room -= it.details.effort
    }
  }

  (lists, room)
}

fn Model.is_at_risk(self, it: ModelPot, dries_on: Int) -> Bool {
  days_to_come = List.filled_by(dries_on - @today, i => @today + 1 + i)
  if days_to_come.any(on => @visits.has(on)) { return false }
  if days_to_come.all(on => @is_off(it, on)) { return true }
  if days_to_come.size <= 3
      and @is_off(it, dries_on)
      and not @is_off(it, @today + it.details.moist_days) {
    return true
  }

  if dries_on != @today + 1 { return false }
  var tomorrow = copy self
  tomorrow.follow(@dry_lists().0)
  tomorrow.start_next_day()
  tomorrow.dry_lists().0.dry.any(listed => listed.0 == it.id)
}

fn Model.is_off(self, it: ModelPot, on: Int) -> Bool {
  @limit_on(on) - @spent_on(on) < it.details.effort
}

fn Model.lists(self) -> Lists {
  var (lists, room) = @dry_lists()
  for (it, left) in @driest_first() {
    PotDetails { effort, is_out_of_reach, .. } = it.details
    if left <= 0 or @was_soaked(it, @today) { continue }
    if is_out_of_reach or effort > @usual_limit {
      if @today + left < (@next_visit() else @today + 7) {
        lists.early.push((it.id, left, @is_wilting(it)))
      }
    } else if @is_at_risk(it, @today + left) {
      if effort > room {
        lists.early.push((it.id, left, @is_wilting(it)))
      } else {
        lists.round.push((it.id, left, @is_wilting(it)))
        room -= effort
      }
    }
  }

  lists
}

fn Model.start_next_day(edit self) { @today += 1 }

// Everyone does what today's plan asks of them.
fn Model.follow_plan(edit self) { @follow(@lists()) }

fn Model.follow(edit self, take lists: Lists) {
  for it in copy @pots {
    is_hers = lists.round.any(listed => listed.0 == it.id)
    is_his = @visits.has(@today) and (lists.dry + lists.early).any(listed => listed.0 == it.id)
    if is_hers or is_his {
      who = if is_hers { Waterer.gardener } else { :helper }
      @ticks.push(ModelTick { day: @today, pot_id: it.id, who, effort: it.details.effort })
    }
  }
}

// Each day of the next 14, with each pot that's dry at its end.
fn Model.dry_days(self) -> List<(Int, Text)> {
  var future = copy self, found = List<(Int, Text)>()
  for _ in 0..14 {
    future.follow_plan()
    for it in future.pots.sorted_by(it => it.details.name) {
      if future.days_left(it) <= 0 { found.push((future.today, it.id)) }
    }

    future.start_next_day()
  }

  found
}

fn Model.name_of(self, id: Str) -> Text {
  @pots.first_where(it => it.id == id)?.details.name else panic("it's one of the pots")
}

fn Model.warning(self) -> Warning {
  dry_days = @dry_days()
  var named = List<DryPot>(), visits = List<ExtraVisit>()
  for (on, id) in dry_days {
    if named.any(it => it.id == id) { continue }
    name = @name_of(id)
    named.push(DryPot { id, name, first_day: day(on), days: dry_days.count(it => it.1 == id) })
  }

  for on in @today + 1..=@today + 13 {
    days_saved = dry_days.size - Model { ..self, visits: @visits + [on] }.dry_days().size
    if not @visits.has(on) and days_saved > 0 {
      visits.push(ExtraVisit { day: day(on), days_saved })
    }
  }

  var waiting = List<WaitingPot>()
  lists = @lists()
  for (id, _, is_wilting) in lists.dry + lists.early {
    if is_wilting and @visits.has(@today) { waiting.push(WaitingPot { id, name: @name_of(id) }) }
  }

  Warning { waiting, pots: named, best_visit: visits.min_by(it => (-it.days_saved, it.day)) }
}

// ## Steps, which are taken on both the server and the model

type Position = Int where 0 <= it <= 4
type SmallLimit = Int where 0 <= it <= 10
type DaysAgo = Int where 0 <= it <= most_days_ago
type DaysAhead = Int where 0 <= it <= 9
type FewDays = Int where 1 <= it <= 9

type Step =
  | water(Position, Waterer, DaysAgo)
  | take_back(newer_ticks: Position)
  | mark(Position, is_wilting: Bool)
  | rain(DaysAgo, has_rained: Bool)
  | visit(DaysAhead, is_coming: Bool)
  | choose_limit(SmallLimit)
  | plan_limits(first: DaysAhead, more_days: DaysAhead, limit: SmallLimit)
  | change_usual_limit(SmallLimit)
  | change_reach(Position)
  | change_shelter(Position)
  | change_effort(Position, Effort)
  | change_moist_days(Position, FewDays)
  | replace_pot(Position, watered: DaysAgo?)
  | next_day

data People { maya: TestClient, sam: TestClient, patio: Text }

fn planted(people: People) -> Model {
  details = [
    pot("A", moist_days: 1, effort: 1),
    sheltered(pot("B", moist_days: 2, effort: 3)),
    pot("C", moist_days: 3, effort: 5),
    out_of_reach(sheltered(pot("D", moist_days: 4, effort: 2))),
    pot("E", moist_days: 5, effort: 2),
  ]

  Model {
    pots: details.map(it => ModelPot { id: add_pot(people.maya, people.patio, it), details: it }),
  }
}

fn Model.take_step(edit self, step: Step, people: People) {
  People { maya, patio, .. } = people
  match step {
    :water(at, who, ago) => @water(people, at, who, @today - ago)
    :take_back(newer_ticks) => @take_back(people, newer_ticks)
    :mark(at, is_wilting) => @mark(people, at, is_wilting)
    :rain(ago, has_rained) => {
      maya.send(Server.calendar.set_rain(patio, day(@today - ago), has_rained))
      set_day(edit @rain, @today - ago, has_rained)
    }
    :visit(ahead, is_coming) => {
      maya.send(Server.calendar.set_visit(patio, day(@today + ahead), is_coming))
      set_day(edit @visits, @today + ahead, is_coming)
    }
    :choose_limit(limit) => {
      maya.send(Server.patios.set_todays_limit(patio, limit))
      @choose(@today, limit)
    }
    :plan_limits(ahead, more_days, limit) => {
      (first, last) = (@today + ahead, @today + ahead + more_days)
      maya.send(Server.calendar.set_limits(patio, day(first), day(last), limit))
      for on in first..=last { @choose(on, limit) }
    }
    :change_usual_limit(limit) => {
      _ = maya.send(Server.patios.set_usual_limit(patio, Edit.of(SmallLimit(@usual_limit), limit)))
      @usual_limit = limit
    }
    :change_reach(at) => @change(people, at, it => { it.is_out_of_reach = not it.is_out_of_reach })
    :change_shelter(at) => @change_shelter(people, at)
    :change_effort(at, effort) => @change(people, at, it => { it.effort = effort })
    :change_moist_days(at, days) => @change(people, at, it => { it.moist_days = days })
    :replace_pot(at, ago) => {
      gone = @pots.remove(at)
      remove_pot(maya, patio, gone.id)
      watered_before = ago.map(days => @today - days)
      @pots.push(ModelPot {
        id: add_pot(maya, patio, gone.details, watered: watered_before),
        details: gone.details,
        added_on: @today,
        watered_before,
        missed_up_to: if ago is none { @rain + [@today - 1] } else { [] },
      })
    }
    :next_day => {
      wait(24h)
      @start_next_day()
    }
  }
}

fn set_day(edit days: List<Int>, on: Int, is_marked: Bool) {
  if is_marked { days.push(on) } else { days.retain(other => other != on) }
}

fn Model.change(edit self, people: People, at: Int, make_edit: fn(edit PotDetails)) {
  make_edit(edit @pots[at].details)
  change_pot(people.maya, people.patio, @pots[at].id, @pots[at].details)
}

fn Model.change_shelter(edit self, people: People, at: Int) {
  was = copy @pots[at]
  if not was.details.is_sheltered {
    @pots[at].sheltered_on = @today
    @pots[at].had_rain_then = @was_rained_on(was, @today)
  } else if was.sheltered_on != @today {
    @pots[at].missed_up_to.push(@today)
  } else if not was.had_rain_then {
    @pots[at].missed_single_days.push(@today)
  }

  @change(people, at, it => { it.is_sheltered = not it.is_sheltered })
}

fn Model.water(edit self, people: People, at: Int, who: Waterer, on: Int) {
  ModelPot { id, details, .. } = copy @pots[at]
  recorder = if who is :helper { people.sam } else { people.maya }
  earlier = @ticks.first_where(tick => {
    tick.day == on and tick.pot_id == id and (tick.who is :helper) == (who is :helper)
  })?.who

  is_refused =
    recorder.send(Server.watering.record(people.patio, id, day(on), who is :someone_else)) fails _
  contradicts_earlier = earlier is not none and earlier != who
  expect is_refused == ((who is :gardener and details.is_out_of_reach) or contradicts_earlier)
  if not is_refused and earlier is none {
    @ticks.push(ModelTick { day: on, pot_id: id, who, effort: details.effort })
  }
}

fn Model.mark(edit self, people: People, at: Int, is_wilting: Bool) {
  it = copy @pots[at]
  is_refused = people.maya.send(Server.wilting.set(people.patio, it.id, is_wilting)) fails _
  expect is_refused == (is_wilting and @was_soaked(it, @today))
  if not is_wilting {
    @pots[at].marks = it.marks.filter(mark => @has_ended(it, mark))
  } else if not is_refused and not @is_wilting(it) {
    @pots[at].marks.push(@today)
  }
}

// Whoever made the tick takes it back, which is refused once it's 14 days old.
fn Model.take_back(edit self, people: People, newer_ticks: Int) {
  at = @ticks.size - 1 - newer_ticks
  tick = copy @ticks.get(at) else return
  recorder = if tick.who is :helper { people.sam } else { people.maya }
  sam_id = people.maya.send(Server.helpers.team(people.patio)).helpers[0].id
  recorder_id = if tick.who is :helper { sam_id } else { people.patio }
  id = watering.TickId { day: day(tick.day), pot_id: tick.pot_id, recorder_id }
  is_refused = recorder.send(Server.watering.take_back(people.patio, id)) fails _
  expect is_refused == (@today - tick.day >= 14)
  if not is_refused { _ = @ticks.remove(at) }
}

// ## Comparing them

fn in_short(pots: [PotState]) -> List<Listed> {
  pots.map(it => (copy it.id, it.days_left, it.is_wilting))
}

fn Model.expect_plan(self, plan: DayPlan) {
  expect (plan.day, plan.limit, plan.spent) == (day(@today), @limit(), @spent())
  expect plan.is_visit_day == @visits.has(@today)
  expect @lists() == Lists {
    round: in_short(plan.round),
    dry: in_short(plan.for_helper.dry),
    early: in_short(plan.for_helper.early),
  }
}

fn Model.expect_today(self, client: TestClient, patio: Str) {
  today = client.send(Server.plans.today(patio))
  @expect_plan(today.plan)
  expect today.done.size == @ticks.count(tick => tick.day == @today)
  expect (today.usual_limit, today.has_rained) == (@usual_limit, @rain.has(@today))
  expect today.next_visit == @next_visit().map(day)
  expect client.send(Server.pots.list(patio)).map(it => (it.details, it.days_left, it.is_wilting))
    == @pots
      .sorted_by(it => it.details.name)
      .map(it => (it.details, @days_left(it), @is_wilting(it)))
}

// The forecast is what would happen if everyone followed each day's plan, and it didn't rain.
fn Model.expect_forecast(self, client: TestClient, patio: Str) {
  ahead = client.send(Server.plans.ahead(patio))
  expect ahead.week.size == 7 and (ahead.next_visit is none) == (@next_visit() is none)
  var future = copy self
  for offset in 0..=max(6, (@next_visit() else @today) - @today) {
    if future.today == @next_visit() and ahead.next_visit is some(plan) { future.expect_plan(plan) }
    future.follow_plan()
    if ahead.week.get(offset) is some(brief) {
      expect brief == plans.DayInBrief {
        day: day(future.today),
        effort: future.spent(),
        limit: future.limit(),
        left_dry: future.pots.count(it => future.days_left(it) <= 0),
        is_visit_day: future.visits.has(future.today),
      }
    }

    future.start_next_day()
  }
}

fn check_against_model(steps: [Step]) {
  play(() => {
    (maya, patio) = gardener(usual_limit: 5)
    people = People { maya, sam: helper_of(maya, patio), patio }
    var model = planted(people)
    for i, step in steps {
      model.take_step(step, people)
      reader = if i % 2 == 0 { people.maya } else { people.sam }
      model.expect_today(reader, patio)
      model.expect_forecast(reader, patio)

      // The model's warning lives through 14 fortnights, which is too slow for every step.
      if i % 20 == 19 or i == steps.size - 1 {
        expect reader.send(Server.plans.warning(patio)) == model.warning()
      }
    }
  })
}

test "the plans and the list of pots match a plain model" (steps: List<Step>) {
  set_time_limit(5m)
  check_against_model(steps[..min(steps.size, 25)])
}

// Generated lists are mostly too short for a pot to be watered, dry out and be watered again.
test "the plans and the list of pots match the model for weeks on end" {
  set_time_limit(5m)
  var dice = random.new(each(1, 2, 3, 4, 5, 6)), steps = List<Step>()
  for _ in 0..120 {
    at = Position(dice.below(5))
    ago = DaysAgo(if dice.below(3) == 0 { 1 + dice.below(most_days_ago) } else { 0 })
    steps.push(match dice.below(32) {
      0..=3 => :water(at, :gardener, ago)
      4 | 5 => :water(at, :helper, ago)
      6 => :water(at, :someone_else, ago)
      7 => :take_back(at)
      8 | 9 => :rain(ago, true)
      10 => :rain(ago, false)
      11 | 12 => :visit(dice.below(10), dice.below(3) > 0)
      13 => :choose_limit(dice.below(11))
      14 => :change_usual_limit(dice.below(11))
      15 => :change_reach(at)
      16 => :change_shelter(at)
      17 => :change_effort(at, 1 + dice.below(5))
      18 => :change_moist_days(at, 1 + dice.below(9))
      19 => :replace_pot(at, if dice.below(2) == 0 { none } else { ago })
      20 | 21 => :plan_limits(dice.below(4), dice.below(6), 0)
      22 => :plan_limits(dice.below(10), dice.below(10), dice.below(11))
      23..=26 => :mark(at, true)
      27 => :mark(at, false)
      else => :next_day
    })
  }

  check_against_model(steps)
}

// Those weeks seldom move one pot twice in a day.
test "the plans match the model while two pots go in and out of shelter, in showery weather" {
  set_time_limit(5m)
  var dice = random.new(each(1, 2, 3, 4)), steps = List<Step>()
  for _ in 0..100 {
    (at, ago) = (Position(3 + dice.below(2)), DaysAgo(dice.below(2) * dice.below(3)))
    steps.push(match dice.below(16) {
      0..=6 => :change_shelter(at)
      7..=10 => :rain(ago, dice.below(4) > 0)
      11 => :change_effort(at, 1 + dice.below(5))
      12 => :mark(at, true)
      13 => :replace_pot(at, if dice.below(2) == 0 { none } else { DaysAgo(most_days_ago) })
      else => :next_day
    })
  }

  check_against_model(steps)
}

// ## The planner by itself, which is quick enough to try on many more patios

// A crowded patio with some days off and few visits, as the model and the planner each take it.
fn random_patio(seed: u64) -> (Model, Patio, List<PotState>) {
  var dice = random.new(seed)
  var model = Model { pots: [], usual_limit: 2 + dice.below(8) }
  for number in 0..dice.below(8) {
    var details = pot("Pot {9 - number}", moist_days: 1 + dice.below(9), effort: 1 + dice.below(5))
    details.is_out_of_reach = dice.below(6) == 0
    model.pots.push(ModelPot { id: details.name, details, watered_before: -dice.below(5) })
  }

  var patio = Patio { zone: "UTC", usual_limit: model.usual_limit }
  for _ in 0..dice.below(5) {
    (first, limit) = (dice.below(12), if dice.below(2) == 0 { 0 } else { dice.below(11) })
    for on in first..=first + dice.below(6) {
      model.choose(on, limit)
      patio.choose_limit(day(on), limit)
    }
  }

  for _ in 0..dice.below(4) { model.visits.push(dice.below(16)) }
  patio.visits = model.visits.map(day)
  for edit it in model.pots {
    if dice.below(4) == 0 { it.marks.push(-dice.below(3)) }
  }

  // She has watered pots that are now gone, perhaps before a move back by a day or two.
  for _ in 0..dice.below(3) {
    (on, effort) = (dice.below(3), 1 + dice.below(5))
    model.ticks.push(ModelTick { day: on, pot_id: "gone", who: :gardener, effort })
  }

  states = model.pots.map(it => {
    PotState {
      id: it.id,
      details: it.details,
      days_left: model.days_left(it),
      is_wilting: model.is_wilting(it),
    }
  })

  (model, patio, states)
}

fn Model.spending(self) -> Spending {
  Spending { by_day: Map.of([0, 1, 2], on => (day(on), Size(@spent_on(on)))) }
}

test "each day of a fortnight's forecast matches the model" {
  set_time_limit(2m)
  for seed in 0..500 {
    var (model, patio, states) = random_patio(u64(seed))
    for plan in outlook.forecast(patio, states, day(0), model.spending(), 14) {
      model.expect_plan(plan)
      model.follow_plan()
      model.start_next_day()
    }
  }
}

test "the warning and its suggested visit match the model" {
  set_time_limit(2m)
  for seed in 0..150 {
    (model, patio, states) = random_patio(u64(seed))
    expect drought.warning(patio, states, day(0), model.spending()) == model.warning()
  }
}
