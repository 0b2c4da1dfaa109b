// A plain model of the plans, written from NOTES.md. It keeps every event, ages each pot a day at a
// time, and calls none of the planner. A day is a number, counted from the first.
import ../drought { DryPot, ExtraVisit, WaitingPot, Warning }
import ../garden { PotDetails }
import ../moisture { PotState }
import ../outlook { DayPlan }
import ./samples { day }

// Who a tick says did the watering. It's the gardener who records `someone_else`.
pub type Waterer = gardener | helper | someone_else

pub data ModelTick { day: Int, pot_id: Text, who: Waterer, effort: Int }

pub data ModelPot {
  id: Text,
  details: PotDetails,
  added_on: Int = 0,
  watered_before: Int? = none,
  missed_up_to: List<Int> = [-1],      // It missed the rain up to each of these days.
  missed_single_days: List<Int> = [],  // It was sheltered and put back on each of these.
  sheltered_on: Int? = none,           // when she last moved it under shelter
  had_rain_then: Bool = false,         // whether that day's rain had already reached it
  marks: List<Int> = [],               // the days on which she said that it was wilting
}

pub data Model {
  pots: List<ModelPot>,  // in the order that they were added
  today: Int = 0,
  usual_limit: Int = 5,
  choices: List<(Int, Int?)> = [],  // each day that she set a limit for, in the order that she did
  ticks: List<ModelTick> = [],
  rain: List<Int> = [],
  visits: List<Int> = [],
}

// A pot, the days that it has left, and whether it's wilting.
type Listed = (Text, Int, Bool)

data Lists { round: List<Listed>, dry: List<Listed>, early: List<Listed> }

pub const most_days_ago = 4

pub fn Model.was_rained_on(self, it: ModelPot, on: Int) -> Bool {
  was_in_the_open = not it.details.is_sheltered and it.missed_up_to.all(missed => missed < on)
  was_in_the_open and not it.missed_single_days.has(on) and @rain.has(on)
}

pub fn Model.was_soaked(self, it: ModelPot, on: Int) -> Bool {
  it.watered_before == on
    or @ticks.any(tick => tick.pot_id == it.id and tick.day == on)
    or @was_rained_on(it, on)
}

pub fn Model.days_left(self, it: ModelPot) -> Int {
  var left = it.added_on + most_days_ago + 1
  for on in -most_days_ago..=@today {
    left -= 1
    if it.marks.has(on) { left = min(left, 0) }
    if @was_soaked(it, on) { left = it.details.moist_days }
  }

  left
}

pub fn Model.has_ended(self, it: ModelPot, mark: Int) -> Bool {
  for on in mark..=@today {
    if @was_soaked(it, on) { return true }
  }

  false
}

pub fn Model.is_wilting(self, it: ModelPot) -> Bool {
  it.marks.any(mark => not @has_ended(it, mark))
}

// A tick that a change of zone has put ahead counts on every day until its own has passed.
pub fn Model.spent_on(self, on: Int) -> Int {
  @ticks.filter(tick => tick.day >= on and tick.who is :gardener).sum(tick => tick.effort)
}

pub fn Model.spent(self) -> Int { @spent_on(@today) }

fn Model.limit_on(self, on: Int) -> Int {
  (_, chosen) = @choices.last_where(choice => choice.0 == on) else return @usual_limit
  chosen else @usual_limit
}

pub fn Model.choose(edit self, on: Int, limit: Int) {
  @choices.push((on, if 0 < limit == @usual_limit { none } else { limit }))
}

pub fn Model.limit(self) -> Int { @limit_on(@today) }
pub fn Model.next_visit(self) -> Int? { @visits.filter(visit => visit > @today).min() }

// Each pot comes with the days that it has left.
fn Model.driest_first(self) -> List<(ModelPot, Int)> {
  @by_dryness(@pots.filter(it => @is_wilting(it)))
    + @by_dryness(@pots.filter(it => not @is_wilting(it)))
}

fn Model.by_dryness(self, pots: [ModelPot]) -> List<(ModelPot, Int)> {
  var waiting = pots.map(it => (copy it, @days_left(it))), in_order = List<(ModelPot, Int)>()
  while not waiting.is_empty() {
    driest = waiting.find_where(((it, left)) => waiting.all(((other, others_left)) => {
      (left, it.details.moist_days) <= (others_left, other.details.moist_days)
    }))

    in_order.push(waiting.remove(driest else panic("one of them is the driest")))
  }

  in_order
}

// The lists with no early pots, and what that leaves of her limit.
fn Model.dry_lists(self) -> (Lists, Int) {
  var lists = Lists { round: [], dry: [], early: [] }, room = @limit() - @spent()
  for (it, left) in @driest_first() {
    if left > 0 { break }
    if it.details.is_out_of_reach or it.details.effort > room {
      lists.dry.push((it.id, left, @is_wilting(it)))
    } else {
      lists.round.push((it.id, left, @is_wilting(it)))
      room -= it.details.effort
    }
  }

  (lists, room)
}

fn Model.is_at_risk(self, it: ModelPot, dries_on: Int) -> Bool {
  days_to_come = List.filled_by(dries_on - @today, i => @today + 1 + i)
  if days_to_come.any(on => @visits.has(on)) { return false }
  if days_to_come.all(on => @is_off(it, on)) { return true }
  if days_to_come.size <= 3
      and @is_off(it, dries_on)
      and not @is_off(it, @today + it.details.moist_days) {
    return true
  }

  if dries_on != @today + 1 { return false }
  var tomorrow = copy self
  tomorrow.follow(@dry_lists().0)
  tomorrow.start_next_day()
  tomorrow.dry_lists().0.dry.any(listed => listed.0 == it.id)
}

fn Model.is_off(self, it: ModelPot, on: Int) -> Bool {
  @limit_on(on) - @spent_on(on) < it.details.effort
}

fn Model.lists(self) -> Lists {
  var (lists, room) = @dry_lists()
  for (it, left) in @driest_first() {
    PotDetails { effort, is_out_of_reach, .. } = it.details
    if left <= 0 or @was_soaked(it, @today) { continue }
    if is_out_of_reach or effort > @usual_limit {
      if @today + left < (@next_visit() else @today + 7) {
        lists.early.push((it.id, left, @is_wilting(it)))
      }
    } else if @is_at_risk(it, @today + left) {
      if effort > room {
        lists.early.push((it.id, left, @is_wilting(it)))
      } else {
        lists.round.push((it.id, left, @is_wilting(it)))
        room -= effort
      }
    }
  }

  lists
}

pub fn Model.start_next_day(edit self) { @today += 1 }

// Everyone does what today's plan asks of them.
pub fn Model.follow_plan(edit self) { @follow(@lists()) }

fn Model.follow(edit self, take lists: Lists) {
  for it in copy @pots {
    is_hers = lists.round.any(listed => listed.0 == it.id)
    is_his = @visits.has(@today) and (lists.dry + lists.early).any(listed => listed.0 == it.id)
    if is_hers or is_his {
      who = if is_hers { Waterer.gardener } else { :helper }
      @ticks.push(ModelTick { day: @today, pot_id: it.id, who, effort: it.details.effort })
    }
  }
}

// Each day of the next 14, with each pot that's dry at its end.
fn Model.dry_days(self) -> List<(Int, Text)> {
  var future = copy self, found = List<(Int, Text)>()
  for _ in 0..14 {
    future.follow_plan()
    for it in future.pots.sorted_by(it => it.details.name) {
      if future.days_left(it) <= 0 { found.push((future.today, it.id)) }
    }

    future.start_next_day()
  }

  found
}

fn Model.name_of(self, id: Str) -> Text {
  @pots.first_where(it => it.id == id)?.details.name else panic("it's one of the pots")
}

pub fn Model.warning(self) -> Warning {
  dry_days = @dry_days()
  var named = List<DryPot>(), visits = List<ExtraVisit>()
  for (on, id) in dry_days {
    if named.any(it => it.id == id) { continue }
    name = @name_of(id)
    named.push(DryPot { id, name, first_day: day(on), days: dry_days.count(it => it.1 == id) })
  }

  for on in @today + 1..=@today + 13 {
    days_saved = dry_days.size - Model { ..self, visits: @visits + [on] }.dry_days().size
    if not @visits.has(on) and days_saved > 0 {
      visits.push(ExtraVisit { day: day(on), days_saved })
    }
  }

  var waiting = List<WaitingPot>()
  lists = @lists()
  for (id, _, is_wilting) in lists.dry + lists.early {
    if is_wilting and @visits.has(@today) { waiting.push(WaitingPot { id, name: @name_of(id) }) }
  }

  Warning { waiting, pots: named, best_visit: visits.min_by(it => (-it.days_saved, it.day)) }
}

// ## Comparing a plan with the model

pub fn Model.expect_plan(self, plan: DayPlan) {
  expect (plan.day, plan.limit, plan.spent) == (day(@today), @limit(), @spent())
  expect plan.is_visit_day == @visits.has(@today)
  expect @lists() == Lists {
    round: in_short(plan.round),
    dry: in_short(plan.for_helper.dry),
    early: in_short(plan.for_helper.early),
  }
}

fn in_short(pots: [PotState]) -> List<Listed> {
  pots.map(it => (copy it.id, it.days_left, it.is_wilting))
}
