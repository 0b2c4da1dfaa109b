// Plays generated weeks against the real server, and compares all that it plans with the model.
import calls { Edit }
import random
import server/scenarios { TestClient, wait }
import ./calendar
import ./garden { Effort, PotDetails }
import ./helpers
import ./main { play }
import ./patios
import ./plans
import ./pots
import ./watering
import ./wilting
import ./testing/model { Model, ModelPot, ModelTick, Waterer, most_days_ago }
import ./testing/people { gardener, helper_of }
import ./testing/samples { day, out_of_reach, pot, sheltered }
import ./testing/steps { add_pot, change_pot, remove_pot }

with scenarios

// ## Steps, which are taken on both the server and the model

type Position = Int where 0 <= it <= 4
type SmallLimit = Int where 0 <= it <= 10
type DaysAgo = Int where 0 <= it <= most_days_ago
type DaysAhead = Int where 0 <= it <= 9
type FewDays = Int where 1 <= it <= 9

type Step =
  | water(Position, Waterer, DaysAgo)
  | take_back(newer_ticks: Position)
  | mark(Position, is_wilting: Bool)
  | rain(DaysAgo, has_rained: Bool)
  | visit(DaysAhead, is_coming: Bool)
  | choose_limit(SmallLimit)
  | plan_limits(first: DaysAhead, more_days: DaysAhead, limit: SmallLimit)
  | change_usual_limit(SmallLimit)
  | change_reach(Position)
  | change_shelter(Position)
  | change_effort(Position, Effort)
  | change_moist_days(Position, FewDays)
  | replace_pot(Position, watered: DaysAgo?)
  | next_day

data People { maya: TestClient, sam: TestClient, patio: Text }

fn planted(people: People) -> Model {
  details = [
    pot("A", moist_days: 1, effort: 1),
    sheltered(pot("B", moist_days: 2, effort: 3)),
    pot("C", moist_days: 3, effort: 5),
    out_of_reach(sheltered(pot("D", moist_days: 4, effort: 2))),
    pot("E", moist_days: 5, effort: 2),
  ]

  Model {
    pots: details.map(it => ModelPot { id: add_pot(people.maya, people.patio, it), details: it }),
  }
}

fn Model.take_step(edit self, step: Step, people: People) {
  People { maya, patio, .. } = people
  match step {
    :water(at, who, ago) => @water(people, at, who, @today - ago)
    :take_back(newer_ticks) => @take_back(people, newer_ticks)
    :mark(at, is_wilting) => @mark(people, at, is_wilting)
    :rain(ago, has_rained) => {
      maya.send(Server.calendar.set_rain(patio, day(@today - ago), has_rained))
      set_day(edit @rain, @today - ago, has_rained)
    }
    :visit(ahead, is_coming) => {
      maya.send(Server.calendar.set_visit(patio, day(@today + ahead), is_coming))
      set_day(edit @visits, @today + ahead, is_coming)
    }
    :choose_limit(limit) => {
      maya.send(Server.patios.set_todays_limit(patio, limit))
      @choose(@today, limit)
    }
    :plan_limits(ahead, more_days, limit) => {
      (first, last) = (@today + ahead, @today + ahead + more_days)
      maya.send(Server.calendar.set_limits(patio, day(first), day(last), limit))
      for on in first..=last { @choose(on, limit) }
    }
    :change_usual_limit(limit) => {
      _ = maya.send(Server.patios.set_usual_limit(patio, Edit.of(SmallLimit(@usual_limit), limit)))
      @usual_limit = limit
    }
    :change_reach(at) => @change(people, at, it => { it.is_out_of_reach = not it.is_out_of_reach })
    :change_shelter(at) => @change_shelter(people, at)
    :change_effort(at, effort) => @change(people, at, it => { it.effort = effort })
    :change_moist_days(at, days) => @change(people, at, it => { it.moist_days = days })
    :replace_pot(at, ago) => {
      gone = @pots.remove(at)
      remove_pot(maya, patio, gone.id)
      watered_before = ago.map(days => @today - days)
      @pots.push(ModelPot {
        id: add_pot(maya, patio, gone.details, watered: watered_before),
        details: gone.details,
        added_on: @today,
        watered_before,
        missed_up_to: if ago is none { @rain + [@today - 1] } else { [] },
      })
    }
    :next_day => {
      wait(24h)
      @start_next_day()
    }
  }
}

fn set_day(edit days: List<Int>, on: Int, is_marked: Bool) {
  if is_marked { days.push(on) } else { days.retain(other => other != on) }
}

fn Model.change(edit self, people: People, at: Int, make_edit: fn(edit PotDetails)) {
  make_edit(edit @pots[at].details)
  change_pot(people.maya, people.patio, @pots[at].id, @pots[at].details)
}

fn Model.change_shelter(edit self, people: People, at: Int) {
  was = copy @pots[at]
  if not was.details.is_sheltered {
    @pots[at].sheltered_on = @today
    @pots[at].had_rain_then = @was_rained_on(was, @today)
  } else if was.sheltered_on != @today {
    @pots[at].missed_up_to.push(@today)
  } else if not was.had_rain_then {
    @pots[at].missed_single_days.push(@today)
  }

  @change(people, at, it => { it.is_sheltered = not it.is_sheltered })
}

fn Model.water(edit self, people: People, at: Int, who: Waterer, on: Int) {
  ModelPot { id, details, .. } = copy @pots[at]
  recorder = if who is :helper { people.sam } else { people.maya }
  earlier = @ticks.first_where(tick => {
    tick.day == on and tick.pot_id == id and (tick.who is :helper) == (who is :helper)
  })?.who

  is_refused =
    recorder.send(Server.watering.record(people.patio, id, day(on), who is :someone_else)) fails _
  contradicts_earlier = earlier is not none and earlier != who
  expect is_refused == ((who is :gardener and details.is_out_of_reach) or contradicts_earlier)
  if not is_refused and earlier is none {
    @ticks.push(ModelTick { day: on, pot_id: id, who, effort: details.effort })
  }
}

fn Model.mark(edit self, people: People, at: Int, is_wilting: Bool) {
  it = copy @pots[at]
  is_refused = people.maya.send(Server.wilting.set(people.patio, it.id, is_wilting)) fails _
  expect is_refused == (is_wilting and @was_soaked(it, @today))
  if not is_wilting {
    @pots[at].marks = it.marks.filter(mark => @has_ended(it, mark))
  } else if not is_refused and not @is_wilting(it) {
    @pots[at].marks.push(@today)
  }
}

// Whoever made the tick takes it back, which is refused once it's 14 days old.
fn Model.take_back(edit self, people: People, newer_ticks: Int) {
  at = @ticks.size - 1 - newer_ticks
  tick = copy @ticks.get(at) else return
  recorder = if tick.who is :helper { people.sam } else { people.maya }
  sam_id = people.maya.send(Server.helpers.team(people.patio)).helpers[0].id
  recorder_id = if tick.who is :helper { sam_id } else { people.patio }
  id = watering.TickId { day: day(tick.day), pot_id: tick.pot_id, recorder_id }
  is_refused = recorder.send(Server.watering.take_back(people.patio, id)) fails _
  expect is_refused == (@today - tick.day >= 14)
  if not is_refused { _ = @ticks.remove(at) }
}

// ## Comparing them

fn Model.expect_today(self, client: TestClient, patio: Str) {
  today = client.send(Server.plans.today(patio))
  @expect_plan(today.plan)
  expect today.done.size == @ticks.count(tick => tick.day == @today)
  expect (today.usual_limit, today.has_rained) == (@usual_limit, @rain.has(@today))
  expect today.next_visit == @next_visit().map(day)
  expect client.send(Server.pots.list(patio)).map(it => (it.details, it.days_left, it.is_wilting))
    == @pots
      .sorted_by(it => it.details.name)
      .map(it => (it.details, @days_left(it), @is_wilting(it)))
}

// The forecast is what would happen if everyone followed each day's plan, and it didn't rain.
fn Model.expect_forecast(self, client: TestClient, patio: Str) {
  ahead = client.send(Server.plans.ahead(patio))
  expect ahead.week.size == 7 and (ahead.next_visit is none) == (@next_visit() is none)
  var future = copy self
  for offset in 0..=max(6, (@next_visit() else @today) - @today) {
    if future.today == @next_visit() and ahead.next_visit is some(plan) { future.expect_plan(plan) }
    future.follow_plan()
    if ahead.week.get(offset) is some(brief) {
      expect brief == plans.DayInBrief {
        day: day(future.today),
        effort: future.spent(),
        limit: future.limit(),
        left_dry: future.pots.count(it => future.days_left(it) <= 0),
        is_visit_day: future.visits.has(future.today),
      }
    }

    future.start_next_day()
  }
}

fn check_against_model(steps: [Step]) {
  play(() => {
    (maya, patio) = gardener(usual_limit: 5)
    people = People { maya, sam: helper_of(maya, patio), patio }
    var model = planted(people)
    for i, step in steps {
      model.take_step(step, people)
      reader = if i % 2 == 0 { people.maya } else { people.sam }
      model.expect_today(reader, patio)
      model.expect_forecast(reader, patio)

      // The model's warning lives through 14 fortnights, which is too slow for every step.
      if i % 20 == 19 or i == steps.size - 1 {
        expect reader.send(Server.plans.warning(patio)) == model.warning()
      }
    }
  })
}

test "the plans and the list of pots match a plain model" (steps: List<Step>) {
  set_time_limit(5m)
  check_against_model(steps[..min(steps.size, 25)])
}

// Generated lists are mostly too short for a pot to be watered, dry out and be watered again.
test "the plans and the list of pots match the model for weeks on end" {
  set_time_limit(5m)
  var dice = random.new(each(1, 2, 3, 4, 5, 6)), steps = List<Step>()
  for _ in 0..120 {
    at = Position(dice.below(5))
    ago = DaysAgo(if dice.below(3) == 0 { 1 + dice.below(most_days_ago) } else { 0 })
    steps.push(match dice.below(32) {
      0..=3 => :water(at, :gardener, ago)
      4 | 5 => :water(at, :helper, ago)
      6 => :water(at, :someone_else, ago)
      7 => :take_back(at)
      8 | 9 => :rain(ago, true)
      10 => :rain(ago, false)
      11 | 12 => :visit(dice.below(10), dice.below(3) > 0)
      13 => :choose_limit(dice.below(11))
      14 => :change_usual_limit(dice.below(11))
      15 => :change_reach(at)
      16 => :change_shelter(at)
      17 => :change_effort(at, 1 + dice.below(5))
      18 => :change_moist_days(at, 1 + dice.below(9))
      19 => :replace_pot(at, if dice.below(2) == 0 { none } else { ago })
      20 | 21 => :plan_limits(dice.below(4), dice.below(6), 0)
      22 => :plan_limits(dice.below(10), dice.below(10), dice.below(11))
      23..=26 => :mark(at, true)
      27 => :mark(at, false)
      else => :next_day
    })
  }

  check_against_model(steps)
}

// Those weeks seldom move one pot twice in a day.
test "the plans match the model while two pots go in and out of shelter, in showery weather" {
  set_time_limit(5m)
  var dice = random.new(each(1, 2, 3, 4)), steps = List<Step>()
  for _ in 0..100 {
    (at, ago) = (Position(3 + dice.below(2)), DaysAgo(dice.below(2) * dice.below(3)))
    steps.push(match dice.below(16) {
      0..=6 => :change_shelter(at)
      7..=10 => :rain(ago, dice.below(4) > 0)
      11 => :change_effort(at, 1 + dice.below(5))
      12 => :mark(at, true)
      13 => :replace_pot(at, if dice.below(2) == 0 { none } else { DaysAgo(most_days_ago) })
      else => :next_day
    })
  }

  check_against_model(steps)
}
