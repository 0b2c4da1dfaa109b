// Plays generated weeks against the real server, and compares each day's lists with a plain model
// that ages every pot a day at a time. This covers what feeds the proved rules.
import random
import server/scenarios { TestClient, wait }
import ./calendar
import ./garden { Effort, PotDetails }
import ./helpers { helper_of }
import ./main { play }
import ./patios { gardener }
import ./plans
import ./pots { add_pot, change_pot, day, out_of_reach, pot, sheltered }
import ./watering

with scenarios

type Position = Int where 0 <= it <= 4
type SmallLimit = Int where 0 <= it <= 10

type Step =
  | she_waters(Position)
  | helper_waters(Position)
  | rain
  | choose_limit(SmallLimit)
  | change_reach(Position)
  | change_effort(Position, Effort)
  | next_day

const usual_limit = 5

data ModelPot { id: Text, details: PotDetails, days_left: Int = 0, she_ticked: Bool = false }
data Model { pots: List<ModelPot>, today: Int = 0, limit: Int = usual_limit, spent: Int = 0 }

fn planted(maya: TestClient, patio: Str) -> Model {
  details = [
    pot("A", moist_days: 1, effort: 1),
    sheltered(pot("B", moist_days: 2, effort: 3)),
    pot("C", moist_days: 3, effort: 5),
    out_of_reach(sheltered(pot("D", moist_days: 4, effort: 2))),
    pot("E", moist_days: 5, effort: 2),
  ]

  Model { pots: details.map(it => ModelPot { id: add_pot(maya, patio, it), details: it }) }
}

fn Model.take_step(edit self, step: Step, maya: TestClient, sam: TestClient, patio: Str) {
  match step {
    :she_waters(at) => {
      edit it = @pots[at]
      is_refused = maya.send(Server.watering.record(patio, it.id)) fails _
      expect is_refused == it.details.is_out_of_reach
      if is_refused or it.she_ticked { return }
      (it.days_left, it.she_ticked) = (it.details.moist_days, true)
      @spent += it.details.effort
    }
    :helper_waters(at) => {
      sam.send(Server.watering.record(patio, @pots[at].id))
      @pots[at].days_left = @pots[at].details.moist_days
    }
    :rain => {
      maya.send(Server.calendar.set_rain(patio, day(@today), true))
      for edit it in @pots {
        if not it.details.is_sheltered { it.days_left = it.details.moist_days }
      }
    }
    :choose_limit(limit) => {
      maya.send(Server.patios.set_todays_limit(patio, limit))
      @limit = limit
    }
    :change_reach(at) => {
      @pots[at].details.is_out_of_reach = not @pots[at].details.is_out_of_reach
      change_pot(maya, patio, @pots[at].id, @pots[at].details)
    }
    :change_effort(at, effort) => {
      @pots[at].details.effort = effort
      change_pot(maya, patio, @pots[at].id, @pots[at].details)
    }
    :next_day => {
      wait(24h)
      (@today, @limit, @spent) = (@today + 1, usual_limit, 0)
      for edit it in @pots { (it.days_left, it.she_ticked) = (it.days_left - 1, false) }
    }
  }
}

// The ids on her round, and those of the dry pots that are left for the helper.
fn Model.lists(self) -> (List<Text>, List<Text>) {
  var hers = List<Text>(), his = List<Text>(), left = @limit - @spent
  for days_left in -@today..=0 {
    for it in @pots.filter(other => other.days_left == days_left) {
      if it.details.is_out_of_reach or it.details.effort > left {
        his.push(it.id)
      } else {
        hers.push(it.id)
        left -= it.details.effort
      }
    }
  }

  (hers, his)
}

fn check_against_model(steps: [Step]) {
  play(() => {
    (maya, patio) = gardener(usual_limit: usual_limit)
    sam = helper_of(maya, patio)
    var model = planted(maya, patio)
    for step in steps {
      model.take_step(step, maya, sam, patio)
      plan = maya.send(Server.plans.today(patio)).plan
      expect (plan.round.map(it => copy it.id), plan.for_helper.dry.map(it => copy it.id))
        == model.lists()
    }
  })
}

test "the round and the helper's list match a plain model" (steps: List<Step>) {
  set_time_limit(5m)
  check_against_model(steps[..min(steps.size, 25)])
}

// Generated lists are mostly too short for a pot to be watered, dry out and be watered again.
test "they go on matching it for weeks" {
  set_time_limit(5m)
  var dice = random.new(each(1, 2, 3)), steps = List<Step>()
  for _ in 0..70 {
    at = Position(dice.below(5))
    steps.push(match dice.below(12) {
      0..=3 => :she_waters(at)
      4 => :helper_waters(at)
      5 => :rain
      6 => :choose_limit(dice.below(11))
      7 => :change_reach(at)
      8 => :change_effort(at, 1 + dice.below(5))
      else => :next_day
    })
  }

  check_against_model(steps)
}
