// What she has put on her calendar lasts until she changes it, whatever else she does, and wherever
// she goes. These tests only remember what she said, and know none of the app's other rules.
import calls { Edit }
import random
import time { Date }
import server/scenarios { TestClient, wait }
import ./calendar
import ./main { play }
import ./patios { Nudge }
import ./testing/people { gardener }
import ./testing/steps { move_to }

with scenarios

// From 10:00 to 11:00 UTC, each of these has a different date.
table Zone | id: Str {
  behind   | "Pacific/Pago_Pago"
  utc      | "UTC"
  ahead    | "Pacific/Kiritimati"
}

type TinyLimit = Int where 0 <= it <= 2
type DaysAhead = Int where 0 <= it <= 2

type Step =
  | plan_limits(first: DaysAhead, more_days: DaysAhead, limit: TinyLimit)
  | choose_limit(TinyLimit)
  | nudge(Nudge)
  | change_usual_limit(TinyLimit)
  | visit(DaysAhead, is_coming: Bool)
  | move(Zone)
  | next_day

data Said { rest_days: List<Date> = [], visits: List<Date> = [] }

fn Said.set_limit(edit self, day: Date, limit: Int) {
  if limit == 0 { @rest_days.push(day) } else { @rest_days.retain(other => other != day) }
}

fn later(day: Date, days: Int) -> Date {
  day.plus_days(days) else panic("that's within the calendar")
}

fn Said.take_step(edit self, step: Step, maya: TestClient, patio: Str) {
  today = maya.send(Server.patios.overview(patio)).today
  marks = maya.send(Server.calendar.marks(patio))
  match step {
    :plan_limits(ahead, more_days, limit) => {
      (first, last) = (later(today, ahead), later(today, ahead + more_days))
      maya.send(Server.calendar.set_limits(patio, first, last, limit))
      for day in first.through(last) { @set_limit(day, limit) }
    }
    :choose_limit(limit) => {
      maya.send(Server.patios.set_todays_limit(patio, limit))
      @set_limit(today, limit)
    }
    :nudge(nudge) => {
      maya.send(Server.patios.nudge_todays_limit(patio, nudge))
      shown = marks.chosen_limits.get(today) else marks.usual_limit
      wanted = shown + (if nudge is :up { 1 } else { -1 })
      if wanted >= 0 { @set_limit(today, wanted) }
    }
    :change_usual_limit(limit) => {
      _ = maya.send(Server.patios.set_usual_limit(patio, Edit.of(marks.usual_limit, limit)))
    }
    :visit(ahead, is_coming) => {
      day = later(today, ahead)
      maya.send(Server.calendar.set_visit(patio, day, is_coming))
      @visits.retain(other => other != day)
      if is_coming { @visits.push(day) }
    }
    :move(zone) => move_to(maya, patio, zone.id)
    :next_day => wait(24h)
  }
}

fn Said.expect_on_calendar(self, maya: TestClient, patio: Str) {
  today = maya.send(Server.patios.overview(patio)).today
  marks = maya.send(Server.calendar.marks(patio))
  expect marks.visits == @visits.filter(it => it >= today).sorted()
  for day in @rest_days.filter(it => it >= today) {
    expect (marks.chosen_limits.get(day) else marks.usual_limit) == 0
  }
}

fn check_that_it_lasts(steps: [Step]) {
  play(() => {
    (maya, patio) = gardener(usual_limit: 1)
    wait(90m)
    var said = Said {}
    for step in steps {
      said.take_step(step, maya, patio)
      said.expect_on_calendar(maya, patio)
    }
  })
}

test "what she has put on her calendar lasts until she changes it" (steps: List<Step>) {
  set_time_limit(2m)
  check_that_it_lasts(steps[..min(steps.size, 20)])
}

// Generated lists are mostly too short for one step to undo another.
test "her rest days and visits last through weeks of changes and moves" {
  set_time_limit(2m)
  var dice = random.new(each(1, 2, 3, 4)), steps = List<Step>()
  for _ in 0..160 {
    steps.push(match dice.below(13) {
      0 | 1 => :plan_limits(dice.below(3), dice.below(3), dice.below(3))
      2 => :choose_limit(dice.below(3))
      3 => :nudge(Nudge.all[dice.below(2)])
      4 | 5 => :change_usual_limit(dice.below(3))
      6 => :next_day
      7..=9 => :visit(dice.below(3), dice.below(4) > 0)
      else => :move(Zone.all[dice.below(3)])
    })
  }

  check_that_it_lasts(steps)
}
