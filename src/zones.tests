// What a change of time zone keeps. src/lasting.tests also mixes such moves with other changes.
//
// A scene starts at 09:00 UTC on Monday, and for its first hour it's still Sunday in Honolulu.
import calls { Edit }
import test_tabs { css, open_blank_tab }
import server/scenarios { TestClient, wait }
import ./calendar
import ./main { play }
import ./patios
import ./plans
import ./watering
import ./testing/gardens { four_pots, patio_with, planted_patio, rained_on_ivy }
import ./testing/people { gardener, joined, sign_in_by_form }
import ./testing/readings {
  helpers_early, how_is, id_of, legend_on, named_by, round_of, warning_on, weeks_limits,
}
import ./testing/samples { day, out_of_reach, pot, sheltered }
import ./testing/steps {
  add_pot, change_pot, enter_rain, enter_visit, mark, move_to, plan_limits, set_shelter, water,
}

with scenarios

test "a patio's days follow its own time zone, which has to be a real one" {
  play(() => {
    (maya, patio) = gardener(zone: "Pacific/Honolulu")
    expect "{maya.send(Server.patios.overview(patio)).today}" == "2027-02-28"
    expect joined("Bo").send(Server.patios.set_up("Mars/Olympus", 8)) fails e and e.kind is :invalid
  })
}

// ## Her limit

test "moving to an earlier time zone keeps today's limit and what she has spent" with test_tabs {
  play(() => {
    (maya, patio) = planted_patio()
    maya.send(Server.patios.set_todays_limit(patio, 3))
    maya.send(Server.watering.record(patio, id_of(maya, patio, "Tomato")))
    enter_rain(maya, patio, on: 0)
    tab = open_blank_tab()
    tab.set_time_zone("Pacific/Honolulu")
    tab.visit("/patios/{patio}/settings")
    sign_in_by_form(tab, "Maya", "a-password")
    tab.click("Use Honolulu time")
    tab.click("Round")
    expect tab.is_visible("Sunday, February 28, 2027")
    expect legend_on(tab) == ["3 done", "0 to go", "0 spare"]
  })
}

// It's 11 at night on Sunday in Honolulu, and just after midnight in Anchorage.
test "moving to a later time zone doesn't give her a raised limit to spend twice" {
  play(() => {
    (maya, patio) = gardener(usual_limit: 2, zone: "Pacific/Honolulu")
    ids = ["Fig", "Olive"].map(name => add_pot(maya, patio, pot(name, effort: 5)))
    maya.send(Server.patios.set_todays_limit(patio, 5))
    maya.send(Server.watering.record(patio, ids[0]))
    move_to(maya, patio, "America/Anchorage")
    expect round_of(maya, patio) == []
  })
}

test "after a move to an earlier time zone, the buttons change only the new date" {
  play(() => {
    (maya, patio) = gardener(usual_limit: 6)
    maya.send(Server.patios.set_todays_limit(patio, 3))
    move_to(maya, patio, "Pacific/Honolulu")
    expect weeks_limits(maya, patio)[..3] == [3, 3, 6]
    maya.send(Server.patios.nudge_todays_limit(patio, :up))
    expect weeks_limits(maya, patio)[..3] == [4, 3, 6]
  })
}

// At 23:00 UTC on Monday, it's Tuesday in Tokyo.
test "planned limits keep their dates in a later time zone, which never raises her limit" {
  play(() => {
    (mondays, tuesdays, expected) = each((6, 10, 6), (6, 2, 2), (8, 10, 8), (0, 10, 0))
    (maya, patio) = gardener(usual_limit: 6)
    wait(14h)
    plan_limits(maya, patio, 0, 0, mondays)
    plan_limits(maya, patio, 1, 1, tuesdays)
    plan_limits(maya, patio, 3, 3, 0)
    move_to(maya, patio, "Asia/Tokyo")
    expect maya.send(Server.patios.overview(patio)).today == day(1)
    expect weeks_limits(maya, patio) == [expected, 6, 0, 6, 6, 6, 6]
  })
}

// It's just after midnight UTC on Tuesday, and still Monday in New York.
test "a move back to yesterday finds its limit, unless that's more than today's" {
  play(() => {
    (mondays, expected) = each((0, 0), (10, 4))
    (maya, patio) = gardener(usual_limit: 6)
    plan_limits(maya, patio, 0, 0, mondays)
    wait(15h)
    plan_limits(maya, patio, 1, 2, 4)
    move_to(maya, patio, "America/New_York")
    expect weeks_limits(maya, patio) == [expected, 4, 4, 6, 6, 6, 6]
  })
}

// ## Rest days

test "a rest day outlasts a move to a time zone where that day is about to begin" {
  play(() => {
    (maya, patio) = planted_patio()
    maya.send(Server.patios.set_todays_limit(patio, 0))
    move_to(maya, patio, "Pacific/Honolulu")
    expect round_of(maya, patio) == []
    wait(1h)
    expect round_of(maya, patio) == []
    wait(24h)
    expect round_of(maya, patio) == ["Tomato", "Mint"]
  })
}

test "a rest day goes with her to a later time zone" {
  play(() => {
    (maya, patio) = gardener(zone: "Pacific/Honolulu")
    maya.send(Server.patios.set_todays_limit(patio, 0))
    move_to(maya, patio, "America/Anchorage")
    expect maya.send(Server.plans.ahead(patio)).week[..2].map(it => (it.day, it.limit))
      == [(day(0), 0), (day(1), 8)]
  })
}

// At 10:30 UTC on Monday, it's Tuesday in Kiritimati, and still Sunday in Pago Pago.
test "a rest day outlasts a move back by two dates" {
  play(() => {
    (maya, patio) = gardener(usual_limit: 6, zone: "Pacific/Kiritimati")
    wait(90m)
    maya.send(Server.patios.set_todays_limit(patio, 0))
    move_to(maya, patio, "Pacific/Pago_Pago")
    expect maya.send(Server.patios.overview(patio)).today == day(-1)
    expect weeks_limits(maya, patio)[..4] == [0, 0, 0, 6]
  })
}

test "a limit that a move cuts to 0 outlasts a usual limit of 0 only if she had chosen to rest" {
  play(() => {
    (has_chosen_rest, expected) = each((true, 0), (false, 8))
    (maya, patio) = gardener(usual_limit: 0)
    wait(14h)
    if has_chosen_rest { plan_limits(maya, patio, 0, 0, 0) }
    plan_limits(maya, patio, 1, 1, 5)
    move_to(maya, patio, "Asia/Tokyo")
    expect weeks_limits(maya, patio)[0] == 0
    _ = maya.send(Server.patios.set_usual_limit(patio, Edit.of(0, 8)))
    expect weeks_limits(maya, patio)[0] == expected
  })
}

// ## Ticks that a move back has put ahead of today

// Sage and Mint are dry, and she has spent her whole limit on Sage when she moves.
fn moved_after_ticking(from_zone: Str, to_zone: Str, after: Duration = 0s) -> (TestClient, Text) {
  (maya, patio) = gardener(usual_limit: 4, zone: from_zone)
  wait(after)
  ids = ["Sage", "Mint"].map(name => add_pot(maya, patio, pot(name, 30, 4)))
  maya.send(Server.watering.record(patio, ids[0]))
  move_to(maya, patio, to_zone)
  (maya, patio)
}

test "after a move back, the forecasts plan no second round for a day that she has spent"
    with test_tabs {
  play(() => {
    (maya, patio) = moved_after_ticking("UTC", "Pacific/Honolulu")
    week = maya.send(Server.plans.ahead(patio)).week
    expect week.map(it => it.effort) == [4, 4, 4, 0, 0, 0, 0]
    expect week.map(it => it.left_dry) == [1, 1, 0, 0, 0, 0, 0]
    tab = maya.open_tab("/patios/{patio}/helper")
    expect warning_on(tab) == [
      "1 pot will be left dry",
      "Mint",
      "From Sunday, Feb 28 · 2 days in all",
      "One more visit, on Monday, Mar 1, would save 1 dry day.",
    ]

    tab.click("Enter that visit")
    expect tab.texts(css(".visit-preview li a")) == ["Mint"]
    expect named_by(maya, patio) == [("Mint", day(-1), 1)]
  })
}

test "a tick that's two days ahead counts against the day between, as it will on that day" {
  play(() => {
    (maya, patio) = moved_after_ticking("Pacific/Kiritimati", "Pacific/Pago_Pago", after: 90m)
    expect maya.send(Server.plans.ahead(patio)).week.map(it => it.effort) == [4, 4, 4, 4, 0, 0, 0]
    expect named_by(maya, patio) == [("Mint", day(-1), 3)]
    wait(1h)
    expect maya.send(Server.plans.today(patio)).plan.spent == 4 and round_of(maya, patio) == []
  })
}

// Mint dries on Monday, or else on Tuesday, which is a rest day.
test "after a move back, a pot is watered early if she has spent the limit that it would need" {
  play(() => {
    (maya, patio) = patio_with([(pot("Sage", 30, 5), 0), (pot("Mint", 3, 2), each(0, 1))])
    plan_limits(maya, patio, 1, 2, 0)
    maya.send(Server.watering.record(patio, id_of(maya, patio, "Sage")))
    move_to(maya, patio, "Pacific/Honolulu")
    expect round_of(maya, patio) == [] and helpers_early(maya, patio) == ["Mint"]
    maya.send(Server.patios.set_todays_limit(patio, 7))
    expect round_of(maya, patio) == ["Mint"] and helpers_early(maya, patio) == []
  })
}

// ## Visits

// At 02:00 UTC on Tuesday, it's still Monday in New York.
test "a move back to yesterday finds its visit, though she has entered another since"
    with test_tabs {
  play(() => {
    (maya, patio) = gardener(usual_limit: 4)
    _ = add_pot(maya, patio, out_of_reach(pot("Basket", 30, 1)))
    enter_visit(maya, patio, on: 0)
    wait(17h)
    enter_visit(maya, patio, on: 20)
    move_to(maya, patio, "America/New_York")
    expect maya.send(Server.calendar.marks(patio)).visits == [day(0), day(20)]
    tab = maya.open_tab("/")
    expect tab.is_visible("There's a visit today.") and tab.is_visible("No pot will be left dry")
  })
}

// At 10:30 UTC on Monday, it's Tuesday in Kiritimati, and still Sunday in Pago Pago.
test "a move back by two dates finds that day's visit, though she has entered another since"
    with test_tabs {
  play(() => {
    (maya, patio) = gardener(zone: "Pacific/Pago_Pago")
    enter_visit(maya, patio, on: -1)
    wait(90m)
    move_to(maya, patio, "Pacific/Kiritimati")
    enter_visit(maya, patio, on: 20)
    move_to(maya, patio, "Pacific/Pago_Pago")
    expect maya.send(Server.patios.overview(patio)).today == day(-1)
    tab = maya.open_tab("/patios/{patio}/calendar")
    expect tab.texts(css(".visits [aria-pressed=true]")) == ["28", "21"]
  })
}

// ## Rain and shelter

test "a move to an earlier time zone doesn't give a pot the rain that fell while it was sheltered" {
  play(() => {
    (maya, patio) = gardener()
    fern = add_pot(maya, patio, sheltered(pot("Fern", moist_days: 3)), watered: -4)
    enter_rain(maya, patio, on: 0)
    move_to(maya, patio, "Pacific/Honolulu")
    change_pot(maya, patio, fern, pot("Fern", moist_days: 3))
    wait(2h)
    expect how_is(maya, patio, "Fern") == (false, -1)
  })
}

test "sheltering a pot again after a move back doesn't give it the rain that it had missed" {
  play(() => {
    (maya, patio) = gardener()
    fern = add_pot(maya, patio, sheltered(pot("Fern", moist_days: 3)), watered: -4)
    change_pot(maya, patio, fern, pot("Fern", moist_days: 3))
    move_to(maya, patio, "Pacific/Honolulu")
    change_pot(maya, patio, fern, sheltered(pot("Fern", moist_days: 3)))
    change_pot(maya, patio, fern, pot("Fern", moist_days: 3))
    wait(2h)
    enter_rain(maya, patio, on: 0)
    expect how_is(maya, patio, "Fern") == (false, -1)
  })
}

test "a pot that's sheltered and put back keeps its rain, though she moves back before or between" {
  play(() => {
    (maya, patio) = rained_on_ivy()
    enter_rain(maya, patio, on: 0)
    if each(false, true) { move_to(maya, patio, "Pacific/Honolulu") }
    set_shelter(maya, patio, "Ivy", true)
    move_to(maya, patio, "Pacific/Honolulu")
    enter_rain(maya, patio, on: -1)
    set_shelter(maya, patio, "Ivy", false)
    expect how_is(maya, patio, "Ivy") == (false, 2)
    wait(1h)
    expect how_is(maya, patio, "Ivy") == (false, 4)
  })
}

test "a move back to the day that she sheltered a pot doesn't give it the next day's rain" {
  play(() => {
    (maya, patio) = rained_on_ivy()
    set_shelter(maya, patio, "Ivy", true)
    wait(17h)
    enter_rain(maya, patio, on: 1)
    move_to(maya, patio, "America/New_York")
    set_shelter(maya, patio, "Ivy", false)
    wait(4h)
    expect how_is(maya, patio, "Ivy") == (false, 0)
  })
}

test "a pot that's added as dry before a move back misses today's rain, and is forecast as drier"
    with test_tabs {
  play(() => {
    (maya, patio) = gardener()
    _ = add_pot(maya, patio, out_of_reach(pot("Basket", 30, 1)))
    move_to(maya, patio, "Pacific/Honolulu")
    enter_rain(maya, patio, on: -1)
    enter_visit(maya, patio, on: 0)
    tab = maya.open_tab("/patios/{patio}/helper")
    expect tab.texts(css(".visit-preview li small")) == ["Dry for 1 day by then"]
    wait(1h)
    tab.reload()
    expect tab.is_visible("Today's visit") and tab.texts(css(".dry .moisture")) == ["Dry today"]
  })
}

// ## Wilting marks

test "a mark goes with her to an earlier time zone, where that day's watering ends it for good" {
  play(() => {
    (maya, patio) = four_pots()
    mark(maya, patio, "Fern")
    move_to(maya, patio, "Pacific/Honolulu")
    expect how_is(maya, patio, "Fern") == (true, 0) and round_of(maya, patio) == ["Fern", "Tomato"]
    _ = water(maya, patio, "Fern", on: -1)
    expect round_of(maya, patio) == ["Tomato"]
    wait(1h)
    expect how_is(maya, patio, "Fern") == (false, 4)
  })
}

test "a move back to the day that a pot was watered doesn't lose its mark" {
  play(() => {
    (maya, patio) = four_pots()
    _ = water(maya, patio, "Fern", on: -1)
    mark(maya, patio, "Fern")
    move_to(maya, patio, "Pacific/Honolulu")
    expect how_is(maya, patio, "Fern") == (false, 5)
    wait(1h)
    expect how_is(maya, patio, "Fern") == (true, 0)
  })
}

test "a move back doesn't bring back a mark that has ended" {
  play(() => {
    (maya, patio) = four_pots()
    mark(maya, patio, "Fern")
    if each(false, true) {
      _ = water(maya, patio, "Fern", on: 0)
    } else {
      enter_rain(maya, patio, on: 0)
    }

    move_to(maya, patio, "Pacific/Honolulu")
    expect not how_is(maya, patio, "Fern").0
    wait(1h)
    expect how_is(maya, patio, "Fern") == (false, 5)
  })
}

test "a mark keeps its date in a move to a later time zone" {
  play(() => {
    (maya, patio) = gardener(zone: "Pacific/Honolulu")
    _ = add_pot(maya, patio, pot("Fern", 5, 2), watered: -2)
    mark(maya, patio, "Fern")
    move_to(maya, patio, "UTC")
    expect how_is(maya, patio, "Fern") == (true, -1)
  })
}
