import calls { Edit }
import tasks
import test_tabs { BrowserTab, css }
import server/scenarios { wait }
import ./main { play }
import ./patios
import ./plans
import ./testing/people { gardener, helper_of, signed_in }
import ./testing/readings { how_is, weeks_limits }
import ./testing/samples { day, pot }
import ./testing/steps { add_pot, enter_rain, enter_visit, plan_limits }

with scenarios

test "rain can't be entered ahead, or for long ago, or twice" {
  play(() => {
    (maya, patio) = gardener()
    expect enter_rain(maya, patio, on: 1) fails e and e.message == "That day hasn't come yet."
    expect maya.send(Server.calendar.set_rain(patio, day(-14), each(true, false))) fails e
      and e.message == "Only the last 14 days can be changed."
    for offset in [0, -13, 0] { enter_rain(maya, patio, on: offset) }
    expect maya.send(Server.calendar.marks(patio)).rainy_days == [day(-13), day(0)]
  })
}

test "the latest rain still counts after a very wet season" {
  set_time_limit(2m)
  play(() => {
    (maya, patio) = gardener()
    _ = add_pot(maya, patio, pot("Basil", moist_days: 3))
    for week in 0..9 {
      wait(168h)
      again = signed_in("Maya")  // since a session doesn't last that long
      for offset in 1..=7 { enter_rain(again, patio, on: week * 7 + offset) }

      expect how_is(again, patio, "Basil") == (false, 3)
    }
  })
}

test "the gardener enters visits and cancels one, and past ones drop off" with test_tabs {
  play(() => {
    (maya, patio) = gardener()
    tab = maya.open_tab("/patios/{patio}/calendar")
    for date in ["Sunday, Apr 11", "Monday, Mar 1", "Thursday, Mar 4", "Friday, Mar 5"] {
      tab.click("Visit on {date}")
    }

    tab.click("Visit on Thursday, Mar 4")
    expect tab.texts(css(".visits [aria-pressed=true]")) == ["1", "5", "11"]
    tab.close()
    wait(24h)
    expect maya.send(Server.calendar.marks(patio)).visits == [day(4), day(41)]
  })
}

test "a visit can't be entered for a day that has passed, or too far ahead" {
  play(() => {
    (maya, patio) = gardener()
    expect enter_visit(maya, patio, on: -1) fails e and e.message == "That day has already passed."
    expect enter_visit(maya, patio, on: 42) fails e
      and e.message == "Visits can be entered for the next 42 days."
  })
}

// Each day of that grid that has a word on it, as its number and then the word.
fn words_under(tab: BrowserTab, grid: Str) -> List<Text> {
  word = "small:not(.points)"
  numbers = tab.texts(css("{grid} .day:has({word}) > span"))
  words = tab.texts(css("{grid} .day {word}"))
  List.filled_by(words.size, i => "{numbers[i]} {words[i]}")
}

test "each grid names today or a month in its own way, and a mark takes the word's place"
    with test_tabs {
  play(() => {
    (maya, patio) = gardener()
    enter_visit(maya, patio, on: 31)
    tab = maya.open_tab("/patios/{patio}/calendar")
    expect words_under(tab, ".rain") == ["16 Feb", "1 Today"]
    expect words_under(tab, ".visits") == ["1 Today"]
    expect tab.count(css(`.visits [aria-label="Visit on Thursday, Apr 1"] svg`)) == 1
    expect words_under(tab, ".limits") == ["1 Mar", "1 Apr"]
  })
}

test "a helper sees the calendar, but can't change it" with test_tabs {
  play(() => {
    (maya, patio) = gardener()
    sam = helper_of(maya, patio)
    expect sam.open_tab("/patios/{patio}/calendar").is_disabled("Rain on Monday, Mar 1")
    expect enter_rain(sam, patio, on: 0) fails e and e.kind is :forbidden
    expect enter_visit(sam, patio, on: 1) fails e and e.kind is :forbidden
  })
}

// ## Limits for days to come

test "she sets limits for runs of days, and her usual limit takes one back" {
  play(() => {
    (maya, patio) = gardener(usual_limit: 6)
    plan_limits(maya, patio, 2, 4, 0)
    plan_limits(maya, patio, 3, 3, 3)
    expect weeks_limits(maya, patio) == [6, 6, 0, 3, 0, 6, 6]

    plan_limits(maya, patio, 4, 4, 6)
    _ = maya.send(Server.patios.set_usual_limit(patio, Edit.of(6, 8)))
    expect weeks_limits(helper_of(maya, patio), patio) == [8, 8, 0, 3, 8, 8, 8]

    plan_limits(maya, patio, 41, 41, 99)
    expect maya.send(Server.calendar.marks(patio)).chosen_limits
      == Map.of([(2, 0), (3, 3), (41, 99)], it => (day(it.0), Limit(it.1)))
  })
}

test "rest days that she plans while her usual limit is 0 outlast it" {
  play(() => {
    (maya, patio) = gardener(usual_limit: 0)
    _ = add_pot(maya, patio, pot("Mint", 1, 2))
    plan_limits(maya, patio, 2, 4, 0)
    _ = maya.send(Server.patios.set_usual_limit(patio, Edit.of(0, 8)))
    expect weeks_limits(maya, patio) == [8, 8, 0, 0, 0, 8, 8]
    expect maya.send(Server.plans.ahead(patio)).week.map(it => it.effort) == [2, 2, 0, 0, 0, 2, 2]

    plan_limits(maya, patio, 3, 3, 8)
    _ = maya.send(Server.patios.set_usual_limit(patio, Edit.of(8, 6)))
    expect weeks_limits(maya, patio) == [6, 6, 0, 6, 0, 6, 6]
  })
}

test "a run that's backward or partly out of range is refused whole, and so is a helper's" {
  play(() => {
    (maya, patio) = gardener(usual_limit: 6)
    sam = helper_of(maya, patio)
    plan_limits(maya, patio, 2, 4, 0)
    before = maya.send(Server.calendar.marks(patio))
    expect plan_limits(maya, patio, 40, 42, 1) fails e
      and e.message == "Limits can be set for the next 42 days."
    for last in [-1, 1] {
      expect plan_limits(maya, patio, -1, last, 1) fails e
        and e.message == "That day has already passed."
    }

    expect plan_limits(maya, patio, 4, 2, 1) fails e
      and e.message == "The last day can't come before the first."
    expect plan_limits(sam, patio, 2, 2, 1) fails e and e.kind is :forbidden
    for (limit, status) in [(100, 400), (-1, 400), (0, 200)] {
      run = `"first":"2027-03-03","last":"2027-03-03"`
      body = "\{\"patio_id\":\"{patio}\",{run},\"limit\":{limit}}"
      expect maya.post("/_calls/calendar/set_limits", body).status() == status
    }

    expect maya.send(Server.calendar.marks(patio)) == before
  })
}

test "a planned limit becomes today's, and the buttons change only that day" {
  play(() => {
    (maya, patio) = gardener(usual_limit: 6)
    plan_limits(maya, patio, 1, 3, 2)
    wait(24h)
    expect maya.send(Server.plans.today(patio)).plan.limit == 2
    maya.send(Server.patios.nudge_todays_limit(patio, :up))
    expect weeks_limits(maya, patio) == [3, 2, 2, 6, 6, 6, 6]
    maya.send(Server.patios.set_todays_limit(patio, 6))
    expect weeks_limits(maya, patio) == [6, 2, 2, 6, 6, 6, 6]
  })
}

test "limits that she sets from several devices at once are all kept" {
  play(() => {
    (maya, patio) = gardener(usual_limit: 6)
    _ = tasks.map_index(3, it => plan_limits(maya, patio, 2 * it, 2 * it + 1, it))
    expect weeks_limits(maya, patio) == [0, 0, 1, 1, 2, 2, 6]
  })
}

fn limits_on(tab: BrowserTab) -> List<Text> { tab.texts(css(".limits .points")) }

test "she picks days on the calendar and sets their limit, and her helper sees it" with test_tabs {
  play(() => {
    (maya, patio) = gardener(usual_limit: 6)
    tab = maya.open_tab("/patios/{patio}/calendar")
    expect limits_on(tab) == List.filled(42, "6 pts")
    tab.click("Limit on Wednesday, Mar 3: 6 points")
    tab.click("Limit on Friday, Mar 5: 6 points")
    expect tab.texts(css(".limits [aria-pressed=true] span")) == ["3", "4", "5"]
    tab.click("Set limit")
    tab.click("Limit on Thursday, Mar 4: 0 points")
    tab.type("Limit", "3")
    tab.click("Set limit")
    expect weeks_limits(maya, patio) == [6, 6, 0, 3, 0, 6, 6]
    expect tab.texts(css(".limits .chosen span")) == ["3", "4", "5"]

    his = helper_of(maya, patio).open_tab("/patios/{patio}/calendar")
    expect limits_on(his)[..6] == ["6 pts", "6 pts", "Rest", "3 pts", "Rest", "6 pts"]
    expect his.is_disabled("Limit on Thursday, Mar 4: 3 points") and not his.is_visible("Set limit")
  })
}

test "a press on an earlier day, or after a run is picked, starts afresh" with test_tabs {
  play(() => {
    (maya, patio) = gardener(usual_limit: 6)
    tab = maya.open_tab("/patios/{patio}/calendar")
    picked = css(".limits [aria-pressed=true] span")
    tab.click("Limit on Friday, Mar 5: 6 points")
    tab.click("Limit on Wednesday, Mar 3: 6 points")
    expect tab.texts(picked) == ["3"]
    tab.click("Limit on Saturday, Mar 6: 6 points")
    expect tab.texts(picked) == ["3", "4", "5", "6"]
    tab.click("Limit on Monday, Mar 8: 6 points")
    expect tab.texts(picked) == ["8"]
    tab.click("Set limit")
    expect tab.is_visible("Your limit is saved.")
    expect limits_on(tab) == List.filled_by(42, i => Text(if i == 7 { "Rest" } else { "6 pts" }))
  })
}

test "she can type the days instead, and is told why a run or a limit is refused" with test_tabs {
  play(() => {
    (maya, patio) = gardener(usual_limit: 6)
    tab = maya.open_tab("/patios/{patio}/calendar")
    tab.type("First day", "2027-04-10")
    tab.type("Last day", "2027-04-12")
    tab.click("Set limit")
    expect tab.is_visible("Limits can be set for the next 42 days.")
    tab.type("Last day", "2027-04-11")
    tab.type("Limit", "100")
    tab.click("Set limit")
    expect tab.is_visible("Choose a limit from 0 to 99 points.")
    expect tab.count(css(".limits .chosen")) == 0
    tab.type("Limit", "1")
    tab.click("Set limit")
    expect limits_on(tab)[39..] == ["6 pts", "1 pt", "1 pt"]
  })
}

test "the hint says whether her usual limit takes a choice back" with test_tabs {
  play(() => {
    usual_limit = each(0, 1)
    (maya, patio) = gardener(usual_limit: usual_limit)
    plan_limits(maya, patio, 2, 2, 5)
    tab = maya.open_tab("/patios/{patio}/calendar")
    tab.click("Limit on Wednesday, Mar 3: 5 points")
    tab.type("Limit", "{usual_limit}")
    tab.click("Set limit")
    is_kept = tab.texts(css(".limits .chosen span")) == ["3"]
    expect is_kept == (usual_limit == 0)
    expect is_kept == tab.screen().contains("A rest day that you set is kept")
    expect is_kept != tab.screen().contains("Your usual limit takes back what you chose")
  })
}
