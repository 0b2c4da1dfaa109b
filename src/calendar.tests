import test_tabs { css }
import server/scenarios { wait }
import ./account { signed_in }
import ./helpers { helper_of }
import ./main { play }
import ./patios { gardener }
import ./pots { add_pot, change_pot, day, pot, sheltered }
import ./watering { days_left }

with scenarios

test "a rainy day waters the pots in the open, and not the sheltered ones" with test_tabs {
  play(() => {
    (maya, patio) = gardener()
    _ = add_pot(maya, patio, pot("Basil", moist_days: 3), watered: -4)
    _ = add_pot(maya, patio, sheltered(pot("Fern", moist_days: 3)), watered: -4)
    tab = maya.open_tab("/patios/{patio}/calendar")
    expect tab.count(css(".rain button")) == 14
    tab.click("Rain on Sunday, Feb 28")
    expect tab.texts(css(".rain [aria-pressed=true]")) == ["28"]
    tab.click("Pots")
    expect tab.texts(css(".moisture")) == ["Dries in 2 days", "Dry for 1 day"]

    tab.click("Calendar")
    tab.click("Rain on Sunday, Feb 28")
    tab.click("Pots")
    expect tab.texts(css(".moisture")) == ["Dry for 1 day", "Dry for 1 day"]
  })
}

test "a pot that's moved into the open gets only the rain that falls afterward" {
  play(() => {
    (maya, patio) = gardener()
    fern = add_pot(maya, patio, sheltered(pot("Fern", moist_days: 3)), watered: -4)
    change_pot(maya, patio, fern, pot("Fern", moist_days: 3))
    change_pot(maya, patio, fern, pot("Big fern", moist_days: 3))
    for offset in [-1, 0] {
      maya.send(Server.calendar.set_rain(patio, day(offset), true))
    }

    expect days_left(maya, patio, fern) == -1

    wait(24h)
    maya.send(Server.calendar.set_rain(patio, day(1), true))
    expect days_left(maya, patio, fern) == 3
  })
}

test "a pot that's added as dry is watered only by rain that may have fallen since" {
  play(() => {
    (maya, patio) = gardener()
    maya.send(Server.calendar.set_rain(patio, day(-2), true))
    (dry, old_hand) =
      (add_pot(maya, patio, pot("Basil")), add_pot(maya, patio, pot("Mint"), watered: -9))
    expect days_left(maya, patio, dry) == 0 and days_left(maya, patio, old_hand) == 1

    maya.send(Server.calendar.set_rain(patio, day(-1), true))
    expect days_left(maya, patio, dry) == 0 and days_left(maya, patio, old_hand) == 2
    maya.send(Server.calendar.set_rain(patio, day(0), true))
    expect days_left(maya, patio, dry) == 3
  })
}

test "a pot that needs water now still does once she has entered the rain of earlier days" {
  play(() => {
    (maya, patio) = gardener()
    fern = add_pot(maya, patio, pot("Fern", moist_days: 5))
    maya.send(Server.calendar.set_rain(patio, day(each(-1, -13)), true))
    expect days_left(maya, patio, fern) == 0
  })
}

test "rain can't be entered ahead, or for long ago, or twice" {
  play(() => {
    (maya, patio) = gardener()
    expect maya.send(Server.calendar.set_rain(patio, day(1), true)) fails e
      and e.message == "That day hasn't come yet."
    expect maya.send(Server.calendar.set_rain(patio, day(-14), each(true, false))) fails e
      and e.message == "Only the last 14 days can be changed."
    for offset in [0, -13, 0] {
      maya.send(Server.calendar.set_rain(patio, day(offset), true))
    }

    expect maya.send(Server.calendar.marks(patio)).rainy_days == [day(-13), day(0)]
  })
}

test "the latest rain still counts after a very wet season" {
  set_time_limit(2m)
  play(() => {
    (maya, patio) = gardener()
    basil = add_pot(maya, patio, pot("Basil", moist_days: 3))
    for week in 0..9 {
      wait(168h)
      again = signed_in("Maya")  // since a session doesn't last that long
      for offset in 1..=7 {
        again.send(Server.calendar.set_rain(patio, day(week * 7 + offset), true))
      }

      expect days_left(again, patio, basil) == 3
    }
  })
}

test "the gardener enters visits and cancels one, and past ones drop off" with test_tabs {
  play(() => {
    (maya, patio) = gardener()
    tab = maya.open_tab("/patios/{patio}/calendar")
    for date in ["Sunday, Apr 11", "Monday, Mar 1", "Thursday, Mar 4", "Friday, Mar 5"] {
      tab.click("Visit on {date}")
    }

    tab.click("Visit on Thursday, Mar 4")
    expect tab.texts(css(".visits [aria-pressed=true]")) == ["1", "5", "11"]
    tab.close()
    wait(24h)
    expect maya.send(Server.calendar.marks(patio)).visits == [day(4), day(41)]
  })
}

test "a visit can't be entered for a day that has passed, or too far ahead" {
  play(() => {
    (maya, patio) = gardener()
    expect maya.send(Server.calendar.set_visit(patio, day(-1), true)) fails e
      and e.message == "That day has already passed."
    expect maya.send(Server.calendar.set_visit(patio, day(42), true)) fails e
      and e.message == "Visits can be entered for the next 42 days."
  })
}

test "a helper sees the calendar, but can't change it" with test_tabs {
  play(() => {
    (maya, patio) = gardener()
    sam = helper_of(maya, patio)
    expect sam.open_tab("/patios/{patio}/calendar").is_disabled("Rain on Monday, Mar 1")
    expect sam.send(Server.calendar.set_rain(patio, day(0), true)) fails e and e.kind is :forbidden
    expect sam.send(Server.calendar.set_visit(patio, day(1), true)) fails e and e.kind is :forbidden
  })
}

// It's still February 28 in Honolulu, so the move puts the patio's date back by a day.
test "a move to an earlier time zone doesn't give a pot the rain that fell while it was sheltered" {
  play(() => {
    (maya, patio) = gardener()
    fern = add_pot(maya, patio, sheltered(pot("Fern", moist_days: 3)), watered: -4)
    maya.send(Server.calendar.set_rain(patio, day(0), true))
    maya.send(Server.patios.set_zone(patio, "Pacific/Honolulu"))
    change_pot(maya, patio, fern, pot("Fern", moist_days: 3))
    wait(2h)
    expect days_left(maya, patio, fern) == -1
  })
}

test "nor does sheltering it again after that move" {
  play(() => {
    (maya, patio) = gardener()
    fern = add_pot(maya, patio, sheltered(pot("Fern", moist_days: 3)), watered: -4)
    change_pot(maya, patio, fern, pot("Fern", moist_days: 3))
    maya.send(Server.patios.set_zone(patio, "Pacific/Honolulu"))
    change_pot(maya, patio, fern, sheltered(pot("Fern", moist_days: 3)))
    change_pot(maya, patio, fern, pot("Fern", moist_days: 3))
    wait(2h)
    maya.send(Server.calendar.set_rain(patio, day(0), true))
    expect days_left(maya, patio, fern) == -1
  })
}
