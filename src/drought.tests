import test_tabs { BrowserTab, css }
import server/scenarios { TestClient, becomes_true }
import ./calendar { plan_limits }
import ./helpers { helper_of }
import ./main { play }
import ./plans { id_of, round_of }
import ./pots { day, out_of_reach, pot }
import ./risk { patio_with, resting_wednesday_to_friday }
import ./round { names }
import ./watering

with scenarios

fn away_for_a_week() -> (TestClient, Text) {
  (maya, patio) = patio_with([
    (pot("Fern", 4, 2), 2),
    (pot("Aloe", 14, 1), 9),
    (out_of_reach(pot("Basket", 3, 1)), 1),
  ])

  plan_limits(maya, patio, 0, 6, 0)
  for offset in [0, 7] {
    maya.send(Server.calendar.set_visit(patio, day(offset), true))
  }

  (maya, patio)
}

fn named_by(client: TestClient, patio: Str) -> List<(Text, Date, Int)> {
  client.send(Server.plans.warning(patio)).pots.map(it => (copy it.name, it.first_day, it.days))
}

fn suggested_to(client: TestClient, patio: Str) -> (Date, Int)? {
  client.send(Server.plans.warning(patio)).best_visit.map(it => (it.day, it.days_saved))
}

test "the warning names the pot that early watering can't save, and the earliest best visit" {
  play(() => {
    (maya, patio) = resting_wednesday_to_friday()
    expect named_by(maya, patio) == [("Basil", day(4), 1)]
    expect suggested_to(maya, patio) == (day(2), 1)
  })
}

test "while she's away, the suggested visit saves the days that it says" {
  play(() => {
    (maya, patio) = away_for_a_week()
    expect round_of(maya, patio) == []
    expect names(maya.send(Server.plans.today(patio)).plan.for_helper.early) == ["Basket", "Fern"]
    expect named_by(maya, patio) == [("Basket", day(3), 8), ("Fern", day(4), 3)]
    expect suggested_to(maya, patio) == (day(3), 6)
    maya.send(Server.calendar.set_visit(patio, day(3), true))
    expect named_by(maya, patio) == [("Basket", day(6), 5)]
    expect suggested_to(maya, patio) == (day(10), 3)
  })
}

test "pots that are left dry on the same day go by name, and the warning ends with the 14th day" {
  play(() => {
    (maya, patio) = patio_with(
      [("Yew", 13), ("Oak", 14), ("Box", 13), ("ash", 13), ("Zinnia", 0)].map(
        it => (out_of_reach(pot(it.0, 30)), it.1)
      )
    )

    expect named_by(maya, patio)
      == [("Zinnia", day(0), 14), ("ash", day(13), 1), ("Box", day(13), 1), ("Yew", day(13), 1)]
  })
}

test "a pot that's left dry only today, by the effort she has spent, gets no suggested visit" {
  play(() => {
    (maya, patio) = patio_with([(pot("Fig", 30, 5), 0), (pot("Olive", 30, 5), 20)])
    expect named_by(maya, patio) == []
    maya.send(Server.watering.record(patio, id_of(maya, patio, "Olive")))
    expect named_by(maya, patio) == [("Fig", day(0), 1)] and suggested_to(maya, patio) is none
  })
}

fn warning_on(tab: BrowserTab) -> List<Text> {
  tab.texts(css(".dry-warning :is(h2, li a, li small, .suggestion)"))
}

test "both of them see the warning, and she alone can enter its visit" with test_tabs {
  play(() => {
    (maya, patio) = away_for_a_week()
    (hers, his) = (maya.open_tab("/"), helper_of(maya, patio).open_tab("/"))
    expect warning_on(hers) == [
      "2 pots will be left dry",
      "Basket",
      "From Thursday, Mar 4 · 8 days in all",
      "Fern",
      "From Friday, Mar 5 · 3 days in all",
      "One more visit, on Thursday, Mar 4, would save 6 dry days.",
    ]
    expect warning_on(his) == warning_on(hers) and his.count(css(".dry-warning button")) == 0

    hers.click("Enter that visit")
    expect maya.send(Server.calendar.marks(patio)).visits == [day(0), day(3), day(7)]
    expect warning_on(hers) == [
      "1 pot will be left dry",
      "Basket",
      "From Sunday, Mar 7 · 5 days in all",
      "One more visit, on Thursday, Mar 11, would save 3 dry days.",
    ]
    expect hers.is_visible("A visit is entered for Thursday, Mar 4.")
    expect becomes_true(5s, () => warning_on(his) == warning_on(hers))
  })
}

test "if no pot will be left dry, it says so and suggests no visit" with test_tabs {
  play(() => {
    (maya, patio) = patio_with([(pot("Mint", 2, 2), 0)])
    tab = maya.open_tab("/patios/{patio}{each("", "/helper")}")
    expect warning_on(tab) == ["No pot will be left dry"] and not tab.is_visible("Enter that visit")
  })
}
