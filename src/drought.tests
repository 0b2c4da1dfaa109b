import random
import test_tabs { css }
import server/scenarios { TestClient, becomes_true }
import ./calendar
import ./main { play }
import ./plans
import ./watering
import ./testing/gardens { patio_with, resting_wednesday_to_friday }
import ./testing/people { gardener, helper_of }
import ./testing/readings { id_of, named_by, round_of, warning_on }
import ./testing/samples { day, names, out_of_reach, pot }
import ./testing/steps { add_pot, enter_visit, mark, plan_limits, take_back_visit }

with scenarios

fn away_for_a_week() -> (TestClient, Text) {
  (maya, patio) = patio_with([
    (pot("Fern", 4, 2), 2),
    (pot("Aloe", 14, 1), 9),
    (out_of_reach(pot("Basket", 3, 1)), 1),
  ])

  plan_limits(maya, patio, 0, 6, 0)
  for offset in [0, 7] { enter_visit(maya, patio, on: offset) }
  (maya, patio)
}

fn suggested_to(client: TestClient, patio: Str) -> (Date, Int)? {
  client.send(Server.plans.warning(patio)).best_visit.map(it => (it.day, it.days_saved))
}

test "the warning names the pot that early watering can't save, and the earliest best visit" {
  play(() => {
    (maya, patio) = resting_wednesday_to_friday()
    expect named_by(maya, patio) == [("Basil", day(4), 1)]
    expect suggested_to(maya, patio) == (day(2), 1)
  })
}

test "while she's away, the suggested visit saves the days that it says" {
  play(() => {
    (maya, patio) = away_for_a_week()
    expect round_of(maya, patio) == []
    expect names(maya.send(Server.plans.today(patio)).plan.for_helper.early) == ["Basket", "Fern"]
    expect named_by(maya, patio) == [("Basket", day(3), 8), ("Fern", day(4), 3)]
    expect suggested_to(maya, patio) == (day(3), 6)
    enter_visit(maya, patio, on: 3)
    expect named_by(maya, patio) == [("Basket", day(6), 5)]
    expect suggested_to(maya, patio) == (day(10), 3)
  })
}

test "pots that are left dry on the same day go by name, and the warning ends with the 14th day" {
  play(() => {
    (maya, patio) = patio_with(
      [("Yew", 13), ("Oak", 14), ("Box", 13), ("ash", 13), ("Zinnia", 0)].map(
        it => (out_of_reach(pot(it.0, 30)), it.1)
      )
    )

    expect named_by(maya, patio)
      == [("Zinnia", day(0), 14), ("ash", day(13), 1), ("Box", day(13), 1), ("Yew", day(13), 1)]
  })
}

test "a pot that's left dry only today, by the effort she has spent, gets no suggested visit" {
  play(() => {
    (maya, patio) = patio_with([(pot("Fig", 30, 5), 0), (pot("Olive", 30, 5), 20)])
    expect named_by(maya, patio) == []
    maya.send(Server.watering.record(patio, id_of(maya, patio, "Olive")))
    expect named_by(maya, patio) == [("Fig", day(0), 1)] and suggested_to(maya, patio) is none
  })
}

test "both of them see the warning, and she alone can enter its visit" with test_tabs {
  play(() => {
    (maya, patio) = away_for_a_week()
    (hers, his) = (maya.open_tab("/"), helper_of(maya, patio).open_tab("/"))
    expect warning_on(hers) == [
      "2 pots will be left dry",
      "Basket",
      "From Thursday, Mar 4 · 8 days in all",
      "Fern",
      "From Friday, Mar 5 · 3 days in all",
      "One more visit, on Thursday, Mar 4, would save 6 dry days.",
    ]
    expect warning_on(his) == warning_on(hers) and his.count(css(".dry-warning button")) == 0

    hers.click("Enter that visit")
    expect maya.send(Server.calendar.marks(patio)).visits == [day(0), day(3), day(7)]
    expect warning_on(hers) == [
      "1 pot will be left dry",
      "Basket",
      "From Sunday, Mar 7 · 5 days in all",
      "One more visit, on Thursday, Mar 11, would save 3 dry days.",
    ]
    expect hers.is_visible("A visit is entered for Thursday, Mar 4.")
    expect becomes_true(5s, () => warning_on(his) == warning_on(hers))
  })
}

test "if no pot will be left dry, it says so and suggests no visit" with test_tabs {
  play(() => {
    (maya, patio) = patio_with([(pot("Mint", 2, 2), 0)])
    tab = maya.open_tab("/patios/{patio}{each("", "/helper")}")
    expect warning_on(tab) == ["No pot will be left dry"] and not tab.is_visible("Enter that visit")
  })
}

// ## Pots that are wilting on a visit day

const still_waiting = "wilting, and still waiting for today's visit"

// Returns Maya, Sam and the patio, once Sam has ticked off his whole list.
fn after_todays_visit() -> (TestClient, TestClient, Text) {
  (maya, patio) = gardener(usual_limit: 4)
  enter_visit(maya, patio, on: 0)
  ivy = add_pot(maya, patio, out_of_reach(pot("Ivy", 30, 1)))
  _ = add_pot(maya, patio, out_of_reach(pot("Basket", 30, 1)), watered: -2)
  sam = helper_of(maya, patio)
  sam.send(Server.watering.record(patio, ivy))
  (maya, sam, patio)
}

test "a pot that wilts after the helper has gone is in the warning until it's ticked"
    with test_tabs {
  play(() => {
    (maya, sam, patio) = after_todays_visit()
    (hers, his) = (maya.open_tab("/"), sam.open_tab("/"))
    expect warning_on(hers) == ["No pot will be left dry"]
    mark(maya, patio, "Basket")
    for tab in [copy hers, copy his] {
      expect becomes_true(5s, () => not tab.is_visible("No pot will be left dry"))
      expect warning_on(tab) == ["1 wilting pot needs water", "Basket", still_waiting]
      expect tab.count(css(".dry-warning svg")) == 1 == tab.count(css(".dry-warning svg.warning"))
    }

    his.click("Mark watered: Basket")
    expect warning_on(his) == ["No pot will be left dry"]
    expect becomes_true(5s, () => warning_on(hers) == ["No pot will be left dry"])
  })
}

test "once she takes today's visit back, the warning counts a waiting pot's dry days"
    with test_tabs {
  play(() => {
    (maya, _, patio) = after_todays_visit()
    mark(maya, patio, "Basket")
    take_back_visit(maya, patio, on: 0)
    expect warning_on(maya.open_tab("/")) == [
      "1 pot will be left dry",
      "Basket",
      "From Monday, Mar 1 · 14 days in all",
      "One more visit, on Tuesday, Mar 2, would save 13 dry days.",
    ]
  })
}

test "a warning with only waiting pots counts them, and links to each" with test_tabs {
  play(() => {
    (maya, patio) = gardener(usual_limit: 4)
    enter_visit(maya, patio, on: 0)
    ivy = add_pot(maya, patio, out_of_reach(pot("Ivy", 20, 1)), watered: -2)
    _ = add_pot(maya, patio, out_of_reach(pot("Basket", 30, 1)), watered: -2)
    for name in ["Basket", "Ivy"] { mark(maya, patio, name) }
    tab = maya.open_tab("/")
    expect warning_on(tab)
      == ["2 wilting pots need water", "Ivy", still_waiting, "Basket", still_waiting]
    expect not tab.screen().contains("14 days")
    tab.click(css(".dry-warning a", text: "Ivy"))
    expect tab.address() == "/patios/{patio}/pots/{ivy}" and tab.texts(css("h1")) == ["Ivy"]
  })
}

test "the pots that are waiting leave the rest of the warning as it was" with test_tabs {
  play(() => {
    (maya, patio) = away_for_a_week()
    for name in ["Aloe", "Basket"] { mark(maya, patio, name) }
    expect warning_on(maya.open_tab("/")) == [
      "2 pots will be left dry",
      "Basket",
      still_waiting,
      "Aloe",
      still_waiting,
      "Basket",
      "From Thursday, Mar 4 · 8 days in all",
      "Fern",
      "From Friday, Mar 5 · 3 days in all",
      "One more visit, on Thursday, Mar 4, would save 6 dry days.",
    ]
  })
}

test "the warning never gives comfort while a pot is wilting on the helper's list" with test_tabs {
  set_time_limit(2m)
  play(() => {
    var dice = random.new(u64(each(0..12)))
    (maya, patio) = gardener(usual_limit: dice.below(7))
    is_visit_day = dice.below(4) > 0
    maya.send(Server.calendar.set_visit(patio, day(0), is_visit_day))
    for name in ["Aloe", "Box", "Fig", "Ivy"] {
      var details = pot(name, moist_days: 15 + dice.below(9), effort: 1 + dice.below(5))
      details.is_out_of_reach = dice.below(2) == 0
      id = add_pot(maya, patio, details, watered: -1 - dice.below(25))
      if dice.below(3) > 0 { mark(maya, patio, name) }
      if dice.below(4) == 0 { maya.send(Server.watering.record(patio, id, none, true)) }
    }

    tab = maya.open_tab("/patios/{patio}/helper")
    wilting_for_him = tab.texts(css(".pot-rows li:has(.badge.danger) .name"))
    expect wilting_for_him.is_empty() or not tab.is_visible("No pot will be left dry")
    shown = warning_on(tab)
    waiting = List.filled_by(shown.size, i => i).filter(i => shown[i] == still_waiting)
    expect waiting.map(i => copy shown[i - 1]) == (if is_visit_day { wilting_for_him } else { [] })
  })
}
