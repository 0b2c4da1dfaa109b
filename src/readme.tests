// The example in README.md, step by step. If this test has to change, so does that.
import test_tabs { BrowserTab, css, open_tab }
import server/scenarios { becomes_true }
import ./main { play }
import ./testing/people { join_by_form }
import ./testing/readings { legend_on, round_on, warning_on }

with scenarios

fn add_by_form(tab: BrowserTab, name: Str, moist_days: Int, effort: Str, switch: Str? = none) {
  tab.type("Name", name)
  tab.type("Days it stays moist", "{moist_days}")
  tab.click(effort)
  if switch is some(label) { tab.click(label) }
  tab.click("Add this pot")
}

test "the README's example runs as shown, from joining to the helper's list" with test_tabs {
  play(() => {
    hers = open_tab("/")
    join_by_form(hers, "Maya")
    hers.type("Your usual daily limit", "6")
    hers.click("Set up my patio")
    expect hers.is_visible("There are no pots here yet")

    hers.click("Add your first pot")
    add_by_form(hers, "Tomato", 2, "3 Medium")
    hers.click("Add a pot")
    add_by_form(hers, "Mint", 3, "2 Light", switch: "Sheltered")
    hers.click("Add a pot")
    add_by_form(hers, "Basket", 4, "1 Easy", switch: "Out of reach")
    hers.click("Add a pot")
    add_by_form(hers, "Lemon", 5, "4 Hard")

    hers.click("Round")
    expect round_on(hers) == ["Tomato", "Mint"]
    expect hers.texts(css(".round .moisture")) == ["Dry today", "Dry today"]
    expect legend_on(hers) == ["0 done", "5 to go", "1 spare"]
    expect hers.texts(css(".for-helper li :is(a, small)"))
      == ["Basket", "Dry today · Out of reach", "Lemon", "Dry today · Over today's limit"]
    expect warning_on(hers)[0] == "2 pots will be left dry"

    hers.click("Mark watered: Tomato")
    expect legend_on(hers) == ["3 done", "2 to go", "1 spare"]
    hers.click("Mark watered: Mint")
    expect hers.is_visible("That's the round done")

    hers.click("Add a helper")
    hers.click("Invite a helper")
    link = hers.value("Send this link to your helper")
    his = open_tab("/join/{link.cut_text("/join/").1 else ""}", browser: "phone")
    join_by_form(his, "Sam")
    his.click("Help Maya")
    expect his.is_visible("Helper's list") and his.is_visible("If a helper comes today")
    expect his.is_visible("Dry now") and his.texts(css(".dry .name")) == ["Basket", "Lemon"]

    hers.click("Round")
    for name in ["Basket", "Lemon"] { his.click("Mark watered: {name}") }
    expect his.is_visible("Nothing needs a helper today")
    expect becomes_true(5s, () => hers.is_visible("No pot is kept waiting."))
  })
}
