// What the helper should water.
import icons { Icon }
import locale
import ../../src/moisture { PotState }
import ../../src/patios { Overview }
import ../../src/plans { Today }
import ./layout { PatioLayout }
import ./pot_parts { DoneToday, PotRow, TickButton }
import ./words
import ../../src/watering

view HelperScreen(patio_id: Text) at "/patios/{patio_id}/helper" in PatioLayout {
  live patio = await Server.patios.overview(patio_id)
  live plan = await Server.plans.today(patio_id)

  <title>"Helper's list"</title>
  <header>
    <hgroup><h1>"Helper's list"</h1><p>{locale.date(@patio.today, :full)}</p></hgroup>
    <button class="ghost wide-only" on.click={Window.print()}>
      <Icon name={icons.printer}/>
      "Print"
    </button>
  </header>
  <div class="with-aside">
    <div class="stack">
      <h2>
        if @plan.is_visit_day { "Today's visit" } else { "If a helper comes today" }
      </h2>
      <TodaysList patio={@patio} plan={@plan}/>
      <DoneToday patio={@patio} ticks={@plan.done}/>
    </div>
  </div>
}

view TodaysList(patio: Overview, plan: Today) {
  live list = plan.for_helper

  if @list.dry.is_empty() and @list.early.is_empty() {
    <div class="card all-done" role="status"><h2>"Nothing needs a helper today"</h2></div>
  }
  if not @list.dry.is_empty() {
    <hgroup class="list-heading">
      <h3>"Dry now"</h3>
      <p>"These are out of reach, or don't fit today's round."</p>
    </hgroup>
    <ul class="pot-rows dry" tabindex="-1">
      for pot in @list.dry { <HelperRow patio={patio} pot={pot}/> }
    </ul>
  }
  if not @list.early.is_empty() {
    <hgroup class="list-heading">
      <h3>"Water early"</h3>
      <p>
        if plan.next_visit is some(visit) {
          "Still moist, but they'd dry out before the visit {words.on_day(visit, patio.today)}."
        } else {
          "Still moist, but they'd dry out within a week, and no later visit is entered."
        }
      </p>
    </hgroup>
    <ul class="pot-rows early" tabindex="-1">
      for pot in @list.early { <HelperRow patio={patio} pot={pot}/> }
    </ul>
  }
}

// The gardener can tick for a helper who has no phone to hand.
view HelperRow(patio: Overview, pot: PotState) {
  <PotRow patio_id={patio.id} pot={pot}>
    if patio.is_gardener {
      <button
        class="tick"
        aria-label="Helper did it: {pot.details.name}"
        on.click={await Server.watering.record(patio.id, pot.id, none, true)}
      >
        <Icon name={icons.hand_helping}/>
        "Helper did it"
      </button>
    } else {
      <TickButton patio_id={patio.id} pot={pot}/>
    }
  </PotRow>
}
