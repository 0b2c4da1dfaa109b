// What the helper should water.
import icons { Icon }
import locale
import ../../share/limits { usual_gap }
import ../../src/moisture { PotState }
import ../../src/outlook { DayPlan }
import ../../src/patios { Overview }
import ../../src/plans { Today }
import ./layout { PatioLayout }
import ./pot_drawing { Drawing }
import ./pot_parts { DoneToday, PotLine, PotRow, TickButton }
import ./warning_panel { DryWarning }
import ./words
import ../../src/watering

view HelperScreen(patio_id: Text) at "/patios/{patio_id}/helper" in PatioLayout {
  live patio = await Server.patios.overview(patio_id)
  live today = await Server.plans.today(patio_id)
  live ahead = await Server.plans.ahead(patio_id)
  live warning = await Server.plans.warning(patio_id)

  <title>"Helper's list"</title>
  <header>
    <hgroup><h1>"Helper's list"</h1><p>{locale.date(@patio.today, :full)}</p></hgroup>
    <button class="ghost wide-only" on.click={Window.print()}>
      <Icon name={icons.printer}/>
      "Print"
    </button>
  </header>
  <div class="with-aside">
    <div class="stack" tabindex="-1">
      <h2>
        if @today.plan.is_visit_day { "Today's visit" } else { "If a helper comes today" }
      </h2>
      <TodaysList patio={@patio} today={@today}/>
      <DoneToday patio={@patio} ticks={@today.done}/>
    </div>
    <div class="stack">
      <DryWarning patio={@patio} warning={@warning}/>
      <NextVisit patio={@patio} visit={@ahead.next_visit}/>
    </div>
  </div>
}

view TodaysList(patio: Overview, today: Today) {
  live list = today.plan.for_helper

  if @list.dry.is_empty() and @list.early.is_empty() {
    <div class="card all-done" role="status">
      <Drawing plant={:trailing}/><h2>"Nothing needs a helper today"</h2>
    </div>
  }
  if not @list.dry.is_empty() {
    <hgroup>
      <h3>"Dry now"</h3>
      <p>"These are out of reach, or don't fit today's round."</p>
    </hgroup>
    <ul class="pot-rows dry" tabindex="-1">
      for pot in @list.dry { <HelperRow patio={patio} pot={pot}/> }
    </ul>
  }
  if not @list.early.is_empty() {
    <hgroup>
      <h3>"Water early"</h3>
      <WhyEarly patio={patio} today={today}/>
    </hgroup>
    <ul class="pot-rows early" tabindex="-1">
      for pot in @list.early { <HelperRow patio={patio} pot={pot}/> }
    </ul>
  }
}

// With no later visit entered, the pots that she can't water are those that won't last the usual
// gap. But a pot can also be here because she'll be resting when it dries, which may be much later.
view WhyEarly(patio: Overview, today: Today) {
  <p>
    if today.next_visit is some(visit) {
      "Still moist, but they'd dry out before the visit {words.on_day(visit, patio.today)}."
    } else if today.plan.for_helper.early.all(pot => pot.days_left < usual_gap) {
      "Still moist, but they'd dry out within a week, and no later visit is entered."
    } else {
      "Still moist, but they'd dry out with nobody to water them, and no later visit is entered."
    }
  </p>
}

// The gardener can tick for a helper who has no phone to hand.
view HelperRow(patio: Overview, pot: PotState) {
  <PotRow patio_id={patio.id} pot={pot}>
    if patio.is_gardener {
      <button
        class="tick"
        aria-label="Helper did it: {pot.details.name}"
        on.click={await Server.watering.record(patio.id, pot.id, none, true)}
      >
        <Icon name={icons.hand_helping}/>
        "Helper did it"
      </button>
    } else {
      <TickButton patio_id={patio.id} pot={pot}/>
    }
  </PotRow>
}

view NextVisit(patio: Overview, visit: DayPlan?) {
  <section class="card stack visit-preview">
    if visit is some(plan) {
      <hgroup>
        <h2>"Next visit: {words.day(plan.day, patio.today)}"</h2>
        <p>"What to expect, if it doesn't rain and the plan is followed until then."</p>
      </hgroup>
      <ExpectedPots patio_id={patio.id} plan={plan}/>
    } else {
      <h2>"No later visit is entered"</h2>
      if patio.is_gardener {
        <a class="button" href="/patios/{patio.id}/calendar">"Enter a visit"</a>
      } else {
        <p class="muted">"Tell {patio.gardener} when you can next come."</p>
      }
    }
  </section>
}

view ExpectedPots(patio_id: Text, plan: DayPlan) {
  live list = plan.for_helper

  if @list.dry.is_empty() and @list.early.is_empty() { <p>"Nothing should need a helper."</p> }
  <ul class="list">
    for pot in @list.dry {
      remark = if pot.days_left == 0 {
        "Dries that day"
      } else {
        "{words.moisture(pot.days_left)} by then"
      }
      <PotLine patio_id={patio_id} pot={pot} remark={remark}/>
    }
    for pot in @list.early {
      <PotLine
        patio_id={patio_id}
        pot={pot}
        remark="Water early, {words.days(pot.days_left)} before it dries"
      />
    }
  </ul>
}
