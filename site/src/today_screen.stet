// The gardener's round for today.
import icons { Icon }
import locale
import ../../src/calendar
import ../../src/patios { Overview }
import ../../src/plans { Today }
import ./effort_panel { EffortPanel }
import ./layout { PatioLayout }
import ./pot_drawing { Drawing }
import ./pot_parts { DoneToday, PotLine, PotRow, TickButton }
import ./week_ahead { WeekAhead }
import ./words

view TodayScreen(patio_id: Text) at "/patios/{patio_id}" in PatioLayout {
  live patio = await Server.patios.overview(patio_id)
  live today = await Server.plans.today(patio_id)
  live ahead = await Server.plans.ahead(patio_id)
  live title = if @patio.is_gardener { "Today's round" } else { "{@patio.gardener}'s round" }

  <title>{@title}</title>
  <header>
    <hgroup><h1>{@title}</h1><p>{locale.date(@patio.today, :full)}</p></hgroup>
    if @patio.is_gardener {
      <RainButton patio={@patio} has_rained={@today.has_rained}/>
    }
  </header>
  <div class="today">
    <EffortPanel patio={@patio} today={@today}/>
    <div class="stack today-main" tabindex="-1">
      if @today.plan.round.is_empty() { <NothingToWater patio={@patio} today={@today}/> }
      <ol class="pot-rows round" aria-label="To water, driest first" tabindex="-1">
        for pot in @today.plan.round {
          <PotRow patio_id={patio_id} pot={pot}>
            if @patio.is_gardener { <TickButton patio_id={patio_id} pot={pot}/> }
          </PotRow>
        }
      </ol>
      <DoneToday patio={@patio} ticks={@today.done}/>
    </div>
    <ForHelper patio={@patio} today={@today}/>
  </div>
  if @today.has_pots { <WeekAhead week={@ahead.week}/> }
}

view RainButton(patio: Overview, has_rained: Bool) {
  <button
    aria-pressed={has_rained}
    on.click={await Server.calendar.set_rain(patio.id, patio.today, not has_rained)}
  >
    <Icon name={if has_rained { icons.square_check } else { icons.square }}/>
    "It rained today"
  </button>
}

view NothingToWater(patio: Overview, today: Today) {
  <div class="card all-done" role="status">
    <Drawing plant={:flowers}/>
    if not today.has_pots {
      <h2>"There are no pots here yet"</h2>
      if patio.is_gardener {
        <p>"List your pots, and each day's round will be planned for you."</p>
        <a class="button primary" href="/patios/{patio.id}/new-pot">"Add your first pot"</a>
      }
    } else if today.plan.spent > 0 {
      <h2>"That's the round done"</h2>
      <p>"Time to sit back and enjoy it."</p>
    } else if today.plan.limit == 0 {
      <h2>"It's a rest day"</h2>
      <p>"The round starts again tomorrow."</p>
    } else if today.plan.for_helper.dry.is_empty() {
      <h2>"Nothing needs water today"</h2>
      <p>"Every pot is still moist."</p>
    } else {
      <h2>"There's no round today"</h2>
      <p>"The dry pots are out of reach, or take more than today's limit."</p>
    }
  </div>
}

view ForHelper(patio: Overview, today: Today) {
  live list = today.plan.for_helper

  <section class="card stack for-helper">
    <h2><Icon name={icons.hand_helping}/>"For the helper"</h2>
    <p class="next-visit">
      if today.plan.is_visit_day {
        "There's a visit today."
      } else if today.next_visit is some(visit) {
        "The next visit is {words.on_day(visit, patio.today)}."
      } else {
        "No visit is entered. "
        if patio.is_gardener { <a href="/patios/{patio.id}/calendar">"Enter one"</a> }
      }
    </p>
    if @list.dry.is_empty() { <p class="muted">"No pot is kept waiting."</p> }
    <ul class="list">
      for pot in @list.dry {
        reason = if pot.details.is_out_of_reach { "Out of reach" } else { "Over today's limit" }
        <PotLine patio_id={patio.id} pot={pot} remark="{words.moisture(pot.days_left)} · {reason}"/>
      }
      for pot in @list.early {
        <PotLine
          patio_id={patio.id}
          pot={pot}
          remark="{words.moisture(pot.days_left)} · Water early"
        />
      }
    </ul>
  </section>
}
