// The gardener's round for today.
import icons { Icon }
import locale
import ../../src/calendar
import ../../src/patios { Overview }
import ../../src/plans { Today }
import ./effort_panel { EffortPanel }
import ./for_helper_panel { ForHelper }
import ./layout { PatioLayout }
import ./pot_drawing { Drawing }
import ./pot_parts { DoneToday, PotRow, TickButton }
import ./warning_panel { DryWarning }
import ./week_ahead { WeekAhead }
import ./words

view TodayScreen(patio_id: Text) at "/patios/{patio_id}" in PatioLayout {
  live patio = await Server.patios.overview(patio_id)
  live today = await Server.plans.today(patio_id)
  live ahead = await Server.plans.ahead(patio_id)
  live warning = await Server.plans.warning(patio_id)
  live title = if @patio.is_gardener { "Today's round" } else { "{@patio.gardener}'s round" }

  <title>{@title}</title>
  <header>
    <hgroup><h1>{@title}</h1><p>{locale.date(@patio.today, :full)}</p></hgroup>
    if @patio.is_gardener {
      <RainButton patio={@patio} has_rained={@today.has_rained}/>
    }
  </header>
  <div class="today">
    if @today.has_pots { <EffortPanel patio={@patio} today={@today}/> }
    <div class="stack today-main" tabindex="-1">
      if @today.plan.round.is_empty() { <NothingToWater patio={@patio} today={@today}/> }
      <ol class="pot-rows round" aria-label="To water, driest first" tabindex="-1">
        for pot in @today.plan.round {
          <PotRow patio_id={patio_id} pot={pot} is_early={pot.days_left > 0}>
            <TickButton patio_id={patio_id} pot={pot}/>
          </PotRow>
        }
      </ol>
      <DoneToday patio={@patio} ticks={@today.done}/>
      <DryWarning patio={@patio} warning={@warning}/>
    </div>
    <ForHelper patio={@patio} today={@today}/>
  </div>
  if @today.has_pots { <WeekAhead week={@ahead.week}/> }
}

view RainButton(patio: Overview, has_rained: Bool) {
  <button
    aria-pressed={has_rained}
    on.click={await Server.calendar.set_rain(patio.id, patio.today, not has_rained)}
  >
    <Icon name={if has_rained { icons.square_check } else { icons.square }}/>
    "It rained today"
  </button>
}

view NothingToWater(patio: Overview, today: Today) {
  <div class="card all-done" role="status">
    <Drawing plant={:flowers}/>
    if not today.has_pots {
      <h2>"There are no pots here yet"</h2>
      if patio.is_gardener {
        <p>"List your pots, and each day's round will be planned for you."</p>
        <a class="button primary" href="/patios/{patio.id}/new-pot">"Add your first pot"</a>
      }
    } else if today.plan.spent > 0 {
      <h2>"That's the round done"</h2>
      <p>"Time to enjoy the patio."</p>
    } else if today.plan.limit == 0 {
      <h2>"It's a rest day"</h2>
      if today.next_working_day is some(day) {
        <p>"The round starts again {words.on_day(day, patio.today)}."</p>
      } else {
        <p>"So is every day, while the usual limit is 0."</p>
      }
    } else if today.plan.for_helper.dry.is_empty() {
      <h2>"Nothing needs water today"</h2>
      <p>"Every pot is still moist."</p>
    } else {
      <h2>"There's no round today"</h2>
      <p>"The dry pots are out of reach, or take more than today's limit."</p>
    }
  </div>
}
