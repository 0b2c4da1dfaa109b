// One pot: how it's doing, when it was watered, and a form for watering that wasn't ticked off.
import icons { Icon }
import widgets/toasts
import ../../share/limits { days_on_record }
import ../../src/moisture { PotState }
import ../../src/patios { Overview }
import ../../src/pots
import ../../src/watering
import ../../src/wilting
import ./layout { PatioLayout }
import ./pot_drawing { PotDrawing }
import ./pot_parts { Badges, Moisture, UndoButton, WiltingBadge }
import ./words

view PotScreen(patio_id: Text, pot_id: Text) at "/patios/{patio_id}/pots/{pot_id}" in PatioLayout {
  live patio = await Server.patios.overview(patio_id)
  live pot = await Server.pots.status(patio_id, pot_id)
  live recent = await Server.watering.recent(patio_id)
  live ticks = @recent.filter(tick => tick.id.pot_id == pot_id)

  <title>{@pot.details.name}</title>
  <header>
    <hgroup><h1>{@pot.details.name}</h1><p>{@pot.details.place}</p></hgroup>
    if @patio.is_gardener {
      <a class="button" href="/patios/{patio_id}/pots/{pot_id}/edit">
        <Icon name={icons.pencil}/>
        "Edit"
      </a>
    }
  </header>
  <div class="columns">
    <PotSummary patio={@patio} pot={@pot}/>
    <section class="card stack">
      <h2>"Watering"</h2>
      <RecordForm patio={@patio} pot={@pot}/>
      if @ticks.is_empty() {
        <p class="muted">"Nothing has been ticked off in the last {days_on_record} days."</p>
      }
      <ul class="list ticks">
        for tick in @ticks {
          <li>
            <div>{words.day(tick.id.day, @patio.today)} <small>{tick.who}</small></div>
            <UndoButton patio={@patio} tick={tick}/>
          </li>
        }
      </ul>
    </section>
  </div>
}

view PotSummary(patio: Overview, pot: PotState) {
  <section class="card stack pot-summary">
    <PotDrawing pot={pot}/>
    <p class="row"><WiltingBadge pot={pot}/><Moisture pot={pot}/></p>
    <p class="last-soaking">{words.last_soaking(pot.last_soaking, patio.today)}</p>
    if patio.is_gardener {
      <button on.click={await Server.wilting.set(patio.id, pot.id, not pot.is_wilting)}>
        if pot.is_wilting { "Not wilting" } else { "It's wilting" }
      </button>
    }
    <dl class="stats">
      <div><dt>"Stays moist"</dt><dd>{words.days(pot.details.moist_days)}</dd></div>
      <div><dt>"Effort"</dt><dd>{words.points(pot.details.effort)}</dd></div>
    </dl>
    <p class="row"><Badges details={pot.details}/></p>
    if not pot.details.note.is_blank() { <p class="note">{pot.details.note}</p> }
  </section>
}

view RecordForm(patio: Overview, pot: PotState) {
  <form
    on.submit={
      await Server.watering.record(patio.id, pot.id, form)
      toasts.show("{pot.details.name} is ticked off.", kind: :success)
      form.reset()
    }
  >
    <div class="columns record-fields">
      <label>
        "When"
        <select name="day">
          <option value="">"Today"</option>
          for ago in 1..days_on_record {
            day = patio.today.plus_days(-ago) else continue
            <option value="{day}">{words.day(day, patio.today)}</option>
          }
        </select>
      </label>
      if patio.is_gardener {
        <label>
          "Who watered it"
          <select name="by_someone_else">
            if not pot.details.is_out_of_reach { <option value="false">"I did"</option> }
            <option value="true">"Someone else"</option>
          </select>
        </label>
      }
    </div>
    <button class="primary">"Record watering"</button>
  </form>
}
