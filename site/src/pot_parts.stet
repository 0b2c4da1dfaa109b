// The pieces that show a pot, wherever it's listed.
import icons { Icon }
import ../../src/garden { PotDetails }
import ../../src/moisture { PotState }
import ../../src/patios { Overview }
import ../../src/watering { Tick }
import ./pot_drawing { PotDrawing }
import ./words

pub view Moisture(pot: PotState) {
  <span
    class="status moisture"
    class.warning={pot.days_left == 0}
    class.danger={pot.days_left < 0}
    class.success={pot.days_left > 0}
  >
    {words.moisture(pot.days_left)}
  </span>
}

pub view WiltingBadge(pot: PotState) {
  if pot.is_wilting { <span class="badge danger">"Wilting"</span> }
}

pub view Badges(details: PotDetails) {
  if details.is_sheltered {
    <span class="badge"><Icon name={icons.umbrella}/>"Sheltered"</span>
  }
  if details.is_out_of_reach {
    <span class="badge"><Icon name={icons.hand_helping}/>"Out of reach"</span>
  }
}

pub view UndoButton(patio: Overview, tick: Tick) {
  if not tick.may_take_back { return }
  <button
    class="ghost"
    aria-label="Undo {tick.pot_name}, {tick.who}, {words.day(tick.id.day, patio.today)}"
    on.click={await Server.watering.take_back(patio.id, tick.id)}
  >
    <Icon name={icons.undo_2}/>
    "Undo"
  </button>
}

// A pot on a list of those to water. The children go at the row's end.
pub view PotRow(patio_id: Text, pot: PotState, is_early: Bool = false, children: view()) {
  live details = pot.details

  <li class="card pot-row">
    <PotDrawing pot={pot}/>
    <div class="about">
      <a class="name" href="/patios/{patio_id}/pots/{pot.id}">{@details.name}</a>
      <p class="row">
        if is_early { <span class="badge primary">"Water early"</span> }
        <WiltingBadge pot={pot}/>
        <Moisture pot={pot}/>
        <span class="effort muted">{words.points(@details.effort)}</span>
        if not @details.place.is_blank() { <span class="muted">{@details.place}</span> }
      </p>
      if not @details.note.is_blank() { <p class="note">{@details.note}</p> }
    </div>
    children()
  </li>
}

// A pot on a list that's only for reading.
pub view PotLine(patio_id: Text, pot: PotState, remark: Text) {
  <li class="pot-line">
    <PotDrawing pot={pot}/>
    <div>
      <div class="row">
        <a href="/patios/{patio_id}/pots/{pot.id}">{pot.details.name}</a>
        <WiltingBadge pot={pot}/>
      </div>
      <small>{remark}</small>
    </div>
  </li>
}

pub view TickButton(patio_id: Text, pot: PotState) {
  <button
    class="primary tick"
    aria-label="Mark watered: {pot.details.name}"
    on.click={await Server.watering.record(patio_id, pot.id)}
  >
    <Icon name={icons.droplets}/>
    "Mark watered"
  </button>
}

pub view DoneToday(patio: Overview, ticks: List<Tick>) {
  if ticks.is_empty() { return }
  <section class="done-today">
    <h2>"Watered today"</h2>
    <ul class="list">
      for tick in ticks {
        <li>
          <Icon name={icons.circle_check} class="success"/>
          <div>
            <span class="name">{tick.pot_name}</span>
            <small>
              {tick.who}
              if tick.her_effort > 0 { " · {words.points(tick.her_effort)}" }
            </small>
          </div>
          <UndoButton patio={patio} tick={tick}/>
        </li>
      }
    </ul>
  </section>
}
