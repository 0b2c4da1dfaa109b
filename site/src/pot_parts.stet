// The pieces that show a pot, wherever it's listed.
import icons { Icon }
import ../../src/garden { PotDetails }
import ../../src/moisture { PotState }
import ../../src/patios { Overview }
import ../../src/watering { Tick }
import ./words

pub view Moisture(pot: PotState) {
  <span
    class="status moisture"
    class.warning={pot.days_left == 0}
    class.danger={pot.days_left < 0}
    class.moist={pot.days_left > 0}
  >
    {words.moisture(pot.days_left)}
  </span>
}

pub view Badges(details: PotDetails) {
  if details.is_sheltered {
    <span class="badge"><Icon name={icons.umbrella}/>"Sheltered"</span>
  }
  if details.is_out_of_reach {
    <span class="badge reach"><Icon name={icons.hand_helping}/>"Out of reach"</span>
  }
}

pub view UndoButton(patio: Overview, tick: Tick) {
  if not tick.may_take_back { return }
  <button
    class="ghost"
    aria-label="Undo {tick.pot_name}, {tick.who}, {words.day(tick.id.day, patio.today)}"
    on.click={await Server.watering.take_back(patio.id, tick.id)}
  >
    <Icon name={icons.undo_2}/>
    "Undo"
  </button>
}
