// Every pot on the patio.
import icons { Icon }
import ../../src/moisture { PotState }
import ../../src/patios
import ../../src/pots
import ./layout { PatioLayout }
import ./pot_drawing { PotDrawing }
import ./pot_parts { Badges, Moisture, WiltingBadge }
import ./words

view Pots(patio_id: Text) at "/patios/{patio_id}/pots" in PatioLayout {
  live patio = await Server.patios.overview(patio_id)
  live pots = await Server.pots.list(patio_id)

  <title>"Pots"</title>
  <header>
    <h1>"Pots"</h1>
    if @patio.is_gardener {
      <a class="button primary" href="/patios/{patio_id}/new-pot">
        <Icon name={icons.plus}/>
        "Add a pot"
      </a>
    }
  </header>
  if @pots.is_empty() { <p class="empty">"There are no pots here yet."</p> }
  <ul class="pot-grid">
    for pot in @pots { <PotCard patio_id={patio_id} pot={pot}/> }
  </ul>
}

view PotCard(patio_id: Text, pot: PotState) {
  live details = pot.details

  <li class="card pot-card">
    <PotDrawing pot={pot}/>
    <h2><a href="/patios/{patio_id}/pots/{pot.id}">{@details.name}</a></h2>
    <Moisture pot={pot}/>
    <p class="facts">"{words.points(@details.effort)} · every {words.days(@details.moist_days)}"</p>
    <p class="row"><WiltingBadge pot={pot}/><Badges details={@details}/></p>
  </li>
}
