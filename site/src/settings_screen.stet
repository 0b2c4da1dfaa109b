// A patio's settings.
import ../../src/helpers
import ../../src/patios
import ./layout { PatioLayout }
import ./team_section { TeamSection }

view Settings(patio_id: Text) at "/patios/{patio_id}/settings" in PatioLayout {
  live patio = await Server.patios.overview(patio_id)
  live team = await Server.helpers.team(patio_id)

  <title>"Settings"</title>
  <header>
    <h1>"Settings"</h1>
    <a class="button" href="/account">"Your account"</a>
    <button on.click={Server.sign_out("/")}>"Sign out"</button>
  </header>
  <div class="columns">
    <TeamSection patio={@patio} team={@team}/>
  </div>
}
