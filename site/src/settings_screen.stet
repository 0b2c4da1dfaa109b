// A patio's settings: her usual limit, its time zone, and who helps.
import editing { Draft }
import locale
import widgets/toasts
import ../../src/helpers
import ../../src/patios { Overview, Settings }
import ./layout { Field, PatioLayout }
import ./team_section { TeamSection }
import ./words

view SettingsScreen(patio_id: Text) at "/patios/{patio_id}/settings" in PatioLayout {
  live patio = await Server.patios.overview(patio_id)
  live settings = await Server.patios.settings(patio_id)
  live team = await Server.helpers.team(patio_id)

  <title>"Settings"</title>
  <header>
    <h1>"Settings"</h1>
    <a class="button" href="/account">"Your account"</a>
    <button on.click={Server.sign_out("/")}>"Sign out"</button>
  </header>
  <div class="columns">
    <div class="stack">
      <section class="card stack">
        <h2>"Daily effort"</h2>
        if @patio.is_gardener {
          <LimitForm patio_id={patio_id} settings={@settings}/>
        } else {
          <p>"{@patio.gardener} has chosen {words.points(@settings.usual_limit)} a day."</p>
        }
      </section>
      <ZoneSection patio={@patio} zone={@settings.zone}/>
    </div>
    <TeamSection patio={@patio} team={@team}/>
  </div>
}

view LimitForm(patio_id: Text, settings: Settings) {
  var draft = Draft.of(settings.usual_limit)

  <form
    edits={edit @draft}
    key={patio_id}
    on.submit={
      await Server.patios.set_usual_limit(patio_id, form)
      toasts.show("Your usual limit is saved.", kind: :success)
    }
  >
    <Field
      label="Your usual daily limit"
      hint="In points. A pot that takes more than this is saved for your helper."
      type="number"
      value={edit @draft}
      required
    />
    <footer><button class="primary">"Save limit"</button></footer>
  </form>
}

view ZoneSection(patio: Overview, zone: Text) {
  <section class="card stack">
    <h2>"Time zone"</h2>
    <p>"A new round starts at midnight, {words.zone(zone)} time."</p>
    if patio.is_gardener and locale.zone_name() is some(here) and here != zone {
      <div class="row">
        <button on.click={await Server.patios.set_zone(patio.id, here)}>
          "Use {words.zone(here)} time"
        </button>
      </div>
    }
  </section>
}
