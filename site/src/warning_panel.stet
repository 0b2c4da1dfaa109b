// The pots that will be left dry, and the best day for one more visit.
import icons { Icon }
import widgets/toasts
import ../../share/limits { days_of_warning }
import ../../src/calendar
import ../../src/drought { ExtraVisit, Warning }
import ../../src/patios { Overview }
import ./words

pub view DryWarning(patio: Overview, warning: Warning) {
  <section class="card stack dry-warning">
    <hgroup>
      if not warning.pots.is_empty() {
        <Alert>"{words.pots(warning.pots.size)} will be left dry"</Alert>
        <Supposing/>
      } else if not warning.waiting.is_empty() {
        <Alert>
          "{warning.waiting.size.with_noun("wilting pot needs", "wilting pots need")} water"
        </Alert>
      } else {
        <h2><Icon name={icons.circle_check}/>"No pot will be left dry"</h2>
        <Supposing/>
      }
    </hgroup>
    <ul class="list">
      for pot in warning.waiting {
        <NamedPot patio_id={patio.id} pot_id={pot.id} name={pot.name}>
          "wilting, and still waiting for today's visit"
        </NamedPot>
      }
      for pot in warning.pots {
        <NamedPot patio_id={patio.id} pot_id={pot.id} name={pot.name}>
          "From {words.long_day(pot.first_day)} · {words.days(pot.days)} in all"
        </NamedPot>
      }
    </ul>
    if warning.best_visit is some(visit) { <Suggestion patio={patio} visit={visit}/> }
  </section>
}

// The children say why the pot is named.
view NamedPot(patio_id: Text, pot_id: Text, name: Text, children: view()) {
  <li>
    <div>
      <a href="/patios/{patio_id}/pots/{pot_id}">{name}</a>
      <small>children()</small>
    </div>
  </li>
}

view Alert(children: view()) {
  <h2><Icon name={icons.triangle_alert} class="warning"/>children()</h2>
}

view Supposing() {
  <p>
    "In the {days_of_warning} days from today, if the plan is followed, visits are as entered, "
    "and it doesn't rain."
  </p>
}

view Suggestion(patio: Overview, visit: ExtraVisit) {
  live saved = visit.days_saved.with_noun("dry day", "dry days")

  <p class="suggestion">"One more visit, on {words.long_day(visit.day)}, would save {@saved}."</p>
  if patio.is_gardener {
    <button
      on.click={
        day = visit.day  // By the time it's saved, another may be suggested.
        await Server.calendar.set_visit(patio.id, day, true)
        toasts.show("A visit is entered for {words.long_day(day)}.", kind: :success)
      }
    >
      <Icon name={icons.calendar_plus}/>
      "Enter that visit"
    </button>
  }
}
