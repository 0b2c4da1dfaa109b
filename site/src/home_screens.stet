// Where people land after signing in: the patios that they look after, and setting up their own.
import icons { Icon }
import locale
import router
import ../../src/patios { Overview }
import ./layout { Field, UserLayout }
import ./pot_drawing { Drawing }

// Most people look after just one patio, so they're taken straight to it.
view Home() at "/" in UserLayout {
  live patios = await Server.patios.mine()

  task open_only_patio {
    restart on @patios

    if @patios is [patio] { router.replace(start_of(patio)) }
  }

  if @patios.size != 1 { <PatioList patios={@patios}/> }
}

view Patios() at "/patios" in UserLayout {
  live patios = await Server.patios.mine()

  <PatioList patios={@patios}/>
}

// Each person starts at their own list.
fn start_of(patio: Overview) -> Href {
  if patio.is_gardener { "/patios/{patio.id}" } else { "/patios/{patio.id}/helper" }
}

view PatioList(patios: List<Overview>) {
  <title>"Your patios"</title>
  <h1>
    if patios.is_empty() { "Welcome" } else { "Your patios" }
  </h1>
  for patio in patios {
    <a class="card row patio-link" href={start_of(patio)}>
      <Drawing plant={if patio.is_gardener { :flowers } else { :herb }}/>
      <div>
        <strong>"{patio.gardener}'s patio"</strong>
        <span class="badge">
          if patio.is_gardener { "You garden here" } else { "You help here" }
        </span>
      </div>
      <Icon name={icons.chevron_right} class="end"/>
    </a>
  }
  if not patios.any(patio => patio.is_gardener) { <SetUpForm/> }
  <p class="muted">"Here to help someone? Open the invitation link that they send you."</p>
}

view SetUpForm() {
  <form
    class="card"
    on.submit={
      id = await Server.patios.set_up(locale.zone_name() else "UTC", form)
      router.push("/patios/{id}")
    }
  >
    <h2>"Set up your own patio"</h2>
    <p>
      "Each pot takes from 1 point of effort, for a quick splash, to 5 for a heavy can and a long stretch. You choose how many points a day are right for you."
    </p>
    <Field
      label="Your usual daily limit"
      hint="In points. You can change it at any time, or just for one day."
      name="usual_limit"
      type="number"
      value="8"
      required
    />
    <button class="primary">"Set up my patio"</button>
  </form>
}
