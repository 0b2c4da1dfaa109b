// The screens on which the gardener adds a pot, and edits or removes one.
import calls
import editing { Draft }
import router
import widgets/dialog
import widgets/toasts
import ../../share/limits { max_effort }
import ../../src/garden { Plant, PotDetails }
import ../../src/patios
import ../../src/pots { PotToEdit }
import ./layout { Field, PatioLayout }
import ./pot_drawing { Drawing }
import ./words

view NewPot(patio_id: Text) at "/patios/{patio_id}/new-pot" in PatioLayout {
  live patio = await Server.patios.overview(patio_id)
  var draft = Draft<PotDetails>.blank()

  <title>"Add a pot"</title>
  <h1>"Add a pot"</h1>
  if not @patio.is_gardener {
    <p>"Only {@patio.gardener} can add a pot."</p>
    return
  }
  <form
    class="card pot-form"
    edits={edit @draft}
    key={patio_id}
    on.submit={
      _ = await Server.pots.add(patio_id, form)
      toasts.show("The pot is added.", kind: :success)
      form.reset()
      router.push("/patios/{patio_id}/pots")
    }
  >
    <PotFields pot={edit @draft}/>
    <Field
      label="Last watered"
      hint="Leave this blank if it needs water now."
      name="last_watered"
      type="date"
      max="{@patio.today}"
    />
    <footer>
      <button type="button" on.click={router.push("/patios/{patio_id}/pots")}>"Cancel"</button>
      <button class="primary">"Add this pot"</button>
    </footer>
  </form>
}

view EditPot(
  patio_id: Text,
  pot_id: Text,
) at "/patios/{patio_id}/pots/{pot_id}/edit" in PatioLayout {
  live patio = await Server.patios.overview(patio_id)
  live pot = await Server.pots.one(patio_id, pot_id)
  var draft = Draft.of(@pot.details)

  <title>"Edit {@pot.details.name}"</title>
  <h1>"Edit {@pot.details.name}"</h1>
  if not @patio.is_gardener {
    <p>"Only {@patio.gardener} can change a pot."</p>
    return
  }
  <form
    class="card pot-form"
    edits={edit @draft}
    key={pot_id}
    on.submit={
      await Server.pots.update(patio_id, pot_id, form)
      router.push("/patios/{patio_id}/pots/{pot_id}")
    }
  >
    <PotFields pot={edit @draft}/>
    <footer>
      <RemoveButton patio_id={patio_id} pot={@pot}/>
      <button type="button" on.click={router.push("/patios/{patio_id}/pots/{pot_id}")}>
        "Cancel"
      </button>
      <button class="primary">"Save"</button>
    </footer>
  </form>
}

view RemoveButton(patio_id: Text, pot: PotToEdit) {
  live decision = calls.deciding_on(pot)

  fn remove() {
    if await dialog.confirm("Remove {pot.details.name}?", accept: "Remove", is_destructive: true) {
      await Server.pots.remove(patio_id, @decision.seen)
      router.push("/patios/{patio_id}/pots")
    }
  }

  <button type="button" class="ghost remove" on.click={await remove()}>"Remove this pot"</button>
}

view PotFields(edit pot: Draft<PotDetails>) {
  <div class="columns">
    <Field label="Name" value={edit @pot.name} required autocomplete="off"/>
    <Field label="Where it stands" hint="Such as “by the back door”." value={edit @pot.place}/>
  </div>
  <fieldset class="choices">
    <legend>"What grows in it"</legend>
    for plant in Plant.all {
      <label>
        <input type="radio" value={plant} checked={edit @pot.plant}/>
        <Drawing plant={plant}/>
        {words.plant_name(plant)}
      </label>
    }
  </fieldset>
  <Field
    label="Days it stays moist"
    hint="From a good watering until it needs the next."
    type="number"
    value={edit @pot.moist_days}
    required
  />
  <fieldset class="choices">
    <legend>"Effort of watering it, in points"</legend>
    for effort in 1..=max_effort {
      <label>
        <input type="radio" value="{effort}" checked={edit @pot.effort}/>
        "{effort} {words.effort_name(effort)}"
      </label>
    }
  </fieldset>
  <div class="columns">
    <Switch label="Sheltered" hint="Rain doesn't reach it." checked={edit @pot.is_sheltered}/>
    <Switch
      label="Out of reach"
      hint="It's never on your round, and goes to your helper."
      checked={edit @pot.is_out_of_reach}
    />
  </div>
  <Field label="Note" hint="For whoever waters it, such as “half a can”." value={edit @pot.note}/>
}

view Switch(label: Str, hint: Str, ...input) {
  <label class="switch-tile">
    <input type="checkbox" role="switch" aria-label={label} aria-description={hint} .../>
    <span><strong>{label}</strong> <small class="muted">{hint}</small></span>
  </label>
}
