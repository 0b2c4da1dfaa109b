// Where an invitation's link leads. Its code follows the #, which keeps it out of access logs.
import router
import ../../src/helpers
import ./layout { UserLayout }
import ./pot_drawing { Drawing }

view Join(patio_id: Text) at "/join/{patio_id}" in UserLayout {
  live code = router.fragment()
  live answer = Server.helpers.link_status(patio_id, @code)

  <title>"An invitation"</title>

  status = @answer else return

  match status {
    :open(gardener) => {
      <Drawing plant={:trailing}/>
      <h1>"{gardener} would like your help"</h1>
      <p>
        "You'll see which pots need you on each visit, and tick them off as you water. {gardener} stays in charge of the rest."
      </p>
      <button
        class="primary"
        on.click={
          await Server.helpers.accept(patio_id, @code)
          router.push("/patios/{patio_id}/helper")
        }
      >
        "Help {gardener}"
      </button>
    }
    :already_there => {
      <h1>"You already look after this patio"</h1>
      <a href="/patios/{patio_id}">"Open it"</a>
    }
    :spent => {
      <h1>"This link no longer works"</h1>
      <p>"It has been used, withdrawn or left for over a week. Ask the gardener for a new one."</p>
    }
  }
}
