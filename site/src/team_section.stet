// The part of the settings that says who helps, and invites someone new.
import avatar { Avatar }
import browser
import icons { Icon }
import locale
import router
import widgets/dialog
import widgets/toasts
import ../../src/helpers { Link, Person, Team }
import ../../src/patios { Overview }

pub view TeamSection(patio: Overview, team: Team) {
  <section class="card stack">
    <h2>"Helpers"</h2>
    <p class="muted">
      "A helper sees the whole plan and ticks off watering. Only the gardener changes anything else."
    </p>
    if team.helpers.is_empty() { <p class="empty">"Nobody helps here yet."</p> }
    <ul class="list helpers">
      for person in team.helpers { <HelperRow patio={patio} person={person}/> }
    </ul>
    if not patio.is_gardener {
      <LeaveButton patio={patio}/>
    } else if team.invitation is some(invitation) {
      <InvitationLink patio_id={patio.id} invitation={invitation}/>
    } else {
      <div class="row">
        <button on.click={await Server.helpers.invite(patio.id)}>
          <Icon name={icons.user_plus}/>
          "Invite a helper"
        </button>
      </div>
    }
  </section>
}

view HelperRow(patio: Overview, person: Person) {
  fn remove() {
    detail = "They'll no longer see your patio, and any invitation link will stop working."
    if await dialog.confirm(
      "Remove {person.name}?",
      detail: detail,
      accept: "Remove",
      is_destructive: true,
    ) {
      await Server.helpers.remove(patio.id, person.id)
    }
  }

  <li>
    <Avatar name={person.name}/>
    <div>{person.name}</div>
    if patio.is_gardener {
      <button aria-label="Remove {person.name}" on.click={await remove()}>"Remove"</button>
    }
  </li>
}

view LeaveButton(patio: Overview) {
  fn leave() {
    detail = "You'd need a new invitation to come back."
    if await dialog.confirm(
      "Stop helping {patio.gardener}?",
      detail: detail,
      accept: "Leave",
      is_destructive: true,
    ) {
      await Server.helpers.leave(patio.id)
      router.push("/patios")
    }
  }

  <div class="row"><button on.click={await leave()}>"Leave this patio"</button></div>
}

view InvitationLink(patio_id: Text, invitation: Link) {
  var origin = ""
  live link = "{@origin}/join/{patio_id}#{invitation.code}"

  // The server draws this screen too, and only the browser knows its own address.
  task read_origin { @origin = window.origin }

  fn copy_link() {
    if await Clipboard.write(@link) {
      toasts.show("The link is copied.", kind: :success)
    } else {
      toasts.show("The link couldn't be copied. Select it, and copy it yourself.", kind: :error)
    }
  }

  <label>"Send this link to your helper" <input readonly value={@link}/></label>
  <small class="muted">"It works once, until {locale.date_time(invitation.expires)}."</small>
  <div class="row">
    <button on.click={await copy_link()}><Icon name={icons.link}/>"Copy link"</button>
    <button class="ghost" on.click={await Server.helpers.withdraw_invitation(patio_id)}>
      "Withdraw it"
    </button>
  </div>
}
