// The panel beside her round, which says what's being saved for the helper.
import icons { Icon }
import ../../src/patios { Overview }
import ../../src/plans { Today }
import ./pot_parts { PotLine }
import ./words

pub view ForHelper(patio: Overview, today: Today) {
  live list = today.plan.for_helper

  // On other days, a pot that needs watering early is a warning that it will have to wait.
  live early = if today.plan.is_visit_day { "Water early" } else { "Before any visit" }

  <section class="card stack for-helper">
    <h2><Icon name={icons.hand_helping}/>"For the helper"</h2>
    <NextVisitLine patio={patio} today={today}/>
    if @list.dry.is_empty() and @list.early.is_empty() {
      <p class="muted">"No pot is kept waiting."</p>
    }
    <ul class="list">
      for pot in @list.dry {
        reason = if pot.details.is_out_of_reach { "Out of reach" } else { "Over today's limit" }
        <PotLine patio_id={patio.id} pot={pot} remark="{words.moisture(pot.days_left)} · {reason}"/>
      }
      for pot in @list.early {
        <PotLine patio_id={patio.id} pot={pot} remark="{words.moisture(pot.days_left)} · {@early}"/>
      }
    </ul>
    if not patio.has_helpers {
      <a class="button" href="/patios/{patio.id}/settings">
        <Icon name={icons.user_plus}/>
        "Add a helper"
      </a>
    }
  </section>
}

view NextVisitLine(patio: Overview, today: Today) {
  <p class="next-visit">
    if today.plan.is_visit_day {
      "There's a visit today."
    } else if today.next_visit is some(visit) {
      "The next visit is {words.on_day(visit, patio.today)}."
    } else {
      "No visit is entered. "
      if patio.is_gardener { <a href="/patios/{patio.id}/calendar">"Enter one"</a> }
    }
  </p>
}
