// How today's round measures up to her limit, and the buttons that change the limit for today.
import icons { Icon }
import ../../share/limits { max_limit }
import ../../src/outlook { DayPlan }
import ../../src/patios { Nudge, Overview }
import ../../src/plans { Today }
import ./words

pub view EffortPanel(patio: Overview, today: Today) {
  live limit = today.plan.limit

  // Each press waits its turn, so that several quick ones all count.
  action nudge(direction: Nudge) {
    queue if running

    await Server.patios.nudge_todays_limit(patio.id, direction)
  }

  <section class="card stack effort-panel" aria-label="Effort">
    <div class="limit">
      <p role="status">
        <small>"Today's limit"</small> <strong>{words.points(@limit)}</strong>
      </p>
      if patio.is_gardener {
        <button aria-label="Lower today's limit" disabled={@limit == 0} on.click={nudge(:down)}>
          <Icon name={icons.minus}/>
        </button>
        <button
          aria-label="Raise today's limit"
          disabled={@limit == max_limit}
          on.click={nudge(:up)}
        >
          <Icon name={icons.plus}/>
        </button>
      }
    </div>
    <Meter plan={today.plan}/>
    if patio.is_gardener {
      <div class="row">
        <Preset patio_id={patio.id} limit={0} current={@limit}>"Rest day"</Preset>
        if today.usual_limit > 1 {
          half = today.usual_limit / 2
          <Preset patio_id={patio.id} limit={half} current={@limit}>"Gentle: {half}"</Preset>
        }
        if today.usual_limit > 0 {
          <Preset patio_id={patio.id} limit={today.usual_limit} current={@limit}>
            "Usual: {today.usual_limit}"
          </Preset>
        }
      </div>
    }
  </section>
}

view Preset(patio_id: Text, limit: Int, current: Int, children: view()) {
  <button
    class="preset"
    aria-pressed={limit == current}
    on.click={await Server.patios.set_todays_limit(patio_id, limit)}
  >
    children()
  </button>
}

// Each block is one point.
view Meter(plan: DayPlan) {
  live planned = plan.round.sum(pot => pot.details.effort)
  live spare = max(0, plan.limit - plan.spent - @planned)

  <div class="meter" aria-hidden="true">
    for point in 0..plan.spent key point { <i class="done"></i> }
    for point in 0..@planned key point { <i class="planned"></i> }
    for point in 0..@spare key point { <i class="spare"></i> }
  </div>
  <ul class="legend">
    <li class="done">"{plan.spent} done"</li>
    <li class="planned">"{@planned} to go"</li>
    if plan.spent > plan.limit {
      <li class="over">"{plan.spent - plan.limit} over"</li>
    } else {
      <li class="spare">"{@spare} spare"</li>
    }
  </ul>
}
