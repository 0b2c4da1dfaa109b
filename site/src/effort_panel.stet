// How today's round measures up to her limit, and the buttons that change the limit for today.
import icons { Icon }
import ../../share/limits { max_limit }
import ../../src/outlook { DayPlan }
import ../../src/patios { Nudge, Overview }
import ../../src/plans { Today }
import ./words

type Press = nudge(Nudge) | preset(limit: Int)

pub view EffortPanel(patio: Overview, today: Today) {
  live limit = today.plan.limit

  // Each press waits its turn, so that several quick ones all count, in the order she made them.
  action send(press: Press) {
    queue if running

    match press {
      :nudge(direction) => await Server.patios.nudge_todays_limit(patio.id, direction)
      :preset(limit) => await Server.patios.set_todays_limit(patio.id, limit)
    }
  }

  <section class="card stack effort-panel" aria-label="Effort">
    <div class="limit">
      <p role="status">
        <small>"Today's limit"</small> <strong>{words.points(@limit)}</strong>
      </p>
      if patio.is_gardener {
        <button
          aria-label="Lower today's limit"
          disabled={@limit == 0}
          on.click={send(:nudge(:down))}
        >
          <Icon name={icons.minus}/>
        </button>
        <button
          aria-label="Raise today's limit"
          disabled={@limit == max_limit}
          on.click={send(:nudge(:up))}
        >
          <Icon name={icons.plus}/>
        </button>
      }
    </div>
    <Meter plan={today.plan}/>
    if patio.is_gardener {
      <div class="row">
        <Preset limit={0} current={@limit} on.press={send(value)}>"Rest day"</Preset>
        if today.usual_limit > 1 {
          half = today.usual_limit / 2
          <Preset limit={half} current={@limit} on.press={send(value)}>"Gentle: {half}"</Preset>
        }
        if today.usual_limit > 0 {
          <Preset limit={today.usual_limit} current={@limit} on.press={send(value)}>
            "Usual: {today.usual_limit}"
          </Preset>
        }
      </div>
    }
  </section>
}

view Preset(limit: Int, current: Int, on.press: Press, children: view()) {
  <button class="preset" aria-pressed={limit == current} on.click={on.press(:preset(limit))}>
    children()
  </button>
}

// Each block is one point.
view Meter(plan: DayPlan) {
  live planned = plan.round.sum(pot => pot.details.effort)
  live spare = max(0, plan.limit - plan.spent - @planned)

  <div class="meter" aria-hidden="true">
    for point in 0..plan.spent key point { <i class="done"></i> }
    for point in 0..@planned key point { <i class="planned"></i> }
    for point in 0..@spare key point { <i class="spare"></i> }
  </div>
  <ul class="legend">
    <li class="done">"{plan.spent} done"</li>
    <li class="planned">"{@planned} to go"</li>
    if plan.spent > plan.limit {
      <li class="over">"{plan.spent - plan.limit} over"</li>
    } else {
      <li class="spare">"{@spare} spare"</li>
    }
  </ul>
}
