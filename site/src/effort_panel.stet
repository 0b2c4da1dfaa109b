// How today's round measures up to her limit.
import ../../src/plans { Today }
import ./words

pub view EffortPanel(plan: Today) {
  live planned = plan.round.sum(pot => pot.details.effort)
  live spare = max(0, plan.limit - plan.spent - @planned)

  <section class="card stack effort-panel" aria-label="Effort">
    <div class="limit">
      <p role="status">
        <small>"Today's limit"</small> <strong>{words.points(plan.limit)}</strong>
      </p>
    </div>
    <div class="meter" aria-hidden="true">
      for point in 0..plan.spent key point { <i class="done"></i> }
      for point in 0..@planned key point { <i class="planned"></i> }
      for point in 0..@spare key point { <i class="spare"></i> }
    </div>
    <ul class="legend">
      <li class="done">"{plan.spent} done"</li>
      <li class="planned">"{@planned} to go"</li>
      if plan.spent > plan.limit {
        <li class="over">"{plan.spent - plan.limit} over"</li>
      } else {
        <li class="spare">"{@spare} spare"</li>
      }
    </ul>
  </section>
}
