// The gardener's daily round.
import ./moisture { PotState }

// Returns the dry pots that she has still to water today. `spent` is the effort of those that she
// has already watered.
pub fn build(pots: [PotState], limit: Int, spent: Size) -> List<PotState> {
  // She's never asked for more than her limit, or for a pot that she can't reach.
  claim result.is_empty() or spent + result.sum(pot => pot.details.effort) <= limit
  claim every pot in result { not pot.details.is_out_of_reach }

  // The round has only her own dry pots, each once, driest first.
  claim every pot in result { pots.has(pot) and pot.days_left <= 0 }
  claim if pots.all_distinct(pot => pot.id) { result.all_distinct(pot => pot.id) }
  claim every i in 1..result.size { may_come_before(result[i - 1], result[i]) }

  // A dry pot within reach is left off only if it doesn't fit after those that are at least as dry.
  claim every pot in pots {
    if pot.days_left <= 0 and not pot.details.is_out_of_reach and not result.has(pot) {
      spent + effort_as_dry_as(result, pot) + pot.details.effort > limit
    }
  }

  // A wilting pot never loses its place to one that isn't wilting.
  claim every pot in pots {
    if pot.is_wilting
        and pot.days_left <= 0
        and not pot.details.is_out_of_reach
        and not result.has(pot) {
      spent
          + result.sum(it => if it.is_wilting { it.details.effort } else { 0 })
          + pot.details.effort
        > limit
    }
  }

  fit(pots.filter(pot => pot.is_dry() and not pot.details.is_out_of_reach), limit, spent)
}

// Takes each of `wanted` that fits in what's left of her limit, driest first.
pub fn fit(wanted: [PotState], limit: Int, spent: Size) -> List<PotState> {
  claim result.is_empty() or spent + result.sum(pot => pot.details.effort) <= limit
  claim every pot in result { wanted.has(pot) }
  claim if wanted.all_distinct(pot => pot.id) { result.all_distinct(pot => pot.id) }
  claim every i in 1..result.size { may_come_before(result[i - 1], result[i]) }

  claim every pot in wanted {
    result.has(pot) or spent + effort_as_dry_as(result, pot) + pot.details.effort > limit
  }

  candidates = driest_first(wanted)
  proof permutation_distinct(candidates, wanted, pot => pot.id)
  var round = List<PotState>(), effort: Int = spent
  for at, pot in candidates {
    // Each pot that's passed over didn't fit at the time, when the round had none less dry.
    invariant effort == spent + round.sum(it => it.details.effort)
    invariant every chosen in round { candidates[..at].has(chosen) }
    invariant if candidates.all_distinct(it => it.id) { round.all_distinct(it => it.id) }
    invariant every passed in candidates[..at] {
      round.has(passed) or spent + effort_as_dry_as(round, passed) + passed.details.effort > limit
    }

    prove every chosen in round { is_as_dry_as(chosen, pot) }
    if effort + pot.details.effort <= limit {
      round.push(pot)
      effort += pot.details.effort
    }
  }

  round
}

// A wilting pot is drier than any that isn't.
spec fn is_as_dry_as(pot: PotState, other: PotState) -> Bool {
  if pot.is_wilting == other.is_wilting { pot.days_left <= other.days_left } else { pot.is_wilting }
}

spec fn may_come_before(pot: PotState, other: PotState) -> Bool {
  is_as_dry_as(pot, other)
    and (not is_as_dry_as(other, pot) or pot.details.moist_days <= other.details.moist_days)
}

spec fn effort_as_dry_as(round: [PotState], pot: PotState) -> Int {
  round.sum(other => if is_as_dry_as(other, pot) { other.details.effort } else { 0 })
}

// Wilting pots come first. Of two that dried on the same day, the one that holds less water is the
// drier.
pub fn driest_first(pots: [PotState]) -> List<PotState> {
  pots.sorted_by(pot => (not pot.is_wilting, pot.days_left, pot.details.moist_days))
}
