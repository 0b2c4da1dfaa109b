// A proof that no query about a patio tells a stranger anything. Nothing calls this code.
import server/backend { Now, User }
import ./calendar
import ./helpers
import ./patios
import ./plans
import ./pots
import ./state { State }
import ./watering

// Every query that's about one patio, apart from `helpers.link_status`. Add a case for a new one.
pub type Query =
  | marks
  | team
  | overview
  | settings
  | todays_plan
  | days_ahead
  | warning
  | pot_list
  | pot_status(pot_id: Text)
  | pot_to_edit(pot_id: Text)
  | diary

fn ask(query: Query, user: User, db: State, now: Now, patio_id: Text) {
  match query {
    :marks => _ = calendar.marks(user, db, now, patio_id)
    :team => _ = helpers.team(user, db, now, patio_id)
    :overview => _ = patios.overview(user, db, now, patio_id)
    :settings => _ = patios.settings(user, db, patio_id)
    :todays_plan => _ = plans.today(user, db, now, patio_id)
    :days_ahead => _ = plans.ahead(user, db, now, patio_id)
    :warning => _ = plans.warning(user, db, now, patio_id)
    :pot_list => _ = pots.list(user, db, now, patio_id)
    :pot_status(pot_id) => _ = pots.status(user, db, now, patio_id, pot_id)
    :pot_to_edit(pot_id) => _ = pots.one(user, db, patio_id, pot_id)
    :diary => _ = watering.recent(user, db, now, patio_id)
  }
}

type Outcome<E> = answered | refused(E)

fn outcome_of<E>(call: fn() fails E) -> Outcome<E> {
  call() catch refusal { return :refused(refusal) }
  :answered
}

// Anyone but the gardener and her present helpers is refused just as if nothing had ever been
// saved.
pub fn stranger_learns_nothing(
  query: Query,
  user: User,
  db: State,
  now: Now,
  patio_id: Text,
) -> ProofOnly<Bool> fails nothing {
  claim result

  if user.id == patio_id or db.helpers.has((patio_id, user.id)) { return proof_only(true) }
  outcome = outcome_of(() => ask(query, user, db, now, patio_id))
  if_empty = outcome_of(() => ask(query, user, State {}, now, patio_id))
  proof_only(outcome is :refused(_) and identical(outcome, if_empty))
}
