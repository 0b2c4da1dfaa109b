// These tests break each rule in `State.rules` on purpose. The mutations never do, so nothing else
// would notice if a rule were weakened or removed.

fn patio_of(owner: Str, usual_limit: Int) -> Private<Patio> {
  Private(owner, Patio { zone: "UTC", usual_limit })
}

// Maya has a patio.
fn sample_state() -> State {
  var sample = State {}
  sample.patios.insert("maya", patio_of("maya", 8))
  sample
}

fn is_allowed(user_id: Str, make_edit: fn(edit State)) -> Bool {
  before = sample_state()
  var after = copy before, tx = saved_state.fake_tx(user_id, Moment.epoch())
  make_edit(edit after)
  saved_state.run_rules(before, after, edit tx)
  tx.broken_rule is none
}

test "nobody sets someone else's name" {
  expect is_allowed("maya", db => db.names.put("maya", "Maya"))
  expect not is_allowed("sam", db => db.names.put("maya", "Maya"))
}

test "only the gardener sets her limit, rain and visits" {
  expect is_allowed("maya", db => db.patios.put("maya", patio_of("maya", 20)))
  expect not is_allowed("sam", db => db.patios.put("maya", patio_of(each("maya", "sam"), 20)))
  expect not is_allowed("sam", db => db.patios.remove("maya"))
}
