// These tests break each rule in `State.rules` on purpose. The mutations never do, so nothing else
// would notice if a rule were weakened or removed.

const now = Moment.from_seconds(1_800_000_000)

fn gauge_at(downstream: Duration) -> Gauge {
  Gauge { name: "Chilmari", district: "Kurigram", danger_mark: 23.25, fresh_hours: 6, downstream }
}

fn sample_state() -> State {
  var sample = State {}
  sample.gauges.insert("upper", gauge_at(0h))
  sample.gauges.insert("lower", gauge_at(8h))
  sample
}

// Returns whether the rules let `user_id` make this edit. Only "officer" is an officer.
fn is_allowed(user_id: Str, make_edit: fn(edit State)) -> Bool {
  role: Role = if user_id == "officer" { :officer } else { :volunteer }
  before = sample_state()
  var after = copy before, tx = saved_state.fake_tx(user_id, now, role.rank())
  make_edit(edit after)
  saved_state.run_rules(before, after, edit tx)
  tx.broken_rule is none
}

test "only an officer can set someone else's name" {
  expect is_allowed(each("amina", "officer"), db => db.names.put("amina", "Amina"))
  expect not is_allowed("babul", db => db.names.put("amina", "Amina"))
}

test "only an officer changes the gauges" {
  user = each("officer", "amina", "")
  is_officer = user == "officer"
  expect is_allowed(user, db => db.gauges.put(each("upper", "new"), gauge_at(2h))) == is_officer
  expect is_allowed(user, db => db.gauges.remove("lower")) == is_officer
}
