// These tests break each rule in `State.rules` on purpose. The mutations never do, so nothing else
// would notice if a rule were weakened or removed.

const now = Moment.from_seconds(1_800_000_000)

fn gauge_at(downstream: Duration) -> Gauge {
  Gauge { name: "Chilmari", district: "Kurigram", danger_mark: 23.25, fresh_hours: 6, downstream }
}

fn reading_by(reporter_id: Str) -> Reading { Reading { level: 23.00, reporter_id } }

fn notice_by(author_id: Str) -> Notice {
  Notice {
    kind: :warning,
    text: "Move to the shelter.",
    author_id,
    published_at: now,
    ends_at: now + 6h,
  }
}

// Amina and Babul read the upper gauge, and Amina has reported it an hour ago.
fn sample_state() -> State {
  var sample = State {}
  sample.gauges.insert("upper", Gauge { ..gauge_at(0h), volunteers: ["amina", "babul"] })
  sample.gauges.insert("lower", gauge_at(8h))
  sample.gauges.insert("flooded", gauge_at(22h))
  sample.floods.insert("past", flood_at("flooded"))
  sample.readings.insert(("upper", now - 1h), reading_by("amina"))
  sample.notices.insert("up", notice_by("officer"))
  sample
}

// Returns whether the rules let `user_id` make this edit. Only "officer" is an officer.
fn is_allowed(user_id: Str, make_edit: fn(edit State)) -> Bool {
  role: Role = if user_id == "officer" { :officer } else { :volunteer }
  before = sample_state()
  var after = copy before, tx = saved_state.fake_tx(user_id, now, role.rank())
  make_edit(edit after)
  saved_state.run_rules(before, after, edit tx)
  tx.broken_rule is none
}

test "only an officer can set someone else's name" {
  expect is_allowed(each("amina", "officer"), db => db.names.put("amina", "Amina"))
  expect not is_allowed("babul", db => db.names.put("amina", "Amina"))
}

test "only an officer changes the gauges" {
  user = each("officer", "amina", "")
  is_officer = user == "officer"
  expect is_allowed(user, db => db.gauges.put(each("upper", "new"), gauge_at(2h))) == is_officer
  expect is_allowed(user, db => db.gauges.remove("lower")) == is_officer
}

fn flood_at(gauge_id: Text) -> PastFlood {
  PastFlood { name: "2019", levels: Map.of([gauge_id], id => (id, Level(24.70))) }
}

test "only an officer changes the past floods" {
  user = each("officer", "amina", "")
  is_officer = user == "officer"
  expect is_allowed(user, db => db.floods.put(each("past", "new"), flood_at("upper"))) == is_officer
  expect is_allowed(user, db => db.floods.remove("past")) == is_officer
}

test "a past flood's gauges are on the list" {
  expect not is_allowed("officer", db => db.floods.put("new", flood_at("gone")))
  expect not is_allowed("officer", db => db.gauges.remove("flooded"))
}

test "volunteers report only their own gauges" {
  expect is_allowed("amina", db => db.readings.put(("upper", now), reading_by("amina")))
  expect is_allowed("officer", db => db.readings.put(("lower", now), reading_by("officer")))
  expect not is_allowed("amina", db => db.readings.put(("lower", now), reading_by("amina")))
}

test "a reading is in its reporter's name, and is never altered" {
  expect not is_allowed(
    each("babul", "officer"),
    db => db.readings.put(("upper", now), reading_by("amina")),
  )
  altered = Reading { ..reading_by("amina"), level: 22.00 }
  expect not is_allowed(
    each("amina", "officer"),
    db => db.readings.put(("upper", now - 1h), altered),
  )
}

test "only its reporter or an officer withdraws a reading" {
  user = each("amina", "babul", "officer")
  expect is_allowed(user, db => db.readings.remove(("upper", now - 1h))) == (user != "babul")
}

test "no reading is dated in the future" {
  expect not is_allowed(
    "amina",
    db => db.readings.put(("upper", now + each(1ms, 1m)), reading_by("amina")),
  )
}

test "a reading is dated to the minute, and is up to a week old" {
  (age, is_fine) = each((168h, true), (168h + 1m, false), (90s, false))
  expect is_allowed("amina", db => db.readings.put(("upper", now - age), reading_by("amina")))
    == is_fine
}

test "a reading's gauge is on the list" {
  expect not is_allowed("officer", db => db.readings.put(("gone", now), reading_by("officer")))
  expect not is_allowed("officer", db => db.gauges.remove("upper"))
}

test "only its owner or an officer changes a phone number" {
  user = each("amina", "babul", "officer")
  phone = Private("amina", Phone { number: "01712 000001" })
  expect is_allowed(user, db => db.phones.put("amina", phone)) == (user != "babul")
}

test "a phone number is saved under its owner" {
  phone = Private("babul", Phone { number: "01712 000001" })
  expect not is_allowed(each("amina", "officer"), db => db.phones.put("amina", phone))
}

test "only an officer notes a call" {
  user = each("amina", "officer")
  note = CallNote { outcome: :will_read, at: now, officer_id: user }
  expect is_allowed(user, db => db.call_notes.put("amina", note)) == (user == "officer")
}

test "only an officer publishes or takes down a notice" {
  user = each("amina", "officer", "")
  is_officer = user == "officer"
  expect is_allowed(user, db => db.notices.put("new", notice_by(user))) == is_officer
  expect is_allowed(user, db => db.notices.put("up", Notice {
    ..notice_by("officer"),
    ends_at: now,
  })) == is_officer

  expect is_allowed(user, db => db.notices.remove("up")) == is_officer
}

test "a notice is in its author's name, ends within 72 hours, and can only be ended sooner" {
  usual = notice_by("officer")
  expect is_allowed("officer", db => db.notices.put("new", Notice { ..usual, ends_at: now + 72h }))
  for added in [notice_by("amina"), Notice { ..usual, ends_at: now + 72h + 1ms }] {
    expect not is_allowed("officer", db => db.notices.put("new", added))
  }

  for edited in [
    Notice { ..usual, ends_at: now + 7h },
    Notice { ..usual, text: "All clear.", ends_at: now + 1h },
  ] {
    expect not is_allowed("officer", db => db.notices.put("up", edited))
  }
}
