// Who reads which gauge.
import calls
import server/backend { Staff, Tx }
import ./state { State }

// This takes one person and not the whole list, so that two officers can't undo each other's work.
export mutation assign(_: Staff, edit db: State, edit tx: Tx, gauge_id: Text, person_id: Text) {
  var gauge = db.gauge(gauge_id)
  member = tx.members.get(person_id) else fail calls.not_found("That person's account has gone.")
  if member.disabled {
    fail calls.invalid("That person's account has been disabled.")
  }

  if gauge.volunteers.has(person_id) { return }
  gauge.volunteers.push(person_id)
  db.gauges.put(gauge_id, gauge)
}

export mutation unassign(_: Staff, edit db: State, gauge_id: Text, person_id: Text) {
  take_off(edit db, gauge_id, person_id)
}

// For someone who has left, so that the officer sees that their gauges need somebody else.
pub fn take_off_every_gauge(edit db: State, person_id: Str) {
  for gauge_id in db.gauges.all().keys() { take_off(edit db, gauge_id, person_id) }
}

fn take_off(edit db: State, gauge_id: Str, person_id: Str) {
  _ = db.gauges.update(gauge_id, gauge => { gauge.volunteers.retain(id => id != person_id) })
}
