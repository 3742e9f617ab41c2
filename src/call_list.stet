// The officer's list of volunteers to phone.
import calls
import server/backend { Now, Staff, User }
import ../share/phone { PhoneNumber }
import ./access
import ./account
import ./board { River, Station }
import ./state { CallNote, CallOutcome, State }

pub data LastCall { outcome: CallOutcome, at: Moment, officer: Text }
pub data Contact { key id: Text, name: Text, phone: PhoneNumber?, last_call: LastCall? }

// A gauge that nobody reads has no contacts.
pub data Call { station: Station, contacts: List<Contact> }

pub data Roster { as_of: Moment, calls: List<Call> }

// The call to make about each gauge, from the top of the river down. The page picks those that are
// needed, since any gauge may come to need one after the connection has been lost.
export query roster(staff: Staff, db: State, now: Now) -> Roster {
  // An officer is never refused, and is sent the board's own time and all of its stations.
  claim succeeds
  spec river = board.river_at(db, now)
  claim if succeeds {
    result.as_of == river.as_of and result.calls.map(call => call.station) == river.stations
  }

  // Each gauge comes with just its own volunteers, and each of those with their own name and
  // number.
  claim if succeeds {
    every call in result.calls {
      db.gauges.row(call.station.id) is some(gauge)
        and call.contacts.map(it => it.id) == gauge.volunteers
        and every it in call.contacts {
          it.name == (db.names.row(it.id) else "")
            and it.phone == access.phone_of(db, User.of_staff(staff), it.id)
        }
    }
  }

  River { as_of, stations } = board.river_at(db, now)
  officer = User.of_staff(staff)
  every_call = stations.map(station => {
    contacts = db.gauge(station.id).volunteers.map(id => contact(db, officer, id, as_of))
    Call { station, contacts }
  })

  Roster { as_of, calls: every_call }
}

fn contact(db: State, officer: User, id: Str, now: Moment) -> Contact {
  Contact {
    id,
    name: account.name_of(db, id),
    phone: access.phone_of(db, officer, id),
    last_call: last_call(db, id, now),
  }
}

const note_lasts = 6h

fn last_call(db: State, person_id: Str, now: Moment) -> LastCall? {
  CallNote { outcome, at, officer_id } = try db.call_notes.get(person_id)
  if now - at > note_lasts { return none }
  LastCall { outcome, at, officer: account.name_of(db, officer_id) }
}

// This tells the other officers who has been tried. The gauge keeps its place on the list, since
// only a reading ends its silence.
export mutation note_call(
  staff: Staff,
  edit db: State,
  now: Now,
  person_id: Text,
  outcome: CallOutcome,
) {
  if not db.names.has(person_id) { fail calls.not_found("That person's account has gone.") }
  db.call_notes.put(person_id, CallNote { outcome, at: now, officer_id: staff.id })
}
