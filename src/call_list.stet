// The officer's list of volunteers to phone.
import server/backend { Now, Staff, User }
import ../share/phone { PhoneNumber }
import ./access
import ./account
import ./board { River, Station }
import ./state { State }
import ./urgency { Urgency }

pub data Contact { key id: Text, name: Text, phone: PhoneNumber? }

// A gauge that nobody reads is listed too, with no contacts.
pub data Call { key id: Text, urgency: Urgency, station: Station, contacts: List<Contact> }

pub data CallList { as_of: Moment, calls: List<Call> }

export query ranked(staff: Staff, db: State, now: Now) -> CallList {
  River { as_of, stations } = board.river_at(db, now)
  officer = User.of_staff(staff)
  calls = urgency.rank(stations, as_of).map(need => {
    station = stations[need.index]
    contacts = db.gauge(station.id).volunteers.map(id => contact(db, officer, id))
    Call { id: station.id, urgency: need.urgency, station, contacts }
  })

  CallList { as_of, calls }
}

fn contact(db: State, officer: User, id: Str) -> Contact {
  Contact { id, name: account.name_of(db, id), phone: access.phone_of(db, officer, id) }
}
