// Who may do what. Queries and mutations ask these functions, and don't test the user themselves.
// One that's only for officers takes a `Staff` instead.
import calls
import server/backend { User }
import server/private_rows
import ../share/phone { PhoneNumber }
import ./roles { Role }
import ./state { Gauge, Reading, State }

pub fn is_officer(user: User) -> Bool { user.role >= Role.officer.rank() }

pub fn reads(user: User, gauge: Gauge) -> Bool { gauge.volunteers.has(user.id) }

// An officer may report any gauge, since they take readings over the phone.
pub fn may_report(user: User, gauge: Gauge) -> Bool { is_officer(user) or reads(user, gauge) }

pub fn may_withdraw(user: User, gauge: Gauge, reading: Reading) -> Bool {
  is_officer(user) or (may_report(user, gauge) and reading.reporter_id == user.id)
}

pub fn gauge_to_report(db: State, user: User, id: Str) -> Gauge {
  // The rules would all hold if every reading were refused, so this says just when one is let in.
  claim succeeds
    == (db.gauges.row(id) is some(saved)
      and (saved.volunteers.has(user.id) or user.role >= Role.officer.rank()))

  gauge = db.gauge(id)
  if not may_report(user, gauge) {
    fail calls.forbidden("That isn't one of your gauges. Ask the duty officer.")
  }

  gauge
}

// Returns none if it has been withdrawn already.
pub fn reading_to_withdraw(db: State, user: User, gauge_id: Str, at: Moment) -> Reading? {
  gauge = gauge_to_report(db, user, gauge_id)
  reading = try db.readings.get((gauge_id, at))
  if not may_withdraw(user, gauge, reading) {
    fail calls.forbidden("Someone else reported that. Ask the duty officer to withdraw it.")
  }

  reading
}

// This is the only code that can look inside a saved phone number, as main.stet claims.
pub fn phone_of(db: State, user: User, person_id: Str) -> PhoneNumber? {
  claim if result is not none { person_id == user.id or user.role >= Role.officer.rank() }
  claim if person_id == user.id or user.role >= Role.officer.rank() {
    (result is not none) == (db.phones.row(person_id) is some(saved) and saved.owner == person_id)
  }

  if person_id != user.id and not is_officer(user) { return none }
  stored = try db.phones.get(person_id)
  stored.read(private_rows.read_as(person_id))?.number
}
