// Proves that a visitor or a volunteer reads nothing of anyone else's phone number, or of the
// officers' calls. Nothing calls this code. Each query that doesn't take `Staff` belongs in
// `Query`.
import calls { CallError }
import error
import server/backend { Now, User }
import server/private_rows { Private }
import ../share/phone { PhoneNumber }
import ./account
import ./board
import ./logbook
import ./notices
import ./phones
import ./state { CallNote, Phone, State }

pub type Query = river | time | of_gauge(id: Text) | notices | me | my_name | own_gauges | own_phone

type Reply =
  | river(board.River)
  | time(Moment)
  | logbook(logbook.Logbook)
  | notices(List<notices.Notice>)
  | me(account.Me?)
  | name(Text)
  | own_gauges(logbook.OwnGauges)
  | phone(PhoneNumber?)
  | signed_out
  | refused(CallError)
  | failed(error.Error)

fn reply_to(db: State, user: User?, now: Now, query: Query) -> Reply {
  match (query, user) {
    (:river, _) => :river(board.river(db, now))
    (:time, _) => :time(board.time(now))
    (:of_gauge(id), _) => :logbook(logbook.of_gauge(user, db, now, id))
    (:notices, _) => :notices(notices.current(db, now))
    (:me, _) => :me(account.me(user, db))
    (:my_name, some(member)) => :name(account.my_name(member, db))
    (:own_gauges, some(member)) => :own_gauges(logbook.own_gauges(member, db, now))
    (:own_phone, some(member)) => :phone(phones.mine(member, db))
    (_, none) => :signed_out
  }
}

fn outcome_of(db: State, user: User?, now: Now, query: Query) -> Reply {
  reply_to(db, user, now, query) catch failure {
    return match failure {
      CallError(refusal) => :refused(refusal)
      error.Error(other) => :failed(other)
    }
  }
}

pub fn another_number_changes_no_reply(
  edit db: State,
  user: User?,
  now: Now,
  query: Query,
  person_id: Text,
  number: PhoneNumber?,
) -> ProofOnly<Bool> fails nothing {
  claim result

  if user is some(asker) and asker.id == person_id { return proof_only(true) }

  before = outcome_of(db, user, now, query)
  match number {
    some(it) => db.phones.put(person_id, Private(person_id, Phone { number: it }))
    none => db.phones.remove(person_id)
  }

  proof_only(identical(before, outcome_of(db, user, now, query)))
}

pub fn a_call_note_changes_no_reply(
  edit db: State,
  user: User?,
  now: Now,
  query: Query,
  person_id: Text,
  note: CallNote?,
) -> ProofOnly<Bool> fails nothing {
  claim result

  before = outcome_of(db, user, now, query)
  match note {
    some(it) => db.call_notes.put(person_id, it)
    none => db.call_notes.remove(person_id)
  }

  proof_only(identical(before, outcome_of(db, user, now, query)))
}
