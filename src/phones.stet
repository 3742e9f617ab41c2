// The numbers that the officer rings. Clearing one removes it.
import calls { Edit }
import server/backend { Staff, Tx, User }
import server/private_rows { Private }
import ../share/phone { PhoneNumber }
import ./access
import ./state { Phone, State }

export query mine(user: User, db: State) -> PhoneNumber? { access.phone_of(db, user, user.id) }

export mutation set_mine(user: User, edit db: State, change: Edit<PhoneNumber?>) -> PhoneNumber? {
  set(edit db, user, user.id, change)
}

export mutation set_for(
  staff: Staff,
  edit db: State,
  edit tx: Tx,
  id: Text,
  change: Edit<PhoneNumber?>,
) -> PhoneNumber? {
  if tx.members.get(id) is none { fail calls.not_found("That person's account has gone.") }
  set(edit db, User.of_staff(staff), id, change)
}

fn set(edit db: State, user: User, person_id: Str, change: Edit<PhoneNumber?>) -> PhoneNumber? {
  typed = change.over(access.phone_of(db, user, person_id))
  match typed {
    some(number) => db.phones.put(person_id, Private(person_id, Phone { number }))
    none => db.phones.remove(person_id)
  }

  typed
}
