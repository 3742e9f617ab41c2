// The officer's records of how high past floods crested at each gauge.
import calls { Edit, Seen }
import unicode
import server/backend { Staff, Tx }
import ../share/units { Level, Metres }
import ./state { PastFlood, PlaceName, State }

// `level` is none where it's unknown.
pub data Crest { key gauge_id: Text, level: Level? }

// The server sends a crest for every gauge, from the top of the river down.
pub data Record { name: PlaceName, crests: List<Crest> }

pub data ListedFlood { key id: Text, record: Record }

const most_floods = 20

// A level that's further than this from its gauge's danger mark is a slip.
const furthest_from_mark: Metres = 10.00

fn Record.new(db: State, flood: PastFlood) -> Record {
  crests =
    db.gauges_in_order().map(((id, _)) => Crest { gauge_id: id, level: flood.levels.get(id) })
  Record { name: flood.name, crests }
}

export query list(_: Staff, db: State) -> List<ListedFlood> {
  db.floods.all().map(row => ListedFlood { id: row.key(), record: Record(db, row.value()) })
}

// Returns the new flood's id.
export mutation add(_: Staff, edit db: State, edit tx: Tx, record: Record) -> Text {
  if db.floods.size() >= most_floods {
    fail calls.invalid("There are already {most_floods} past floods. Remove one first.")
  }

  id = tx.new_id()
  db.floods.insert(id, checked(db, id, record))
  id
}

export mutation update(_: Staff, edit db: State, id: Text, change: Edit<Record>) -> Record {
  saved = db.floods.get(id) else fail calls.not_found("That flood is no longer on the list.")
  flood = checked(db, id, change.over(Record(db, saved)))
  db.floods.put(id, flood)
  Record(db, flood)
}

export mutation remove(_: Staff, edit db: State, id: Text, seen: Seen<Record>) {
  saved = db.floods.get(id) else return
  seen.check_unchanged(Record(db, saved))
  db.floods.remove(id)
}

// Returns what to save as the flood `id`, or refuses the record.
fn checked(db: State, id: Str, record: Record) -> PastFlood {
  check_name_is_free(db, id, record.name)
  saved = db.floods.get(id)
  var levels = Map<Text, Level>()
  for i, crest in record.crests {
    level = crest.level else continue
    gauge = db.gauge(crest.gauge_id)
    gap = (level - gauge.danger_mark).abs()

    // The mark may have been changed since a level was saved, which mustn't block other edits.
    is_kept = saved is some(flood) and flood.levels.get(crest.gauge_id) == level
    if gap > furthest_from_mark and not is_kept {
      fail calls.invalid(
        "That's {gap} m from {gauge.name}'s danger mark of {gauge.danger_mark} m.",
        field: "crests[{i}].level",
      )
    }

    levels[crest.gauge_id] = level
  }

  PastFlood { name: record.name, levels }
}

fn check_name_is_free(db: State, id: Str, name: Str) {
  for row in db.floods.all() {
    if row.key() != id and unicode.name_key(row.value().name) == unicode.name_key(name) {
      fail calls.invalid("There's already a flood called {name}.", field: "name")
    }
  }
}
