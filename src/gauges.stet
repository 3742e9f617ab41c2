// The officer's list of gauges: their order, their danger marks and the travel times between them.
import calls { Edit, Seen }
import unicode
import server/backend { Staff, Tx }
import ../share/units { FreshHours, Hours, Level, TravelHours, hours_text, in_hours, travel_time }
import ./state { Gauge, PlaceName, State }

pub data Details {
  name: PlaceName,
  district: PlaceName,
  danger_mark: Level,
  fresh_hours: FreshHours,
}

pub type Side = below | above

// Where a gauge is, as in "8 hours below Chilmari". `neighbor` is a gauge's id.
pub data Placement { hours: TravelHours, side: Side, neighbor: Text }

// The river between a gauge and the one above it.
pub data Stretch { from_id: Text, from_name: Text, hours: Hours }

pub data ListedGauge { key id: Text, details: Details, stretch: Stretch?, volunteers: List<Text> }

fn Details.new(gauge: Gauge) -> Details {
  Gauge { name, district, danger_mark, fresh_hours, .. } = gauge
  Details { name, district, danger_mark, fresh_hours }
}

fn Details.at(self, downstream: Duration) -> Gauge {
  Details { name, district, danger_mark, fresh_hours } = self
  Gauge { name, district, danger_mark, fresh_hours, downstream }
}

// The gauges, from the top of the river down.
export query list(_: Staff, db: State) -> List<ListedGauge> {
  db.gauges_in_order().map(((id, gauge)) => ListedGauge {
    id,
    details: Details(gauge),
    stretch: stretch_above(db, gauge),
    volunteers: gauge.volunteers,
  })
}

fn stretch_above(db: State, gauge: Gauge) -> Stretch? {
  (from_id, upper) =
    try db.gauges_in_order().last_where(((_, other)) => other.downstream < gauge.downstream)
  Stretch { from_id, from_name: upper.name, hours: in_hours(gauge.downstream - upper.downstream) }
}

// Only the first gauge has no `place`. Returns the new gauge's id.
export mutation add(
  _: Staff,
  edit db: State,
  edit tx: Tx,
  details: Details,
  place: Placement?,
) -> Text {
  claim if succeeds {
    old db.gauges.row(result) is none and db.gauges.differs_only_at(old db.gauges, result)
  }

  claim if succeeds and place is some(asked) { is_placed(db, result, asked) }

  id = tx.new_id()
  check_name_is_free(db, id, details.name)
  downstream = match place {
    some(placement) => locate(db, id, placement)
    none if db.gauges.size() == 0 => 0h
    none => fail calls.invalid("Another gauge has been listed, so say where this one is.")
  }

  db.gauges.insert(id, details.at(downstream))
  id
}

export mutation update(_: Staff, edit db: State, id: Text, change: Edit<Details>) -> Details {
  claim if succeeds {
    db.gauges.differs_only_at(old db.gauges, id)
      and old db.gauges.row(id) is some(was)
      and db.gauges.row(id) is some(edited)
      and edited.downstream == was.downstream
      and edited.volunteers == was.volunteers
  }

  saved = db.gauge(id)
  details = change.over(Details(saved))
  check_name_is_free(db, id, details.name)
  db.gauges.put(id, Gauge { ..details.at(saved.downstream), volunteers: saved.volunteers })
  details
}

const not_neighbors = "Those two gauges are no longer next to each other."

// Changes the travel time of the stretch from `from_id` down to `id`, and of no other.
export mutation set_travel(
  _: Staff,
  edit db: State,
  from_id: Text,
  id: Text,
  change: Edit<Hours>,
) -> Hours {
  claim if succeeds {
    old db.gauges.row(from_id) is some(upper)
      and old db.gauges.row(id) is some(lower)
      and upper.downstream < lower.downstream
      and are_shifted(
        old db,
        db,
        lower.downstream,
        6m * result.units - (lower.downstream - upper.downstream),
      )
  }

  gauge = db.gauge(id)
  stretch = stretch_above(db, gauge) else fail calls.invalid(not_neighbors)
  if stretch.from_id != from_id { fail calls.invalid(not_neighbors) }

  // Removing a gauge can leave a stretch that's longer than anyone may enter, so the Edit has no
  // limit.
  hours = TravelHours.of(change.over(stretch.hours))
    else fail calls.invalid("Enter hours from 0.1 to 240, such as 7.5.")
  before = gauge.downstream - db.gauge(from_id).downstream
  shift_gauges(edit db, gauge.downstream, travel_time(hours) - before)
  hours
}

fn shift_gauges(edit db: State, start: Duration, shift: Duration) {
  claim are_shifted(old db, db, start, shift)

  // The gauge that's in front moves first, so that no two are ever in the same place.
  var moving = db.gauges_in_order().filter(((_, other)) => other.downstream >= start)
  if shift > 0h { moving.reverse() }
  prove every it in moving {
    identical(db.gauges.row(it.0), some(it.1)) and it.1.downstream >= start
  }

  prove every id: Text {
    if db.gauges.row(id) is some(gauge) and gauge.downstream >= start {
      any it in moving { it.0 == id }
    }
  }

  for done, (moved_id, moved) in moving {
    invariant every id: Text {
      db.gauges.row(id)
        == if any i in 0..done { moving[i].0 == id } {
          shifted((old db).gauges.row(id), start, shift)
        } else {
          (old db).gauges.row(id)
        }
    }

    db.gauges.put(moved_id, Gauge { ..moved, downstream: moved.downstream + shift })
  }
}

// For a gauge that was listed in the wrong place. The travel times between the others stay.
export mutation move(_: Staff, edit db: State, id: Text, place: Placement) {
  claim if succeeds {
    db.gauges.differs_only_at(old db.gauges, id) and is_placed(db, id, place)
  }

  saved = db.gauge(id)
  db.gauges.put(id, Gauge { ..saved, downstream: locate(db, id, place) })
}

// The stretches on each side of it become one.
export mutation remove(_: Staff, edit db: State, id: Text, seen: Seen<Details>) {
  claim if succeeds {
    db.gauges.differs_only_at(old db.gauges, id) and db.gauges.row(id) is none
  }

  saved = db.gauges.get(id) else return
  seen.check_unchanged(Details(saved))
  db.gauges.remove(id)
  _ = db.readings.remove_range(:under(id))
  for flood_id in db.floods.all().keys() {
    _ = db.floods.update(flood_id, flood => { _ = flood.levels.swap_remove(id) })
  }
}

// People know a gauge only by its name, on the board and on the phone.
fn check_name_is_free(db: State, id: Str, name: Str) {
  for row in db.gauges.all() {
    if row.key() != id and unicode.name_key(row.value().name) == unicode.name_key(name) {
      fail calls.invalid("There's already a gauge called {name}.", field: "name")
    }
  }
}

// Returns the `downstream` for the gauge `id`, which has to land next to its neighbor.
fn locate(db: State, id: Str, place: Placement) -> Duration {
  if place.neighbor == id { fail calls.invalid("A gauge can't be its own neighbor.") }
  neighbor = db.gauge(place.neighbor)
  direction = if place.side is :below { 1 } else { -1 }
  travel = travel_time(place.hours)
  for (other_id, other) in db.gauges_in_order() {
    gap = (other.downstream - neighbor.downstream) * direction
    if other_id != id and 0h < gap <= travel {
      fail calls.invalid(
        "{other.name} is {hours_text(in_hours(gap))} {place.side.name} {neighbor.name}. Enter less than that, or count from {other.name}.",
        field: "place.hours",
      )
    }
  }

  neighbor.downstream + travel * direction
}

// The rest is never run. It says what the claims above mean, and is kept apart from the code so
// that one slip can't change both.

// The gauge `id` is as many hours from its neighbor as `place` says, and on that side.
spec fn is_placed(db: State, id: Str, place: Placement) -> Bool {
  travel = 6m * place.hours.units
  db.gauges.row(id) is some(gauge)
    and db.gauges.row(place.neighbor) is some(neighbor)
    and gauge.downstream
      == if place.side is :below {
        neighbor.downstream + travel
      } else {
        neighbor.downstream - travel
      }
}

spec fn shifted(gauge: Gauge?, start: Duration, shift: Duration) -> Gauge? {
  if gauge is some(it) and it.downstream >= start {
    Gauge { ..it, downstream: it.downstream + shift }
  } else {
    gauge
  }
}

// Every gauge from `start` down has moved by `shift`, and nothing else about any gauge has changed.
spec fn are_shifted(before: State, after: State, start: Duration, shift: Duration) -> Bool {
  every id: Text {
    after.gauges.row(id) == shifted(before.gauges.row(id), start, shift)
  }
}
