// A gauge's readings, as the person who is looking may see them.
import server/backend { Now, User }
import ../share/units { Observation }
import ./access
import ./account
import ./board { River, Station }
import ./roles { Role }
import ./state { Gauge, State }

// `reporter` is a name, and is only given to those who may report the gauge themselves.
pub data Entry { observation: Observation, reporter: Text?, may_withdraw: Bool }

pub data OwnGauge { key id: Text, station: Station, entries: List<Entry> }
pub data OwnGauges { as_of: Moment, gauges: List<OwnGauge> }

// The gauges that the user has been given, each with its last few readings.
export query own_gauges(user: User, db: State, now: Now) -> OwnGauges {
  spec river = board.river_at(db, now)
  claim succeeds and result.as_of == river.as_of
  claim if succeeds {
    result.gauges.map(own => own.station) == river.stations.filter(
      station => db.gauges.row(station.id) is some(gauge) and gauge.volunteers.has(user.id)
    )
  }

  River { as_of, stations } = board.river_at(db, now)
  var gauges = List<OwnGauge>()
  for station in stations {
    gauge = db.gauge(station.id)
    if not access.reads(user, gauge) { continue }
    entries = newest_entries(db, user, station.id, gauge, 5)
    gauges.push(OwnGauge { id: station.id, station, entries })
  }

  OwnGauges { as_of, gauges }
}

pub data Logbook { as_of: Moment, station: Station, entries: List<Entry>, may_report: Bool }

// One gauge, with its newest 500 readings.
export query of_gauge(user: User?, db: State, now: Now, id: Text) -> Logbook by anyone {
  spec river = board.river_at(db, now)
  claim succeeds == (db.gauges.row(id) is not none)
  claim if succeeds {
    result.as_of == river.as_of and result.station.id == id and river.stations.has(result.station)
  }

  // Only an officer, or one of this gauge's volunteers, is told who reported it.
  claim if succeeds and any entry in result.entries { entry.reporter is not none } {
    user is some(asker)
      and db.gauges.row(id) is some(saved)
      and (asker.role >= Role.officer.rank() or saved.volunteers.has(asker.id))
  }

  gauge = db.gauge(id)
  River { as_of, stations } = board.river_at(db, now)
  Logbook {
    as_of,
    station: stations.first_where(it => it.id == id) else panic("every gauge has a station"),
    entries: newest_entries(db, user, id, gauge, 500),
    may_report: user is some(insider) and access.may_report(insider, gauge),
  }
}

fn newest_entries(db: State, user: User?, gauge_id: Str, gauge: Gauge, limit: Int) -> List<Entry> {
  db.readings.all().under(gauge_id).reversed().limit(limit).map(row => {
    reading = row.value()
    observation = Observation { at: row.key().1, level: reading.level }
    if user is some(insider) and access.may_report(insider, gauge) {
      reporter = account.name_of(db, reading.reporter_id)
      Entry { observation, reporter, may_withdraw: access.may_withdraw(insider, gauge, reading) }
    } else {
      Entry { observation, reporter: none, may_withdraw: false }
    }
  })
}
