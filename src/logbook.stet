// A gauge's readings, as the person who is looking may see them.
import server/backend { Now, User }
import ../share/units { Observation }
import ./access
import ./account
import ./board { Station }
import ./state { Gauge, State }

// `reporter` is a name, and is only given to those who may report the gauge themselves.
pub data Entry { observation: Observation, reporter: Text?, may_withdraw: Bool }

pub data OwnGauge { key id: Text, station: Station, entries: List<Entry> }
pub data OwnGauges { as_of: Moment, gauges: List<OwnGauge> }

// The gauges that the user has been given, each with its last few readings.
export query own_gauges(user: User, db: State, now: Now) -> OwnGauges {
  as_of = board.to_the_minute(now)
  own = db.gauges_in_order().filter(((_, gauge)) => access.reads(user, gauge))
  gauges = own.map(((id, gauge)) => OwnGauge {
    id,
    station: board.station(db, id, gauge, as_of),
    entries: newest_entries(db, user, id, gauge, 5),
  })

  OwnGauges { as_of, gauges }
}

fn newest_entries(db: State, user: User?, gauge_id: Str, gauge: Gauge, limit: Int) -> List<Entry> {
  db.readings.all().under(gauge_id).reversed().limit(limit).map(row => {
    reading = row.value()
    observation = Observation { at: row.key().1, level: reading.level }
    if user is some(insider) and access.may_report(insider, gauge) {
      reporter = account.name_of(db, reading.reporter_id)
      Entry { observation, reporter, may_withdraw: access.may_withdraw(insider, gauge, reading) }
    } else {
      Entry { observation, reporter: none, may_withdraw: false }
    }
  })
}
