// The public board, which anyone may see.
import server/backend { Now }
import ../share/units { Level, Observation }
import ./state { State }

pub data Station {
  key id: Text,
  name: Text,
  district: Text,
  danger_mark: Level,
  latest: Observation?,
}

// The gauges, from the top of the river down.
export query river(db: State, now: Now) -> List<Station> by anyone {
  db.gauges_in_order().map(((id, gauge)) => Station {
    id,
    name: gauge.name,
    district: gauge.district,
    danger_mark: gauge.danger_mark,
    latest: db.observations(id, since: now).last(),
  })
}
