// The public board, which anyone may see.
import ../share/units { Level }
import ./state { State }

pub data Station { key id: Text, name: Text, district: Text, danger_mark: Level }

// The gauges, from the top of the river down.
export query river(db: State) -> List<Station> by anyone {
  db.gauges_in_order().map(((id, gauge)) => Station {
    id,
    name: gauge.name,
    district: gauge.district,
    danger_mark: gauge.danger_mark,
  })
}
