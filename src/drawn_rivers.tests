// What has to hold of the board's warnings whatever is read. The levels are drawn from either side
// of 50 cm under the danger mark, and close enough together to make ripples and small dips.
import ../share/units { Level, Metres }
import ./board { Arrival, river_at }
import ./peaks { hour }
import ./state { Gauge, Reading, State }

const danger_mark: Level = 20.00
const downstream = [0h, 8h, 22h, 25h]

type Place = Int where 0 <= it <= 2
type Pause = Int where 1 <= it <= 5
type Height = Int where 0 <= it <= 24

// A reading, and the hours since its gauge's last.
data Step { pause: Pause, height: Height }

type Steps = List<Step> where it.size <= 8

// The lowest gauge is never read.
data Drawn { top: Steps, second: Steps, third: Steps }

const now = hour(41)

fn save(edit db: State, place: Int, at: Moment, level: Level) {
  db.readings.insert(("{place}", at), Reading { level, reporter_id: "amina" })
}

fn saved(drawn: Drawn) -> State {
  var db = State {}
  for place, steps in [drawn.top, drawn.second, drawn.third, []] {
    db.gauges.insert("{place}", Gauge {
      name: "Gauge {place}",
      district: "Kurigram",
      danger_mark,
      fresh_hours: 6,
      downstream: downstream[place],
    })

    var at = hour(0)
    for step in steps {
      at += 1h * step.pause
      save(edit db, place, at, 19.38 + Metres.units(step.height))
    }
  }

  db
}

// The peaks that each gauge is warned of, from the top of the river down.
fn warnings(db: State) -> List<List<Arrival>> {
  river_at(db, now).stations.map(station => station.arrivals)
}

fn has_warning(arrivals: [Arrival], warning: Arrival) -> Bool {
  arrivals.any(it => it.from_id == warning.from_id and it.peak == warning.peak)
}

test "no warning from near danger is lost because its gauge reads higher" (
  drawn: Drawn,
  source: Place,
  rises: List<Height>,
) {
  var db = saved(drawn)
  before = warnings(db)
  var level = river_at(db, now).stations[source].status.latest?.level else return
  for i, rise in rises[..min(rises.size, 3)] {
    level += Metres.units(rise)
    save(edit db, source, now - 30m + 1m * i, level)
    for place, arrivals in warnings(db) {
      for it in before[place] {
        if it.from_id == "{source}" and danger_mark - it.peak.level <= 0.50 {
          expect has_warning(arrivals, it)
        }
      }
    }
  }
}
