// What has to hold of the board's warnings whatever is read. The levels are drawn from either side
// of 50 cm under the danger mark, and make ripples, small dips and real ones.
import ../share/units { Level }
import ./board { Arrival, river_at }
import ./hourly { hour }
import ./state { Gauge, Reading, State }

const danger_mark: Level = 20.00
const levels: [Level] = [19.20, 19.39, 19.40, 19.41, 19.49, 19.50, 19.51, 19.60]
const downstream = [0h, 8h, 22h, 25h]

type Pause = Int where 1 <= it <= 4
type Height = Int where 0 <= it <= 7

// A reading, and the hours since its gauge's last.
data Step { pause: Pause, height: Height }

// Each gauge's readings begin when the top one's first would reach it. The lowest is never read.
data Drawn { top: [Step; 8], second: [Step; 5], third: [Step; 3] }

// Every reading is from before this, and a warning from the first few hours may be a day overdue.
const now = hour(35)

fn save(edit db: State, place: Int, at: Moment, level: Level) {
  db.readings.put(("{place}", at), Reading { level, reporter_id: "amina" })
}

fn saved(readings: [List<Step>]) -> State {
  var db = State {}
  for place, travel in downstream {
    db.gauges.insert("{place}", Gauge {
      name: "Gauge {place}",
      district: "Kurigram",
      danger_mark,
      fresh_hours: 6,
      downstream: travel,
    })
  }

  for place, steps in readings {
    var at = hour(0) + downstream[place]
    for step in steps {
      at += 1h * step.pause
      save(edit db, place, at, levels[step.height])
    }
  }

  db
}

// The river as it is with each number of the top gauge's readings.
fn rivers(drawn: Drawn) -> List<State> {
  List.filled_by(drawn.top.size, i => saved([drawn.top[..=i], drawn.second, drawn.third]))
}

// The peaks that each gauge is warned of, from the top of the river down.
fn warnings(db: State) -> List<List<Arrival>> {
  river_at(db, now).stations.map(station => station.arrivals)
}

fn has_warning(arrivals: [Arrival], warning: Arrival) -> Bool {
  arrivals.any(it => it.from_id == warning.from_id and it.peak == warning.peak)
}

test "no warning from near danger is lost because its gauge reads higher" (drawn: Drawn) {
  for db in rivers(drawn) {
    before = warnings(db)
    for source, station in river_at(db, now).stations {
      latest = station.status.latest else continue
      at_stake = before.map(arrivals => arrivals.filter(it => {
        it.from_id == station.id and danger_mark - it.peak.level <= 0.50
      }))

      for level in levels.filter(it => it >= latest.level) {
        var risen = copy db
        save(edit risen, source, now, level)
        for place, arrivals in warnings(risen) {
          expect at_stake[place].all(it => has_warning(arrivals, it))
        }
      }
    }
  }
}

test "whatever a gauge is warned of, so is the next, unless that has peaked since" (drawn: Drawn) {
  for db in rivers(drawn) {
    stations = river_at(db, now).stations
    for i in 1..stations.size {
      for it in stations[i - 1].arrivals {
        has_peaked = stations[i].peaks.any(own => own.at > it.peak.at)
        expect has_peaked or has_warning(stations[i].arrivals, it)
      }
    }
  }
}
