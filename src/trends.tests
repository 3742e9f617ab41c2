// Whether the water is rising or falling. A scene starts at 15:00.
import calls { Seen }
import server/scenarios
import server/scenarios { TestClient, anonymous }
import ../share/units { Level, Metres }
import ./account { signed_in }
import ./board
import ./gauges { add_below, described }
import ./main { play }
import ./readings { report_all, scene_start }

with scenarios

data Scene { officer: TestClient, noonkhawa: Text, chilmari: Text }

fn two_gauges() -> Scene {
  officer = signed_in("admin")
  noonkhawa = officer.send(Server.gauges.add(described("Noonkhawa", 26.05), none))
  Scene { officer, noonkhawa, chilmari: add_below(officer, noonkhawa, 8, "Chilmari", 23.25) }
}

// From the top of the river down.
fn sent() -> List<Trend?> {
  anonymous().send(Server.board.river()).stations.map(it => it.trend)
}

test "the earlier reading is from 3 to 48 hours before the newest, however old that is" {
  (span, counts) = each((3h - 1m, false), (3h, true), (48h, true), (48h + 1m, false))
  age = each(2h, 100h)
  play(() => {
    Scene { officer, chilmari, .. } = two_gauges()
    since = scene_start - age - span
    officer.send(Server.readings.report(chilmari, 21.70, since, true))
    officer.send(Server.readings.report(chilmari, 22.90, scene_start - age, true))
    expect sent() == [none, if counts { Trend { change: 1.20, since } } else { none }]
  })
}

// Many pairs of these are at a limit, or a minute to one side of it.
const ages = [0m, 1m, 179m, 3h, 181m, 6h, 48h, 48h + 1m, 51h, 73h, 76h, 121h]

type Age = Int where 0 <= it < 12
type Centimetres = Int where 0 <= it <= 6

// This reports a level, or withdraws the one that its gauge already has for that time.
data Step { is_upper: Bool, age: Age, height: Centimetres }

type Steps = List<Step> where it.size <= 20

fn plain_trend(readings: [Observation]) -> Trend? {
  newest = try readings.max_by(it => it.at)
  earlier = try readings.filter(it => it.at + 3h <= newest.at).max_by(it => it.at)
  if earlier.at + 48h < newest.at { return none }
  Trend { change: newest.level - earlier.level, since: earlier.at }
}

test "each trend agrees with a plain list, as readings come and go in any order" (steps: Steps) {
  play(() => {
    Scene { officer, noonkhawa, chilmari } = two_gauges()
    var model: List<List<Observation>> = [[], []]
    for step in steps {
      (index, id) = if step.is_upper { (0, noonkhawa) } else { (1, chilmari) }
      at = scene_start - ages[step.age]
      if model[index].find_where(it => it.at == at) is some(i) {
        officer.send(Server.readings.withdraw(id, Seen.of(model[index].remove(i))))
      } else {
        level: Level = 22.00 + Metres.units(step.height)
        officer.send(Server.readings.report(id, level, at, true))
        model[index].push(Observation { at, level })
      }

      expect sent() == model.map(readings => plain_trend(readings))
    }
  })
}
