// Whether the water is rising or falling. A scene starts at 15:00.
import calls { Seen }
import test_tabs { css, open_tab }
import server/scenarios
import server/scenarios { wait }
import ../share/units { Level, Metres }
import ./main { play }
import ./readings
import ./scenes {
  TwoGauges, chilmari_reads, noonkhawa_crest, report, scene_start, stations, two_gauges,
  volunteer_at, withdrawal,
}
import ./screens { open_summaries, trend_lines }

with scenarios, test_tabs

// From the top of the river down.
fn sent_trends() -> List<Trend?> { stations().map(it => it.trend) }

test "a trend starts 3 to 48 hours before the newest reading, however old that is" {
  (span, counts) = each((3h - 1m, false), (3h, true), (48h, true), (48h + 1m, false))
  age = each(2h, 100h)
  play(() => {
    TwoGauges { officer, chilmari, .. } = two_gauges()
    report(officer, chilmari, [(age + span, 21.70), (age, 22.90)])
    since = scene_start - age - span
    expect sent_trends() == [none, if counts { Trend { change: 1.20, since } } else { none }]
  })
}

// Many pairs of these are at a limit, or a minute to one side of it.
const ages = [0m, 1m, 1h, 2h, 179m, 3h, 181m, 6h, 48h, 48h + 1m, 51h, 73h, 76h, 121h]

type Age = Int where 0 <= it < 14
type Centimetres = Int where 0 <= it <= 14

// This reports a level, or withdraws the one that its gauge already has for that time.
data Step { is_upper: Bool, age: Age, height: Centimetres }

type Steps = List<Step> where it.size <= 20

fn plain_trend(readings: [Observation]) -> Trend? {
  newest = try readings.max_by(it => it.at)
  earlier = try readings.filter(it => it.at + 3h <= newest.at).max_by(it => it.at)
  if earlier.at + 48h < newest.at { return none }
  var from = earlier
  if newest.level - earlier.level < 0.03 {
    for it in readings.sorted_by(it => it.at) {
      is_well_under = it.at > earlier.at and newest.level - it.level >= 0.10
      if is_well_under and it.level <= from.level { from = it }
    }
  }

  Trend { change: newest.level - from.level, since: from.at }
}

test "each trend agrees with a plain list, as readings come and go in any order" (steps: Steps) {
  play(() => {
    TwoGauges { officer, noonkhawa, chilmari } = two_gauges()
    var model: List<List<Observation>> = [[], []]
    for step in steps {
      (index, id) = if step.is_upper { (0, noonkhawa) } else { (1, chilmari) }
      at = scene_start - ages[step.age]
      if model[index].find_where(it => it.at == at) is some(i) {
        officer.send(Server.readings.withdraw(id, Seen.of(model[index].remove(i))))
      } else {
        level: Level = 22.00 + Metres.units(step.height)
        report(officer, id, [(ages[step.age], level)])
        model[index].push(Observation { at, level })
      }

      expect sent_trends() == model.map(readings => plain_trend(readings))
    }
  })
}

test "each screen says whether a gauge is rising or falling, whatever its condition" {
  play(() => {
    TwoGauges { officer, noonkhawa, chilmari } = two_gauges()
    report(officer, noonkhawa, noonkhawa_crest)
    report(officer, chilmari, [(3h, 22.80), (0h, 22.92)])
    expect open_tab("/")
        .texts(css(".station:nth-child(1) .condition, .station:nth-child(1) .trend"))
      == ["Above danger", "Falling: down 20 cm since today at 11:00"]
    (amina, _) = volunteer_at(officer, chilmari, "amina")
    for (tab, place) in open_summaries(officer, amina, chilmari) {
      expect tab.texts(css("{place} .trend")) == ["Rising: up 12 cm since today at 12:00"]
    }
  })
}

test "a change of under 3 cm is steady, and one of a metre or more is in metres" {
  (level, words): (Level, Str) = each(
    (23.80, "Rising: up 1.00 m"),
    (23.79, "Rising: up 99 cm"),
    (22.83, "Rising: up 3 cm"),
    (22.82, "Steady"),
    (22.80, "Steady"),
    (22.78, "Steady"),
    (22.77, "Falling: down 3 cm"),
    (21.60, "Falling: down 1.20 m"),
  )
  play(() => {
    _ = chilmari_reads([(3h, 22.80), (0h, level)])
    tab = open_tab("/")
    expect trend_lines(tab) == ["{words} since today at 12:00"]
    expect tab.is_visible(css(".trend svg")) == (words != "Steady")
  })
}

test "the arrow points the way that the water is going" {
  (level, drawing): (Level, Str) =
    each((22.90, "M5 12l7-7 7 7M12 19V5"), (22.70, "M12 5v14M19 12l-7 7-7-7"))
  play(() => {
    _ = chilmari_reads([(3h, 22.80), (0h, level)])
    expect open_tab("/").attribute(css(".trend path"), "d") == drawing
  })
}

test "a trend on an open board follows a late, a withdrawn and a new reading" {
  play(() => {
    TwoGauges { officer, chilmari, .. } = chilmari_reads([(6h, 22.50), (1h, 22.91), (0h, 22.90)])
    report(officer, chilmari, [(3h - 1m, 22.70)])
    tab = open_tab("/")
    expect trend_lines(tab) == ["Rising: up 40 cm since today at 09:00"]
    report(officer, chilmari, [(3h, 22.69)])
    wait(3s)
    expect trend_lines(tab) == ["Rising: up 21 cm since today at 12:00"]
    officer.send(withdrawal(chilmari, 3h, 22.69))
    wait(3s)
    expect trend_lines(tab) == ["Rising: up 40 cm since today at 09:00"]
    wait(1m)
    report(officer, chilmari, [(-1m, 22.60)])
    wait(3s)
    expect trend_lines(tab) == ["Falling: down 10 cm since today at 12:01"]
  })
}

test "a trend's line goes back up to 48 hours from the newest reading, and names the day" {
  (span, expected): (Duration, List<Text>) = each(
    (19h, ["Rising: up 1.20 m since yesterday at 18:00"]),
    (48h, ["Rising: up 1.20 m since 27 Feb at 13:00"]),
    (48h + 1m, []),
  )
  play(() => {
    TwoGauges { officer, chilmari, .. } = chilmari_reads([(2h, 22.90)])
    report(officer, chilmari, [(2h + span, 21.70)])
    expect trend_lines(open_tab("/")) == expected
  })
}

test "water that has turned is rising once it's 10 cm over its lowest, from the latest such reading" {
  (first, last, line): (Level, Level, Str) = each(
    (25.50, 25.30, "Rising: up 10 cm since today at 14:00"),
    (25.30, 25.30, "Rising: up 10 cm since today at 14:00"),
    (25.28, 25.30, "Rising: up 10 cm since today at 14:00"),
    (25.27, 25.30, "Rising: up 3 cm since today at 12:00"),
    (25.25, 25.30, "Rising: up 5 cm since today at 12:00"),
    (25.50, 25.29, "Falling: down 21 cm since today at 12:00"),
  )
  play(() => {
    TwoGauges { officer, noonkhawa, .. } = two_gauges()
    report(officer, noonkhawa, [(3h, first), (2h, 25.20), (1h, 25.20), (0h, last)])
    expect trend_lines(open_tab("/")) == [line]
  })
}
